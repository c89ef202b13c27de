// With so few values, states often repeat, and values are often the same as the ids of parts.
type Value = u32 where it <= 2
type SmallWidth = Int where 1 <= it <= 9
type Kind = add | add_successor | add_changes | add_batch | add_successors

data Step { kind: Kind, from: u8, values: [Value; 9], label: u32? }

// The claims allow a search to fail, so this shows that a small one doesn't.
test "a small search succeeds, and keeps the promises" (width: SmallWidth, steps: List<Step>) {
  var calls: List<Call> = [:add(List.filled(width, u32(0)))], given = List<(Int, u32)>()
  for count, step in steps {
    from = Int(step.from) % (count + 1)
    state = step.values[..width].map(value => u32(value))
    changes = List.filled_by(width / 2 + 1, at => Change { position: at, value: state[at] })
    calls.push(:expand_into(from))
    if step.label is some(label) {
      calls.push(:add_label(from, label))
      given.push((from, label))
    }

    calls.push(match step.kind {
      :add => :add(state)
      :add_successor => :add_successor(from, state)
      :add_changes => :add_changes(from, changes)
      :add_batch => :add_batch(from, [changes])
      :add_successors => :add_successors(from, [state])
    })
  }

  var store = Store.new(width)
  visits = search(edit store, calls)
  expect visits.size == steps.size + 1
  for at, visit in visits {
    expect visits.all(
      other => (other.added.handle == visit.added.handle) == (other.state == visit.state)
    )
    expect visit.expanded_at_end == visit.state
    expect visit.added.is_new == visits[..at].all(earlier => earlier.state != visit.state)
    first = given.first_where(((from, _)) => visits[from].state == visit.state)
    expect visit.label_at_end == first.map(((_, label)) => label)
  }
}
