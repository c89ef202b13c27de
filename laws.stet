// SPEC.md's three promises, as claims about a whole search. They're tested, and not yet proved.
// This file has no "pub module" line, so the package's users can't import it.
import ./treestore { Added, Store }

// With so few values, states often repeat, and values are often the same as the ids of parts.
pub type Value = u32 where it <= 2
pub type SmallWidth = Int where 1 <= it <= 9

// Adds the first values of `values` as a state. It's a successor of the state whose index is
// `parent` if there is one, and otherwise an initial state.
pub data Step { parent: Value, values: [Value; 9] }

pub data Visit { state: List<u32>, added: Added, expanded_at_end: List<u32> = [] }

pub fn search(width: SmallWidth, steps: [Step]) -> List<Visit> {
  tested claim succeeds and result.size == steps.size

  // Two states get the same handle exactly when all their values agree.
  tested claim succeeds and every a in result {
    every b in result { (a.added.handle == b.added.handle) == (a.state == b.state) }
  }

  // Every handle expands to its original state.
  tested claim succeeds and every visit in result { visit.expanded_at_end == visit.state }

  // A state is only taken for a visited one if that whole state was added before.
  tested claim succeeds and every at, visit in result {
    visit.added.is_new == result[..at].all(earlier => earlier.state != visit.state)
  }

  var store = Store.new(width), visits = List<Visit>()
  for step in steps {
    state = step.values[..width].map(value => u32(value))
    added = if step.parent < store.size() {
      store.add_successor(store.handle_at(step.parent), state)
    } else {
      store.add(state)
    }

    visits.push(Visit { state, added })
  }

  for edit visit in visits { visit.expanded_at_end = store.expand(visit.added.handle) }
  visits
}
