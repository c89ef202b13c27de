// SPEC.md's three promises, and the one about labels, as claims about a whole search that makes any
// calls in any order. They are about what a caller gave and got back, and not about anything inside
// the store.
// This file has no "pub module" line, so the package's users can't import it.
import ./differences { changed }
import ./treestore { Added, Batch, Change, Store }

// A state that the caller meant to add, and the store's answer.
pub data Visit {
  state: List<u32>,
  added: Added,
  expanded_at_end: List<u32> = [],
  label_at_end: u32? = none,
}

// Each Size is the index of an earlier visit, whose handle the call is given.
pub type Call =
  | add(List<u32>)
  | add_successor(Size, List<u32>)
  | add_changes(Size, List<Change>)
  | add_batch(Size, List<List<Change>>)
  | add_successors(Size, List<List<u32>>)
  | expand_into(Size)
  | add_label(Size, u32)

pub spec fn Call.state_count(self) -> Int {
  match self {
    :add(_) | :add_successor(_, _) | :add_changes(_, _) => 1
    :add_batch(_, successors) => successors.size
    :add_successors(_, states) => states.size
    :expand_into(_) | :add_label(_, _) => 0
  }
}

pub fn search(edit store: Store, calls: [Call]) -> List<Visit> {
  require store.size() == 0
  claim if succeeds { result.size == calls.sum(call => call.state_count()) }

  // Two states get the same handle exactly when all their values agree.
  claim if succeeds {
    every a in result {
      every b in result { (a.added.handle == b.added.handle) == (a.state == b.state) }
    }
  }

  // Every handle expands to its original state, whatever was added later.
  claim if succeeds {
    every visit in result { visit.expanded_at_end == visit.state }
  }

  // A state is only taken for a visited one if that whole state was added before.
  claim if succeeds {
    every at, visit in result {
      visit.added.is_new == every earlier in 0..at { result[earlier].state != visit.state }
    }
  }

  // A handle gives the first label that its state was given, and none if it was given none.
  claim if succeeds {
    every visit in result {
      visit.label_at_end == first_label(calls, result, visit.state)
    }
  }

  var visits = List<Visit>()
  for done, call in calls {
    invariant visits.size == calls[..done].sum(made => made.state_count())

    // The store has just the states that were visited, and every answer so far was right.
    invariant is_history(visits, store.states)

    // Each state has the first label that it has been given so far.
    invariant only_label_visits(calls[..done], visits.size)
    invariant every index, state in store.states {
      store.label(store.handle_at(index)) == first_label(calls[..done], visits, state)
    }

    spec known = store.states
    (states, answers) = make(edit store, call, visits)
    spec earlier = visits
    visits += List.filled_by(states.size, at => Visit { state: states[at], added: answers[at] })
    proof history_goes_on(earlier, visits, known, store.states, states, answers)
    prove every state in store.states {
      first_label(calls[..done], visits, state) == first_label(calls[..done], earlier, state)
    }
  }

  ended = visits.map(visit => Visit {
    ..visit,
    expanded_at_end: store.expand(visit.added.handle),
    label_at_end: store.label(visit.added.handle),
  })

  prove every visit in ended {
    first_label(calls, ended, visit.state) == first_label(calls, visits, visit.state)
  }

  ended
}

// Makes one call, and returns the states that it was meant to add, and its answers.
fn make(edit store: Store, call: Call, visits: [Visit]) -> (List<List<u32>>, List<Added>) {
  proved require is_history(visits, store.states)
  claim if succeeds { result.0.size == call.state_count() }
  claim if succeeds {
    are_answers(old store.states, store.states, result.0, result.1)
  }

  claim if call is :add_label(from, _) { from < visits.size }
  claim every index, state in store.states {
    had = if index < (old store).size() { (old store).label(store.handle_at(index)) } else { none }
    store.label(store.handle_at(index)) == (had else call.label_for(visits, state))
  }

  match call {
    :add(state) => ([state], [store.add(state)])
    :add_successor(from, state) =>
      ([state], [store.add_successor(visits[from].added.handle, state)])
    :add_changes(from, changes) => (
      [with_changes(visits[from].state, changes)],
      [store.add_changes(visits[from].added.handle, changes)],
    )
    :add_batch(from, successors) => {
      var batch = Batch.new(), states = List<List<u32>>()
      for at, changes in successors {
        invariant batch.size() == at and states.size == at
        invariant every done in 0..at {
          states[done] == changed(visits[from].state, batch.changes_of(done))
        }

        batch.push(changes)
        states.push(with_changes(visits[from].state, changes))
      }

      handle = visits[from].added.handle
      prove states == store.successors(handle, batch)
      (states, store.add_batch(handle, batch))
    }
    :add_successors(from, states) =>
      (states, store.add_successors(visits[from].added.handle, states))
    :expand_into(from) => {
      var state = List.filled(store.width, u32(0))
      store.expand_into(visits[from].added.handle, edit state)

      // The quick way of expanding gives the original state too.
      prove state == visits[from].state
      ([], [])
    }
    :add_label(from, label) => {
      _ = store.add_label(visits[from].added.handle, label)
      ([], [])
    }
  }
}

// What a caller means by a list of changes.
fn with_changes(state: [u32], changes: [Change]) -> List<u32> {
  claim result == changed(state, changes)

  var successor = copy state
  for change in changes { successor[change.position] = change.value }

  successor
}

// The label that this call gives to a state, if any.
spec fn Call.label_for(self, visits: [Visit], state: [u32]) -> u32? {
  if self is :add_label(from, label) and from < visits.size and visits[from].state == state {
    label
  } else {
    none
  }
}

// The first label that these calls give to a state, through any visit to it.
pub spec fn first_label(calls: [Call], visits: [Visit], state: [u32]) -> u32? {
  claim result is none or any visit in visits { visit.state == state }

  last = try calls.last()
  first_label(calls[..calls.size - 1], visits, state) else last.label_for(visits, state)
}

// Whether these calls only label the states of the first few visits.
spec fn only_label_visits(calls: [Call], visit_count: Int) -> Bool {
  every call in calls {
    if call is :add_label(from, _) { from < visit_count }
  }
}

// Whether a store that went from the states `before` to `after` gave the right answers for
// `states`.
spec fn are_answers(
  before: [List<u32>],
  after: [List<u32>],
  states: [List<u32>],
  answers: [Added],
) -> Bool {
  before.is_prefix_of(after)
    and (every state in after { before.has(state) or states.has(state) })
    and answers.size == states.size
    and every at, added in answers {
      added.is_new == not (before.has(states[at]) or states[..at].has(states[at]))
        and after.get(added.handle.index) == states[at]
    }
}

// Whether a store that has these states has had just these visits, and answered each one rightly.
spec fn is_history(visits: [Visit], states: [List<u32>]) -> Bool {
  (every state in states {
    any visit in visits { visit.state == state }
  })
    and every at, visit in visits {
      states.get(visit.added.handle.index) == visit.state
        and visit.added.is_new == every earlier in 0..at { visits[earlier].state != visit.state }
    }
}

proof fn history_goes_on(
  earlier: [Visit],
  visits: [Visit],
  before: [List<u32>],
  after: [List<u32>],
  states: [List<u32>],
  answers: [Added],
) {
  require is_history(earlier, before), are_answers(before, after, states, answers)
  require earlier.is_prefix_of(visits), visits.size == earlier.size + states.size
  require every at in 0..states.size {
    visits[earlier.size + at].state == states[at] and visits[earlier.size + at].added == answers[at]
  }

  claim is_history(visits, after)
}
