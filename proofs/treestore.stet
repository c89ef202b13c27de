// Why the tables hold just the store's plain list of states.

part of treestore

// Whether each state has its root under its own number.
spec fn are_stored(
  states: [List<u32>],
  width: Width,
  root_table: RootTable,
  stored: Parts,
) -> Bool {
  opaque
  states.size == root_table.size()
    and (every index, state in states {
      state.size == width and stored.is_root(root_table.pair(index), state)
    })
}

proof fn states_stay_stored(
  states: [List<u32>],
  width: Width,
  root_table: RootTable,
  before: Parts,
  after: Parts,
) {
  require after.extends(before), are_stored(states, width, root_table, before)

  about after.extends(before), are_stored(states, width, root_table, before)
  claim are_stored(states, width, root_table, after)
}

proof fn handle_has_root(store: Store, index: Int) {
  require 0 <= index < store.size()

  spec (root, state) = (store.roots.pair(index), store.states[index])
  claim store.parts.is_root(root, state)
    and store.parts.joined_values(root, store.width, 0) == state

  parts.root_has_its_values(store.parts, root, state)
}

// Two states have the same root exactly when all their values agree.
proof fn root_decides_state(store: Store, root: Pair, state: [u32]) {
  require store.is_root(root, state)
  claim every index in 0..store.size() {
    (store.roots.pair(index) == root) == (store.states[index] == state)
  }

  parts.root_has_its_values(store.parts, root, state)
  prove every index in 0..store.size() {
    (store.roots.pair(index) == root) == (store.states[index] == state)
  } by {
    handle_has_root(store, index)
    if store.states[index] == state {
      parts.state_has_one_root(store.parts, root, store.roots.pair(index), state)
    }
  }
}

// A state that's wide enough for shortcuts has halves that are stored pairs, and not single values.
proof fn wide_root_has_ids(stored: Parts, root: Pair, state: [u32]) {
  require stored.is_root(root, state)
  claim if state.size >= 4 { root.has_ids() }
}

spec fn Store.is_root(self, root: Pair, state: [u32]) -> Bool {
  state.size == @width and @parts.is_root(root, state)
}

// Whether a call has at most stored some parts, and changed what the quick ways know.
spec fn Store.has_same_states(self, before: Store) -> Bool {
  @width == before.width
    and @states == before.states
    and identical(@roots, before.roots)
    and identical(@parents, before.parents)
    and identical(@labels, before.labels)
    and @parts.extends(before.parts)
}

// The same, and it has left a batch's roots alone.
spec fn Store.only_stores_parts(self, before: Store) -> Bool {
  @has_same_states(before) and @batch_roots == before.batch_roots
}

// Whether a call has at most added some states, whose parts were already stored.
spec fn Store.only_adds_states(self, before: Store) -> Bool {
  @width == before.width
    and @capacity() == before.capacity()
    and before.states.is_prefix_of(@states)
    and @roots.extends(before.roots)
    and @parents.extends(before.parents)
    and identical(@parts, before.parts)
    and identical(@labels, before.labels)
    and @batch_roots == before.batch_roots
}

// Whether these are the roots of the first few of the wanted states.
spec fn Store.are_roots(self, queue: [Pair], wanted: [List<u32>]) -> Bool {
  queue.size <= wanted.size and every at, root in queue { @is_root(root, wanted[at]) }
}

proof fn move_makes_changes(move: Move, changes: [Change], state: [u32]) {
  require move.spells(changes), state.size <= 1 << 30
  claim move.turns(state, changed(state, changes))
}

proof fn move_has_same_positions(move: Move, changes: [Change], width: Int) {
  require move.spells(changes)
  claim move.is_inside(width) == (move == large_move or are_inside(changes, width))
}

proof fn same_effect_gives_same_state(a: [Change], b: [Change], state: [u32]) {
  require have_same_effect(a, b), state.size <= 1 << 30
  claim changed(state, a) == changed(state, b)
  claim are_inside(a, state.size) == are_inside(b, state.size)

  prove every change in a + b {
    (any other in a { other.position == change.position })
      and any other in b { other.position == change.position }
  }
}

proof fn with_new_has_both(known: [List<u32>], states: [List<u32>], state: [u32]) {
  claim with_new(known, states).has(state) == (known.has(state) or states.has(state))
}

proof fn one_more_is_added(
  first: Store,
  before: Store,
  after: Store,
  states: [List<u32>],
  state: [u32],
  parent: Handle,
  answers: [Added],
  added: Added,
) {
  require before.has_added_all(first, states, parent, answers),
    after.has_added(before, state, parent, added)
  require after.parents.extends(before.parents)
  claim after.has_added_all(first, states + [state], parent, answers + [added])

  with_new_has_both(first.states, states, state)
}
