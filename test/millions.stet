// Checks the built package on millions of states, and on states of a million values.

import treestore { Change, Handle, Store }
import ../bench/dials { Dials }
import ../support/checks { check }

// Searches 4 million states of 1 KB each, and checks every handle and the memory that they take.
fn check_many_states() {
  world = Dials { count: 11, width: 256 }
  var store = world.search(:add_batch), state = world.initial_state()
  check(store.size() == world.state_count(), "every state is new exactly once")
  check(store.bytes_used() <= 24 * store.size(), "a state takes at most three words")

  // A state is known by its dials' settings, which make a number in base 4.
  var is_seen = List.filled(world.state_count(), false)
  for index in 0..store.size() {
    handle = store.handle_at(index)
    store.expand_into(handle, edit state)
    var number = 0, turns = 0
    for dial in 0..world.count {
      number = 4 * number + state[world.position(dial)]
      turns += state[world.position(dial)]
    }

    check(not is_seen[number], "no two handles expand to the same state")
    is_seen[number] = true
    if index % 61 == 0 {
      check(store.expand(handle) == state, "both ways of expanding agree")
      check(store.find(state) == handle, "a state is found at its handle")
      check(store.path(handle).size == turns + 1, "a breadth-first path is a shortest one")
    }
  }
}

// Flips 18 bits in a state's left half and 3 in its right, so the halves' numbers outgrow 16 bits
// partway through. Each answer is checked against a plain list of handles, indexed by those bits.
fn check_many_halves() {
  bit_count = 21
  var store = Store.new(36), state = List.filled(36, u32(0)), next = 0
  var handles = List<Handle?>.filled(1 << bit_count, none), numbers: List<Int> = [0]
  handles[0] = store.add(state).handle
  while next < store.size() {
    parent = store.handle_at(next)
    store.expand_into(parent, edit state)
    for position in 0..bit_count {
      check(state[position] == (numbers[next] >> position) & 1, "a handle expands to its state")
      number = numbers[next] ^ (1 << position)
      added = store.add_changes(parent, [Change { position, value: 1 - state[position] }])
      check(added.is_new == (handles[number] is none), "a state is new exactly once")
      check(added.is_new or handles[number] == added.handle, "a state keeps its handle")
      handles[number] = added.handle
      if added.is_new { numbers.push(number) }
    }

    next += 1
  }

  check(store.size() == 1 << bit_count, "every state is visited")
}

// This takes about a second. If each successor revisited its whole tree, it would take hours.
fn check_wide_states() {
  width = 1_000_003
  var store = Store.new(width), state = List.filled_by(width, position => u32(position))
  var last = store.add(state).handle
  deadline = Clock.monotonic() + 60s
  for step in 1..=300_000 {
    change = Change { position: step * 7919 % width, value: u32(width + step) }
    state[change.position] = change.value
    last = store.add_changes(last, [change]).handle
    check(Clock.monotonic() < deadline, "a successor only revisits the branches that changed")
  }

  check(store.expand(last) == state and store.find(state) == last, "a wide state comes back whole")
  check(store.path(last).size == 300_001, "a long path is rebuilt in full")
}

// Two walks take turns, so each parent has nothing in common with the one before.
fn check_unrelated_parents() {
  width = 1_000_003
  var store = Store.new(width)
  var states = List.filled_by(2, walk => List.filled_by(width, position => u32(position + walk)))
  var ends = states.map(state => store.add(state).handle)
  deadline = Clock.monotonic() + 60s
  for step in 0..100_000 {
    walk = step % 2
    change = Change { position: step * 7919 % width, value: u32(2 * width + step) }
    states[walk][change.position] = change.value
    ends[walk] = store.add_changes(ends[walk], [change]).handle
    check(Clock.monotonic() < deadline, "a successor doesn't pay for the last call's parent")
  }

  check(ends.map(end => store.expand(end)) == states, "each walk ends at its own state")
}

fn main() {
  check_many_states()
  check_many_halves()
  check_wide_states()
  check_unrelated_parents()
}
