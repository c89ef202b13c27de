// Searches 4 million states of 1 KB each, and checks every handle and the memory that they take.

import ../bench/dials { Dials }

fn check(holds: Bool, rule: Str) {
  if not holds { panic("it should be that {rule}") }
}

fn main() {
  world = Dials { count: 11, width: 256 }
  var store = world.search(:add_batch), state = world.initial_state()
  check(store.size() == world.state_count(), "every state is new exactly once")
  check(store.bytes_used() <= 24 * store.size(), "a state takes at most three words")

  // A state is known by its dials' settings, which make a number in base 4.
  var is_seen = List.filled(world.state_count(), false)
  for index in 0..store.size() {
    handle = store.handle_at(index)
    store.expand_into(handle, edit state)
    var number = 0, turns = 0
    for dial in 0..world.count {
      number = 4 * number + state[world.position(dial)]
      turns += state[world.position(dial)]
    }

    check(not is_seen[number], "no two handles expand to the same state")
    is_seen[number] = true
    if index % 61 == 0 {
      check(store.expand(handle) == state, "both ways of expanding agree")
      check(store.find(state) == handle, "a state is found at its handle")
      check(store.path(handle).size == turns + 1, "a breadth-first path is a shortest one")
    }
  }
}
