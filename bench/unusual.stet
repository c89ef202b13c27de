// Times loads that the package isn't tuned for, so that a change doesn't slow them unnoticed.

import random
import treestore { Change, Store }

type Load = tiny_searches | unrelated_states | new_halves | large_values | random_parents | wide

// Each of `count` counters, `spacing` apart, counts to 3 in steps of `step`.
fn search(count: Int, spacing: Int, step: u32) -> Store {
  var state = List.filled(count * spacing, u32(0)), store = Store.new(state.size), next = 0
  _ = store.add(state)
  while next < store.size() {
    parent = store.handle_at(next)
    store.expand_into(parent, edit state)
    for position in 0..state.size by spacing {
      _ = store.add_changes(parent, [
        Change { position, value: (state[position] + step) % (3 * step) },
      ])
    }

    next += 1
  }

  store
}

// Adds successors that each change one value, to a random one below `limit`.
fn wander(width: Int, limit: Int, is_chain: Bool) -> Store {
  var store = Store.new(width), rng = random.new(1)
  _ = store.add(List.filled(width, u32(0)))
  for _ in 0..2_000_000 {
    parent = store.handle_at(if is_chain { store.size() - 1 } else { rng.below(store.size()) })
    _ = store.add_changes(parent, [
      Change { position: rng.below(width), value: u32(rng.below(limit)) },
    ])
  }

  store
}

fn run(load: Load) -> Store {
  match load {
    :tiny_searches => {
      for _ in 0..20_000 { _ = search(3, 4, 1) }
      search(3, 4, 1)
    }
    :unrelated_states => {
      var store = Store.new(8), rng = random.new(1)
      for _ in 0..2_000_000 { _ = store.add(List.filled_by(8, _ => u32(rng.below(30)))) }
      store
    }
    :new_halves => wander(40, 4, is_chain: true)
    :large_values => search(13, 2, 987_654_321)
    :random_parents => wander(24, 2, is_chain: false)
    :wide => search(11, 300, 1)
  }
}

fn main() {
  for load in Load.all {
    start = Clock.monotonic()
    store = run(load)
    time = "{(Clock.monotonic() - start).ms()} ms".pad_start(9)
    counts = "{store.size()} states, {store.pair_count()} pairs, {store.bytes_used()} bytes"
    Console.print("{load.name.pad_end(17)} {time}  {counts}")
  }
}
