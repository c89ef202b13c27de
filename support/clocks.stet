// Checks that a search in which one value is a clock, and restoring its checkpoint, take about as
// long whatever the clock's step. test/clocks.stet and slow/clocks.stet choose the searches.

import treestore { Change, Store }
import ./checks { check }
import ./saving { full, restore }

pub const tick_count = 600_000
const max_slowdown = 3

// A busy machine can spoil one try, but a slow step is slow in all of them.
const max_tries = 5

// In a chain, each state is the last one with its clock raised. The other search is breadth first,
// and has two dials of four settings beside its clock.
pub type Search = chain(Chain) | with_dials

// If `pair_count` is given, the store should end up with that many pairs.
pub data Chain { width: Int, position: Size, size: Int = tick_count, pair_count: Int? = none }

fn run_chain(chain: Chain, step: u32) -> Store {
  var store = Store.new(chain.width)
  var last = store.add(List.filled(chain.width, u32(0))).handle
  for tick in 1..u32(chain.size) {
    last = store.add_changes(last, [Change { position: chain.position, value: tick * step }]).handle
  }

  check(store.size() == chain.size, "each tick is a new state")
  if chain.pair_count is some(count) { check(store.pair_count() == count, "no pair repeats") }
  store
}

fn run_with_dials(step: u32) -> Store {
  var store = Store.new(8), state = List.filled(8, u32(0)), next = 0
  _ = store.add(state)
  while next < store.size() {
    parent = store.handle_at(next)
    store.expand_into(parent, edit state)
    for position in 0..2 {
      _ = store.add_changes(parent, [Change { position, value: (state[position] + 1) % 4 }])
    }

    if state[3] < tick_count * step {
      _ = store.add_changes(parent, [Change { position: 3, value: state[3] + step }])
    }

    next += 1
  }

  // With a step of 1, three more of the clock's quarters are the same as the dials'.
  check(store.size() == 9_600_016, "every state is found")
  check(store.pair_count() == if step == 1 { 19_800_045 } else { 19_800_048 }, "no pair repeats")
  store
}

data Times { search: Duration, restore: Duration }

fn measure(search: Search, step: u32) -> Times {
  var start = Clock.monotonic()
  var store = match search {
    :chain(chain) => run_chain(chain, step)
    :with_dials => run_with_dials(step)
  }

  search_time = Clock.monotonic() - start

  file = full(edit store, "")
  start = Clock.monotonic()
  restored = restore(store.width, file)
  check(restored.store.pair_count() == store.pair_count(), "every pair is restored")
  Times { search: search_time, restore: Clock.monotonic() - start }
}

fn Times.is_near(self, usual: Times) -> Bool {
  @search <= usual.search * max_slowdown and @restore <= usual.restore * max_slowdown
}

// Panics if any of these steps takes much longer than a step of 1.
pub fn check_steps(search: Search, steps: [u32]) {
  var usual = measure(search, 1)
  for step in steps {
    for attempt in 1..=max_tries {
      taken = measure(search, step)
      if taken.is_near(usual) { break }
      Console.print("{search} takes {taken} with a step of {step}, and {usual} with 1")
      check(attempt < max_tries, "a clock's step hardly matters")
      usual = measure(search, 1)
    }
  }
}
