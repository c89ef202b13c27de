// Checks that a search, and restoring its checkpoint, take about as long whatever a clock's step.
// slow/clocks.stet has larger searches.

import ../support/clocks { Chain, check_steps, tick_count }

fn main() {
  // At this width, each tick stores one new half and a root.
  narrow = Chain { width: 4, position: 3, pair_count: 2 * tick_count }
  check_steps(:chain(narrow), [248, 992, 3632, 7037])
  check_steps(:chain(Chain { width: 100, position: 99 }), [248, 992, 3632, 7037])

  // So few halves leave the shortcuts on.
  check_steps(:chain(Chain { width: 8, position: 0, size: 60_000 }), [17_711, 28_657, 46_368])
}
