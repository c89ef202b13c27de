// Like test/clocks.stet, for searches of ten million states. Build it with `stet build`, which
// optimizes it, and then it takes about 20 seconds.

import ../support/clocks { Chain, check_steps }

fn main() {
  check_steps(:with_dials, [908, 1816, 7037])

  // These clocks are in the roots themselves, whose table is too large for the cache.
  for width in 1..=3 {
    check_steps(:chain(Chain { width, position: width - 1, size: 10_000_000 }), [100, 429])
  }
}
