// How many other slots a search for one of the known halves passes, on average.
fn Halves.mean_detour(self) -> F64 {
  var total = 0
  for at, half in @slots {
    if half != no_id { total += (at - @first_slot(@keys[half])) & (@slots.size - 1) }
  }

  F64(total) / F64(@count)
}

// Halves whose keys have one field that rises by this step, and starts at the bit `shift`.
fn rising_halves(step: u32, shift: Int) -> Halves {
  var halves = Halves {}
  for half in 0..u32(256) {
    field = u64(half *% step) << (shift % 64)
    halves.add(half, if shift < 64 { Key { low: field } } else { Key { high: field } })
  }

  halves
}

// The table is an eighth full, where random slots would give a detour of 0.07.
test "halves don't crowd together if a value rises by any step up to 10,000" {
  shift = each(0, 32, 64, 96)
  for step in 1..=u32(10_000) { expect rising_halves(step, shift).mean_detour() < 0.5 }
}

// Any step in any lane, as long as the value doesn't come back to where it was.
type Step = u32 where it % (1 << 25) != 0
type Lane = Int where 0 <= it < 4

test "halves don't crowd together, however a value rises" (step: Step, lane: Lane) {
  expect rising_halves(step, 32 * lane).mean_detour() < 0.5
}
