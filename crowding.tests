// Checks that pairs with a clock on one side don't crowd together in the two tables of pairs. A
// wide state's clock is in a PairTable, and a narrow state's is in the RootTable.
//
// A table's mean detour is how many other slots a search for one of its pairs passes, on average.
import ./pairs { Pair }
import ./roots

// Pairs whose sides rise by these steps. A side that passes 2^32 wraps around.
fn rising_pairs(count: Size, first: Pair, left_step: u32, right_step: u32) -> List<Pair> {
  List.filled_by(count, n => {
    Pair(first.left() +% u32(n) *% left_step, first.right() +% u32(n) *% right_step)
  })
}

test "pairs don't crowd together if a side rises by any step up to 10,000" {
  (left, right) = each<(u32, u32)>((1, 0), (0, 1))
  for step in 1..=u32(10_000) {
    // These fill an eighth of either table, so random slots would give a mean detour of 0.07.
    rising = rising_pairs(256, Pair(0, 0), left * step, right * step)
    expect pairs.mean_detour(rising) < 0.5
    expect roots.mean_detour(rising) < 0.5
  }
}

test "pairs don't crowd together, wherever their sides start and however they rise" (
  first: Pair,
  left_step: u32,
  right_step: u32,
) {
  rising = rising_pairs(3 << 15, first, left_step, right_step)

  // This table is three quarters full, so random slots would give a mean detour of 1.5.
  expect pairs.mean_detour(rising) < 2.0

  // This table can have tiles. It's half full, so random slots would give a mean detour of 0.5.
  expect roots.mean_detour(rising[..1 << 16]) < 2.0
}

// A step of any size, of which 20,000 fit in a side.
type Step = u32 where 1 <= it <= 200_000

// Neighboring slots let a search read the table in order, and not wait for memory at each state.
test "in the roots, a side's next value nearly always gets the next slot, whatever its step" (
  start: u16,
  other_side: u32,
  step: Step,
  is_left: Bool,
) {
  rising = if is_left {
    rising_pairs(20_000, Pair(start, other_side), step, 0)
  } else {
    rising_pairs(20_000, Pair(other_side, start), 0, step)
  }

  hashes = roots.hashes_of(rising)
  jumps = List.filled_by(hashes.size - 1, id => hashes[id + 1] -% hashes[id]).count(gap => gap != 1)
  expect jumps < hashes.size / 100
}
