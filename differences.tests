test "sorting keeps the order of one position's changes, and what was already in the list" {
  var out: List<Change> = [Change { position: 9, value: 0 }]
  append_sorted(edit out, List.filled_by(100, n => Change { position: 1 - n % 2, value: u32(n) }))
  odd = List.filled_by(50, n => Change { position: 0, value: u32(2 * n + 1) })
  even = List.filled_by(50, n => Change { position: 1, value: u32(2 * n) })
  expect out[0].position == 9 and out[1..] == odd + even
}

test "the differences are the positions whose values differ" (size: u8, flips: List<(u8, u32)>) {
  before = List.filled_by(Int(size) + 1, position => u32(position))
  var after = copy before, found = List<Change>(), expected = List<Change>()
  for (pick, bits) in flips { after[Int(pick) % after.size] ^= bits }
  for position, value in after {
    if value != position { expected.push(Change { position, value }) }
  }

  append_differences(edit found, before, after)
  expect found == expected
}
