// With so few values, generated pairs often repeat or mirror each other.
table Side | value: u32 {
  zero     | 0
  one      | 1
  top_bit  | 0x8000_0000
  all_bits | 0xffff_ffff
}

test "a table numbers pairs as a list without repeats would" (sides: List<(Side, Side)>) {
  var interned = PairTable.new(max_pairs), model = List<(Side, Side)>()
  for (left, right) in sides {
    pair = Pair(left.value, right.value)
    expect interned.find(pair).map(id => Int(id)) == model.find((left, right))
    model.push_unique((left, right))
    expect model.find((left, right)) == Int(interned.intern(pair))
  }

  expect interned.pairs.map(pair => (pair.left(), pair.right()))
    == model.map(((left, right)) => (left.value, right.value))
}

fn grid_pair(n: Int) -> Pair { Pair(u32(n % 300), u32(n / 300)) }

test "ids survive as the table grows past its sparse sizes" {
  var interned = PairTable.new(max_pairs)
  for n in 0..100_000 { expect interned.intern(grid_pair(n)) == n }
  expect interned.slots.size == 4 * max_sparse_slots
  for n in 0..100_000 { expect interned.intern(grid_pair(n)) == n }
  expect interned.find(grid_pair(100_000)) is none
}

test "pairs with the same hash are told apart" {
  a = Pair(72, 8)
  b = Pair(194, 156)
  expect a.hash() == b.hash()

  var interned = PairTable.new(max_pairs)
  expect interned.intern(a) == 0 and interned.find(b) is none
  expect interned.intern(b) == 1 and interned.find(a) == 0 and interned.find(b) == 1
}

test "a search wraps around from the last slot" {
  last = min_slots - 1
  crowd = List.filled_by(2000, grid_pair).filter(pair => pair.hash() % min_slots == last)
  var interned = PairTable.new(max_pairs)
  for id, pair in crowd { expect interned.intern(pair) == id }
  expect crowd.size > max_load(min_slots)
  for id, pair in crowd { expect interned.find(pair) == u32(id) }
}

test "a full table refuses a new pair, and still finds its old ones" {
  var interned = PairTable.new(1)
  expect interned.intern(Pair(1, 2)) == 0
  expect interned.intern(Pair(2, 1)) fails Full {}
  expect interned.intern(Pair(1, 2)) == 0 and interned.find(Pair(2, 1)) is none
}

// The largest table never outgrows the slots that a 32-bit hash can reach.
expect max_load(1 << 32) == max_pairs

// The rest is for crowding.tests, which can't see inside a table.

fn table_of(wanted: [Pair]) -> PairTable {
  var interned = PairTable.new(max_pairs)
  for pair in wanted { _ = interned.intern(pair) }
  interned
}

// How many other slots a search for one of these pairs passes, on average, in a table of them.
pub fn mean_detour(wanted: [Pair]) -> F64 {
  interned = table_of(wanted)
  var total = 0
  for at, slot in interned.slots {
    if slot != 0 {
      total += (u32(at) -% interned.pairs[(slot & interned.mask()) - 1].hash()) & interned.mask()
    }
  }

  F64(total) / F64(interned.pairs.size)
}
