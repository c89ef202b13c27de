import ./pairs { max_pairs }

// With so few values, generated pairs often repeat, and some are only just too long to be short.
table Side | value: u32 {
  zero     | 0
  one      | 1
  longest  | 0xffff
  too_long | 0x1_0000
  all_bits | 0xffff_ffff
}

test "a table numbers pairs as a list without repeats would" (sides: List<(Side, Side)>) {
  var interned = RootTable.new(max_pairs), model = List<Pair>()
  for (left, right) in sides {
    pair = Pair(left.value, right.value)
    expect interned.find(pair).map(id => Int(id)) == model.find(pair)
    model.push_unique(pair)
    expect model.find(pair) == Int(interned.intern(pair))
  }

  expect List.filled_by(interned.size(), id => interned.pair(id)) == model
}

type Series = untiled | along_left | along_right

fn Series.tiling(self) -> Tiling {
  match self {
    :untiled => untiled
    :along_left => Tiling.along(Pair(1, 0))
    :along_right => Tiling.along(Pair(0, 1))
  }
}

// Returns the nth of a series of pairs that suits its tiling.
fn pair_for(series: Series, n: Int) -> Pair {
  match series {
    :untiled => Pair(u32(n), u32(n))
    :along_left => Pair(u32(n % 300), u32(n / 300))
    :along_right => Pair(u32(n / 300), u32(n % 300))
  }
}

test "a growing table chooses the tiles that suit its pairs, and keeps their ids" {
  series = each(Series.all)
  var interned = RootTable.new(max_pairs)
  for n in 0..100_000 { expect interned.intern(pair_for(series, n)) == n }
  expect interned.tiling == series.tiling()
  for n in 0..100_000 { expect interned.intern(pair_for(series, n)) == n }
  expect interned.find(pair_for(series, 100_000)) is none
}

test "ids survive a change of tiles" {
  var interned = RootTable.new(max_pairs)
  pairs = List.filled_by(110_000, n => {
    if n < 20_000 { pair_for(:along_left, n) } else { pair_for(:along_right, 100_000 + n) }
  })

  for id, pair in pairs {
    expect interned.intern(pair) == id
    if id == 20_000 { expect interned.tiling == Series.along_left.tiling() }
  }

  expect interned.tiling == Series.along_right.tiling()
  for id, pair in pairs { expect interned.find(pair) == u32(id) }
}

// A stride that shared a factor with the number of slots would only ever reach some of them.
test "pairs whose first slots are a multiple of a tile apart all fit" {
  var interned = RootTable.new(max_pairs)
  for n in 0..10_000 { _ = interned.intern(pair_for(:along_right, n)) }
  crowd = List
    .filled_by(1000 * tile_size, n => Pair(u32(1000 + n % 1000), u32(n / 1000)))
    .filter(pair => interned.hash(pair) % tile_size == 0)
  for at, pair in crowd { expect interned.intern(pair) == 10_000 + at }
  expect interned.tiling.stride > 1 and crowd.size > interned.slots.size / tile_size
  for at, pair in crowd { expect interned.find(pair) == u32(10_000 + at) }
}

test "pairs with the same hash are told apart" {
  a = Pair(31, 400)
  b = Pair(48, 386)
  var interned = RootTable.new(max_pairs)
  expect interned.hash(a) == interned.hash(b)
  expect interned.intern(a) == 0 and interned.find(b) is none
  expect interned.intern(b) == 1 and interned.intern(a) == 0 and interned.find(b) == 1
}

test "a full table refuses a new pair, and still finds its old ones" {
  var interned = RootTable.new(1)
  expect interned.intern(Pair(1, 2)) == 0
  expect interned.intern(Pair(2, 1)) fails Full {}
  expect interned.intern(Pair(1, 2)) == 0 and interned.find(Pair(2, 1)) is none
}

// The rest is for crowding.tests, which can't see inside a table.

fn table_of(wanted: [Pair]) -> RootTable {
  var interned = RootTable.new(max_pairs)
  for pair in wanted { _ = interned.intern(pair) }
  interned
}

// How many other slots a search for one of these pairs passes, on average, in a table of them.
pub fn mean_detour(wanted: [Pair]) -> F64 {
  interned = table_of(wanted)
  var total = 0
  for id in 0..interned.size() {
    hash = interned.hash(interned.pair(id))
    var at = hash & interned.mask
    while interned.id_in_slot(at, hash) != id {
      (at, total) = ((at +% interned.tiling.stride) & interned.mask, total + 1)
    }
  }

  F64(total) / F64(interned.size())
}

pub fn hashes_of(wanted: [Pair]) -> List<u32> {
  interned = table_of(wanted)
  wanted.map(pair => interned.hash(pair))
}
