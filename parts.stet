// Turns a state into a single pair, its root, and back.
//
// A state is split into halves, then quarters, and so on down to single values. Each of those parts
// is known by a 32-bit number: a single value by itself, and a longer part by the id of the pair of
// its halves' numbers. A part's place in the tree says which kind it is, so the two can't be
// confused.

part shapes, proofs/parts, proofs/shapes

import ./pairs { Capacity, Full, Pair, PairTable }

// The number of values in a state. The limit lets a u32 number the parts of one state.
pub type Width = Int where 1 <= it <= 1 << 30

// The levels that the widest states need.
pub const max_levels = 29

// levels[0] has the halves of states, levels[1] the quarters, and so on. The lower levels seldom
// have many pairs, and a table of their own keeps those together in the cache.
pub type Parts { pub readonly levels: List<PairTable> }

pub spec fn left_half(values: [u32]) -> [u32] { values[..values.size - values.size / 2] }
pub spec fn right_half(values: [u32]) -> [u32] { values[values.size - values.size / 2..] }

// Whether `number` stands for these values, as a part at this level.
pub spec fn Parts.is_part(self, number: u32, values: [u32], level: Int) -> Bool {
  decreases values.size

  if values.size <= 1 { return number == (values.first() else 0) }
  halves = @stored_halves(number, level) else return false
  @is_part(halves.left(), left_half(values), level + 1)
    and @is_part(halves.right(), right_half(values), level + 1)
}

// Whether this is the pair of the numbers of these values' halves.
pub spec fn Parts.are_halves(self, halves: Pair, values: [u32], level: Int) -> Bool {
  @is_part(halves.left(), left_half(values), level)
    and @is_part(halves.right(), right_half(values), level)
}

pub spec fn Parts.stored_halves(self, number: u32, level: Int) -> Pair? {
  (try @levels.get(level)).pairs.get(number)
}

// The values that a number stands for, in a part of this size.
pub spec fn Parts.part_values(self, number: u32, size: Int, level: Int) -> [u32] {
  decreases size
  claim result.size == max(size, 0)

  if size <= 1 {
    return if size == 1 { [number] } else { [] }
  }

  halves = @stored_halves(number, level) else Pair(0, 0)
  @part_values(halves.left(), size - size / 2, level + 1)
    + @part_values(halves.right(), size / 2, level + 1)
}

pub spec fn Parts.joined_values(self, halves: Pair, size: Int, level: Int) -> [u32] {
  @part_values(halves.left(), size - size / 2, level)
    + @part_values(halves.right(), size / 2, level)
}

// Whether this is the root of this state, all of whose parts are then stored.
pub spec fn Parts.is_root(self, root: Pair, state: [u32]) -> Bool { @are_halves(root, state, 0) }

// Whether there are enough levels, from this one down, for the halves of this many values.
pub spec fn Parts.has_levels(self, size: Int, level: Int) -> Bool {
  0 <= level <= @levels.size <= max_levels and size <= 2 << (@levels.size - level)
}

// Whether every pair of `earlier` has the same id here.
pub spec fn Parts.extends(self, earlier: Parts) -> Bool {
  @levels.size == earlier.levels.size and every level, known in earlier.levels {
    known.pairs.is_prefix_of(@levels[level].pairs) and known.capacity == @levels[level].capacity
  }
}

pub spec fn Parts.has_capacity(self, capacity: Int) -> Bool {
  every level in @levels { level.capacity == capacity }
}

// Whether some level has no room for another pair.
pub spec fn Parts.is_full(self) -> Bool {
  any level in @levels { level.pairs.size == level.capacity }
}

// Whether these values aren't stored as a part at this level, and some level has no room.
pub spec fn Parts.refuses_part(self, values: [u32], level: Int) -> Bool {
  @is_full() and every number: u32 { not @is_part(number, values, level) }
}

// The same, for one of their halves.
pub spec fn Parts.refuses(self, values: [u32], level: Int) -> Bool {
  @refuses_part(left_half(values), level) or @refuses_part(right_half(values), level)
}

pub fn Parts.new(width: Width, capacity: Capacity) -> Parts {
  claim result.levels.size == level_count(width) and result.has_capacity(capacity)
  claim result.is_whole(width)

  Parts { levels: List.filled(level_count(width), PairTable.new(capacity)) }
}

// The number of times that a state has to be halved to leave nothing longer than a pair.
pub fn level_count(width: Width) -> Size {
  claim result <= max_levels and width <= 2 << result

  max((width - 1).bit_width() - 1, 0)
}

// The size of a part's left half, which gets the odd value.
pub fn left_size(size: Size) -> Size { size - size / 2 }

// Returns the number of the part that has these halves and values, and stores it if it's new.
internal inline fn Parts.intern_halves(
  edit self,
  level: Int,
  halves: Pair,
  values: ProofOnly<List<u32>>,
) -> u32 fails Full {
  proved require 0 <= level < @levels.size
    and values.size > 1
    and @are_halves(halves, values, level + 1)
  claim never panics
  claim @extends(old self)
  claim if succeeds { @is_part(result, values, level) } else { @refuses_part(values, level) }

  proof part_has_one_pair(self, halves, values, level)
  @levels[level].intern(halves)
}

pub inline fn Parts.halves(self, level: Int, part: u32) -> Pair { @levels[level].pairs[part] }

// Stores any of the halves of `values` that are new, and returns the pair of their numbers.
internal fn Parts.intern(edit self, values: [u32], level: Size = 0) -> Pair fails Full {
  proved require @has_levels(values.size, level)
  decreases max(2 * values.size, 4)
  claim never panics except ["deep recursion"]
  claim @extends(old self)
  claim if succeeds { @are_halves(result, values, level) } else { @refuses(values, level) }

  middle = left_size(values.size)

  // allow(deep-input): each level halves the state, so there are at most 30.
  left = @intern_part(values[..middle], level)
  Pair(left, @intern_part(values[middle..], level))
}

fn Parts.intern_part(edit self, values: [u32], level: Size) -> u32 fails Full {
  proved require values.size <= 1 or @has_levels(values.size, level + 1)
  decreases 2 * values.size + 1
  claim never panics except ["deep recursion"]
  claim @extends(old self)
  claim if succeeds { @is_part(result, values, level) } else { @refuses_part(values, level) }

  match values {
    [] => 0  // This is the right half of a state with one value.
    [value] => value
    else => {
      halves = @intern(values, level + 1)
      @intern_halves(level, halves, proof_only(values))
    }
  }
}

// Like `intern`, but returns none instead of storing a new part.
internal fn Parts.find(self, values: [u32], level: Size = 0) -> Pair? {
  proved require @has_levels(values.size, level)
  decreases max(2 * values.size, 4)
  claim never panics except ["deep recursion"]
  claim every root: Pair { (result == root) == @are_halves(root, values, level) }

  middle = left_size(values.size)

  // allow(deep-input): each level halves the state, so there are at most 30.
  Pair(try @find_part(values[..middle], level), try @find_part(values[middle..], level))
}

fn Parts.find_part(self, values: [u32], level: Size) -> u32? {
  proved require values.size <= 1 or @has_levels(values.size, level + 1)
  decreases 2 * values.size + 1
  claim never panics except ["deep recursion"]
  claim every number: u32 { (result == number) == @is_part(number, values, level) }

  match values {
    [] => 0
    [value] => value
    else => @levels[level].find(try @find(values, level + 1))
  }
}

// Writes out the values that `intern` turned into this pair.
internal fn Parts.expand(self, halves: Pair, edit values: [u32], level: Size = 0) {
  proved require @are_halves(halves, @joined_values(halves, values.size, level), level)
    and level <= @levels.size
  decreases max(2 * values.size, 4)
  claim never panics except ["deep recursion"]
  claim values == @joined_values(halves, values.size, level)

  middle = left_size(values.size)

  // allow(deep-input): each level halves the state, so there are at most 30.
  @expand_part(halves.left(), edit values[..middle], level)
  @expand_part(halves.right(), edit values[middle..], level)
}

fn Parts.expand_part(self, part: u32, edit values: [u32], level: Size) {
  proved require @is_part(part, @part_values(part, values.size, level), level)
    and level <= @levels.size
  decreases 2 * values.size + 1
  claim never panics except ["deep recursion"]
  claim values == @part_values(part, values.size, level)

  match values.size {
    0 => {}
    1 => values[0] = part
    else => @expand(@halves(level, part), edit values, level + 1)
  }
}

pub fn Parts.half_count(self) -> Size { @levels.first()?.pairs.size else 0 }

pub fn Parts.pair_count(self) -> Int { @levels.sum(level => level.pairs.size) }

pub fn Parts.bytes_used(self) -> Int { @levels.sum(level => level.bytes_used()) }
