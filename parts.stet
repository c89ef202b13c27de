// Turns a state into a single pair, its root, and back.
//
// A state is split into halves, then quarters, and so on down to single values. Each of those parts
// is known by a 32-bit number: a single value by itself, and a longer part by the id of the pair of
// its halves' numbers. A part's place in the tree says which kind it is, so the two can't be
// confused.

import ./pairs { Capacity, Full, Pair, PairTable }

// The number of values in a state. The limit lets a u32 number the parts of one state.
pub type Width = Int where 1 <= it <= 1 << 30

// levels[0] has the halves of states, levels[1] the quarters, and so on. The lower levels seldom
// have many pairs, and a table of their own keeps those together in the cache.
pub type Parts { levels: List<PairTable> }

pub fn Parts.new(width: Width, capacity: Capacity) -> Parts {
  Parts { levels: List.filled(level_count(width), PairTable.new(capacity)) }
}

// The number of times that a state has to be halved to leave nothing longer than a pair.
pub fn level_count(width: Width) -> Size { max((width - 1).bit_width() - 1, 0) }

// The size of a part's left half, which gets the odd value.
pub fn left_size(size: Size) -> Size { size - size / 2 }

// Returns the number of the part that has these halves, and stores it if it's new.
pub inline fn Parts.intern_halves(edit self, level: Int, halves: Pair) -> u32 fails Full {
  @levels[level].intern(halves)
}

pub inline fn Parts.halves(self, level: Int, part: u32) -> Pair { @levels[level].pairs[part] }

// Stores any of the halves of `values` that are new, and returns the pair of their numbers.
pub fn Parts.intern(edit self, values: [u32], level: Size = 0) -> Pair fails Full {
  middle = left_size(values.size)
  left = @intern_part(values[..middle], level)
  Pair(left, @intern_part(values[middle..], level))
}

fn Parts.intern_part(edit self, values: [u32], level: Size) -> u32 fails Full {
  match values {
    [] => 0  // This is the right half of a state with one value.
    [value] => value
    else => {
      // allow(may-not-terminate): each level halves the state, so there are at most 30.
      halves = @intern(values, level + 1)
      @intern_halves(level, halves)
    }
  }
}

// Like `intern`, but returns none instead of storing a new part.
pub fn Parts.find(self, values: [u32], level: Size = 0) -> Pair? {
  middle = left_size(values.size)
  Pair(try @find_part(values[..middle], level), try @find_part(values[middle..], level))
}

fn Parts.find_part(self, values: [u32], level: Size) -> u32? {
  match values {
    [] => 0
    [value] => value
    // allow(may-not-terminate): each level halves the state, so there are at most 30.
    else => @levels[level].find(try @find(values, level + 1))
  }
}

// Writes out the values that `intern` turned into this pair.
pub fn Parts.expand(self, halves: Pair, edit values: [u32], level: Size = 0) {
  middle = left_size(values.size)

  // allow(may-not-terminate): each level halves the state, so there are at most 30.
  @expand_part(halves.left(), edit values[..middle], level)
  @expand_part(halves.right(), edit values[middle..], level)
}

fn Parts.expand_part(self, part: u32, edit values: [u32], level: Size) {
  match values.size {
    0 => {}
    1 => values[0] = part
    else => @expand(@halves(level, part), edit values, level + 1)
  }
}

pub fn Parts.half_count(self) -> Size { @levels.first()?.pairs.size else 0 }

pub fn Parts.pair_count(self) -> Int { @levels.sum(level => level.pairs.size) }

pub fn Parts.bytes_used(self) -> Int { @levels.sum(level => level.bytes_used()) }
