// Checks that pairs which come from outside make whole trees, without expanding any.
//
// The parts at one level have one of two sizes, the shorter being `width >> (level + 1)`. A pair
// doesn't say which it's for, and can come to be used for both. So each pair is checked for the
// shorter size as it's stored, and for the longer whenever another refers to it as that.

part of parts

// Whether `number` stands for some values, as a part of this size at this level.
pub spec fn Parts.has_part(self, number: u32, size: Int, level: Int) -> Bool {
  decreases size

  if size <= 1 { return size == 1 or number == 0 }
  halves = @stored_halves(number, level) else return false
  @has_part(halves.left(), size - size / 2, level + 1)
    and @has_part(halves.right(), size / 2, level + 1)
}

// Whether every stored pair stands for some values, as a part of its level's shorter size.
pub spec fn Parts.is_whole(self, width: Width) -> Bool {
  opaque
  every level in 0..@levels.size {
    every id: u32 {
      if id < @levels[level].pairs.size { @has_part(id, shorter_size(width, level), level) }
    }
  }
}

// Stores a pair as the next of its level, and returns true, if it's new and its halves are stored.
internal fn Parts.restore_pair(edit self, pair: Pair, width: Width, level: Size) -> Bool
    fails Full {
  proved require level < @levels.size and @levels.size == level_count(width) and @is_whole(width)
  claim never panics
  claim terminates
  claim @extends(old self) and @is_whole(width)
  claim if succeeds and result { @levels[level].pairs == old @levels[level].pairs + [pair] }

  size = width >> (level + 1)
  if size > 1 and not @has_halves(pair, size, proof_only(width), level + 1) { return false }

  next_id = @levels[level].pairs.size
  id = @levels[level].intern(pair)
  proof one_more_is_whole(old self, self, pair, width, level)
  id == next_id
}

// Whether this is the root of some state of this width.
internal inline fn Parts.has_root(self, root: Pair, width: Width) -> Bool {
  proved require @levels.size == level_count(width) and @is_whole(width)
  claim never panics
  claim terminates
  claim result == @is_root(root, @joined_values(root, width, 0))

  proof part_has_values(self, root.left(), left_size(width), 0)
  proof part_has_values(self, root.right(), width / 2, 0)  // The same goes for both halves.
  @has_halves(root, width, proof_only(width), 0)
}

inline fn Parts.has_halves(
  self,
  halves: Pair,
  size: Size,
  width: ProofOnly<Width>,
  level: Size,
) -> Bool {
  proved require @levels.size == level_count(width) and @is_whole(width) and level <= @levels.size
  proved require size / 2 == shorter_size(width, level)
  claim result
    == (@has_part(halves.left(), size - size / 2, level)
      and @has_part(halves.right(), size / 2, level))

  @is_stored(halves.left(), left_size(size), size / 2, width, level)
    and @is_stored(halves.right(), size / 2, size / 2, width, level)
}

// A longer part only differs from a shorter along the branch that has its extra value, so that's
// all that this has to follow.
inline fn Parts.is_stored(
  self,
  number: u32,
  size: Size,
  shorter: Size,
  width: ProofOnly<Width>,
  level: Size,
) -> Bool {
  proved require @levels.size == level_count(width) and @is_whole(width) and level <= @levels.size
  proved require shorter == shorter_size(width, level) and shorter <= size <= shorter + 1
  claim result == @has_part(number, size, level)

  if size <= 1 { return size == 1 or number == 0 }
  if size == shorter { return @levels.get(level)?.pairs.get(number) is not none }

  var part = number, part_size = size, part_level = level
  while part_size > 1 {
    decreases part_size

    // The branch only goes through parts of the longer size.
    invariant part_level <= @levels.size and part_size == shorter_size(width, part_level) + 1
    invariant @has_part(part, part_size, part_level) == @has_part(number, size, level)

    halves = @levels.get(part_level)?.pairs.get(part) else return false
    prove @has_part(part, part_size - 1, part_level)
    part = if part_size % 2 == 1 { halves.left() } else { halves.right() }
    part_size = left_size(part_size)
    part_level += 1
  }

  true
}
