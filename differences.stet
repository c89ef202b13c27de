// Describes a successor by how it differs from its parent.

// Sets the value at one position of a state.
pub data Change { position: Size, value: u32 }

// The number of values that are compared at once.
pub const block_size = 64

// Appends the changes in order of position. Those of one position keep their order.
pub inline fn append_sorted(edit out: List<Change>, changes: [Change]) {
  start = out.size
  out.extend(changes)
  if not changes.is_sorted_by(change => change.position) {
    out[start..].sort_by(change => change.position)
  }
}

// Appends the changes that turn `before` into `after`, in order of position.
pub simd fn append_differences(edit out: List<Change>, before: [u32], after: [u32]) {
  require before.size == after.size

  for start in 0..after.size by block_size {
    var differing = differing_bits(before, after, start)
    while differing != 0 {
      position = start + differing.trailing_zeros()
      out.push(Change { position, value: after[position] })
      differing &= differing - 1
    }
  }
}

// Returns a bit for each position of the block at `start`, which is set if its values differ. It's
// only fast inside a `simd fn`.
pub inline fn differing_bits(before: [u32], after: [u32], start: Size) -> u64 {
  require before.size == after.size, start < after.size

  end = min(start + block_size, after.size)
  var differing: u64 = 0, at = start
  if after.size < 8 {
    for position in 0..end {
      differing |= u64(before[position] != after[position]) << position
    }

    return differing
  }

  while at + 8 < end {
    differing |= differing_eight(before, after, at) << (at - start)
    at += 8
  }

  // The last eight may overlap those before them.
  differing | ((differing_eight(before, after, end - 8) >> (at + 8 - end)) << (at - start))
}

inline fn differing_eight(before: [u32], after: [u32], start: Size) -> u64 {
  require before.size == after.size, start + 8 <= after.size

  var differing: u32 = 0
  for lane in 0..8 {
    differing |= if before[start + lane] != after[start + lane] { u32(1) << lane } else { 0 }
  }

  u64(differing)
}
