// Describes a successor by how it differs from its parent.

// Sets the value at one position of a state.
pub data Change { position: Size, value: u32 }

// The number of values that are compared at once.
const block_size = 16

// Appends the changes in order of position. Those of one position keep their order.
pub inline fn append_sorted(edit out: List<Change>, changes: [Change]) {
  start = out.size
  out.extend(changes)
  if not changes.is_sorted_by(change => change.position) {
    out[start..].sort_by(change => change.position)
  }
}

// Appends the changes that turn `before` into `after`, in order of position.
pub simd fn append_differences(edit out: List<Change>, before: [u32], after: [u32]) {
  require before.size == after.size

  var start: Size = 0
  while start + block_size <= after.size {
    var differing: u32 = 0
    for lane in 0..block_size {
      differing |= if before[start + lane] != after[start + lane] { u32(1) << lane } else { 0 }
    }

    while differing != 0 {
      position = start + differing.trailing_zeros()
      out.push(Change { position, value: after[position] })
      differing &= differing - 1
    }

    start += block_size
  }

  for position in start..after.size {
    if before[position] != after[position] { out.push(Change { position, value: after[position] }) }
  }
}
