// Describes a successor by how it differs from its parent.

// Sets the value at one position of a state.
pub data Change { position: Size, value: u32 }

// Appends the changes in order of position. Those of one position keep their order.
pub inline fn append_sorted(edit out: List<Change>, changes: [Change]) {
  start = out.size
  var is_sorted = true, previous: Size = 0
  for change in changes {
    out.push(change)
    if change.position < previous { is_sorted = false }
    previous = change.position
  }

  if not is_sorted { sort(edit out[start..]) }
}

fn sort(edit changes: [Change]) { changes.sort_by(change => change.position) }

// Appends the changes that turn `before` into `after`, in order of position.
pub simd fn append_differences(edit out: List<Change>, before: [u32], after: [u32]) {
  require before.size == after.size

  _ = each_difference(before, after, change => {
    out.push(change)
    true
  })
}

// Calls `visit` with each change that turns `before` into `after`, in order of position. If `visit`
// returns false, this stops and does too. It's only fast inside a `simd fn`.
pub inline fn each_difference(before: [u32], after: [u32], visit: fn(Change) -> Bool) -> Bool {
  require before.size == after.size

  var start: Size = 0
  while start + 32 <= after.size {
    if not visit_bits(differing<32>(before, after, start), after, start, visit) { return false }
    start += 32
  }

  visit_bits(last_differing(before, after, start), after, start, visit)
}

inline fn visit_bits(bits: u32, after: [u32], start: Size, visit: fn(Change) -> Bool) -> Bool {
  var remaining = bits
  while remaining != 0 {
    position = start + remaining.trailing_zeros()
    if not visit(Change { position, value: after[position] }) { return false }
    remaining &= remaining - 1
  }

  true
}

// Returns a bit for each of n positions, which is set if its values differ.
inline fn differing<n>(before: [u32], after: [u32], start: Size) -> u32 {
  require before.size == after.size, start + n <= after.size

  var bits: u32 = 0
  for lane in 0..n {
    bits |= if before[start + lane] != after[start + lane] { u32(1) << lane } else { 0 }
  }

  bits
}

// The same, for the fewer than 32 positions from `start` on. They're compared as whole vectors,
// which may overlap each other or earlier positions.
inline fn last_differing(before: [u32], after: [u32], start: Size) -> u32 {
  require before.size == after.size, start <= after.size < start + 32

  size = after.size
  count = size - start
  if count >= 16 {
    differing<16>(before, after, start) | (differing<16>(before, after, size - 16) <<% (count - 16))
  } else if count >= 8 {
    differing<8>(before, after, start) | (differing<8>(before, after, size - 8) <<% (count - 8))
  } else if size >= 8 {
    differing<8>(before, after, size - 8) >> (8 - count)
  } else {
    var bits: u32 = 0
    for at in 0..count { bits |= u32(before[start + at] != after[start + at]) << at }
    bits
  }
}
