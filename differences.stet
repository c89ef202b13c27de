// Describes a successor by how it differs from its parent.

part proofs/differences

// Sets the value at one position of a state.
pub data Change { position: Size, value: u32 }

// The value that the last change to this position sets, if there is one.
pub spec fn last_value(changes: [Change], position: Int) -> u32? {
  last = changes.last() else return none
  if last.position == position {
    last.value
  } else {
    last_value(changes[..changes.size - 1], position)
  }
}

// The state with these changes made in order.
pub spec fn changed(state: [u32], changes: [Change]) -> [u32] {
  claim result.size == state.size
  claim every position in 0..state.size {
    result[position] == (last_value(changes, position) else state[position])
  }

  last = changes.last() else return state
  so_far = changed(state, changes[..changes.size - 1])
  if last.position < state.size { so_far.with_item_at(last.position, last.value) } else { so_far }
}

// Whether these do the same to any state.
pub spec fn have_same_effect(a: [Change], b: [Change]) -> Bool {
  every position: Size { last_value(a, position) == last_value(b, position) }
}

pub spec fn is_in_order(changes: [Change]) -> Bool {
  every later in 0..changes.size {
    every earlier in 0..later { changes[earlier].position <= changes[later].position }
  }
}

// Whether all of these positions are in a state of this width.
pub spec fn are_inside(changes: [Change], width: Int) -> Bool {
  every change in changes { change.position < width }
}

// Appends the changes in order of position. Those of one position keep their order.
pub inline fn append_sorted(edit out: List<Change>, changes: [Change]) {
  claim never panics
  claim out.size == old out.size + changes.size and (old out).is_prefix_of(out)
  claim is_in_order(out[old out.size..]) and have_same_effect(out[old out.size..], changes)

  start = out.size
  var is_sorted = true, previous: Size = 0
  for at, change in changes {
    invariant if is_sorted {
      is_in_order(changes[..at]) and every done in changes[..at] { done.position <= previous }
    }

    out.push(change)
    if change.position < previous { is_sorted = false }
    previous = change.position
  }

  if not is_sorted { sort(edit out[start..]) }
}

fn sort(edit changes: [Change]) {
  claim is_in_order(changes) and have_same_effect(changes, old changes)

  changes.sort_by(change => change.position)
  proof sorting_keeps_effect(changes, old changes)
}

// Appends the changes that turn `before` into `after`, in order of position.
internal simd fn append_differences(edit out: List<Change>, before: [u32], after: [u32]) {
  require before.size == after.size
  proved require out.is_empty()
  claim never panics
  claim is_in_order(out) and are_inside(out, after.size) and changed(before, out) == after

  var differences = Differences.new()
  while differences.next(before, after) is some(change) {
    invariant is_in_order(out) and are_inside(out, differences.done)
    invariant changed(before, out) == differences.so_far(before, after)

    out.push(change)
  }
}

// Gives the changes that turn one state into another, in order of position. It compares 32
// positions at a time, and `bits` has those before `end` that differ and are still to be given.
pub type Differences {
  end: Size = 0,
  bits: u32 = 0,
  // It has given every change before this position.
  pub readonly done: ProofOnly<Size> = proof_only(0),
}

pub inline fn Differences.new() -> Differences { Differences {} }

// Whether this is partway through comparing these states.
pub spec fn Differences.is_between(self, before: [u32], after: [u32]) -> Bool {
  before.size == after.size
    and @done <= min(@end, after.size)
    and (every position in @done..@end - 32 { not differs(before, after, position) })
    and every lane in 0..32 {
      has_bit32(@bits, lane)
        == (@end - 32 + lane >= @done and differs(before, after, @end - 32 + lane))
    }
}

// What the changes that it has given make of `before`.
pub spec fn Differences.so_far(self, before: [u32], after: [u32]) -> [u32] {
  require @done <= after.size == before.size

  after[..@done] + before[@done..]
}

spec fn differs(before: [u32], after: [u32], position: Int) -> Bool {
  before.get(position) != after.get(position)
}

// It's only fast inside a `simd fn`.
internal inline fn Differences.next(edit self, before: [u32], after: [u32]) -> Change? {
  require before.size == after.size
  proved require @is_between(before, after)
  claim never panics
  claim @is_between(before, after)
  claim if result is some(change) {
    old @done <= change.position < after.size
      and @done == change.position + 1
      and change.value != before[change.position]
      and @so_far(before, after)
        == (old self).so_far(before, after).with_item_at(change.position, change.value)
  } else {
    (old self).so_far(before, after) == after
  }

  while @bits == 0 {
    invariant @is_between(before, after) and @done == old @done

    if @end >= after.size { return none }
    @bits = if @end + 32 <= after.size {
      differing<32>(before, after, @end)
    } else {
      last_differing(before, after, @end)
    }

    @end += 32
  }

  lane = @bits.trailing_zeros()
  position = @end - 32 + lane
  proof lowest_bit(@bits)
  prove every earlier in @done..position { not differs(before, after, earlier) }

  @bits &= @bits - 1
  @done = proof_only(position + 1)
  Change { position, value: after[position] }
}

// Whether the bits say which of the `count` positions from `start` on differ.
spec fn marks(bits: u32, before: [u32], after: [u32], start: Int, count: Int) -> Bool {
  every lane in 0..32 {
    has_bit32(bits, lane) == (lane < count and differs(before, after, start + lane))
  }
}

// Returns a bit for each of n positions, which is set if its values differ.
inline fn differing<n>(before: [u32], after: [u32], start: Size) -> u32 {
  require before.size == after.size, start + n <= after.size
  claim marks(result, before, after, start, n)

  var bits: u32 = 0
  for lane in 0..n {
    bits |= if before[start + lane] != after[start + lane] { u32(1) << lane } else { 0 }
  }

  bits
}

// The same, for the fewer than 32 positions from `start` on. They're compared as whole vectors,
// which may overlap each other or earlier positions.
inline fn last_differing(before: [u32], after: [u32], start: Size) -> u32 {
  require before.size == after.size, start <= after.size < start + 32
  claim marks(result, before, after, start, 32)

  size = after.size
  count = size - start
  if count >= 16 {
    differing<16>(before, after, start) | (differing<16>(before, after, size - 16) <<% (count - 16))
  } else if count >= 8 {
    differing<8>(before, after, start) | (differing<8>(before, after, size - 8) <<% (count - 8))
  } else if size >= 8 {
    differing<8>(before, after, size - 8) >> (8 - count)
  } else {
    var bits: u32 = 0
    for at in 0..count {
      invariant marks(bits, before, after, start, at)

      bits |= u32(before[start + at] != after[start + at]) << at
    }

    bits
  }
}
