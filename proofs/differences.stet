// Why a comparison misses no difference, and sorting doesn't alter what changes do.

part of differences

proof fn lowest_bit(bits: u32) {
  require bits != 0

  spec lowest = bits.trailing_zeros()
  claim has_bit32(bits, lowest)
  claim every lane in 0..32 {
    if lane < lowest { not has_bit32(bits, lane) }
  }

  claim every lane in 0..32 {
    has_bit32(bits & (bits - 1), lane) == (has_bit32(bits, lane) and lane != lowest)
  }
}

proof fn last_value_by_filter(changes: [Change], position: Int) {
  claim last_value(changes, position)
    == changes.filter(change => change.position == position).last()?.value
}

proof fn sorting_keeps_effect(sorted: [Change], given: [Change]) {
  require is_in_order(sorted), keeps_ties(sorted, given, (a, b) => a.position < b.position)
  claim have_same_effect(sorted, given)

  prove every position: Size { last_value(sorted, position) == last_value(given, position) } by {
    last_value_by_filter(sorted, position)
    last_value_by_filter(given, position)
    prove sorted.filter(change => change.position == position)
      == given.filter(change => change.position == position)
  }
}

// Once the changes before `at` are made, so are all of those before that one's position.
pub proof fn start_is_settled(state: [u32], sorted: [Change], at: Int) {
  require is_in_order(sorted), 0 <= at < sorted.size
  decreases sorted.size
  claim every position in 0..min(sorted[at].position, state.size) {
    changed(state, sorted)[position] == changed(state, sorted[..at])[position]
  }

  if at < sorted.size - 1 { start_is_settled(state, sorted[..sorted.size - 1], at) }
}
