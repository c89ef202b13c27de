// Why a comparison misses no difference, and sorting doesn't alter what changes do.

part of differences

proof fn lowest_bit(bits: u32) {
  require bits != 0

  spec lowest = bits.trailing_zeros()
  claim has_bit32(bits, lowest)
  claim every lane in 0..32 {
    if lane < lowest { not has_bit32(bits, lane) }
  }

  claim every lane in 0..32 {
    has_bit32(bits & (bits - 1), lane) == (has_bit32(bits, lane) and lane != lowest)
  }
}

proof fn last_value_by_filter(changes: [Change], position: Int) {
  claim last_value(changes, position)
    == changes.filter(change => change.position == position).last()?.value
}

proof fn sorting_keeps_effect(sorted: [Change], given: [Change]) {
  require is_in_order(sorted), keeps_ties(sorted, given, (a, b) => a.position < b.position)
  claim have_same_effect(sorted, given)

  prove every position: Size { last_value(sorted, position) == last_value(given, position) } by {
    last_value_by_filter(sorted, position)
    last_value_by_filter(given, position)
    prove sorted.filter(change => change.position == position)
      == given.filter(change => change.position == position)
  }
}

pub proof fn last_change_wins(changes: [Change], at: Int) {
  require 0 <= at < changes.size
  require every later in at + 1..changes.size { changes[later].position != changes[at].position }
  claim last_value(changes, changes[at].position) == changes[at].value
}

pub proof fn unnamed_position_has_no_value(changes: [Change], position: Int) {
  claim (last_value(changes, position) is none)
    == every change in changes { change.position != position }
}

// Nothing changes between the positions of two neighbors in a sorted list, or beyond its ends.
pub proof fn gap_is_unchanged(state: [u32], sorted: [Change], next: Int, from: Int, to: Int) {
  require is_in_order(sorted), 0 <= next <= sorted.size, 0 <= from, to <= state.size
  require next == 0 or sorted[next - 1].position < from
  require next == sorted.size or to <= sorted[next].position
  claim every position in from..to { changed(state, sorted)[position] == state[position] }
}
