// Why a comparison misses no difference, and sorting doesn't alter what changes do.

part of differences

proof fn lowest_bit(bits: u32) {
  require bits != 0

  spec lowest = bits.trailing_zeros()
  claim has_bit32(bits, lowest)
  claim every lane in 0..32 {
    if lane < lowest { not has_bit32(bits, lane) }
  }

  claim every lane in 0..32 {
    has_bit32(bits & (bits - 1), lane) == (has_bit32(bits, lane) and lane != lowest)
  }
}

proof fn last_value_by_filter(changes: [Change], position: Int) {
  claim last_value(changes, position)
    == changes.filter(change => change.position == position).last()?.value
}

proof fn sorting_keeps_effect(sorted: [Change], given: [Change]) {
  require is_in_order(sorted), keeps_ties(sorted, given, (a, b) => a.position < b.position)
  claim have_same_effect(sorted, given)

  prove every position: Size { last_value(sorted, position) == last_value(given, position) } by {
    last_value_by_filter(sorted, position)
    last_value_by_filter(given, position)
    prove sorted.filter(change => change.position == position)
      == given.filter(change => change.position == position)
  }
}

pub proof fn unnamed_position_has_no_value(changes: [Change], position: Int) {
  claim (last_value(changes, position) is none)
    == every change in changes { change.position != position }
}

// The first `count` values only meet the changes before `split`, and the others only meet the rest.
pub proof fn sides_change_apart(
  values: [u32],
  start: Int,
  changes: [Change],
  count: Int,
  split: Int,
) {
  require 0 <= count <= values.size, 0 <= split <= changes.size
  require every at, change in changes { (at < split) == (change.position < start + count) }

  spec whole = changed_from(values, start, changes)
  claim whole[..count] == changed_from(values[..count], start, changes[..split])
  claim whole[count..] == changed_from(values[count..], start + count, changes[split..])

  prove every at in 0..values.size {
    last_value(changes, start + at)
      == last_value(if at < count { changes[..split] } else { changes[split..] }, start + at)
  } by {
    unnamed_position_has_no_value(changes[..split], start + at)
  }
}
