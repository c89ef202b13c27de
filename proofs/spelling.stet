// Why a move's bits do what its changes do.

part of moves

// The value that one spelled change sets at this position.
spec fn value_set_by(change: u64, position: Int) -> u32? {
  if position >= 0 and change % 0x1_0000 / 128 == position + 1 { u32(change % 128) } else { none }
}

spec fn Move.with_change(self, change: u16) -> Move {
  require @bits < 1 << 48

  Move { bits: @bits * 0x1_0000 + change }
}

proof fn last_change_comes_first(move: Move, change: u16) {
  require move.bits < 1 << 48
  claim every position: Size {
    move.with_change(change).value_at(position)
      == (value_set_by(change, position) else move.value_at(position))
  }
}

// Whether the last change of this move, and so any change of one side's, is before `middle`.
spec fn Move.is_left(self, middle: Int) -> Bool { @bits % 0x1_0000 / 128 <= middle }

spec fn Move.is_split_into(self, left: Move, right: Move, middle: Int) -> Bool {
  (left == no_changes or left.is_left(middle))
    and (right == no_changes or not right.is_left(middle))
    and every position: Size {
      left.value_at(position) == (if position < middle { @value_at(position) } else { none })
        and right.value_at(position) == (if position < middle { none } else { @value_at(position) })
    }
}

// The changes that are spelled above the last `count`.
spec fn Move.without_last(self, count: Int) -> Move {
  match count {
    0 => self
    1 => Move { bits: @bits >> 16 }
    2 => Move { bits: @bits >> 32 }
    3 => Move { bits: @bits >> 48 }
    else => no_changes
  }
}

// Whether there's room to spell this many more changes.
spec fn Move.has_room(self, count: Int) -> Bool {
  match count {
    0 => true
    1 => @bits < 1 << 48
    2 => @bits < 1 << 32
    3 => @bits < 1 << 16
    else => @bits == 0
  }
}

proof fn changes_come_off_in_order(move: Move, index: Int) {
  require 0 <= index < max_changes
  claim move.without_last(index + 1).bits < 1 << 48
  claim move.without_last(index)
    == move.without_last(index + 1).with_change(u16.wrap(move.bits >> (index * change_bits)))
}
