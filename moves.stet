// Remembers what each move does to each half, so that most successors take two table reads.
//
// A move is a list of changes. A controller has few of them, and makes each one again and again
// from the same halves. This holds nothing that the tree doesn't, so it's free not to learn a move,
// and whenever it has no answer the store works one out.

part proofs/spelling, proofs/moves

import ./differences { Change, Differences, last_value }
import ./pairs { Pair, max_pairs, no_id }
import ./parts { Parts, Width }
import ./probing { is_power_of_two, steps_between }

// Up to four changes, spelled out in 16 bits each: the position + 1, and then the value.
pub type Move { bits: u64 }

const change_bits = 16
const value_bits = 7
const max_changes = 64 / change_bits
const max_position = (1 << (change_bits - value_bits)) - 2

const no_changes = Move { bits: 0 }

// Stands for every move that can't be spelled. It has a value with no position.
pub const large_move = Move { bits: 1 }

// The value that this move leaves at a position, if it sets one there.
pub spec fn Move.value_at(self, position: Int) -> u32? {
  opaque
  value_set_by(@bits, position)
    else value_set_by(@bits >> 16, position)
    else value_set_by(@bits >> 32, position)
    else value_set_by(@bits >> 48, position)
}

// Whether this does the same as these changes, or else is `large_move`.
pub spec fn Move.spells(self, changes: [Change]) -> Bool {
  self == large_move
    or every position: Size { @value_at(position) == last_value(changes, position) }
}

// Whether this only sets positions that are in a state of this width.
pub spec fn Move.is_inside(self, width: Int) -> Bool {
  every position: Size { position < width or @value_at(position) is none }
}

// What this move makes of the values of a state from the position `start` on.
pub spec fn Move.made_to(self, values: [u32], start: Int) -> [u32] {
  opaque

  claim result.size == values.size
  claim every at in 0..values.size { result[at] == (@value_at(start + at) else values[at]) }

  range_list(0, values.size).map(at => @value_at(start + at) else values[at])
}

// Whether this turns one state into the other, or else is `large_move`.
pub spec fn Move.turns(self, before: [u32], after: [u32]) -> Bool {
  self == large_move or @made_to(before, 0) == after
}

pub inline fn Move.of(changes: [Change]) -> Move {
  claim never panics
  claim result.spells(changes)

  if changes.size > max_changes { return large_move }
  var move = no_changes
  for at, change in changes {
    invariant move.has_room(max_changes - at)
    invariant every position: Size {
      move.value_at(position) == last_value(changes[..at], position)
    }

    move = move.followed_by(change) else return large_move
  }

  move
}

// The move that turns `before` into `after`. It's only fast inside a `simd fn`.
pub inline fn Move.between(before: [u32], after: [u32]) -> Move {
  require before.size == after.size
  claim never panics
  claim result.turns(before, after) and result.is_inside(after.size)

  var move = no_changes, differences = Differences.new()
  while differences.next(before, after) is some(change) {
    invariant move.made_to(before, 0) == differences.so_far(before, after)

    if move.bits >> (64 - change_bits) != 0 { return large_move }
    move = move.followed_by(change) else return large_move
  }

  move
}

inline fn Move.followed_by(self, change: Change) -> Move? {
  proved require @has_room(1)
  claim if result is some(longer) {
    longer.bits / 0x1_0000 == @bits and every position: Size {
      longer.value_at(position)
        == if position == change.position { change.value } else { @value_at(position) }
    }
  }

  if change.position > max_position or change.value >= 1 << value_bits { return none }
  Move { bits: (@bits << change_bits) + (u64(change.position + 1) << value_bits) + change.value }
}

// Returns the changes that come before the position `middle`, and the rest.
fn Move.split(self, middle: Size) -> (Move, Move) {
  claim never panics
  claim terminates
  claim @is_split_into(result.0, result.1, middle)
  claim if self == no_changes { result == (no_changes, no_changes) }

  var left = no_changes, right = no_changes
  for index in reverse 0..max_changes {
    invariant left.has_room(index) and right.has_room(index)
    invariant @without_last(index).is_split_into(left, right, middle)

    change = u16.wrap(@bits >> (index * change_bits))
    proof {
      changes_come_off_in_order(self, index)
      last_change_comes_first(@without_last(index + 1), change)
      last_change_comes_first(left, change)
    }

    if change == 0 { continue }
    edit side = if change >> value_bits <= middle { left } else { right }
    side.bits = (side.bits << change_bits) + change
  }

  (left, right)
}

// An outcome that hasn't been learned. Halves with numbers this high are left out.
const unknown: u16 = 0xffff

const min_slots = 16

// With more moves than this, the tables would be too large to be quick.
const max_moves = 4096

// There can be this many outcomes (2 MB), and one more for each state.
const spare_outcomes = 1 << 20

// Where a move's column for each half starts. An empty slot is also the slot of `no_changes`.
data Slot { move: Move = no_changes, left: u32 = 0, right: u32 = 0 }

// `outcomes` is a grid, stored by column. It has a column for each thing that a move does to one
// half, and a row for each half's number, where it gives the number of the changed half. Column 0
// is for a half that's left alone, so a lookup needn't ask which halves changed.
//
// `slots` finds the moves by linear probing, and is kept sparse. One state is open at a time, and
// it's the parent of the successors that are looked up.
pub type Moves {
  middle: Size,
  slots: List<Slot> = List.filled(min_slots, Slot {}),
  move_count: Size = 0,
  columns: Map<u64, Size> = Map(),  // All but column 0, by their changes.
  row_count: Size = 0,
  outcomes: List<u16> = [],

  // The open state.
  pub readonly open_id: u32 = no_id,
  left_row: u16 = 0,
  right_row: u16 = 0,
}

// Whether every outcome in the grid is what the tree gives, for states of this width.
pub spec fn Moves.agrees_with(self, stored: Parts, width: Width) -> Bool {
  opaque
  @middle == width - width / 2 and every changes: Move {
    every half: u32 {
      if @outcome(changes, half) != unknown {
        is_outcome(stored, width, changes, half, @outcome(changes, half))
      }
    }
  }
}

// Whether the grid says that this move turns the root `from` into `to`.
pub spec fn Moves.knows(self, from: Pair, move: Move, to: Pair) -> Bool {
  opaque
  (left, right) = move.split(@middle)
  to.left() == @outcome(left, from.left())
    and to.left() != unknown
    and to.right() == @outcome(right, from.right())
    and to.right() != unknown
}

// Whether the grid says nothing new, except perhaps that this move turns `from` into `to`.
pub spec fn Moves.has_learned(self, before: Moves, from: Pair, move: Move, to: Pair) -> Bool {
  opaque
  (left, right) = move.split(@middle)
  @middle == before.middle and every changes: Move {
    every half: u32 {
      outcome = @outcome(changes, half)
      outcome == before.outcome(changes, half)
        or (changes == no_changes and outcome == half)
        or (move != large_move and changes == left and half == from.left() and outcome == to.left())
        or (move != large_move
          and changes == right
          and half == from.right()
          and outcome == to.right())
    }
  }
}

pub spec fn Moves.open_root(self) -> Pair { Pair(@left_row, @right_row) }

// `middle` is the position at which a state's right half starts.
pub fn Moves.new(middle: Size) -> Moves {
  claim result.is_valid() and result.open_id == no_id
  claim every stored: Parts {
    every width: Width {
      if middle == width - width / 2 { result.agrees_with(stored, width) }
    }
  }

  Moves { middle }
}

pub inline fn Moves.is_open(self, id: u32) -> Bool { @open_id == id }

// Opens the state that has this id and root, if both of its halves have rows.
internal inline fn Moves.open(edit self, id: u32, root: Pair) {
  proved require @is_valid()
  claim @is_valid()
  claim (@open_id == id and @open_root() == root) or identical(self, old self)
  claim every stored: Parts {
    every width: Width {
      if (old self).agrees_with(stored, width) { @agrees_with(stored, width) }
    }
  }

  if max(root.left(), root.right()) < @row_count {
    (@open_id, @left_row, @right_row) = (id, u16(root.left()), u16(root.right()))
  }
}

// Returns the root of the open state after this move.
internal inline fn Moves.root_after(self, move: Move) -> Pair? {
  proved require @is_valid() and @open_id != no_id
  claim never panics
  claim if result is some(root) { move != large_move and @knows(@open_root(), move, root) }

  slot = @slots[try @find(move)]
  prove @is_slot(slot)
  left = @outcomes[Int(slot.left) + @left_row]
  right = @outcomes[Int(slot.right) + @right_row]
  if left == unknown or right == unknown { none } else { Pair(left, right) }
}

// Nearly every successor is looked up here, so this has one round where `hashing.mix` has two. One
// round can pile up a long series of keys that rise by a fixed step. But a move's values are below
// 128, so one value's series is short, and the slots are at most a sixteenth full. moves.tests
// counts the slots that a search passes for such a series.
//
// A product's best bits are its highest, so the bytes are swapped to bring those down.
inline fn Moves.first_slot(self, move: Move) -> Int {
  Int((move.bits *% 0x9e37_79b9_7f4a_7c15).swap_bytes() & u64(@slots.size - 1))
}

inline fn Moves.find(self, move: Move) -> Int? {
  proved require is_power_of_two(@slots.size) and filled_count(@slots) < @slots.size
  claim if result is some(at) { 0 <= at < @slots.size and @slots[at].move == move }

  var at = @first_slot(move)
  while @slots[at].move != move {
    decreases @steps_to_empty(at)

    proof probing.single_step_wraps(at, @slots.size)
    if @slots[at].move == no_changes { return none }
    at = (at + 1) & (@slots.size - 1)
  }

  at
}

// Remembers that this move turns the root `from` into `to`, if there's room. A store with more
// states allows more room.
internal fn Moves.learn(edit self, from: Pair, move: Move, to: Pair, state_count: Size) {
  proved require @is_valid() and state_count <= max_pairs
  claim never panics
  claim @is_valid() and @has_learned(old self, from, move, to)
  claim @open_id == old @open_id and @open_root() == (old self).open_root()

  highest = max(max(from.left(), from.right()), max(to.left(), to.right()))
  if move == large_move or highest >= unknown { return }

  // Adding a quarter each time leaves few rows unused.
  row_count = if highest < @row_count { @row_count } else { min(Int(highest) * 5 / 4 + 8, unknown) }

  // A new move may need two more columns.
  if row_count * (@column_count() + 2) > spare_outcomes + state_count { return }
  if row_count > @row_count { @add_rows(row_count) }
  if @find(move) is none and @move_count < max_moves { @add_move(move) }

  slot = @slots[@find(move) else return]
  spec (left, right) = move.split(@middle)
  spec before = self
  prove @is_slot(slot) and @knows_no_more_than(old self)
  proof column_is_in_grid(self, left)
  @outcomes[Int(slot.left) + from.left()] = u16(to.left())
  spec between = self
  @outcomes[Int(slot.right) + from.right()] = u16(to.right())
  proof one_outcome_changes(before, between, left, slot.left, from.left(), u16(to.left()))
  proof one_outcome_changes(between, self, right, slot.right, from.right(), u16(to.right()))
  prove every other in @slots { @is_slot(other) == before.is_slot(other) }
}

fn Moves.column_count(self) -> Int { 1 + @columns.size }

// Moves the columns apart in place, starting with the last.
fn Moves.add_rows(edit self, row_count: Size) {
  proved require @is_valid()
    and @row_count < row_count <= unknown
    and @column_count() * row_count <= 1 << 32
  claim never panics
  claim @is_valid() and @knows_no_more_than(old self) and @has_same_open_state(old self)
  claim @row_count == row_count and @columns.size == old @columns.size

  @outcomes.grow_to(@column_count() * row_count, unknown)
  spec count = @column_count()
  for column in reverse 0..@column_count() {
    invariant @outcomes.size == count * row_count

    // The later columns have been moved, and haven't overwritten the earlier ones.
    invariant are_moved(@outcomes, old @outcomes, row_count, @row_count, column, count)

    @outcomes.copy_items(column * @row_count, column * row_count, @row_count)
    @outcomes[column * row_count..][@row_count..row_count].fill(unknown)
  }

  spec moved = @outcomes
  for row in 0..row_count { @outcomes[row] = u16(row) }

  spec taller = Moves { ..old self, row_count }
  for at, edit slot in @slots {
    invariant every done in 0..at { taller.is_slot(@slots[done]) }

    proof slot_moves_with_columns(old self, taller, slot)
    if slot.move == no_changes { continue }
    slot.left = u32(slot.left / @row_count * row_count)
    slot.right = u32(slot.right / @row_count * row_count)
  }

  @row_count = row_count
  proof rows_keep_outcomes(old self, self, moved)
}

fn Moves.add_move(edit self, move: Move) {
  proved require @is_valid() and move != large_move and @move_count < max_moves
  proved require @row_count > 0 and (@column_count() + 2) * @row_count <= 1 << 32
  claim never panics
  claim @is_valid() and @knows_no_more_than(old self) and @has_same_open_state(old self)
  claim @row_count == old @row_count

  (left, right) = move.split(@middle)
  @fill_slot(Slot { move, left: @column_start(left), right: @column_start(right) })
  spec grid = self
  prove grid.knows_no_more_than(old self)
  @move_count += 1
  if 16 * @move_count <= @slots.size { return }

  for at, slot in replace(edit @slots, List.filled(2 * @slots.size, Slot {})) {
    invariant @slots.size == 2 * grid.slots.size
      and filled_count(@slots) <= filled_count(grid.slots[..at])

    if slot.move != no_changes { @fill_slot(slot) }
  }
}

// Returns where the column for these changes starts, and adds it if it's new.
fn Moves.column_start(edit self, changes: Move) -> u32 {
  proved require @has_grid()
    and @has_slots()
    and @row_count > 0
    and (@column_count() + 1) * @row_count <= 1 << 32
  proved require @columns.size < 2 * max_moves
  claim never panics
  claim @has_grid()
    and @has_slots()
    and @starts_at(changes, result)
    and @columns.size <= old @columns.size + 1
  claim identical(self, Moves { ..old self, columns: @columns, outcomes: @outcomes })
  claim every other: Move {
    every start: u32 {
      if (old self).starts_at(other, start) { @starts_at(other, start) }
    }
  }

  claim every other: Move {
    every half: u32 { @outcome(other, half) == (old self).outcome(other, half) }
  }

  if changes == no_changes { return 0 }
  column = @columns.get_or_insert(changes.bits, @column_count())
  @outcomes.grow_to(@column_count() * @row_count, unknown)
  prove @has_grid()
  proof column_is_in_grid(self, changes)
  prove every other: Move {
    every half: u32 { @outcome(other, half) == (old self).outcome(other, half) }
  } by {
    unfold @outcome(other, half)
    unfold (old self).outcome(other, half)
    column_is_in_grid(old self, other)
  }

  u32(column * @row_count)
}

fn Moves.fill_slot(edit self, slot: Slot) {
  proved require @has_slots() and @is_slot(slot) and filled_count(@slots) < @slots.size
  claim never panics
  claim filled_count(@slots) <= filled_count(old @slots) + 1 and @slots.size == old @slots.size
  claim @has_slots() and identical(self, Moves { ..old self, slots: @slots })
  claim every changes: Move {
    every half: u32 { @outcome(changes, half) == (old self).outcome(changes, half) }
  }

  var at = @first_slot(slot.move)
  while @slots[at].move != no_changes {
    decreases @steps_to_empty(at)

    proof probing.single_step_wraps(at, @slots.size)
    at = (at + 1) & (@slots.size - 1)
  }

  @slots[at] = slot
}

pub fn Moves.bytes_used(self) -> Int { 2 * @outcomes.size + 16 * @slots.size }
