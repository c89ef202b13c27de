// Why the grid of moves only gives what the tree would, however it grows.

part of moves

// The grid's layout.

// The column for one side's changes, if they have one.
spec fn Moves.column_of(self, changes: Move) -> Size? {
  if changes == no_changes { 0 } else { @columns.get(changes.bits) }
}

spec fn Moves.has_grid(self) -> Bool {
  @row_count <= unknown
    and @outcomes.size == (1 + @columns.size) * @row_count <= 1 << 32
    and (every _, column in @columns { 1 <= column <= @columns.size })
    and every a, column in @columns {
      every b, other in @columns { a == b or column != other }
    }
}

spec fn Moves.starts_at(self, changes: Move, start: u32) -> Bool {
  @column_of(changes) is some(column) and start == column * @row_count
}

// Whether a slot says where the columns for its move's two sides start.
spec fn Moves.is_slot(self, slot: Slot) -> Bool {
  (left, right) = slot.move.split(@middle)
  slot.move != large_move
    and (slot.move == no_changes or @row_count > 0)
    and @starts_at(left, slot.left)
    and @starts_at(right, slot.right)
}

spec fn Moves.has_slots(self) -> Bool {
  @slots.size >= min_slots
    and is_power_of_two(@slots.size)
    and every slot in @slots { @is_slot(slot) }
}

spec fn filled_count(slots: [Slot]) -> Int { slots.count(slot => slot.move != no_changes) }

spec fn Moves.steps_to_empty(self, at: Int) -> Int {
  steps_between(at, @slots.find_where(slot => slot.move == no_changes) else 0, @slots.size)
}

pub spec fn Moves.is_valid(self) -> Bool {
  opaque
  @has_grid()
    and @has_slots()
    and filled_count(@slots) <= @move_count <= min(max_moves, @slots.size / 16)
    and @columns.size <= 2 * @move_count
    and (@open_id == no_id or max(@left_row, @right_row) < @row_count)
}

// What the grid says that one side's changes do to a half.
spec fn Moves.outcome(self, changes: Move, half: u32) -> u16 {
  opaque
  column = @column_of(changes) else return unknown
  if half >= @row_count { return unknown }
  @outcomes.get(column * @row_count + half) else unknown
}

// Whether the grid says nothing new, except that a half which is left alone keeps its number.
spec fn Moves.knows_no_more_than(self, before: Moves) -> Bool {
  every changes: Move {
    every half: u32 {
      @outcome(changes, half) == before.outcome(changes, half)
        or (changes == no_changes and @outcome(changes, half) == half)
    }
  }
}

spec fn Moves.has_same_open_state(self, before: Moves) -> Bool {
  @middle == before.middle
    and @open_id == before.open_id
    and @left_row == before.left_row
    and @right_row == before.right_row
}

// Whether the columns from `first` on have been moved apart, and the others are as they were.
spec fn are_moved(
  now: [u16],
  was: [u16],
  rows: Int,
  old_rows: Int,
  first: Int,
  count: Int,
) -> Bool {
  (every at in 0..first * old_rows { now.get(at) == was.get(at) })
    and every column in first..count { is_moved(now, was, rows, old_rows, column) }
}

spec fn is_moved(now: [u16], was: [u16], rows: Int, old_rows: Int, column: Int) -> Bool {
  opaque
  0 <= column * rows
    and column * rows + rows <= now.size
    and 0 <= column * old_rows
    and column * old_rows + old_rows <= was.size
    and 0 <= old_rows <= rows
    and now[column * rows..column * rows + old_rows]
      == was[column * old_rows..column * old_rows + old_rows]
    and every at in column * rows + old_rows..column * rows + rows { now[at] == unknown }
}

proof fn column_is_in_grid(known: Moves, changes: Move) {
  require known.has_grid()
  claim if known.column_of(changes) is some(column) {
    0 <= column * known.row_count
      and column * known.row_count + known.row_count <= known.outcomes.size
  }
}

proof fn slot_moves_with_columns(before: Moves, after: Moves, slot: Slot) {
  require before.is_slot(slot), before.has_grid(), before.row_count < after.row_count
  require after.middle == before.middle, identical(after.columns, before.columns)
  require (1 + before.columns.size) * after.row_count <= 1 << 32
  claim if slot.move == no_changes {
    after.is_slot(slot)
  } else {
    left = slot.left / before.row_count * after.row_count
    right = slot.right / before.row_count * after.row_count
    0 <= left < 1 << 32
      and 0 <= right < 1 << 32
      and after.is_slot(Slot { ..slot, left: u32(left), right: u32(right) })
  }
}

proof fn rows_keep_outcomes(before: Moves, after: Moves, moved: [u16]) {
  require before.has_grid(),
    identical(after.columns, before.columns),
    before.row_count < after.row_count <= moved.size
  require are_moved(
    moved,
    before.outcomes,
    after.row_count,
    before.row_count,
    0,
    1 + before.columns.size,
  )
  require after.outcomes.size == moved.size
  require every at, outcome in after.outcomes {
    Int(outcome) == if at < after.row_count { at } else { Int(moved[at]) }
  }

  claim after.knows_no_more_than(before)

  prove every changes: Move {
    every half: u32 {
      after.outcome(changes, half) == before.outcome(changes, half)
        or (changes == no_changes and after.outcome(changes, half) == half)
    }
  } by {
    if before.column_of(changes) is some(column)
        and changes != no_changes
        and half < after.row_count {
      prove is_moved(moved, before.outcomes, after.row_count, before.row_count, column)
    }
  }
}

// Writing one outcome leaves the others alone.
proof fn one_outcome_changes(
  before: Moves,
  after: Moves,
  changes: Move,
  start: u32,
  half: u32,
  outcome: u16,
) {
  require before.has_grid(),
    before.starts_at(changes, start),
    half < before.row_count,
    start + half < before.outcomes.size
  require identical(after.columns, before.columns), after.row_count == before.row_count
  require after.outcomes == before.outcomes.with_item_at(start + half, outcome)
  claim every other: Move {
    every row: u32 {
      after.outcome(other, row)
        == if other == changes and row == half { outcome } else { before.outcome(other, row) }
    }
  }
}

// What the grid means.

// Whether these changes turn the half `from` into `to`. Which side it is depends on the changes.
spec fn is_outcome(stored: Parts, width: Width, changes: Move, from: u32, to: u32) -> Bool {
  opaque
  if changes == no_changes { return to == from }
  middle = width - width / 2
  (start, size) = if changes.is_left(middle) { (0, middle) } else { (middle, width / 2) }
  values = stored.part_values(from, size, 0)
  changes.is_inside(width)
    and stored.is_part(from, values, 0)
    and stored.is_part(to, changes.made_to(values, start), 0)
}

proof fn outcome_is_kept(
  before: Parts,
  after: Parts,
  width: Width,
  changes: Move,
  from: u32,
  to: u32,
) {
  require after.extends(before), is_outcome(before, width, changes, from, to)
  claim is_outcome(after, width, changes, from, to)

  if changes != no_changes {
    size = if changes.is_left(width - width / 2) { width - width / 2 } else { width / 2 }
    parts.part_has_its_values(after, from, before.part_values(from, size, 0), 0)
  }
}

pub proof fn agreement_is_kept(known: Moves, width: Width, before: Parts, after: Parts) {
  require after.extends(before), known.agrees_with(before, width)

  about after.extends(before), known.agrees_with(before, width)
  claim known.agrees_with(after, width)

  prove every changes: Move {
    every half: u32 {
      if known.outcome(changes, half) != unknown {
        is_outcome(after, width, changes, half, known.outcome(changes, half))
      }
    }
  } by {
    outcome_is_kept(before, after, width, changes, half, known.outcome(changes, half))
  }
}

// A move turns one root into another exactly when each of its sides does that to its half.
proof fn sides_make_the_move(
  stored: Parts,
  width: Width,
  state: [u32],
  from: Pair,
  move: Move,
  left: Move,
  right: Move,
  to: Pair,
) {
  require state.size == width,
    stored.is_root(from, state),
    move.is_split_into(left, right, width - width / 2)
  claim (move.is_inside(width) and stored.is_root(to, move.made_to(state, 0)))
    == (is_outcome(stored, width, left, from.left(), to.left())
      and is_outcome(stored, width, right, from.right(), to.right()))

  middle = width - width / 2
  (left_values, right_values) = (parts.left_half(state), parts.right_half(state))
  prove parts.left_half(move.made_to(state, 0)) == left.made_to(left_values, 0)
  prove parts.right_half(move.made_to(state, 0)) == right.made_to(right_values, middle)
  side_makes_its_half(stored, width, left, 0, left_values, from.left(), to.left())
  side_makes_its_half(stored, width, right, middle, right_values, from.right(), to.right())
}

proof fn side_makes_its_half(
  stored: Parts,
  width: Width,
  changes: Move,
  start: Int,
  values: [u32],
  from: u32,
  to: u32,
) {
  spec middle = width - width / 2

  require stored.is_part(from, values, 0), 0 <= start <= middle
  require changes == no_changes
    or if changes.is_left(middle) {
      start == 0 and values.size == middle
    } else {
      start == middle and values.size == width / 2
    }

  claim (changes.is_inside(width) and stored.is_part(to, changes.made_to(values, start), 0))
    == is_outcome(stored, width, changes, from, to)

  parts.part_has_its_values(stored, from, values, 0)
  if changes == no_changes {
    prove changes.made_to(values, start) == values
    if stored.is_part(to, values, 0) { parts.part_has_one_number(stored, from, to, values, 0) }
  }
}

// Whatever the grid says that a move does, the tree says too.
pub proof fn remembered_root_is_right(
  known: Moves,
  stored: Parts,
  width: Width,
  state: [u32],
  from: Pair,
  move: Move,
  to: Pair,
) {
  require known.agrees_with(stored, width),
    state.size == width,
    stored.is_root(from, state),
    known.knows(from, move, to)
  claim move.is_inside(width) and stored.is_root(to, move.made_to(state, 0))

  (left, right) = move.split(known.middle)
  sides_make_the_move(stored, width, state, from, move, left, right, to)
}

// Learning what the tree says keeps the two in agreement.
pub proof fn lesson_is_right(
  before: Moves,
  after: Moves,
  stored: Parts,
  width: Width,
  state: [u32],
  from: Pair,
  move: Move,
  to: Pair,
) {
  require before.agrees_with(stored, width), after.has_learned(before, from, move, to)
  require state.size == width,
    stored.is_root(from, state),
    move.is_inside(width),
    move == large_move or stored.is_root(to, move.made_to(state, 0))
  claim after.agrees_with(stored, width)

  (left, right) = move.split(before.middle)
  sides_make_the_move(stored, width, state, from, move, left, right, to)
}
