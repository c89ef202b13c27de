fn set(position: Size, value: u32) -> Change { Change { position, value } }

// These are at and just past the limits of a move's spelling.
table Position | value: Size {
  first        | 0
  second       | 1
  last         | max_position
  too_high     | max_position + 1
}

table Value | value: u32 {
  zero      | 0
  one       | 1
  largest   | 127
  too_large | 128
}

fn changes_of(picks: [(Position, Value)]) -> List<Change> {
  picks.map(((position, value)) => set(position.value, value.value))
}

test "only the same changes are the same move" (
  a: List<(Position, Value)>,
  b: List<(Position, Value)>,
) {
  is_small =
    a.size <= 4 and a.all(((position, value)) => position != :too_high and value != :too_large)
  move = Move.of(changes_of(a))
  expect (move != large_move) == is_small
  if is_small { expect (move == Move.of(changes_of(b))) == (a == b) }
}

test "the move between two states is that of their differences" {
  size = each(5, 22, 100, 600)
  count = each(0..=5)
  changes = List.filled_by(count, n => set(size - 1 - (count - 1 - n) * (size / 5), u32(n + 1)))
  var after = List.filled(size, u32(0))
  for change in changes { after[change.position] = change.value }
  expect Move.between(List.filled(size, u32(0)), after) == Move.of(changes)
}

test "a move splits at the middle, and each side keeps its order" {
  expect Move.of([set(3, 1), set(2, 2), set(4, 3), set(2, 4)]).split(3)
    == (Move.of([set(2, 2), set(2, 4)]), Move.of([set(3, 1), set(4, 3)]))
}

fn root_after(edit moves: Moves, from: Pair, changes: [Change]) -> Pair? {
  id = from.left() * 100_000 + from.right()
  moves.open(id, from)
  if moves.is_open(id) { moves.root_after(Move.of(changes)) } else { none }
}

test "what's learned about each half is put together, and survives more rows" {
  var moves = Moves.new(2)
  both = [set(0, 1), set(2, 1)]
  moves.learn(Pair(1, 2), Move.of(both), Pair(3, 4), 0)
  moves.learn(Pair(5, 6), Move.of([set(2, 1)]), Pair(5, 7), 0)
  moves.learn(Pair(900, 6), Move.of([set(1, 1)]), Pair(901, 6), 0)

  expect root_after(edit moves, Pair(1, 6), both) == Pair(3, 7)
  expect root_after(edit moves, Pair(800, 2), [set(2, 1)]) == Pair(800, 4)
  expect root_after(edit moves, Pair(5, 2), []) == Pair(5, 2)
  expect root_after(edit moves, each(Pair(5, 6), Pair(2, 1), Pair(1, 800), Pair(9000, 2)), both)
    is none
}

test "a half whose number is too high for the grid is left out" {
  var moves = Moves.new(1)
  half: u32 = each(0xfffe, 0xffff, 0x1_0000)
  moves.learn(Pair(0, 0), Move.of([set(1, 1)]), Pair(0, half), 0)
  expect root_after(edit moves, Pair(0, 0), [set(1, 1)])
    == if half == 0xfffe { Pair(0, half) } else { none }
}

test "the tables stop growing, however many moves there are" {
  var moves = Moves.new(100)
  half: u32 = each(1, 30_000)
  for n in 0..10_000 {
    moves.learn(Pair(0, 0), Move.of([set(n / 100, u32(n % 100))]), Pair(half, 0), 0)
  }

  expect moves.move_count <= max_moves and moves.outcomes.size <= spare_outcomes
  expect root_after(edit moves, Pair(0, 0), [set(0, 1)]) == Pair(half, 0)
  expect root_after(edit moves, Pair(0, 0), [set(99, 99)]) is none
}

// How many other slots a search for one of the known moves passes, on average.
fn Moves.mean_detour(self) -> F64 {
  var total = 0
  for at, slot in @slots {
    if slot.move != no_changes { total += (at - @first_slot(slot.move)) & (@slots.size - 1) }
  }

  F64(total) / F64(@move_count)
}

test "moves don't crowd together, whatever step a value rises by and wherever it's set" {
  others = List.filled(each(0..max_changes), set(0, 1))
  for position in 0..=max_position by 5 {
    for step in 1..32 {
      var known = Moves.new(1)
      for value in 0..1 << value_bits by step {
        known.learn(Pair(0, 0), Move.of([set(position, u32(value))] + others), Pair(0, 0), 0)
      }

      expect known.mean_detour() < 2.0
    }
  }
}
