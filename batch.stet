// Collects the successors of one state, so that a store can add them together.

import ./differences { Change, append_sorted, have_same_effect }
import ./moves { Move }

// `end` is where the successor's changes end.
data Successor { move: Move, end: Size }

// Each successor's changes are together in `changes`, in order of position.
pub type Batch { changes: List<Change> = [], successors: List<Successor> = [] }
  claim @changes.size == start_of(@successors, @successors.size)
  claim every index, successor in @successors {
    start_of(@successors, index) <= successor.end <= @changes.size
      and successor.move.spells(@changes[start_of(@successors, index)..successor.end])
  }

spec fn start_of(successors: [Successor], index: Int) -> Size {
  successors.get(index - 1)?.end else 0
}

pub fn Batch.new() -> Batch {
  claim result.size() == 0

  Batch {}
}

// The number of successors.
pub fn Batch.size(self) -> Size { @successors.size }

// Empties the batch, and keeps its memory for the next state's successors.
pub fn Batch.clear(edit self) {
  claim @size() == 0

  @changes.clear()
  @successors.clear()
}

// Appends the successor that these changes make. They can be in any order, and if a position has
// several, the last one wins.
pub inline fn Batch.push(edit self, changes: [Change]) {
  claim never panics
  claim terminates
  claim @size() == (old self).size() + 1 and have_same_effect(@changes_of(@size() - 1), changes)
  claim every index in 0..(old self).size() { @changes_of(index) == (old self).changes_of(index) }

  append_sorted(edit @changes, changes)
  @successors.push(Successor { move: Move.of(changes), end: @changes.size })
}

// The changes of one successor, in order of position.
pub fn Batch.changes_of(self, index: Int) -> [Change] {
  require 0 <= index < @size()
  claim never panics

  start = if index == 0 { 0 } else { @successors[index - 1].end }
  @changes[start..@successors[index].end]
}

// One successor's changes as a move, in the order that they were given. It's `large_move` if there
// are too many of them to spell, or a position or a value is too high.
internal inline fn Batch.move_of(self, index: Int) -> Move {
  proved require 0 <= index < @size()
  claim result.spells(@changes_of(index))

  @successors[index].move
}
