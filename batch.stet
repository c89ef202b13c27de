// Collects the successors of one state, so that a store can add them together.

import ./differences { Change, append_sorted }
import ./moves { Move }

// `end` is where the successor's changes end.
data Successor { move: Move, end: Size }

// Each successor's changes are together in `changes`, in order of position.
pub type Batch { changes: List<Change> = [], successors: List<Successor> = [] }

pub fn Batch.new() -> Batch { Batch {} }

// The number of successors.
pub fn Batch.size(self) -> Size { @successors.size }

// Empties the batch, and keeps its memory for the next state's successors.
pub fn Batch.clear(edit self) {
  @changes.clear()
  @successors.clear()
}

// Appends the successor that these changes make. They can be in any order, and if a position has
// several, the last one wins.
pub inline fn Batch.push(edit self, changes: [Change]) {
  append_sorted(edit @changes, changes)
  @successors.push(Successor { move: Move.of(changes), end: @changes.size })
}

// The changes of one successor, in order of position.
pub fn Batch.changes_of(self, index: Int) -> [Change] {
  require 0 <= index < @size()

  start = if index == 0 { 0 } else { @successors[index - 1].end }
  @changes[start..@successors[index].end]
}

// The same changes, in the order that they were given.
internal inline fn Batch.move_of(self, index: Int) -> Move { @successors[index].move }
