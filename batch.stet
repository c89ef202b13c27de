// Collects the successors of one state, so that a store can add them together.

import ./differences { Change, append_sorted }

// Each successor's changes are together in `changes`, in order of position, and `ends` says where
// they end.
pub type Batch { changes: List<Change> = [], ends: List<Size> = [] }

pub fn Batch.new() -> Batch { Batch {} }

// The number of successors.
pub fn Batch.size(self) -> Size { @ends.size }

// Empties the batch, and keeps its memory for the next state's successors.
pub fn Batch.clear(edit self) {
  @changes.clear()
  @ends.clear()
}

// Appends the successor that these changes make. They can be in any order, and if a position has
// several, the last one wins.
pub fn Batch.push(edit self, changes: [Change]) {
  append_sorted(edit @changes, changes)
  @ends.push(@changes.size)
}

// The changes of one successor, in order of position.
pub fn Batch.changes_of(self, index: Int) -> [Change] {
  require 0 <= index < @size()

  start = if index == 0 { 0 } else { @ends[index - 1] }
  @changes[start..@ends[index]]
}
