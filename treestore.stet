// A set of visited states, for a search through a controller's states. Nearly identical states
// share their parts, and so cost only a few words each.

pub module

import ./pairs { Capacity, Pair, PairTable }
import ./parts { Parts }

// The number of values in each of a store's states.
pub type Width = parts.Width

// A store has room for 3 * 2^30 states, and as many distinct halves, quarters and so on. A call
// that fails with this adds no state, and the store can still be used.
pub type Full = pairs.Full

// Stands for a state, in four bytes. States are numbered from 0 in the order that they were first
// added, so `index` can key a list of your own. Nothing ties a handle to one store, so use it only
// with the store that it came from.
pub type Handle { pub readonly index: u32 }

// `is_new` is true only the first time that a state is added.
pub data Added { handle: Handle, is_new: Bool }

// Only whole states are in `roots`, where a state's id is its handle. If parts shared that table,
// a state could be mistaken for a visited one because the same pair had been a part of another.
pub type Store { pub readonly width: Width, roots: PairTable, parts: Parts }

pub fn Store.new(width: Width) -> Store { Store.with_capacity(width, pairs.max_pairs) }

// Tests use this to reach the limit of a table.
fn Store.with_capacity(width: Width, capacity: Capacity) -> Store {
  Store { width, roots: PairTable.new(capacity), parts: Parts.new(width, capacity) }
}

// The number of distinct states.
pub fn Store.size(self) -> Size { @roots.pairs.size }

// Returns the handle of the state that was added after `index` others. Counting up until `size()`
// visits the states breadth first, with no need for a queue.
pub fn Store.handle_at(self, index: Int) -> Handle {
  require 0 <= index < @size()

  Handle { index: u32(index) }
}

// Adds an initial state.
pub fn Store.add(edit self, state: [u32]) -> Added fails Full {
  require state.size == @width

  root = @parts.intern(state)
  @add_root(root)
}

inline fn Store.add_root(edit self, root: Pair) -> Added fails Full {
  next_index = @size()
  index = @roots.intern(root)
  Added { handle: Handle { index }, is_new: index == next_index }
}

// Returns a state's handle if it has been added.
pub fn Store.find(self, state: [u32]) -> Handle? {
  require state.size == @width

  Handle { index: try @roots.find(try @parts.find(state)) }
}

// Returns the state that a handle stands for.
pub fn Store.expand(self, handle: Handle) -> List<u32> {
  require handle.index < @size()

  var state = List.filled(@width, u32(0))
  @parts.expand(@roots.pairs[handle.index], edit state)
  state
}

// The number of pairs that are stored, including one for each state.
pub fn Store.pair_count(self) -> Int { @size() + @parts.pair_count() }

// The bytes that the tables take. It leaves out room that lists have reserved but not yet touched.
pub fn Store.bytes_used(self) -> Int { @roots.bytes_used() + @parts.bytes_used() }
