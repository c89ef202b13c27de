// A set of visited states, for a search through a controller's states. Nearly identical states
// share their parts, and so cost only a few words each.

pub module

import ./batch as batches
import ./differences { append_differences, append_sorted }
import ./open_state { OpenState }
import ./pairs { Capacity, Pair, PairTable }
import ./parts { Parts }

// The number of values in each of a store's states.
pub type Width = parts.Width

// A store has room for 3 * 2^30 states, and as many distinct halves, quarters and so on. A call
// that fails with this adds no state, and the store can still be used.
pub type Full = pairs.Full

// Stands for a state, in four bytes. States are numbered from 0 in the order that they were first
// added, so `index` can key a list of your own. Nothing ties a handle to one store, so use it only
// with the store that it came from.
pub type Handle { pub readonly index: u32 }

// Sets the value at one position of a state: `Change { position, value }`.
pub type Change = differences.Change

// The successors of one state, for `Store.add_batch`.
pub type Batch = batches.Batch

// `is_new` is true only the first time that a state is added.
pub data Added { handle: Handle, is_new: Bool }

pub type Store {
  pub readonly width: Width,

  // Only whole states are here, and a state's id is its handle. If parts shared this table, a state
  // could be mistaken for a visited one because the same pair had been a part of another.
  roots: PairTable,
  parts: Parts,

  // For each state, the one that it was first reached from. An initial state is its own parent.
  parents: List<Handle> = [],

  // The state that was last expanded or given a successor.
  open: OpenState,

  // Scratch space, which is only kept to save allocating it in each call.
  sorted_changes: List<Change> = [],
  batch_roots: List<Pair> = [],
}
  // No state has a later one as its parent, so a path can't go around in a circle.
  claim @parents.size == @roots.pairs.size
  claim every index, parent in @parents { parent.index <= index }

  // Nothing changes a state's root, or where it was first reached from.
  claim every pub method {
    @roots.pairs.starts_with(old @roots.pairs) and @parents.starts_with(old @parents)
  }

pub fn Store.new(width: Width) -> Store { Store.with_capacity(width, pairs.max_pairs) }

// Tests use this to reach the limit of a table.
fn Store.with_capacity(width: Width, capacity: Capacity) -> Store {
  Store {
    width,
    roots: PairTable.new(capacity),
    parts: Parts.new(width, capacity),
    open: OpenState.new(width),
  }
}

// The number of distinct states.
pub fn Store.size(self) -> Size { @roots.pairs.size }

// Returns the handle of the state that was added after `index` others. Counting up until `size()`
// visits the states breadth first, with no need for a queue.
pub fn Store.handle_at(self, index: Int) -> Handle {
  require 0 <= index < @size()

  Handle { index: u32(index) }
}

// Adds an initial state, which is one that a path can start at.
pub fn Store.add(edit self, state: [u32]) -> Added fails Full {
  require state.size == @width
  claim if succeeds { @has_recorded(old self, result, none) } else { @size() == (old self).size() }

  root = @parts.intern(state)
  @add_root(root, none)
}

// Adds a state that was reached from `parent`. It compares the two, and then only revisits the
// branches that changed.
pub fn Store.add_successor(edit self, parent: Handle, state: [u32]) -> Added fails Full {
  require parent.index < @size(), state.size == @width
  claim if succeeds {
    @has_recorded(old self, result, parent)
  } else {
    @size() == (old self).size()
  }

  @open_state(parent)
  @sorted_changes.clear()
  append_differences(edit @sorted_changes, @open.values, state)
  @add_sorted_changes(parent)
}

// Adds the successor of `parent` that these changes make, without reading the rest of the state.
// They can be in any order, and if a position has several, the last one wins. It panics if a
// position is outside the state.
pub fn Store.add_changes(edit self, parent: Handle, changes: [Change]) -> Added fails Full {
  require parent.index < @size()
  claim if succeeds {
    @has_recorded(old self, result, parent)
  } else {
    @size() == (old self).size()
  }

  @open_state(parent)
  @sorted_changes.clear()
  append_sorted(edit @sorted_changes, changes)
  @add_sorted_changes(parent)
}

// Adds the batch's successors of `parent`, and returns what adding them one by one would have. In a
// large store this is faster, since their lookups wait for memory at the same time.
pub fn Store.add_batch(edit self, parent: Handle, batch: Batch) -> List<Added> fails Full {
  require parent.index < @size()
  claim if succeeds { result.size == batch.size() }
  claim every index in (old self).size()..@size() { @parents[index] == parent }

  @open_state(parent)
  @batch_roots.clear()
  for index in 0..batch.size() {
    root = @open.successor_root(edit @parts, batch.changes_of(index))
    @queue_root(root)
  }

  @add_batch_roots(parent)
}

// Like `add_batch`, for successors that are given in full.
pub fn Store.add_successors(edit self, parent: Handle, states: [List<u32>]) -> List<Added>
    fails Full {
  require parent.index < @size()
  claim if succeeds { result.size == states.size }
  claim every index in (old self).size()..@size() { @parents[index] == parent }

  @open_state(parent)
  @batch_roots.clear()
  for state in states {
    if state.size != @width { panic("a successor doesn't have the store's width") }
    @sorted_changes.clear()
    append_differences(edit @sorted_changes, @open.values, state)
    root = @open.successor_root(edit @parts, @sorted_changes)
    @queue_root(root)
  }

  @add_batch_roots(parent)
}

// The root's slot loads while the next successor is being worked out.
inline fn Store.queue_root(edit self, root: Pair) {
  @roots.prefetch(root)
  @batch_roots.push(root)
}

fn Store.add_batch_roots(edit self, parent: Handle) -> List<Added> fails Full {
  proved require parent.index < @size()

  // Failing partway would mark states as visited that the caller was never told were new.
  if not @roots.has_room_for(@batch_roots) { fail Full {} }
  List.filled_by(@batch_roots.size, index => @add_root(@batch_roots[index], parent))
}

fn Store.open_state(edit self, handle: Handle) { @open.move_to(@parts, @roots.pairs[handle.index]) }

// `parent` has to be the open state.
fn Store.add_sorted_changes(edit self, parent: Handle) -> Added fails Full {
  proved require parent.index < @size()

  root = @open.successor_root(edit @parts, @sorted_changes)
  @add_root(root, parent)
}

inline fn Store.add_root(edit self, root: Pair, parent: Handle?) -> Added fails Full {
  proved require if parent is some(known) { known.index < @size() }

  next_index = @size()
  handle = Handle { index: @roots.intern(root) }
  is_new = handle.index == next_index
  if is_new { @parents.push(parent else handle) }
  Added { handle, is_new }
}

// Returns a state's handle if it has been added.
pub fn Store.find(self, state: [u32]) -> Handle? {
  require state.size == @width

  Handle { index: try @roots.find(try @parts.find(state)) }
}

// Returns the state that a handle stands for.
pub fn Store.expand(self, handle: Handle) -> List<u32> {
  require handle.index < @size()

  var state = List.filled(@width, u32(0))
  @parts.expand(@roots.pairs[handle.index], edit state)
  state
}

// Like `expand`, but for a search's inner loop. It doesn't allocate, and only looks up the parts
// that differ from those of the last state that it expanded or that was given a successor.
pub fn Store.expand_into(edit self, handle: Handle, edit state: [u32]) {
  require handle.index < @size(), state.size == @width

  @open_state(handle)
  state.copy_from(@open.values)
}

// Returns the state that this one was first reached from, or none for an initial state.
pub fn Store.parent(self, handle: Handle) -> Handle? {
  require handle.index < @size()

  parent = @parents[handle.index]
  if parent == handle { none } else { parent }
}

// Returns the path that first reached a state. It starts at an initial state, and ends at `handle`.
pub fn Store.path(self, handle: Handle) -> List<Handle> {
  require handle.index < @size()
  claim terminates
  claim result.size > 0 and @parent(result[0]) is none and result[result.size - 1] == handle
  claim every step in 1..result.size { @parent(result[step]) == result[step - 1] }

  var path: List<Handle> = [handle], earliest = handle
  while @parent(earliest) is some(parent) {
    decreases earliest.index
    invariant path.size > 0 and path[0] == handle and path[path.size - 1] == earliest
    invariant every step in path { step.index < @size() }

    // The path is built backward, so each step so far is followed by its parent.
    invariant every step in 1..path.size { @parent(path[step - 1]) == path[step] }

    path.push(parent)
    earliest = parent
  }

  path.reverse()
  path
}

// The number of pairs that are stored, including one for each state.
pub fn Store.pair_count(self) -> Int { @size() + @parts.pair_count() }

// The bytes that the tables take. It leaves out room that lists have reserved but not yet touched.
pub fn Store.bytes_used(self) -> Int {
  @roots.bytes_used() + @parts.bytes_used() + 4 * @parents.size
}

// Whether a call that returned `added` numbered its state properly. A new state gets a handle that
// wasn't in use, and `parent` as its parent. Any other gets an old handle, and adds no state.
spec fn Store.has_recorded(self, before: Store, added: Added, parent: Handle?) -> Bool {
  if added.is_new {
    added.handle.index == before.size()
      and @size() == before.size() + 1
      and @parent(added.handle) == parent
  } else {
    added.handle.index < before.size() and @size() == before.size()
  }
}
