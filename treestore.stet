// A set of visited states, for a search through a controller's states. Nearly identical states
// share their parts, and so cost only a few words each.

pub module

import ./batch as batches
import ./differences { append_differences, append_sorted }
import ./moves { Move, Moves, large_move }
import ./open_state { OpenState }
import ./pairs { Capacity, Pair }
import ./parents { Parents }
import ./parts { Parts }
import ./roots { RootTable }
import ./shortcuts { Shortcuts }

// The number of values in each of a store's states.
pub type Width = parts.Width

// A store has room for 3 * 2^30 states, and as many distinct halves, quarters and so on. A call
// that fails with this adds no state, and the store can still be used.
pub type Full = pairs.Full

// Stands for a state, in four bytes. States are numbered from 0 in the order that they were first
// added, so `index` can key a list of your own. Nothing ties a handle to one store, so use it only
// with the store that it came from.
pub type Handle { pub readonly index: u32 }

// Sets the value at one position of a state: `Change { position, value }`.
pub type Change = differences.Change

// The successors of one state, for `Store.add_batch`.
pub type Batch = batches.Batch

// `is_new` is true only the first time that a state is added.
pub data Added { handle: Handle, is_new: Bool }

// Shortcuts unpack all of a parent's values, so for a wider state it's cheaper to climb.
const max_shortcut_width = 2048

// Shortcuts only pay if states share their halves. They're dropped once the halves outnumber an
// eighth of the states by this many.
const spare_halves = 1 << 16

pub type Store {
  pub readonly width: Width,

  // Only whole states are here, and a state's id is its handle. If parts shared this table, a state
  // could be mistaken for a visited one because the same pair had been a part of another.
  roots: RootTable,
  parts: Parts,

  // For each state, the one that it was first reached from. An initial state is its own parent.
  parents: Parents = Parents.new(),

  // Three ways to find a successor's root, from the quickest to the one that always works: look up
  // its move, look up its packed halves, or climb the tree from its open parent.
  moves: Moves,
  shortcuts: Shortcuts = Shortcuts.off(),
  open: OpenState,

  // Scratch space, which is only kept to save allocating it in each call.
  sorted_changes: List<Change> = [],
  batch_roots: List<Pair> = [],
}
  claim @roots.is_valid()

  // No state has a later one as its parent, so a path can't go around in a circle.
  claim @parents.size() == @roots.size()
  claim every index in 0..@parents.size() { @parents.at(index) <= index }

  // Nothing changes a state's root, or where it was first reached from.
  claim every pub method {
    @roots.extends(old @roots) and @parents.extends(old @parents)
  }

pub fn Store.new(width: Width) -> Store { Store.with_capacity(width, pairs.max_pairs) }

// Tests use this to reach the limit of a table.
fn Store.with_capacity(width: Width, capacity: Capacity) -> Store {
  Store {
    width,
    roots: RootTable.new(capacity),
    parts: Parts.new(width, capacity),
    open: OpenState.new(width),
    moves: Moves.new(parts.left_size(width)),
  }
}

// The number of distinct states.
pub fn Store.size(self) -> Size { @roots.size() }

// Returns the handle of the state that was added after `index` others. Counting up until `size()`
// visits the states breadth first, with no need for a queue.
pub fn Store.handle_at(self, index: Int) -> Handle {
  require 0 <= index < @size()

  Handle { index: u32(index) }
}

// Adds an initial state, which is one that a path can start at.
pub fn Store.add(edit self, state: [u32]) -> Added fails Full {
  require state.size == @width
  claim if succeeds { @has_recorded(old self, result, none) } else { @size() == (old self).size() }

  root = @parts.intern(state)
  if @size() == 0 and 4 <= @width <= max_shortcut_width { @shortcuts = Shortcuts.new(state) }
  @add_root(root, none)
}

// Adds a state that was reached from `parent`. It compares the two, and then only revisits the
// branches that changed.
pub simd fn Store.add_successor(edit self, parent: Handle, state: [u32]) -> Added fails Full {
  require parent.index < @size(), state.size == @width
  claim if succeeds {
    @has_recorded(old self, result, parent)
  } else {
    @size() == (old self).size()
  }

  @add_root(@root_of_successor(parent, state), parent)
}

// Adds the successor of `parent` that these changes make, without reading the rest of the state.
// They can be in any order, and if a position has several, the last one wins. It panics if a
// position is outside the state.
pub inline fn Store.add_changes(edit self, parent: Handle, changes: [Change]) -> Added fails Full {
  require parent.index < @size()
  claim if succeeds {
    @has_recorded(old self, result, parent)
  } else {
    @size() == (old self).size()
  }

  @add_root(@root_after(parent, Move.of(changes), changes), parent)
}

// Adds the batch's successors of `parent`, and returns what adding them one by one would have.
// Their lookups wait for memory at the same time.
pub simd fn Store.add_batch(edit self, parent: Handle, batch: Batch) -> List<Added> fails Full {
  require parent.index < @size()
  claim if succeeds { result.size == batch.size() }
  claim every index in (old self).size()..@size() { @parents.at(index) == parent.index }

  @batch_roots.clear()
  if @moves.is_open(parent.index) { queue_remembered(@moves, @roots, batch, edit @batch_roots) }
  for index in @batch_roots.size..batch.size() {
    root = @root_after(parent, batch.move_of(index), batch.changes_of(index))
    @queue_root(root)
  }

  @add_batch_roots(parent)
}

// Like `add_batch`, for successors that are given in full.
pub simd fn Store.add_successors(edit self, parent: Handle, states: [List<u32>]) -> List<Added>
    fails Full {
  require parent.index < @size()
  claim if succeeds { result.size == states.size }
  claim every index in (old self).size()..@size() { @parents.at(index) == parent.index }

  @batch_roots.clear()
  for state in states {
    if state.size != @width { panic("a successor doesn't have the store's width") }
    root = @root_of_successor(parent, state)
    @queue_root(root)
  }

  @add_batch_roots(parent)
}

// Queues the roots of the batch's successors of the open state, up to the first whose move isn't
// known. With nothing else to do, this loop keeps its values in registers.
fn queue_remembered(known: Moves, root_table: RootTable, batch: Batch, edit queue: List<Pair>) {
  for index in 0..batch.size() {
    root = known.root_after(batch.move_of(index)) else return
    root_table.prefetch(root)
    queue.push(root)
  }
}

// The root's slot loads while the next successor is being worked out.
inline fn Store.queue_root(edit self, root: Pair) {
  @roots.prefetch(root)
  @batch_roots.push(root)
}

inline fn Store.add_batch_roots(edit self, parent: Handle) -> List<Added> fails Full {
  proved require parent.index < @size()

  // Failing partway would mark states as visited that the caller was never told were new.
  if not @roots.has_room_for(@batch_roots) { fail Full {} }

  // Since this closure can't fail, the list is allocated at its full size.
  List.filled_by(@batch_roots.size, index => {
    @add_root(@batch_roots[index], parent) catch _ { panic("the roots have room") }
  })
}

// Returns the root of a successor, and stores its parts that are new. `move` spells `changes`.
inline fn Store.root_after(edit self, parent: Handle, move: Move, changes: [Change]) -> Pair
    fails Full {
  @remembered_root(parent, move) else @work_out_changes(parent, move, changes)
}

// The same, for a successor that's given in full. It's only fast inside a `simd fn`.
inline fn Store.root_of_successor(edit self, parent: Handle, state: [u32]) -> Pair fails Full {
  move = if @has_shortcuts_from(parent) {
    Move.between(@shortcuts.values, state)
  } else {
    large_move
  }

  @remembered_root(parent, move) else @work_out_state(parent, move, state)
}

inline fn Store.remembered_root(self, parent: Handle, move: Move) -> Pair? {
  if @moves.is_open(parent.index) { @moves.root_after(move) } else { none }
}

fn Store.work_out_changes(edit self, parent: Handle, move: Move, changes: [Change]) -> Pair
    fails Full {
  from = @roots.pair(parent.index)
  @moves.open(parent.index, from)
  if @remembered_root(parent, move) is some(root) { return root }

  shortcut = if @has_shortcuts_from(parent) { @shortcuts.root_after(changes) } else { none }
  root = shortcut else @climb_changes(parent, changes)
  @moves.learn(from, move, root, @size())
  root
}

fn Store.work_out_state(edit self, parent: Handle, move: Move, state: [u32]) -> Pair fails Full {
  from = @roots.pair(parent.index)
  @moves.open(parent.index, from)
  if @remembered_root(parent, move) is some(root) { return root }

  shortcut = if @has_shortcuts_from(parent) { @shortcuts.root_of_successor(state) } else { none }
  root = shortcut else @climb_differences(parent, state)
  @moves.learn(from, move, root, @size())
  root
}

// Opens `parent` in the shortcuts, unless they're off.
inline fn Store.has_shortcuts_from(edit self, parent: Handle) -> Bool {
  @shortcuts.is_open(parent.index) or (@shortcuts.is_on and @open_shortcuts(parent))
}

fn Store.open_shortcuts(edit self, parent: Handle) -> Bool {
  root = @roots.pair(parent.index)
  if @shortcuts.open(parent.index, root) { return true }

  @open_state(parent)
  @drop_unhelpful_shortcuts()
  if @shortcuts.is_on { @shortcuts.learn_state(root, @open.values) }
  @shortcuts.open(parent.index, root)
}

fn Store.drop_unhelpful_shortcuts(edit self) {
  if @parts.half_count() > @size() / 8 + spare_halves { @shortcuts = Shortcuts.off() }
}

fn Store.open_state(edit self, handle: Handle) { @open.move_to(@parts, @roots.pair(handle.index)) }

fn Store.climb_changes(edit self, parent: Handle, changes: [Change]) -> Pair fails Full {
  @open_state(parent)
  @sorted_changes.clear()
  append_sorted(edit @sorted_changes, changes)
  @climb_sorted_changes(parent)
}

fn Store.climb_differences(edit self, parent: Handle, state: [u32]) -> Pair fails Full {
  @open_state(parent)
  @sorted_changes.clear()
  append_differences(edit @sorted_changes, @open.values, state)
  @climb_sorted_changes(parent)
}

// `parent` has to be the open state.
fn Store.climb_sorted_changes(edit self, parent: Handle) -> Pair fails Full {
  root = @open.successor_root(edit @parts, @sorted_changes)
  if @shortcuts.is_open(parent.index) {
    @shortcuts.learn(root, @sorted_changes)
    @drop_unhelpful_shortcuts()
  }

  root
}

inline fn Store.add_root(edit self, root: Pair, parent: Handle?) -> Added fails Full {
  proved require if parent is some(known) { known.index < @size() }

  if @roots.find_in_first_slot(root) is some(index) {
    return Added { handle: Handle { index }, is_new: false }
  }

  @intern_root(root, parent)
}

fn Store.intern_root(edit self, root: Pair, parent: Handle?) -> Added fails Full {
  proved require if parent is some(known) { known.index < @size() }

  next_index = @size()
  handle = Handle { index: @roots.intern(root) }
  is_new = handle.index == next_index
  if is_new { @parents.push((parent else handle).index) }
  Added { handle, is_new }
}

// Returns a state's handle if it has been added.
pub fn Store.find(self, state: [u32]) -> Handle? {
  require state.size == @width

  Handle { index: try @roots.find(try @parts.find(state)) }
}

// Returns the state that a handle stands for.
pub fn Store.expand(self, handle: Handle) -> List<u32> {
  require handle.index < @size()

  var state = List.filled(@width, u32(0))
  root = @roots.pair(handle.index)
  if not @shortcuts.expand(root, edit state) { @parts.expand(root, edit state) }
  state
}

// Like `expand`, but for a search's inner loop. It reuses the caller's list, and seldom has to
// walk the state's tree.
pub fn Store.expand_into(edit self, handle: Handle, edit state: [u32]) {
  require handle.index < @size(), state.size == @width

  root = @roots.pair(handle.index)
  @moves.open(handle.index, root)
  if @shortcuts.expand(root, edit state) { return }
  if @has_shortcuts_from(handle) { return state.copy_from(@shortcuts.values) }
  @open_state(handle)
  state.copy_from(@open.values)
}

// Returns the state that this one was first reached from, or none for an initial state.
pub fn Store.parent(self, handle: Handle) -> Handle? {
  require handle.index < @size()

  parent = Handle { index: u32(@parents.at(handle.index)) }
  if parent == handle { none } else { parent }
}

// Returns the path that first reached a state. It starts at an initial state, and ends at `handle`.
pub fn Store.path(self, handle: Handle) -> List<Handle> {
  require handle.index < @size()
  claim terminates
  claim result.size > 0 and @parent(result[0]) is none and result[result.size - 1] == handle
  claim every step in 1..result.size { @parent(result[step]) == result[step - 1] }

  var path: List<Handle> = [handle], earliest = handle
  while @parent(earliest) is some(parent) {
    decreases earliest.index
    invariant path.size > 0 and path[0] == handle and path[path.size - 1] == earliest
    invariant every step in path { step.index < @size() }

    // The path is built backward, so each step so far is followed by its parent.
    invariant every step in 1..path.size { @parent(path[step - 1]) == path[step] }

    path.push(parent)
    earliest = parent
  }

  path.reverse()
  path
}

// The number of pairs that are stored, including one for each state.
pub fn Store.pair_count(self) -> Int { @size() + @parts.pair_count() }

// The bytes that the tables take. It leaves out room that lists have reserved but not yet touched.
pub fn Store.bytes_used(self) -> Int {
  @roots.bytes_used()
    + @parts.bytes_used()
    + @moves.bytes_used()
    + @shortcuts.bytes_used()
    + @parents.bytes_used()
}

// Whether a call that returned `added` numbered its state properly. A new state gets a handle that
// wasn't in use, and `parent` as its parent. Any other gets an old handle, and adds no state.
spec fn Store.has_recorded(self, before: Store, added: Added, parent: Handle?) -> Bool {
  if added.is_new {
    added.handle.index == before.size()
      and @size() == before.size() + 1
      and @parent(added.handle) == parent
  } else {
    added.handle.index < before.size() and @size() == before.size()
  }
}
