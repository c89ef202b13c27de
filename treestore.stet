// A set of visited states, for a search through a controller's states. Nearly identical states
// share their parts, and so cost only a few words each.
//
// This file has the calls that a search makes, and then the terms that their claims use. The calls
// that save and restore a store are in checkpoints.stet and restoring.stet. The private work of
// adding a state is in successors.stet, which finds its root, and adding.stet, which stores that.

pub module

part successors, adding, checkpoints, restoring, proofs/treestore

import cursor
import leb128
import ./batch as batches
import ./differences {
  append_differences, append_sorted, are_inside, changed, have_same_effect, is_in_order, last_value,
}
import ./frames { Draft, Frame, Header, Link }
import ./labels { Labels }
import ./moves { Move, Moves, large_move }
import ./open_state { OpenState }
import ./pairs { Capacity, Pair, no_id }
import ./parents { Parents }
import ./parts { Parts }
import ./roots { RootTable }
import ./shortcuts { Shortcuts }
import ./walk { Trail }

// The number of values in each of a store's states.
pub type Width = parts.Width

// A store has room for 3 * 2^30 states, and as many distinct halves, quarters and so on. A call
// that fails with this adds no state, and the store can still be used.
pub type Full = pairs.Full

// Stands for a state, in four bytes. States are numbered from 0 in the order that they were first
// added, so `index` can key a list of your own. Nothing ties a handle to one store, so use it only
// with the store that it came from.
pub type Handle { pub readonly index: u32 }

// Sets the value at one position of a state: `Change { position, value }`.
pub type Change = differences.Change

// The successors of one state, for `Store.add_batch`.
pub type Batch = batches.Batch

// `is_new` is true only the first time that a state is added.
pub data Added { handle: Handle, is_new: Bool }

pub type Store {
  pub readonly width: Width,

  // What the store stands for: a plain list of its states, by their handles. Only proofs have this.
  pub readonly states: ProofOnly<List<List<u32>>> = proof_only([]),

  // Only whole states are here, and a state's id is its handle. If parts shared this table, a state
  // could be mistaken for a visited one because the same pair had been a part of another.
  roots: RootTable,
  parts: Parts,

  // For each state, the one that it was first reached from. An initial state is its own parent.
  parents: Parents = Parents.new(),
  labels: Labels = Labels.new(),

  // The two quick ways to find a successor's root. successors.stet says when each is used.
  moves: Moves,
  shortcuts: Shortcuts = Shortcuts.off(),

  // The last state whose values were needed, and that the shortcuts couldn't give.
  open: OpenState,

  // Scratch space, which is only kept to save allocating it in each call.
  sorted_changes: List<Change> = [],
  batch_roots: List<Pair> = [],
  trail: Trail = Trail.new(),

  // Where a follow-on starts, if there is a checkpoint to follow.
  last_checkpoint: Mark? = none,
}
  // No state has two handles.
  claim @states.size == @roots.size() <= @roots.capacity
    and every state in @states { state.size == @width }
  claim every later in 0..@states.size {
    every earlier in 0..later { @states[earlier] != @states[later] }
  }

  // The tables hold those states.
  claim @roots.is_valid() and are_stored(@states, @width, @roots, @parts)
  claim @parts.levels.size == parts.level_count(@width) and @parts.has_capacity(@roots.capacity)

  // Each way of finding a successor agrees with the tables, and about which state it has open.
  claim @open.values.size == @width and @open.agrees_with(@parts)
  claim @moves.is_valid() and @moves.agrees_with(@parts, @width)
  claim @moves.open_id == no_id
    or (@moves.open_id < @roots.size() and @moves.open_root() == @roots.pair(@moves.open_id))
  claim @shortcuts.agrees_with(@parts)
    and (not @shortcuts.is_on or @shortcuts.values.size == @width)
  claim @shortcuts.open_id == no_id or @states.get(@shortcuts.open_id) == @shortcuts.values

  // No state has a later one as its parent, so a path can't go around in a circle.
  claim @parents.size() == @roots.size()
  claim every index in 0..@parents.size() { @parents.at(index) <= index }

  // No label waits for a state that's still to come, so a new state has none.
  claim every index in @labels.order { index < @size() }

  // Only `add_label` gives a label, and nothing changes one.
  claim every pub method except [add_label] { identical(@labels, old @labels) }

  // Nothing changes a handle's state, its root, or where it was first reached from.
  claim every pub method {
    (old @states).is_prefix_of(@states)
      and @width == old @width
      and @capacity() == (old self).capacity()
  }
  claim every pub method {
    @roots.extends(old @roots) and @parents.extends(old @parents)
  }
  claim every pub method {
    every handle: Handle {
      if handle.index < (old self).size() { @parent(handle) == (old self).parent(handle) }
    }
  }

pub fn Store.new(width: Width) -> Store {
  claim never panics
  claim terminates
  claim result.width == width and result.states == [] and result.capacity() == 3 << 30

  Store.with_capacity(width, pairs.max_pairs)
}

// Tests give this a small capacity, to reach the limit of a table. `Restorer.new` calls it for its
// claim that the parts are whole, which is about a private field, so `Store.new` doesn't make it.
fn Store.with_capacity(width: Width, capacity: Capacity) -> Store {
  claim result.width == width and result.states == [] and result.capacity() == capacity
  claim result.parts.is_whole(width)

  Store {
    width,
    roots: RootTable.new(capacity),
    parts: Parts.new(width, capacity),
    open: OpenState.new(width),
    moves: Moves.new(parts.left_size(width)),
  }
}

// The number of distinct states.
pub fn Store.size(self) -> Size {
  claim result == @states.size

  @roots.size()
}

// Returns the handle of the state that was added after `index` others. Counting up until `size()`
// visits the states breadth first, with no need for a queue.
pub fn Store.handle_at(self, index: Int) -> Handle {
  require 0 <= index < @size()
  claim never panics
  claim terminates
  claim result.index == index

  Handle { index: u32(index) }
}

// Adds an initial state, which is one that a path can start at.
pub fn Store.add(edit self, state: [u32]) -> Added fails Full {
  require state.size == @width
  claim never panics except ["deep recursion"]
  claim terminates
  claim if succeeds {
    @has_added(old self, state, none, result)
  } else {
    @has_refused(old self, [state])
  }

  root = @parts.intern(state)
  if @should_start_shortcuts() { @shortcuts = Shortcuts.new(state) }
  @add_root(root, proof_only(state), none)
}

// Adds a state that was reached from `parent`. It compares the two, and then only revisits the
// branches that changed.
pub simd fn Store.add_successor(edit self, parent: Handle, state: [u32]) -> Added fails Full {
  require parent.index < @size(), state.size == @width
  claim never panics
  claim terminates
  claim if succeeds {
    @has_added(old self, state, parent, result)
  } else {
    @has_refused(old self, [state])
  }

  @add_root(@root_of_successor(parent, state), proof_only(state), parent)
}

// Adds the successor of `parent` that these changes make, without reading the rest of the state.
// They can be in any order, and if a position has several, the last one wins. It panics if a
// position is outside the state.
pub inline fn Store.add_changes(edit self, parent: Handle, changes: [Change]) -> Added fails Full {
  require parent.index < @size()
  spec state = (old self).successor(parent, changes)
  claim never panics except [outside_the_state]
  claim before outside_the_state() { not are_inside(changes, old @width) }
  claim if succeeds { are_inside(changes, @width) }
  claim terminates
  claim if succeeds {
    @has_added(old self, state, parent, result)
  } else {
    @has_refused(old self, [state])
  }

  // This is inlined into importers. If it called an editing method that has a `proved require`,
  // Store's claims would only be proved for the programs in this package.
  move = Move.of(changes)
  if @remembered_root(parent, move) is some(root)
      and @roots.find_in_first_slot(root) is some(index) {
    proof move_has_same_positions(move, changes, @width)
    proof root_decides_state(self, root, state)
    return Added { handle: Handle { index }, is_new: false }
  }

  @add_any_changes(parent, changes)
}

// Adds the batch's successors of `parent`, and returns what adding them one by one would have.
// Their lookups wait for memory at the same time.
pub simd fn Store.add_batch(edit self, parent: Handle, batch: Batch) -> List<Added> fails Full {
  require parent.index < @size()
  spec states = (old self).successors(parent, batch)
  claim never panics except [outside_the_state]
  claim before outside_the_state() {
    any index in 0..batch.size() { not are_inside(batch.changes_of(index), old @width) }
  }

  claim if succeeds {
    every index in 0..batch.size() { are_inside(batch.changes_of(index), @width) }
  }

  claim terminates
  claim if succeeds {
    @has_added_all(old self, states, parent, result)
  } else {
    @has_refused(old self, states)
  }

  @batch_roots.clear()
  if @moves.is_open(parent.index) {
    queue_remembered(@moves, @roots, batch, edit @batch_roots)
    prove every index, root in @batch_roots {
      @is_root(root, states[index]) and are_inside(batch.changes_of(index), @width)
    } by {
      move_has_same_positions(batch.move_of(index), batch.changes_of(index), @width)
      move_makes_changes(batch.move_of(index), batch.changes_of(index), @states[parent.index])
      moves.remembered_root_is_right(
        @moves,
        @parts,
        @width,
        @states[parent.index],
        @moves.open_root(),
        batch.move_of(index),
        root,
      )
    }
  }

  for index in @batch_roots.size..batch.size() {
    invariant @has_same_states(old self)
      and @batch_roots.size == index
      and @are_roots(@batch_roots, states)
    invariant every done in 0..index { are_inside(batch.changes_of(done), @width) }

    root = @root_after(parent, batch.move_of(index), batch.changes_of(index))
    @queue_root(root)
  }

  @add_batch_roots(proof_only(states), parent)
}

// Like `add_batch`, for successors that are given in full.
pub simd fn Store.add_successors(edit self, parent: Handle, states: [List<u32>]) -> List<Added>
    fails Full {
  require parent.index < @size()
  claim never panics except [wrong_width]
  claim before wrong_width() {
    any state in states { state.size != old @width }
  }

  claim terminates
  claim if succeeds {
    @has_added_all(old self, states, parent, result)
  } else {
    @has_refused(old self, states)
  }

  @batch_roots.clear()
  for index, state in states {
    invariant @has_same_states(old self)
      and @batch_roots.size == index
      and @are_roots(@batch_roots, states)

    if state.size != @width { wrong_width() }
    root = @root_of_successor(parent, state)
    @queue_root(root)
  }

  @add_batch_roots(proof_only(states), parent)
}

// Returns a state's handle if it has been added.
pub fn Store.find(self, state: [u32]) -> Handle? {
  require state.size == @width
  claim never panics except ["deep recursion"]
  claim terminates
  claim every index, known in @states { (result?.index == index) == (known == state) }
  claim if result is some(handle) { handle.index < @size() }

  root = try @parts.find(state)
  proof root_decides_state(self, root, state)
  Handle { index: try @roots.find(root) }
}

// Returns the state that a handle stands for.
pub fn Store.expand(self, handle: Handle) -> List<u32> {
  require handle.index < @size()
  claim never panics except ["deep recursion"]
  claim terminates
  claim result == @states[handle.index]

  var state = List.filled(@width, u32(0))
  root = @roots.pair(handle.index)
  proof handle_has_root(self, handle.index)
  if not @shortcuts.expand(root, edit state) { @parts.expand(root, edit state) }
  proof parts.root_has_its_values(@parts, root, state)
  state
}

// Like `expand`, but for a search's inner loop. It reuses the caller's list, and seldom has to
// walk the state's tree.
pub fn Store.expand_into(edit self, handle: Handle, edit state: [u32]) {
  require handle.index < @size(), state.size == @width
  claim never panics
  claim terminates
  claim @states == old @states and state == @states[handle.index]

  root = @roots.pair(handle.index)
  @moves.open(handle.index, root)
  if @shortcuts.expand(root, edit state) {
    proof handle_has_root(self, handle.index)
    proof parts.root_has_its_values(@parts, root, state)
    return
  }

  if @has_shortcuts_from(handle) { return state.copy_from(@shortcuts.values) }
  @open_state(handle)
  state.copy_from(@open.values)
}

// Returns the state that this one was first reached from, or none for an initial state.
pub fn Store.parent(self, handle: Handle) -> Handle? {
  require handle.index < @size()
  claim never panics
  claim terminates

  parent = Handle { index: u32(@parents.at(handle.index)) }
  if parent == handle { none } else { parent }
}

// Returns the path that first reached a state. It starts at an initial state, and ends at `handle`.
pub fn Store.path(self, handle: Handle) -> List<Handle> {
  require handle.index < @size()
  claim never panics
  claim terminates
  claim result.size > 0 and @parent(result[0]) is none and result[result.size - 1] == handle
  claim every step in 1..result.size { @parent(result[step]) == result[step - 1] }

  var path: List<Handle> = [handle], earliest = handle
  while @parent(earliest) is some(parent) {
    decreases earliest.index
    invariant path.size > 0 and path[0] == handle and path[path.size - 1] == earliest

    // The path is built backward, so each step so far is followed by its parent.
    invariant every step in 1..path.size { @parent(path[step - 1]) == path[step] }

    path.push(parent)
    earliest = parent
  }

  path.reverse()
  path
}

// Gives a state a label, which is any number of yours, such as that of the move that reached it. A
// state keeps its first label, so this returns false and changes nothing if it already has one.
pub fn Store.add_label(edit self, handle: Handle, label: u32) -> Bool {
  require handle.index < @size()
  claim never panics
  claim terminates
  claim result == ((old self).label(handle) is none)
  claim @label(handle) == ((old self).label(handle) else label)
  claim every other: Handle {
    if other != handle and other.index < @size() { @label(other) == (old self).label(other) }
  }

  claim identical(self, Store { ..old self, labels: @labels })

  @labels.add(handle.index, label)
}

// Returns a state's label, or none if it hasn't been given one.
pub fn Store.label(self, handle: Handle) -> u32? {
  require handle.index < @size()
  claim never panics
  claim terminates

  @labels.get(handle.index)
}

// The number of pairs that are stored, including one for each state.
pub fn Store.pair_count(self) -> Int { @size() + @parts.pair_count() }

// The bytes that the tables take. It leaves out room that lists have reserved but not yet touched,
// and the working space, which grows with the width and not with the number of states.
pub fn Store.bytes_used(self) -> Int {
  @roots.bytes_used()
    + @parts.bytes_used()
    + @moves.bytes_used()
    + @shortcuts.bytes_used()
    + @parents.bytes_used()
    + @labels.bytes_used()
}

// The most states, and the most parts at each level, that there's room for.
pub spec fn Store.capacity(self) -> Int { @roots.capacity }

// The state of `parent`, with these changes made in order.
pub spec fn Store.successor(self, parent: Handle, changes: [Change]) -> [u32] {
  require parent.index < @size()

  changed(@states[parent.index], changes)
}

pub spec fn Store.successors(self, parent: Handle, batch: Batch) -> [List<u32>] {
  require parent.index < @size()
  claim result.size == batch.size()
  claim every index in 0..batch.size() {
    result[index] == @successor(parent, batch.changes_of(index))
  }

  range_list(0, batch.size()).map(index => @successor(parent, batch.changes_of(index)))
}

// Whether a call added this state as a plain list would have. Only a state that isn't there is new,
// and it gets the next handle and this parent. Either way, the answer has the state's handle.
pub spec fn Store.has_added(
  self,
  before: Store,
  state: [u32],
  parent: Handle?,
  added: Added,
) -> Bool {
  added.is_new == not before.states.has(state)
    and @states == (if added.is_new { before.states + [state] } else { before.states })
    and @states.get(added.handle.index) == state
    and (not added.is_new
      or (added.handle.index == before.size() and @parent(added.handle) == parent))
}

// The same, for a call that added these states one by one.
pub spec fn Store.has_added_all(
  self,
  before: Store,
  states: [List<u32>],
  parent: Handle,
  answers: [Added],
) -> Bool {
  @states == with_new(before.states, states)
    and answers.size == states.size
    and (every at, added in answers {
      added.is_new == not (before.states.has(states[at]) or states[..at].has(states[at]))
        and @states.get(added.handle.index) == states[at]
    })
    and every index in before.size()..@size() { @parent(@handle_at(index)) == parent }
}

// The known states, followed by each of the others the first time that it comes.
pub spec fn with_new(known: [List<u32>], states: [List<u32>]) -> [List<u32>] {
  claim known.is_prefix_of(result)
    and every state in result { known.has(state) or states.has(state) }

  last = states.last() else return known
  earlier = with_new(known, states[..states.size - 1])
  if earlier.has(last) { earlier } else { earlier + [last] }
}

// Whether a call added no state, though one of these is new, and some table had no room for them.
pub spec fn Store.has_refused(self, before: Store, states: [List<u32>]) -> Bool {
  @states == before.states
    and (any state in states { not @states.has(state) })
    and (@size() + states.size > @capacity() or @parts.is_full())
}
