// Gives states their handles, one at a time or in a batch, once their roots have been found.

part of treestore

// Adds the state that has this root. Most have been seen before, and are found without a call.
inline fn Store.add_root(
  edit self,
  root: Pair,
  state: ProofOnly<List<u32>>,
  parent: Handle?,
) -> Added fails Full {
  proved require if parent is some(known) { known.index < @size() }
  proved require @is_root(root, state)
  claim @only_adds_states(old self)
  claim if succeeds {
    @has_added(old self, state, parent, result)
      and @roots.pair(result.handle.index) == root
      and result.is_new == not (old @roots).has(root)
  } else {
    @has_refused(old self, [state]) and @size() == @capacity() and not (old @roots).has(root)
  }

  proof root_decides_state(self, root, state)
  if @roots.find_in_first_slot(root) is some(index) {
    return Added { handle: Handle { index }, is_new: false }
  }

  @intern_root(root, state, parent)
}

// Every new state comes in here, whether a search adds it or a checkpoint restores it.
fn Store.intern_root(edit self, root: Pair, state: ProofOnly<List<u32>>, parent: Handle?) -> Added
    fails Full {
  proved require if parent is some(known) { known.index < @size() }
  proved require @is_root(root, state)
  claim never panics
  claim @only_adds_states(old self)
  claim if succeeds {
    @has_added(old self, state, parent, result)
      and @roots.pair(result.handle.index) == root
      and result.is_new == not (old @roots).has(root)
  } else {
    @has_refused(old self, [state]) and @size() == @capacity() and not (old @roots).has(root)
  }

  proof root_decides_state(self, root, state)
  next_index = @size()
  handle = Handle { index: @roots.intern(root) }
  is_new = handle.index == next_index
  if is_new {
    @parents.push((parent else handle).index)
    @states = proof_only(@states + [state])
  }

  Added { handle, is_new }
}

// The rest of `add_changes`, for a successor that isn't both remembered and quickly found.
fn Store.add_any_changes(edit self, parent: Handle, changes: [Change]) -> Added fails Full {
  require parent.index < @size()
  spec state = (old self).successor(parent, changes)
  claim never panics except [outside_the_state]
  claim before outside_the_state() { not are_inside(changes, old @width) }
  claim if succeeds { are_inside(changes, @width) }
  claim @roots.extends(old @roots) and @parents.extends(old @parents)
  claim if succeeds {
    @has_added(old self, state, parent, result)
  } else {
    @has_refused(old self, [state])
  }

  @add_root(@root_after(parent, Move.of(changes), changes), proof_only(state), parent)
}

// A batch first queues all of its roots in `batch_roots`, and then adds them together.

// The root's slot loads while the next successor is being worked out.
inline fn Store.queue_root(edit self, root: Pair) {
  @roots.prefetch(root)
  @batch_roots.push(root)
}

// Queues the roots of the batch's successors of the open state, up to the first whose move isn't
// known. With nothing else to do, this loop keeps its values in registers.
fn queue_remembered(known: Moves, root_table: RootTable, batch: Batch, edit queue: List<Pair>) {
  proved require known.is_valid() and known.open_id != no_id and queue.is_empty()
  claim never panics
  claim queue.size <= batch.size() and every index, root in queue {
    batch.move_of(index) != large_move
      and known.knows(known.open_root(), batch.move_of(index), root)
  }

  for index in 0..batch.size() {
    root = known.root_after(batch.move_of(index)) else return
    root_table.prefetch(root)
    queue.push(root)
  }
}

inline fn Store.add_batch_roots(
  edit self,
  states: ProofOnly<List<List<u32>>>,
  parent: Handle,
) -> List<Added> fails Full {
  proved require parent.index < @size()
    and @batch_roots.size == states.size
    and @are_roots(@batch_roots, states)
  claim never panics
  claim @only_adds_states(old self)
  claim if succeeds {
    @has_added_all(old self, states, parent, result)
  } else {
    @has_refused(old self, states)
  }

  prove every at, root in @batch_roots { @roots.has(root) or not @states.has(states[at]) } by {
    root_decides_state(self, root, states[at])
  }

  // Failing partway would mark states as visited that the caller was never told were new.
  if not @roots.has_room_for(@batch_roots) { fail Full {} }

  var answers = List.filled(@batch_roots.size, Added { handle: parent, is_new: false })
  for index in 0..answers.size {
    invariant answers.size == states.size and @only_adds_states(old self)
    invariant @has_added_all(old self, states[..index], parent, answers[..index])
    invariant @size() <= (old self).size() + (old @roots).count_new(@batch_roots[..index])
    invariant every done in 0..index {
      answers[done].handle.index < @size()
        and @roots.pair(answers[done].handle.index) == @batch_roots[done]
    }

    spec before = self
    spec earlier = answers[..index]
    proof roots.count_of_start(old @roots, @batch_roots, index + 1)
    prove @roots.has(@batch_roots[index])
      or (old @roots).count_new(@batch_roots[..index + 1])
        == (old @roots).count_new(@batch_roots[..index]) + 1
    answers[index] = @add_root(@batch_roots[index], proof_only(states[index]), parent) catch _ {
      panic("the roots have room")
    }

    proof one_more_is_added(
      old self,
      before,
      self,
      states[..index],
      states[index],
      parent,
      earlier,
      answers[index],
    )
    prove states[..index + 1] == states[..index] + [states[index]]
      and answers[..index + 1] == earlier + [answers[index]]
  }

  answers
}

// These have names so that a call's claims can say that it has no other panic.
fn wrong_width() -> never { panic("a successor doesn't have the store's width") }
fn outside_the_state() -> never { panic("a change's position is outside the state") }
