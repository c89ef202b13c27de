// Finds a successor's root, which is the pair of its halves' numbers. There are three ways, which
// only differ in speed, and the first that can answer is used:
// 1. `moves` remembers what the same changes did to each half before.
// 2. `shortcuts` looks up each half by its packed values.
// 3. A walk revisits the changed branches in `parts`. It always answers, and stores the new parts.
//
// The first two functions make that choice, for the two forms that a successor is given in. A
// slower way's answer is taught to the quicker ones.

part of treestore

// Returns the root of a successor, and stores its parts that are new.
fn Store.work_out_changes(edit self, parent: Handle, move: Move, changes: [Change]) -> Pair
    fails Full {
  proved require parent.index < @size() and move.spells(changes)
  claim never panics except [outside_the_state]
  claim before outside_the_state() { not are_inside(changes, old @width) }
  claim @only_stores_parts(old self)
  claim if succeeds {
    are_inside(changes, @width) and @is_root(result, (old self).successor(parent, changes))
  } else {
    @parts.refuses((old self).successor(parent, changes), 0)
  }

  proof move_makes_changes(move, changes, @states[parent.index])
  proof move_has_same_positions(move, changes, @width)
  @moves.open(parent.index, @roots.pair(parent.index))
  if @remembered_root(parent, move) is some(root) { return root }

  shortcut = if @has_shortcuts_from(parent) { @shortcuts.root_after(changes) } else { none }
  root = shortcut else @walk_changes(parent, changes)
  @learn_move(parent, move, root)
  root
}

// The same, for a successor that's given in full.
fn Store.work_out_state(edit self, parent: Handle, move: Move, state: [u32]) -> Pair fails Full {
  proved require parent.index < @size()
    and state.size == @width
    and move.turns(@states[parent.index], state)
    and move.is_inside(@width)
  claim never panics
  claim @only_stores_parts(old self)
  claim if succeeds { @is_root(result, state) } else { @parts.refuses(state, 0) }

  @moves.open(parent.index, @roots.pair(parent.index))
  if @remembered_root(parent, move) is some(root) { return root }

  shortcut = if @has_shortcuts_from(parent) { @shortcuts.root_of_successor(state) } else { none }
  root = shortcut else @walk_differences(parent, state)
  @learn_move(parent, move, root)
  root
}

// Gives what `work_out_changes` would, and saves that call if the move is remembered, as most are.
inline fn Store.root_after(edit self, parent: Handle, move: Move, changes: [Change]) -> Pair
    fails Full {
  proved require parent.index < @size() and move.spells(changes)
  claim @only_stores_parts(old self)
  claim if succeeds {
    are_inside(changes, @width) and @is_root(result, (old self).successor(parent, changes))
  } else {
    @parts.refuses((old self).successor(parent, changes), 0)
  }

  proof move_has_same_positions(move, changes, @width)
  @remembered_root(parent, move) else @work_out_changes(parent, move, changes)
}

// The same, for a successor that's given in full. It's only fast inside a `simd fn`.
inline fn Store.root_of_successor(edit self, parent: Handle, state: [u32]) -> Pair fails Full {
  proved require parent.index < @size() and state.size == @width
  claim @only_stores_parts(old self)
  claim if succeeds { @is_root(result, state) } else { @parts.refuses(state, 0) }

  move = if @has_shortcuts_from(parent) {
    Move.between(@shortcuts.values, state)
  } else {
    large_move
  }

  @remembered_root(parent, move) else @work_out_state(parent, move, state)
}

// The first way: remembered moves.

inline fn Store.remembered_root(self, parent: Handle, move: Move) -> Pair? {
  proved require parent.index < @size()
  claim if result is some(root) {
    move != large_move
      and move.is_inside(@width)
      and @is_root(root, move.made_to(@states[parent.index], 0))
  }

  if not @moves.is_open(parent.index) { return none }
  root = try @moves.root_after(move)
  proof moves.remembered_root_is_right(
    @moves,
    @parts,
    @width,
    @states[parent.index],
    @moves.open_root(),
    move,
    root,
  )
  root
}

inline fn Store.learn_move(edit self, parent: Handle, move: Move, root: Pair) {
  proved require parent.index < @size()
  proved require move.is_inside(@width)
  proved require move == large_move or @is_root(root, move.made_to(@states[parent.index], 0))
  claim @only_stores_parts(old self) and identical(@parts, old @parts)

  from = @roots.pair(parent.index)
  @moves.learn(from, move, root, @size())
  proof moves.lesson_is_right(
    old @moves,
    @moves,
    @parts,
    @width,
    @states[parent.index],
    from,
    move,
    root,
  )
}

// The second way: shortcuts.

// Shortcuts unpack all of a parent's values, so for a wider state it's cheaper to walk the tree.
const max_shortcut_width = 2048

// Shortcuts only pay if states share their halves. They're dropped once the halves outnumber an
// eighth of the states by this many.
const spare_halves = 1 << 16

// Whether to start the shortcuts with the state that's about to be added or restored. They start
// with a store's first, since they pack each value by how it differs from that state's.
inline fn Store.should_start_shortcuts(self) -> Bool {
  @size() == 0 and 4 <= @width <= max_shortcut_width
}

// Opens `parent` in the shortcuts, unless they're off.
inline fn Store.has_shortcuts_from(edit self, parent: Handle) -> Bool {
  proved require parent.index < @size()
  claim @only_stores_parts(old self)
  claim if result { @shortcuts.is_open(parent.index) }

  @shortcuts.is_open(parent.index) or (@shortcuts.is_on and @open_shortcuts(parent))
}

fn Store.open_shortcuts(edit self, parent: Handle) -> Bool {
  proved require parent.index < @size()
  claim never panics
  claim @only_stores_parts(old self)
  claim if result { @shortcuts.is_open(parent.index) }

  if @open_known_halves(parent) { return true }

  // The shortcuts haven't met one of its halves, or have forgotten it. Once they've been taught the
  // state they can open it, unless that turned them off.
  @teach_shortcuts(parent)
  @open_known_halves(parent)
}

// Reads a state from the tree, and has the shortcuts learn it, if they still pay.
inline fn Store.teach_shortcuts(edit self, handle: Handle) {
  proved require handle.index < @size()
  claim @only_stores_parts(old self)

  root = @roots.pair(handle.index)
  @open_state(handle)
  @drop_unhelpful_shortcuts()
  proof handle_has_root(self, handle.index)
  proof wide_root_has_ids(@parts, root, @open.values)
  if @shortcuts.is_on { @shortcuts.learn_state(root, @open.values) }
}

inline fn Store.open_known_halves(edit self, parent: Handle) -> Bool {
  proved require parent.index < @size()
  claim @only_stores_parts(old self)
  claim if result { @shortcuts.is_open(parent.index) }

  root = @roots.pair(parent.index)
  proof handle_has_root(self, parent.index)
  is_open = @shortcuts.open(parent.index, root)
  proof if is_open { parts.root_has_its_values(@parts, root, @shortcuts.values) }
  is_open
}

fn Store.drop_unhelpful_shortcuts(edit self) {
  claim identical(self, Store { ..old self, shortcuts: @shortcuts })

  if @parts.half_count() > @size() / 8 + spare_halves { @shortcuts = Shortcuts.off() }
}

// The third way: walking the tree.

fn Store.walk_changes(edit self, parent: Handle, changes: [Change]) -> Pair fails Full {
  proved require parent.index < @size()
  claim never panics except [outside_the_state]
  claim before outside_the_state() { not are_inside(changes, old @width) }
  claim @only_stores_parts(old self)
  claim if succeeds {
    are_inside(changes, @width) and @is_root(result, (old self).successor(parent, changes))
  } else {
    @parts.refuses((old self).successor(parent, changes), 0)
  }

  @sorted_changes.clear()
  append_sorted(edit @sorted_changes, changes)
  proof same_effect_gives_same_state(@sorted_changes, changes, @states[parent.index])
  if @sorted_changes.last() is some(last) and last.position >= @width { outside_the_state() }
  @walk_sorted_changes(parent)
}

fn Store.walk_differences(edit self, parent: Handle, state: [u32]) -> Pair fails Full {
  proved require parent.index < @size() and state.size == @width
  claim never panics
  claim @only_stores_parts(old self)
  claim if succeeds { @is_root(result, state) } else { @parts.refuses(state, 0) }

  @open_state(parent)
  @sorted_changes.clear()
  append_differences(edit @sorted_changes, @open.values, state)
  @walk_sorted_changes(parent)
}

fn Store.walk_sorted_changes(edit self, parent: Handle) -> Pair fails Full {
  proved require parent.index < @size()
  proved require is_in_order(@sorted_changes) and are_inside(@sorted_changes, @width)
  claim never panics
  claim @only_stores_parts(old self)
  claim if succeeds {
    @is_root(result, (old self).successor(parent, old @sorted_changes))
  } else {
    @parts.refuses((old self).successor(parent, old @sorted_changes), 0)
  }

  proof handle_has_root(self, parent.index)
  root =
    walk.changed_root(edit @parts, @roots.pair(parent.index), @width, @sorted_changes, edit @trail)
  if @shortcuts.is_open(parent.index) {
    @shortcuts.learn_successor(root, @sorted_changes)
    @drop_unhelpful_shortcuts()
  }

  root
}

// Puts a state's values in `open`, by walking the branches in which it differs from the last one.
fn Store.open_state(edit self, handle: Handle) {
  proved require handle.index < @size()
  claim never panics
  claim identical(self, Store { ..old self, open: @open })
  claim @open.is_open(@parts) and @open.values == @states[handle.index]

  proof handle_has_root(self, handle.index)
  @open.move_to(@parts, @roots.pair(handle.index))
}
