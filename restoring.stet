// Rebuilds a store from its checkpoints. Anyone can forge a checksum, so each pair, parent and
// label is checked too, and then goes into its table just as it first did.

part of treestore

// - `cut_short`: the bytes end before the first checkpoint does.
// - `wrong_width`: the checkpoints are of a store with another width.
// - `out_of_order`: a checkpoint wasn't written to follow exactly those before it.
// - `unreadable`: a checkpoint is damaged, or of an unknown format or version.
pub type RestoreProblem = frames.Problem

// `good_bytes` is the length of the checkpoints before the problem. Unless it's 0, you can restore
// from just those.
pub data RestoreError { problem: RestoreProblem, good_bytes: Int }

RestoreError is Shown {
  fn text(self) -> LogLine {
    match @problem {
      :cut_short => "the first checkpoint is cut short"
      :wrong_width => "the checkpoint at byte {@good_bytes} has the wrong width"
      :out_of_order => "the checkpoint at byte {@good_bytes} is out of order"
      :unreadable => "the checkpoint at byte {@good_bytes} is unreadable"
    }
  }
}

// The store and the note of the last whole checkpoint, which ends after `good_bytes` bytes.
pub data Restored { store: Store, note: List<u8>, good_bytes: Int }

// Give this the checkpoints' bytes with `push`, and then call `finish`.
pub type Restorer {
  // A checkpoint only goes into the store once it has all arrived, so a cut leaves nothing to undo.
  store: Store,
  frame: Frame = Frame.new(),

  // The good checkpoints so far, and the last one's note.
  link: Link = Link.new(),
  note: List<u8> = [],

  // Once this is set, the store may have part of a bad checkpoint, and is never given out.
  problem: RestoreProblem? = none,
}
  claim @store.parts.is_whole(@store.width)

pub fn Restorer.new(width: Width) -> Restorer {
  claim never panics
  claim terminates

  Restorer { store: Store.with_capacity(width, pairs.max_pairs) }
}

// Reads the next piece of the bytes, which can be cut anywhere. If this fails, so does every later
// call, in the same way.
pub fn Restorer.push(edit self, piece: [u8]) fails RestoreError {
  claim never panics
  claim terminates

  if @problem is none {
    @read(piece) catch problem { @problem = problem }
  }

  if @problem is some(problem) { fail @error(problem) }
}

// Returns the store as it was at the last whole checkpoint. A follow-on that was cut short is left
// out, so cut your file to `good_bytes` before you append another.
pub fn Restorer.finish(take self) -> Restored fails RestoreError {
  claim never panics
  claim terminates

  if @problem is some(problem) { fail @error(problem) }
  @frame.check_place(@store.width, @link) catch problem { fail @error(problem) }
  if @link.end == 0 { fail @error(:cut_short) }

  Restorer { store, note, link, .. } = take self
  var restored = Restored { store, note, good_bytes: link.end }
  restored.store.last_checkpoint = Mark { link, sizes: restored.store.table_sizes() }
  restored
}

fn Restorer.error(self, problem: RestoreProblem) -> RestoreError {
  RestoreError { problem, good_bytes: @link.end }
}

fn Restorer.read(edit self, piece: [u8]) fails RestoreProblem {
  var done = 0
  while done < piece.size {
    decreases (piece.size - done, Int(not @frame.wants_more()))

    done += @frame.fill(piece[done..])
    contents = @frame.contents(@store.width, @link) else continue
    @store.read_body(contents.body) catch _ { fail :unreadable }
    (@link, @note) = (contents.link, contents.note)
    @frame = Frame.new()
  }
}

// A body that no store would have written.
data BadBody {}

// Adds what a `Body` wrote. Each turn of a loop reads some bytes, so a forged count fails.
fn Store.read_body(edit self, body: [u8]) fails BadBody | cursor.Error | Full {
  proved require @parts.is_whole(@width)
  claim never panics
  claim @parts.is_whole(@width) and @width == old @width

  var input = cursor.new(body)
  for level in reverse 0..@parts.levels.size {
    for _ in 0..input.varint_size() { @restore_pair(read_pair(edit input), level) }
  }

  var parent: u32 = 0
  for _ in 0..input.varint_size() {
    root = read_pair(edit input)
    parent = read_index(edit input, parent)
    @restore_state(root, parent)
  }

  // A body with no labels ends here, and never has a count of 0 for them.
  if input.is_at_end() { return }
  label_count = input.varint_size()
  var labelled: u32 = 0
  for _ in 0..label_count {
    labelled = read_index(edit input, labelled)
    @restore_label(labelled, read_u32(edit input))
  }

  if label_count == 0 or not input.is_at_end() { fail BadBody {} }
}

inline fn read_u32(edit input: cursor.Cursor) -> u32 { u32.of(input.varint()) else fail BadBody {} }

inline fn read_pair(edit input: cursor.Cursor) -> Pair {
  left = read_u32(edit input)
  Pair(left, read_u32(edit input))
}

inline fn read_index(edit input: cursor.Cursor, last_index: u32) -> u32 {
  u32.of(i128(last_index) + input.zigzag_varint()) else fail BadBody {}
}

fn Store.restore_pair(edit self, pair: Pair, level: Size) {
  proved require @parts.is_whole(@width) and level < @parts.levels.size
  claim never panics
  claim @parts.is_whole(@width) and @only_stores_parts(old self)

  if not @parts.restore_pair(pair, @width, level) { fail BadBody {} }
}

// As in `parents`, an initial state is its own parent.
fn Store.restore_state(edit self, root: Pair, parent: u32) {
  proved require @parts.is_whole(@width)
  claim never panics
  claim @only_adds_states(old self)

  if parent > @size() or not @parts.has_root(root, @width) { fail BadBody {} }
  if @should_start_shortcuts() {
    @open.move_to(@parts, root)
    @shortcuts = Shortcuts.new(@open.values)
  }

  from: Handle? = if parent < @size() { Handle { index: parent } } else { none }
  added = @intern_root(root, proof_only(@parts.joined_values(root, @width, 0)), from)
  if not added.is_new { fail BadBody {} }
}

fn Store.restore_label(edit self, index: u32, label: u32) {
  if index >= @size() or not @add_label(Handle { index }, label) { fail BadBody {} }
}
