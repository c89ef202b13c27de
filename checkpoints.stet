// Writes a store's checkpoints. They hold its pairs, parents and labels in the order that those
// arrived, and nothing that can be worked out again, such as the tables' slots.

part of treestore

const max_piece_size = 1 << 20

// This many pairs, states or labels take less than half of a piece.
const run_size = 1 << 14

// The number of pairs at each level, of states and of labels.
data Sizes { levels: List<Size>, states: Size = 0, labels: Size = 0 }

// How much of a store some checkpoints hold. The tables only grow at the end, so whatever is past
// these sizes has been added since.
data Mark { link: Link, sizes: Sizes }

// Returns a checkpoint of the whole store. The note is any bytes of your own, and restoring gives
// it back.
pub fn Store.checkpoint(edit self, note: [u8]) -> Checkpoint {
  claim identical(self, Store { ..old self, last_checkpoint: @last_checkpoint })

  @last_checkpoint = none
  @follow_on(note)
}

// The same, for just the states and labels that were added since the store's last checkpoint, or
// since it was restored. Append this to the earlier bytes. If there's nothing to follow, it's a
// full checkpoint.
//
// The store takes it that all of each checkpoint is saved. If one isn't, start afresh with a full
// one.
pub fn Store.follow_on(edit self, note: [u8]) -> Checkpoint {
  claim identical(self, Store { ..old self, last_checkpoint: @last_checkpoint })

  sizes = @table_sizes()
  since = @last_checkpoint.take()
    else Mark { link: Link.new(), sizes: Sizes { levels: sizes.levels.map(_ => 0) } }
  body = Body.between(since.sizes, sizes)

  // The header has the body's size and checksum, so the body is made once just for those.
  var draft = Draft.new(@width, since.link, note), trial = copy body
  while trial.next(self) is some(piece) { draft.cover(piece) }

  @last_checkpoint = Mark { link: draft.link(), sizes }
  Checkpoint { header: draft.header, note, body }
}

fn Store.table_sizes(self) -> Sizes {
  Sizes {
    levels: @parts.levels.map(level => level.pairs.size),
    states: @size(),
    labels: @labels.order.size,
  }
}

// What's still to be written of a checkpoint. Call `next_piece` until it returns none. Closures
// would be handier, but then Store's claims would only be proved for the programs in this package.
pub type Checkpoint { header: Header?, note: [u8], body: Body }

// Returns the next bytes, which it makes from the store that the checkpoint came from. States and
// labels that have been added since are left for the next follow-on.
pub fn Checkpoint.next_piece(edit self, store: Store) -> List<u8>? {
  claim if result is some(piece) { piece.size <= 1 << 20 }

  if @header.take() is some(header) { return header.bytes() }
  if @note.is_empty() { return @body.next(store) }
  piece = @note.first_items(max_piece_size)
  @note = @note[piece.size..]
  piece
}

// What's still to be written of a body's three sections, which `read_body` reads back.
type Body { levels: List<Entries>, states: Entries, labels: Entries }

fn Body.between(before: Sizes, after: Sizes) -> Body {
  Body {
    levels: List.filled_by(after.levels.size, at => Entries(before.levels[at], after.levels[at])),
    states: Entries(before.states, after.states),
    labels: Entries(before.labels, after.labels),
  }
}

// The states' count comes after all of the levels.
fn Body.is_written(self) -> Bool {
  @states.is_count_written and @states.is_empty() and @labels.is_empty()
}

// A section only stops early if the piece has no more room, and then the later ones add nothing.
fn Body.next(edit self, store: Store) -> List<u8>? {
  claim if result is some(piece) { piece.size <= max_piece_size }

  if @is_written() { return none }
  var piece = List<u8>()

  // The lowest level comes first, so that a pair only refers to those before it.
  for level in reverse 0..@levels.size { @levels[level].put_pairs(store.parts, level, edit piece) }
  @states.put_states(store, edit piece)

  // A body with no labels leaves out their count, so it's the same as before there were labels.
  if not @labels.is_empty() { @labels.put_labels(store.labels, edit piece) }
  piece
}

fn Entries.put_pairs(edit self, stored: Parts, level: Size, edit piece: List<u8>) {
  claim piece.size <= max(old piece.size, max_piece_size)

  while @start_run(edit piece) is some((start, end)) {
    decreases @end - @next

    for index in start..end {
      invariant fits_run(piece, index - start)

      put_pair(edit piece, stored.levels[level].pairs[index])
    }
  }
}

fn Entries.put_states(edit self, store: Store, edit piece: List<u8>) {
  claim piece.size <= max(old piece.size, max_piece_size)

  while @start_run(edit piece) is some((start, end)) {
    decreases @end - @next

    for index in start..end {
      invariant fits_run(piece, index - start)

      put_pair(edit piece, store.roots.pair(index))
      @put_index(edit piece, store.parents.at(index))
    }
  }
}

fn Entries.put_labels(edit self, given: Labels, edit piece: List<u8>) {
  claim piece.size <= max(old piece.size, max_piece_size)

  while @start_run(edit piece) is some((start, end)) {
    decreases @end - @next

    for index in start..end {
      invariant fits_run(piece, index - start)

      labelled = given.order[index]
      @put_index(edit piece, labelled)
      leb128.put(edit piece, given.get(labelled) else panic("a state keeps its label"))
    }
  }
}

// The entries `next..end` of one table, which are still to be written.
type Entries {
  next: Size,
  end: Size,
  is_count_written: Bool = false,

  // The last handle that was written for this table.
  last_index: Size = 0,
}

fn Entries.new(start: Size, end: Size) -> Entries { Entries { next: start, end } }

fn Entries.is_empty(self) -> Bool { @next >= @end }

// Returns the start and end of the next few entries, for the caller to append, or none if there are
// no more or they might not fit. It appends the table's count first, even if that's 0.
inline fn Entries.start_run(edit self, edit piece: List<u8>) -> (Size, Size)? {
  if piece.size >= max_piece_size / 2 { return none }
  if not @is_count_written {
    leb128.put(edit piece, u64(@end - @next))
    @is_count_written = true
  }

  if @is_empty() { return none }
  start = @next
  @next = min(start + run_size, @end)
  (start, @next)
}

// A run starts in the first half of a piece, and has a count and up to three numbers for each
// entry.
spec fn fits_run(piece: [u8], entry_count: Int) -> Bool {
  piece.size < max_piece_size / 2 + leb128.max_size * (1 + 3 * entry_count)
}

inline fn put_pair(edit piece: List<u8>, pair: Pair) {
  leb128.put(edit piece, pair.left())
  leb128.put(edit piece, pair.right())
}

// A handle is usually near the one before, so only their difference is written.
inline fn Entries.put_index(edit self, edit piece: List<u8>, index: Size) {
  leb128.put_zigzag(edit piece, index - @last_index)
  @last_index = index
}
