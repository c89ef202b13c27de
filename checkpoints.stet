// Writes a store's checkpoints. They hold its pairs, parents and labels in the order that those
// arrived, and nothing that can be worked out again, such as the tables' slots.

part of treestore

const max_piece_size = 1 << 20

// This many pairs, states or labels take less than half of a piece.
const run_size = 1 << 14

// How much of a store some checkpoints hold, as its `table_sizes` were. The tables only grow at the
// end, so whatever is past those sizes has been added since.
data Mark { link: Link, sizes: List<Size> }

// Returns a checkpoint of the whole store. The note is any bytes of your own, and restoring gives
// it back.
pub fn Store.checkpoint(edit self, note: [u8]) -> Checkpoint {
  claim identical(self, Store { ..old self, last_checkpoint: @last_checkpoint })

  @last_checkpoint = none
  @follow_on(note)
}

// The same, for just the states and labels that were added since the store's last checkpoint, or
// since it was restored. Append this to the earlier bytes. If there's nothing to follow, it's a
// full checkpoint.
//
// The store takes it that all of each checkpoint is saved. If one isn't, start afresh with a full
// one.
pub fn Store.follow_on(edit self, note: [u8]) -> Checkpoint {
  claim identical(self, Store { ..old self, last_checkpoint: @last_checkpoint })

  sizes = @table_sizes()
  since = @last_checkpoint.take() else Mark { link: Link.new(), sizes: sizes.map(_ => 0) }
  body = Body { starts: since.sizes, ends: sizes }

  // The header has the body's size and checksum, so the body is made once just for those.
  var draft = Draft.new(@width, since.link, note), trial = copy body
  while trial.next(self) is some(piece) { draft.cover(piece) }

  @last_checkpoint = Mark { link: draft.link(), sizes }
  Checkpoint { header: draft.header, note, body }
}

// The number of pairs at each level, then of states, and then of labels. The lowest level comes
// first, here and in a body, so that an entry only refers to those before it.
fn Store.table_sizes(self) -> List<Size> {
  var sizes = List<Size>()
  for table in reverse @parts.levels { sizes.push(table.pairs.size) }
  sizes + [@size(), @labels.order.size]
}

// What's still to be written of a checkpoint. Call `next_piece` until it returns none. Closures
// would be handier, but then Store's claims would only be proved for the programs in this package.
pub type Checkpoint { header: Header?, note: [u8], body: Body }

// Returns the next bytes, which it makes from the store that the checkpoint came from. States and
// labels that have been added since are left for the next follow-on.
pub fn Checkpoint.next_piece(edit self, store: Store) -> List<u8>? {
  claim if result is some(piece) { piece.size <= 1 << 20 }

  if @header.take() is some(header) { return header.bytes() }
  if @note.is_empty() { return @body.next(store) }
  piece = @note.first_items(max_piece_size)
  @note = @note[piece.size..]
  piece
}

// A body has each table's entries from its start to its end. It has got to `table`, and written
// `done` of that one's.
type Body {
  starts: List<Size>,
  ends: List<Size>,
  table: Size = 0,
  done: Size = 0,

  // The last handle that was written in this table.
  last_index: Size = 0,
}

fn Body.next(edit self, store: Store) -> List<u8>? {
  claim if result is some(piece) { piece.size <= max_piece_size }

  var piece = List<u8>()
  while @table < @ends.size and piece.size < max_piece_size / 2 { @put_run(store, edit piece) }
  if piece.is_empty() { none } else { piece }
}

// Appends a table's next few entries, after their count if they're its first.
fn Body.put_run(edit self, store: Store, edit piece: List<u8>) {
  claim piece.size <= old piece.size + max_piece_size / 2

  level = store.parts.levels.get(store.parts.levels.size - 1 - @table)
  is_labels = @table == @ends.size - 1
  start = @starts[@table] + @done
  end = min(start + run_size, @ends[@table])

  // A body with no labels leaves out their count, so it's the same as before there were labels.
  if @done == 0 and (start < end or not is_labels) {
    leb128.put(edit piece, u64(@ends[@table] - start))
  }

  for index in start..end {
    invariant piece.size <= old piece.size + leb128.max_size * (1 + 3 * (index - start))

    if level is some(table) {
      put_pair(edit piece, table.pairs[index])
    } else if is_labels {
      labelled = store.labels.order[index]
      @put_index(edit piece, labelled)
      leb128.put(edit piece, store.labels.get(labelled) else panic("a state keeps its label"))
    } else {
      put_pair(edit piece, store.roots.pair(index))
      @put_index(edit piece, store.parents.at(index))
    }
  }

  @done += run_size
  if end == @ends[@table] { (@table, @done, @last_index) = (@table + 1, 0, 0) }
}

inline fn put_pair(edit piece: List<u8>, pair: Pair) {
  leb128.put(edit piece, pair.left())
  leb128.put(edit piece, pair.right())
}

// A handle is usually near the one before, so only their difference is written.
inline fn Body.put_index(edit self, edit piece: List<u8>, index: Size) {
  leb128.put_zigzag(edit piece, index - @last_index)
  @last_index = index
}
