// Saves checkpoints in memory and restores them, for the tests and the scripts.

import treestore { Checkpoint, Restored, Restorer, Store }
import ./checks { check }

// Joins a checkpoint's pieces, and checks the size of each.
pub fn bytes_of(take checkpoint: Checkpoint, store: Store) -> List<u8> {
  var bytes = List<u8>()
  while checkpoint.next_piece(store) is some(piece) {
    check(0 < piece.size <= 1 << 20, "no piece is empty or over 1 MiB")
    bytes += piece
  }

  bytes
}

pub fn full(edit store: Store, note: [u8]) -> List<u8> {
  checkpoint = store.checkpoint(note)
  bytes_of(checkpoint, store)
}

pub fn follow_on(edit store: Store, note: [u8]) -> List<u8> {
  checkpoint = store.follow_on(note)
  bytes_of(checkpoint, store)
}

pub fn restore(width: Int, bytes: [u8], piece_size: Int = 1 << 30) -> Restored {
  var restorer = Restorer.new(width)
  for piece in bytes.chunks(piece_size) { restorer.push(piece) }
  restorer.finish()
}
