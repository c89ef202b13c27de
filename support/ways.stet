// Lets a test or a benchmark choose which of the store's calls adds its successors.

import treestore { Added, Batch, Change, Handle, Store }

pub type Way = add_batch | add_changes | add_successor | add_successors

// The benchmarks time these. They make the calls themselves, since `add_by` would add its own time.
pub const timed_ways: List<Way> = [:add_batch, :add_changes, :add_successor]

// Adds the successor that each move makes of `parent`, whose state is `from`.
pub fn add_by(
  edit store: Store,
  way: Way,
  parent: Handle,
  from: [u32],
  moves: [List<Change>],
) -> List<Added> {
  match way {
    :add_batch => store.add_batch(parent, batch_of(moves))
    :add_changes => moves.map(move => store.add_changes(parent, move))
    :add_successor => moves.map(move => store.add_successor(parent, with_changes(from, move)))
    :add_successors => store.add_successors(parent, moves.map(move => with_changes(from, move)))
  }
}

pub fn batch_of(moves: [List<Change>]) -> Batch {
  var batch = Batch.new()
  for move in moves { batch.push(move) }
  batch
}

pub fn with_changes(state: [u32], changes: [Change]) -> List<u32> {
  var result = copy state
  for change in changes { result[change.position] = change.value }
  result
}
