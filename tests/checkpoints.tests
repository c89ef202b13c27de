// Writes and restores checkpoints, using only the package's public names.
import treestore { Added, Handle, RestoreError, Restored, Restorer, Store }

fn full(edit store: Store, note: [u8]) -> List<u8> {
  var bytes = List<u8>()
  store.write_checkpoint(note, piece => bytes.extend(piece))
  bytes
}

fn restore(width: Int, bytes: [u8], piece_size: Int = 1 << 30) -> Restored {
  var restorer = Restorer.new(width)
  for piece in bytes.chunks(piece_size) { restorer.push(piece) }
  restorer.finish()
}

fn states_of(store: Store) -> List<List<u32>> {
  List.filled_by(store.size(), index => store.expand(store.handle_at(index)))
}

fn path_to(store: Store, state: [u32]) -> List<Int> {
  store.path(store.find(state) else panic("it was added")).map(step => Int(step.index))
}

fn answer(added: Added) -> (Int, Bool) { (added.handle.index, added.is_new) }

test "a store that's restored a byte at a time has its handles and paths, and goes on" {
  var first = Store.new(3)
  start = first.add([0, 0, 0]).handle
  _ = first.add_successor(first.add_successor(start, [1, 0, 0]).handle, [1, 0, 2])
  last = first.add_successor(start, [0, 0, 2]).handle
  bytes = full(edit first, "next=2")

  restored = restore(3, bytes, piece_size: 1)
  var store = restored.store
  expect store.size() == 4 and restored.note == "next=2" and restored.good_bytes == bytes.size
  expect store.find([1, 0, 2])?.index == 2 and path_to(store, [1, 0, 2]) == [0, 1, 2]
  expect answer(store.add_successor(last, [1, 0, 2])) == (2, false)
  expect path_to(store, [1, 0, 2]) == [0, 1, 2]
  expect answer(store.add_successor(start, [0, 1, 0])) == (4, true)
}

test "a state whose halves were both restored is still new" {
  var first = Store.new(4)
  handles = [first.add([1, 2, 3, 4]).handle, first.add([5, 6, 7, 8]).handle]
  var store = restore(4, full(edit first, "")).store
  expect handles.all(handle => store.parent(handle) is none) and store.pair_count() == 6
  expect store.find([1, 2, 7, 8]) is none
  expect answer(store.add([1, 2, 7, 8])) == (2, true) and store.pair_count() == 7
}

test "states of any width come back, with the largest values" {
  width = each(1..=70)
  var store = Store.new(width)
  for n in 0..3 {
    _ = store.add(List.filled_by(width, at => u32.max_value() - u32(n + at)))
  }

  expect states_of(restore(width, full(edit store, "")).store) == states_of(store)
}

test "any start of the first checkpoint is cut short" {
  var store = Store.new(1)
  _ = store.add([7])
  bytes = full(edit store, "a")
  for size in 0..bytes.size {
    expect restore(1, bytes[..size]) fails RestoreError { problem: :cut_short, good_bytes: 0 }
  }
}

test "a restorer that has failed goes on failing in the same way" {
  var store = Store.new(1), restorer = Restorer.new(2)
  bytes = full(edit store, "")
  expect restorer.push(bytes) fails RestoreError { problem: :wrong_width, good_bytes: 0 }
  expect restorer.push([]) fails RestoreError { problem: :wrong_width, good_bytes: 0 }
  expect restorer.finish() fails RestoreError { problem: :wrong_width, good_bytes: 0 }
}
