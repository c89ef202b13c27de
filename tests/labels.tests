// Labels states, using only the package's public names.
import sim
import tasks
import treestore { Added, Handle, Store }

fn labels_along(store: Store, end: Handle) -> List<u32?> {
  store.path(end).map(step => store.label(step))
}

test "a state has no label until it's given one, and then keeps its first" {
  var store = Store.new(3)
  start = store.add([0, 0, 0]).handle
  middle = store.add_successor(start, [1, 0, 0]).handle
  end = store.add_successor(middle, [1, 0, 2]).handle
  expect labels_along(store, end) == [none, none, none]
  expect store.add_label(end, 4294967295) and store.add_label(middle, 0)
  expect labels_along(store, end) == [none, 0, 4294967295]

  expect not store.add_label(middle, 5) and not store.add_label(end, 4294967295)
  expect store.add_successor(start, [1, 0, 2]) == Added { handle: end, is_new: false }
  expect store.path(end) == [start, middle, end]
  expect labels_along(store, end) == [none, 0, 4294967295]

  expect store.add_label(start, 5)
  expect store.label(start) == 5 and store.parent(start) is none
}

test "a label is no part of a state's values" {
  var store = Store.new(4)
  (first, second) = (store.add([1, 2, 3, 4]).handle, store.add([5, 6, 7, 8]).handle)
  expect store.add_label(first, 9) and store.add_label(second, 9) and store.pair_count() == 6
  expect store.expand(first) == [1, 2, 3, 4] and store.expand(second) == [5, 6, 7, 8]

  added = store.add_successor(first, [1, 2, 7, 8])
  expect added.is_new and added.handle.index == 2 and store.label(added.handle) is none
  expect store.pair_count() == 7
}

test "a handle beyond the store's size is a panic in either call" {
  var small = Store.new(4)
  _ = small.add([1, 2, 3, 4])
  _ = small.add([5, 6, 7, 8])
  _ = small.add_successor(small.handle_at(0), [1, 2, 7, 8])
  var larger = copy small
  beyond = larger.add([0, 0, 0, 0]).handle
  is_reading = each(false, true)
  sim.allow_panics(1)
  expect tasks.isolated(() => {
    var store = copy small
    if is_reading { store.label(beyond) is none } else { store.add_label(beyond, 1) }
  }) fails tasks.StopReport { .. }
}

test "a few states that are far apart can be labelled in any order" {
  var store = Store.new(1)
  for value in 0..u32(100_000) { _ = store.add([value]) }
  given = Map<Int, u32>.of_pairs([(99_999, 1), (0, 2), (65_536, 3)])
  for index, label in given { expect store.add_label(store.handle_at(index), label) }
  for index in 0..store.size() {
    expect store.label(store.handle_at(index)) == given.get(index)
  }
}
