// Checks the built package's checkpoints on millions of states, and on states of a million values.

import random
import treestore { Batch, Change, Restored, Store }
import ../demo/elevator { Controller }
import ../support/checks { check }
import ../support/saving { follow_on, full, restore }

const elevators = Controller { floors: 4, interlock: :checks_motor }
const million = 1_000_000

fn full_within_memory(edit store: Store, note: [u8]) -> List<u8> {
  file = full(edit store, note)
  check(file.size <= store.bytes_used() + note.size + 1024, "a checkpoint is no larger than memory")
  file
}

fn restore_all(width: Int, file: [u8]) -> Restored {
  restored = restore(width, file, piece_size: 65_521)
  check(restored.good_bytes == file.size, "every checkpoint is restored")
  restored
}

// `step` is how far apart the states that are expanded are.
fn check_same(store: Store, other: Store, step: Int = 1) {
  check(store.size() == other.size(), "a restored store has as many states")
  check(store.pair_count() == other.pair_count(), "a restored store has as many pairs")
  for index in 0..store.size() {
    handle = store.handle_at(index)
    check(store.parent(handle) == other.parent(handle), "a state keeps its parent")
    check(store.label(handle) == other.label(handle), "a state keeps its label")
    if index % step == 0 {
      check(store.expand(handle) == other.expand(handle), "a state keeps its handle")
    }
  }
}

// Expands the states from `first` on, until it has expanded `limit` or there are no more.
fn search(edit store: Store, first: Int, limit: Int = 1 << 32) {
  var state = elevators.initial_state(), batch = Batch.new(), next = first
  _ = store.add(state)
  while next < min(store.size(), limit) {
    handle = store.handle_at(next)
    store.expand_into(handle, edit state)
    batch.clear()
    elevators.each_move(state, changes => batch.push(changes))
    _ = store.add_batch(handle, batch)
    next += 1
  }
}

fn search_until_third_checkpoint() -> List<u8> {
  var store = Store.new(elevators.width())
  search(edit store, 0, million)
  var file = full_within_memory(edit store, "{million}")
  for count in [2 * million, 3 * million] {
    search(edit store, count - million, count)
    file += follow_on(edit store, "{count}")
  }

  file
}

fn check_elevators() {
  var unbroken = Store.new(elevators.width()), start = Clock.monotonic()
  search(edit unbroken, 0)
  search_time = Clock.monotonic() - start

  var file = search_until_third_checkpoint(), restored = restore_all(elevators.width(), file)
  edit store = restored.store
  check(restored.note == "3000000", "the last note is given")
  search(edit store, 3 * million)
  check(store.size() == 7_916_704, "the search finds every state")
  check_same(store, unbroken)

  file += follow_on(edit store, "")
  size_before = file.size
  last = store.handle_at(store.size() - 1)
  check(store.add_changes(last, [Change { position: 0, value: 99 }]).is_new, "floor 99 is new")
  file += follow_on(edit store, "")
  check(file.size - size_before < 1024, "a follow-on of one state is under 1 KiB")

  // If each of these read the whole store, writing or restoring them would take many minutes.
  start = Clock.monotonic()
  for floor in 100..u32(20_000) {
    _ = store.add_changes(last, [Change { position: 0, value: floor }])
    file += follow_on(edit store, "")
    check(Clock.monotonic() - start < search_time, "a follow-on's time goes with what was added")
  }

  // The quickest of three isn't moved by a pause of the machine.
  var restore_time = forever
  for _ in 0..3 {
    start = Clock.monotonic()
    again = restore_all(elevators.width(), file)
    restore_time = min(restore_time, Clock.monotonic() - start)
    check_same(again.store, store, step: 101)
  }

  check(restore_time < search_time, "restoring is quicker than searching")
  _ = full_within_memory(edit unbroken, "")
}

// If each follow-on looked through the states or their labels for new ones, this would take
// minutes.
fn check_late_labels() {
  var store = Store.new(1)
  for value in 0..u32(4 * million) {
    handle = store.add([value]).handle
    if value % 100 != 0 { _ = store.add_label(handle, value) }
  }

  var file = full_within_memory(edit store, "")
  deadline = Clock.monotonic() + 10s
  for index in 0..store.size() by 100 {
    size_before = file.size
    check(store.add_label(store.handle_at(index), 7), "an old state takes a label")
    file += follow_on(edit store, "")
    check(file.size - size_before < 100, "a follow-on of one label is under 100 bytes")
    check(Clock.monotonic() < deadline, "a follow-on's time goes with the labels that were added")
  }

  check_same(restore_all(1, file).store, store)
}

// Large values and scattered parents take the most bytes. Each size has just filled its slots as
// far as they go, so the store's memory is at its least for each state.
fn check_worst_sizes() {
  for (width, limit) in [(1, 1 << 32), (2, 1 << 16), (2, 1 << 32), (4, 1 << 32)] {
    var store = Store.new(width), rng = random.new(1)
    _ = store.add(List.filled(width, u32(0)))
    while store.size() < 3 << 17 {
      state = List.filled_by(width, _ => u32(limit - 1 - rng.below(limit / 2)))
      _ = store.add_successor(store.handle_at(rng.below(store.size())), state)
    }

    check_same(restore_all(width, full_within_memory(edit store, "")).store, store)

    // So do large labels that are given in no order.
    var handles = List.filled_by(store.size(), index => store.handle_at(index))
    rng.shuffle(edit handles)
    for handle in handles { _ = store.add_label(handle, ~handle.index) }
    check_same(restore_all(width, full_within_memory(edit store, "")).store, store)
  }
}

// If restoring walked each state's tree, this would take hours.
fn check_wide_states() {
  width = 1_000_003
  var store = Store.new(width)
  var last = store.add(List.filled_by(width, position => u32(position))).handle
  var file = full_within_memory(edit store, "")
  for step in 1..=200_000 {
    change = Change { position: step * 7919 % width, value: u32(step) }
    last = store.add_changes(last, [change]).handle
    if step % 100 == 0 { file += follow_on(edit store, "") }
  }

  start = Clock.monotonic()
  restored = restore_all(width, file)
  check(Clock.monotonic() - start < 60s, "restoring doesn't expand each state")
  check_same(restored.store, store, step: 20_000)
}

fn main() {
  check_elevators()
  check_late_labels()
  check_worst_sizes()
  check_wide_states()
}
