// Checks the built package's labels on a million states, and on states of a million values.

import treestore { Change, Store }
import ../support/checks { check }
import ../support/ways { Way, add_by }

// Three counters each count from 0 to 99. A label is the position that was raised.
fn search(way: Way, uses_labels: Bool) -> Store {
  var store = Store.new(3), state: List<u32> = [0, 0, 0], next = 0
  _ = store.add(state)
  while next < store.size() {
    parent = store.handle_at(next)
    store.expand_into(parent, edit state)
    positions = [Size(0), 1, 2].filter(position => state[position] < 99)
    moves: List<List<Change>> =
      positions.map(position => [Change { position, value: state[position] + 1 }])
    for at, added in add_by(edit store, way, parent, state, moves) {
      if uses_labels and added.is_new {
        check(store.add_label(added.handle, u32(positions[at])), "a new state takes a label")
      }
    }

    next += 1
  }

  store
}

fn check_counters(way: Way) {
  store = search(way, uses_labels: true)
  path = store.path(store.find([1, 0, 2]) else panic("every state is reached"))
  check(path.map(step => step.index) == [0, 1, 6, 15], "labels change no path")
  check(path.map(step => store.label(step)) == [none, 0, 2, 2], "a path has its moves")

  labels = List.filled_by(store.size(), index => store.label(store.handle_at(index)))
  kinds: List<u32?> = [none, 0, 1, 2]
  counts = kinds.map(kind => labels.count(label => label == kind))
  check(store.size() == 1_000_000 and counts == [1, 99, 9_900, 990_000], "each state has its move")

  bytes = store.bytes_used() - search(way, uses_labels: false).bytes_used()
  check(0 < bytes <= 16 * store.size(), "labels are counted, and take at most 16 bytes a state")
}

// This takes about a second. If either call read a whole state, or moved the labels that are
// already there, it would take many minutes.
fn check_wide_states() {
  width = 1_000_003
  var store = Store.new(width)
  start = store.add(List.filled(width, u32(0))).handle
  for value in 1..u32(1_000_000) {
    _ = store.add_changes(start, [Change { position: 0, value }])
  }

  deadline = Clock.monotonic() + 20s
  for index in reverse 0..store.size() {
    handle = store.handle_at(index)
    check(store.add_label(handle, handle.index), "a state takes its first label")
    check(store.label(handle) == handle.index, "a state has its label")
    check(Clock.monotonic() < deadline, "a label's time doesn't go with the width or the size")
  }
}

fn main() {
  for way in Way.all { check_counters(way) }
  check_wide_states()
}
