// Writes and restores checkpoints, using only the package's public names.
import codec
import treestore { Added, RestoreError, Restorer, Store }
import ../support/saving { bytes_of, expect_out_of_order, follow_on, full, restore }

fn states_of(store: Store) -> List<List<u32>> {
  List.filled_by(store.size(), index => store.expand(store.handle_at(index)))
}

fn labels_of(store: Store) -> List<u32?> {
  List.filled_by(store.size(), index => store.label(store.handle_at(index)))
}

fn path_to(store: Store, state: [u32]) -> List<Int> {
  store.path(store.find(state) else panic("it was added")).map(step => Int(step.index))
}

fn answer(added: Added) -> (Int, Bool) { (added.handle.index, added.is_new) }

test "a store that's restored a byte at a time has its handles and paths, and goes on" {
  var first = Store.new(3)
  start = first.add([0, 0, 0]).handle
  _ = first.add_successor(first.add_successor(start, [1, 0, 0]).handle, [1, 0, 2])
  last = first.add_successor(start, [0, 0, 2]).handle
  bytes = full(edit first, "next=2")

  restored = restore(3, bytes, piece_size: 1)
  var store = restored.store
  expect store.size() == 4 and restored.note == "next=2" and restored.good_bytes == bytes.size
  expect store.find([1, 0, 2])?.index == 2 and path_to(store, [1, 0, 2]) == [0, 1, 2]
  expect answer(store.add_successor(last, [1, 0, 2])) == (2, false)
  expect path_to(store, [1, 0, 2]) == [0, 1, 2]
  expect answer(store.add_successor(start, [0, 1, 0])) == (4, true)
}

test "a state whose halves were both restored is still new" {
  var first = Store.new(4)
  handles = [first.add([1, 2, 3, 4]).handle, first.add([5, 6, 7, 8]).handle]
  var store = restore(4, full(edit first, "")).store
  expect handles.all(handle => store.parent(handle) is none) and store.pair_count() == 6
  expect store.find([1, 2, 7, 8]) is none
  expect answer(store.add([1, 2, 7, 8])) == (2, true) and store.pair_count() == 7
}

test "states of any width come back, with the largest values" {
  width = each(1..=70)
  var store = Store.new(width)
  for n in 0..3 {
    _ = store.add(List.filled_by(width, at => u32.max_value() - u32(n + at)))
  }

  expect states_of(restore(width, full(edit store, "")).store) == states_of(store)
}

// The full checkpoint a, and its follow-ons.
data Run { a: List<u8>, b: List<u8>, c: List<u8>, d: List<u8> }

fn Run.new() -> Run {
  var store = Store.new(1)
  seven = store.add([7]).handle
  a = full(edit store, "a")
  eight = store.add_successor(seven, [8]).handle
  b = follow_on(edit store, "b")
  _ = store.add_successor(eight, [4294967295])
  c = follow_on(edit store, "")
  Run { a, b, c, d: follow_on(edit store, "d") }
}

// Goes on from a and b, after a crash that left this much of c.
fn Run.other_follow_on(self, kept: Size) -> List<u8> {
  restored = restore(1, @a + @b + @c[..kept])
  var store = restored.store
  expect store.size() == 2 and restored.note == "b" and restored.good_bytes == @a.size + @b.size
  expect answer(store.add_successor(store.handle_at(0), [9])) == (2, true)
  follow_on(edit store, "e")
}

test "follow-ons add their states, and the last one's note is given" {
  Run { a, b, c, d } = Run.new()
  (bytes, note) = each((a + b + c, ""), (a + b + c + d, "d"))
  restored = restore(1, bytes, piece_size: each(1..=bytes.size))
  expect states_of(restored.store) == [[7], [8], [4294967295]]
  expect restored.note == note and restored.good_bytes == bytes.size
}

test "a follow-on that's cut short is left out, and another can take its place" {
  run = Run.new()
  e = run.other_follow_on(each(0..run.c.size))
  store = restore(1, run.a + run.b + e).store
  expect states_of(store) == [[7], [8], [9]] and path_to(store, [9]) == [0, 2]
}

test "a follow-on that's appended after a cut one is lost, unless the file is first cut back" {
  var first = Store.new(1)
  _ = first.add([0])
  var file = full(edit first, "")
  for value in 1..=u32(999) { _ = first.add([value]) }
  file += follow_on(edit first, "")[..1000]

  var restored = restore(1, file)
  expect restored.store.size() == 1
  _ = restored.store.add([5000])
  next = follow_on(edit restored.store, "")
  expect restore(1, file + next).store.size() == 1
  expect restore(1, file[..restored.good_bytes] + next).store.size() == 2
}

test "a checkpoint that's missing, repeated or swapped is out of order" {
  run = Run.new()
  Run { a, b, c, d } = run
  e = run.other_follow_on(0)
  (good, rest) = each(
    (List<u8>(), b),
    (a, a),
    (a, c),
    (a + b, b),
    (a + b + e, d),
    (a, c + b),
    (a + b + c + d, d),
  )
  expect_out_of_order(good, rest)
}

// The two searches' checkpoints are the same length, and their follow-ons add the same.
test "another search's follow-on is out of order, however far back they differ" {
  width = each(1, 2)
  runs = [(1, u32(7)), (width, u32(6))].map(((size, value)) => {
    var store = Store.new(size)
    _ = store.add(List.filled(size, value))
    [full(edit store, ""), follow_on(edit store, ""), follow_on(edit store, "")]
  })

  expect_out_of_order(runs[0][0] + runs[0][1], runs[1][2])
}

fn values_on_path(store: Store, value: u32) -> List<u32> {
  path_to(store, [value]).map(index => store.expand(store.handle_at(index))[0])
}

// Three checkpoints of a search that starts at `first`, and in the end reaches `last` from there.
fn run_with_values(first: u32, second: u32, last: u32) -> List<List<u8>> {
  var store = Store.new(1)
  start = store.add([first]).handle
  a = full(edit store, "")
  _ = store.add([second])
  for value in 200..=u32(207) { _ = store.add([value]) }
  b = follow_on(edit store, "")
  _ = store.add_successor(start, [last])
  [a, b, follow_on(edit store, "")]
}

test "a follow-on is out of order after a search that had two values swapped" {
  (a, b) = (run_with_values(1, 2, 98), run_with_values(2, 1, 99))
  expect_out_of_order(a[0] + a[1], b[2])
  store = restore(1, b[0] + b[1] + b[2]).store
  expect store.size() == 11 and values_on_path(store, 99) == [2, 99]
}

fn run_with_labels(first: u32, second: u32, last: u32) -> List<List<u8>> {
  var store = Store.new(1)
  handles = List.filled_by(18, value => store.add([u32(value)]).handle)
  _ = store.add_label(handles[0], first)
  a = full(edit store, "")
  _ = store.add_label(handles[1], second)
  for handle in handles[2..] { _ = store.add_label(handle, 0) }
  b = follow_on(edit store, "")
  _ = store.add([last])
  [a, b, follow_on(edit store, "")]
}

test "a follow-on is out of order after a search that had two labels swapped" {
  (a, b) = (run_with_labels(1, 2, 98), run_with_labels(2, 1, 99))
  expect_out_of_order(a[0] + a[1], b[2])
}

fn from_hex(lines: [Str]) -> List<u8> { codec.from_hex(lines.join("")) else panic("it's hex") }

// Each note ends with its own CRC-64.
test "a follow-on is out of order after a search that had another note" {
  var a = Store.new(1), b = Store.new(1)
  _ = a.add([1])
  _ = b.add([1])
  first = full(edit a, concat(["run A", from_hex(["ad6cb6dfa889e938"])]))
  _ = full(edit b, concat(["run B", from_hex(["9993517441f3437f"])]))
  _ = b.add([99])
  expect_out_of_order(first, follow_on(edit b, ""))
}

// These are `run_with_values(1, 2, 98)` and `run_with_values(2, 1, 99)`, in version 1 of the
// format.
const old_a1 = [
  "7472656573747201010000000000000000000000000000000000000000000000",
  "000000000000000004000000000000005c535dad21ed40d6d66af7941f352a75",
  "01010000",
]

const old_a2 = [
  "747265657374720101000000000000004400000000000000d66af7941f352a75",
  "000000000000000024000000000000003c6d6b087d66fe90fc69f07b4b9c6601",
  "09020002c8010002c9010002ca010002cb010002cc010002cd010002ce010002",
  "cf010002",
]

const old_a3 = [
  "74726565737472010100000000000000a800000000000000fc69f07b4b9c6601",
  "0000000000000000040000000000000012836f5c878116deb8f183b7e79ac1f4",
  "01620000",
]

const old_b1 = [
  "7472656573747201010000000000000000000000000000000000000000000000",
  "0000000000000000040000000000000001e5e31efece5c97af1b10913026d66f",
  "01020000",
]

const old_b2 = [
  "747265657374720101000000000000004400000000000000af1b10913026d66f",
  "00000000000000002400000000000000dcc8155bde30be99fc69f07b4b9c6601",
  "09010002c8010002c9010002ca010002cb010002cc010002cd010002ce010002",
  "cf010002",
]

test "checkpoints of version 1 restore" {
  restored = restore(1, from_hex(old_a1) + from_hex(old_a2) + from_hex(old_a3))
  expect restored.store.size() == 11 and restored.good_bytes == 236
  expect values_on_path(restored.store, 98) == [1, 98]
}

test "a new follow-on comes after its own checkpoints of version 1, and no others" {
  (a, b) = (from_hex(old_a1) + from_hex(old_a2), from_hex(old_b1) + from_hex(old_b2))
  var store = restore(1, b).store
  _ = store.add_successor(store.find([2]) else panic("it was added"), [99])
  next = follow_on(edit store, "")
  expect restore(1, b + next).store.size() == 11 and a.size == 168
  expect_out_of_order(a, next)
}

test "a cut checkpoint whose header shows that it doesn't belong isn't taken for a cut" {
  Run { a, c, .. } = Run.new()
  expect restore(1, a + c[..63]).good_bytes == a.size
  expect_out_of_order(a, c[..64])
}

test "any start of the first checkpoint is cut short" {
  a = Run.new().a
  expect restore(1, a[..each(0..a.size)]) fails RestoreError { problem: :cut_short, good_bytes: 0 }
}

test "checkpoints of another width are refused" {
  Run { a, b, c, d } = Run.new()
  expect restore(2, a + b + c + d) fails RestoreError { problem: :wrong_width, good_bytes: 0 }
}

test "any byte that's changed to any other value is unreadable" {
  Run { a, b, c, d } = Run.new()
  var bytes = a + b + c + d, good_bytes = 0
  for checkpoint in [a, b, c, d] {
    for at in good_bytes..good_bytes + checkpoint.size {
      for flipped in 1..=u8.max_value() {
        bytes[at] ^= flipped
        expect restore(1, bytes) fails RestoreError { problem: :unreadable, good_bytes }
        bytes[at] ^= flipped
      }
    }

    good_bytes += checkpoint.size
  }
}

test "a follow-on with nothing to follow is a full checkpoint, even with a long note" {
  var empty = Store.new(5)
  note = List.filled_by(3 << 20, at => u8(at % 251))
  var restored = restore(5, follow_on(edit empty, note))
  expect restored.store.size() == 0 and restored.note == note
  expect answer(restored.store.add([0, 0, 0, 0, 0])) == (0, true)
}

test "a full checkpoint starts a new run" {
  Run { a, b, .. } = Run.new()
  var store = restore(1, a + b).store
  afresh = full(edit store, "")
  _ = store.add([9])
  expect states_of(restore(1, afresh + follow_on(edit store, "")).store) == [[7], [8], [9]]
}

test "after a write that stops partway, only a full checkpoint will do" {
  Run { a, b, .. } = Run.new()
  var store = restore(1, a + b).store
  _ = store.add([9])
  var stopped = store.follow_on("note")
  for _ in 0..each(0..3) { expect stopped.next_piece(store) is not none }

  expect_out_of_order(a + b, follow_on(edit store, ""))
  expect states_of(restore(1, full(edit store, "")).store) == [[7], [8], [9]]
}

// A table is written in runs of 16,384 entries, and these are as long as entries get.
test "no piece is over 1 MiB and no state is lost, wherever a note or a table ends" {
  (count, note_size) =
    each((16_383, (1 << 20) - 1), (16_384, 1 << 20), (16_385, (1 << 20) + 1), (100_000, 0))
  var store = Store.new(3), note = List.filled(note_size, u8(7))
  for n in 0..count { _ = store.add(List.filled(3, u32.max_value() - u32(n))) }
  restored = restore(3, full(edit store, note))
  expect restored.note == note and states_of(restored.store) == states_of(store)
}

test "states that are added while a checkpoint is being written are left for the next" {
  var store = Store.new(4)
  _ = store.add([1, 2, 3, 4])
  checkpoint = store.checkpoint("")
  _ = store.add([5, 6, 7, 8])
  first = bytes_of(checkpoint, store)
  expect restore(4, first).store.pair_count() == 3
  expect states_of(restore(4, first + follow_on(edit store, "")).store) == states_of(store)
}

test "a follow-on has the labels that older states were given, unless it's cut short" {
  var first = Store.new(1)
  handles = [u32(7), 8, 9].map(value => first.add([value]).handle)
  _ = first.add_label(handles[2], 0)
  a = full(edit first, "")
  _ = first.add_label(handles[0], 4294967295)
  b = follow_on(edit first, "")
  expect labels_of(restore(1, a + b).store) == [4294967295, none, 0]

  var store = restore(1, a + b[..each(0..b.size)]).store
  expect labels_of(store) == [none, none, 0]
  expect store.add_label(handles[0], 1) and not store.add_label(handles[2], 1)
  expect labels_of(restore(1, a + follow_on(edit store, "")).store) == [1, none, 0]
}

test "labels that are given while a checkpoint is being written are left for the next" {
  var store = Store.new(1)
  handles = [u32(7), 8, 9].map(value => store.add([value]).handle)
  is_labelled = each(false, true)
  if is_labelled { _ = store.add_label(handles[1], 1) }
  before = labels_of(store)
  checkpoint = store.checkpoint("")
  expect store.add_label(handles[0], 2) and store.add_label(store.add([10]).handle, 3)
  first = bytes_of(checkpoint, store)
  expect labels_of(restore(1, first).store) == before
  expect labels_of(restore(1, first + follow_on(edit store, "")).store) == labels_of(store)
}

test "no piece is over 1 MiB and no label is lost, wherever the labels end" {
  var store = Store.new(1)
  for value in 0..u32(150_000) { _ = store.add([value]) }
  for n in 0..each(16_383, 16_384, 16_385, 150_000) {
    expect store.add_label(store.handle_at(n * 70_001 % 150_000), u32.max_value() - u32(n))
  }

  expect labels_of(restore(1, full(edit store, "")).store) == labels_of(store)
}

test "a restorer that has failed goes on failing in the same way" {
  var store = Store.new(1), restorer = Restorer.new(2)
  bytes = full(edit store, "")
  expect restorer.push(bytes) fails RestoreError { problem: :wrong_width, good_bytes: 0 }
  expect restorer.push([]) fails RestoreError { problem: :wrong_width, good_bytes: 0 }
  expect restorer.finish() fails RestoreError { problem: :wrong_width, good_bytes: 0 }
}

test "a store and its copy each follow the checkpoint that they share, but not each other" {
  var store = Store.new(2)
  start = store.add([0, 0]).handle
  shared = full(edit store, "")
  var other = copy store
  expect answer(store.add_successor(start, [1, 0])) == (1, true)
  expect store.add_label(store.handle_at(1), 5)
  own = follow_on(edit store, "")
  expect answer(other.add_successor(start, [0, 1])) == (1, true)
  others = follow_on(edit other, "")
  expect (shared.size, own.size, others.size) == (68, 71, 68)
  expect store.find([0, 1]) is none and other.find([1, 0]) is none
  expect labels_of(other) == [none, none]

  (store, other) = (restore(2, shared + own).store, restore(2, shared + others).store)
  expect states_of(store) == [[0, 0], [1, 0]] and labels_of(store) == [none, 5]
  expect states_of(other) == [[0, 0], [0, 1]] and labels_of(other) == [none, none]
  expect_out_of_order(shared + own, others, width: 2)
}

// A full checkpoint, and a follow-on whose note is that checkpoint.
fn nested_run() -> (List<u8>, List<u8>) {
  var store = Store.new(1)
  _ = store.add([7])
  first = full(edit store, "")
  _ = store.add([8])
  (first, follow_on(edit store, first))
}

test "a note can be a checkpoint, and isn't taken for one when the bytes end with it" {
  (first, second) = nested_run()
  whole = restore(1, first + second)
  expect whole.store.size() == 2 and whole.note == first and whole.good_bytes == 204
  cut = restore(1, (first + second)[..200])
  expect cut.store.size() == 1 and cut.note.is_empty() and cut.good_bytes == 68
}

fn error_text(width: Int, bytes: [u8]) -> Text? {
  _ = restore(width, bytes) catch error { return "{error}" }
  none
}

test "an error says what's wrong, and where" {
  (first, second) = nested_run()
  var damaged = first + second
  damaged[damaged.size - 1] ^= 1
  expect error_text(1, []) == "the first checkpoint is cut short"
  expect error_text(1, first + first) == "the checkpoint at byte 68 is out of order"
  expect error_text(1, damaged) == "the checkpoint at byte 68 is unreadable"
  expect error_text(2, first + second) == "the checkpoint at byte 0 has the wrong width"
}
