// Checkpoints whose frames are sound, and whose bodies are forged.
import codec
import crc
import random
import ./support/saving { follow_on, full, restore }

// A run of checkpoints with these numbers as their bodies.
fn forge(width: Width, bodies: [List<u64>]) -> List<u8> {
  var bytes = List<u8>(), link = Link.new()
  for body in bodies {
    var draft = Draft.new(width, link, ""), encoded = List<u8>()
    for number in body { leb128.put(edit encoded, number) }
    draft.cover(encoded)
    bytes += draft.header.bytes() + encoded
    link = draft.link()
  }

  bytes
}

fn Store.check_rules(edit self) {
  var state = List.filled(@width, u32(0))
  for index in 0..@size() {
    handle = @handle_at(index)
    @expand_into(handle, edit state)
    expect @expand(handle) == state and @find(state) == handle
    expect @add(state) == Added { handle, is_new: false } and @path(handle).size <= index + 1

    state[index % @width] ^= 1
    next = @add_successor(handle, state).handle
    expect @expand(next) == state and @find(state) == next
  }
}

// A separate program made these from the format's description.
test "the bytes are those that README.md gives" {
  var store = Store.new(3)
  first = store.add([1, 2, 300]).handle
  var bytes = full(edit store, "hi")
  _ = store.add_successor(store.add_successor(first, [1, 3, 0]).handle, [1, 2, 0])
  bytes += follow_on(edit store, "")
  expect codec.hex(bytes)
    == [
      "74726565737472020300000000000000000000000000000099e9d85137db46ef",
      "02000000000000000800000000000000342bc9cc339ee068d8a54aba7b1e814f",
      "68690101020100ac0200",
      "747265657374720203000000000000004a00000000000000db52fac424c2bd1e",
      "00000000000000000a00000000000000dee66b0b20544be754a793a3f75709f8",
      "01010302010000000002",
    ].join("")
}

// A separate program made these too.
test "labels' bytes are those that README.md gives" {
  var store = Store.new(1)
  handles = [u32(7), 8, 9].map(value => store.add([value]).handle)
  expect store.add_label(handles[2], 300) and store.add_label(handles[0], 0)
  var bytes = full(edit store, "")
  expect store.add_label(handles[1], u32.max_value()) and not store.add_label(handles[2], 1)
  bytes += follow_on(edit store, "")
  expect codec.hex(bytes)
    == [
      "74726565737472020100000000000000000000000000000099e9d85137db46ef",
      "000000000000000010000000000000003c7a3c1103ef3471bc2e26d1d1abd449",
      "030700000800020900020204ac020300",
      "747265657374720201000000000000005000000000000000c9eed2692604bd21",
      "00000000000000000800000000000000ada30d4cb566e148bf13f9171db20176",
      "000102ffffffff0f",
    ].join("")
}

test "the same checkpoints in version 1 give the same stores" {
  plain = [
    "7472656573747201030000000000000000000000000000000000000000000000",
    "02000000000000000800000000000000342bc9cc339ee068017758fcff313d06",
    "68690101020100ac0200",
    "747265657374720103000000000000004a00000000000000017758fcff313d06",
    "00000000000000000a00000000000000dee66b0b20544be7f5a00b63f67cd1ee",
    "01010302010000000002",
  ]

  store = restore(3, codec.from_hex(plain.join("")) else panic("it's hex")).store
  path = store.path(store.handle_at(2)).map(handle => store.expand(handle))
  expect store.size() == 3 and path == [[1, 2, 300], [1, 3, 0], [1, 2, 0]]

  with_labels = [
    "7472656573747201010000000000000000000000000000000000000000000000",
    "000000000000000010000000000000003c7a3c1103ef347165fc349755846800",
    "030700000800020900020204ac020300",
    "74726565737472010100000000000000500000000000000065fc349755846800",
    "00000000000000000800000000000000ada30d4cb566e1482970706e79a3553c",
    "000102ffffffff0f",
  ]

  labelled = restore(1, codec.from_hex(with_labels.join("")) else panic("it's hex")).store
  expect List.filled_by(labelled.size(), index => labelled.label(labelled.handle_at(index)))
    == [0, u32.max_value(), 300]
}

test "a body that breaks a rule is unreadable" {
  (width, body) = each<(Width, List<u64>)>(
    (1, [2, 7, 0, 0, 7, 1, 0]),        // One value with two roots
    (2, [2, 7, 8, 0, 7, 8, 0]),        // A state twice
    (3, [2, 7, 8, 7, 8, 1, 0, 9, 0]),  // A pair twice
    (3, [1, 7, 8, 1, 1, 9, 0]),        // A root whose half isn't there
    (8, [1, 7, 8, 1, 0, 1, 0]),        // A half whose quarter isn't there
    (5, [0, 1, 7, 8, 1, 0, 0, 0]),     // Two values in the place of three
    (2, [2, 7, 8, 2, 8, 7, 1]),        // Two states that are each other's parents
    (2, [1, 7, 8, 1]),                 // A parent of -1
    (2, [1, 7, 8, 1 << 33]),           // A parent that's 0 in 32 bits
    (2, [2, 7, 8, 0, 8, 7, ~u64(0)]),  // A parent of -2^63
    (2, [1, 1 << 32, 8, 0]),           // A value that's too large
    (2, [1 << 55, 7, 8, 0]),           // More states than bytes
    (3, [~u64(0)]),                    // More pairs than there could be
    (2, [1, 7, 8, 0, 0]),              // A byte left over
    (2, []),                           // No count
  )

  expect restore(width, forge(width, [body])) fails RestoreError {
    problem: :unreadable,
    good_bytes: 0,
  }
}

test "a follow-on can't repeat a state or a pair from before it" {
  first: List<u64> = [1, 7, 8, 1, 0, 9, 0]
  good_bytes = forge(3, [first]).size
  expect restore(3, forge(3, [first, [0, 1, 0, 10, 0]])).store.size() == 2
  bytes = forge(3, [first, each<List<u64>>([0, 1, 0, 9, 0], [1, 7, 8, 0])])
  expect restore(3, bytes) fails RestoreError { problem: :unreadable, good_bytes }
}

test "labels that break a rule are unreadable" {
  // The first checkpoint has two states, and gives handle 1 the label 5.
  first: List<u64> = [2, 7, 0, 0, 8, 0, 0, 1, 2, 5]
  store = restore(1, forge(1, [first, [0, 1, 0, 6]])).store
  expect store.label(store.handle_at(0)) == 6 and store.label(store.handle_at(1)) == 5

  given = each<List<u64>>(
    [1, 2, 6],        // A second label for a state
    [1, 2, 5],        // The same label again
    [2, 0, 6, 0, 6],  // A state twice in one body
    [1, 4, 6],        // A state that isn't there
    [1, 1, 6],        // A handle of -1
    [1, 1 << 33, 6],  // A handle that's 0 in 32 bits
    [1, 0, 1 << 32],  // A label that's too large
    [1, 0],           // A handle with no label
    [1 << 55, 0, 6],  // More labels than bytes
    [0],              // A count of none
    [1, 0, 6, 0],     // A byte left over
  )

  good_bytes = forge(1, [first]).size
  bytes = forge(1, [first, [u64(0)] + given])
  expect restore(1, bytes) fails RestoreError { problem: :unreadable, good_bytes }
}

test "a header's sizes take no memory until their bytes arrive" {
  var bytes = forge(2, [[0]])
  size: u64 = each(1 << 40, 1 << 56, 1 << 63, ~u64(0))
  bytes.store_le64(each(32, 40), size)
  bytes.store_le64(56, crc.crc64(0, bytes[..56]))
  problem: RestoreProblem = if size <= 1 << 56 { :cut_short } else { :unreadable }
  expect restore(2, bytes) fails RestoreError { problem, good_bytes: 0 }
}

type ForgedWidth = Int where 1 <= it <= 20

// Each follow-on has one pair or one state, and is kept if it passes. The numbers are so small that
// many do.
test "whatever forged follow-ons pass, the store keeps its rules" (width: ForgedWidth, seed: u64) {
  var rng = random.new(seed), bodies = List<List<u64>>(), store = Store.new(width)
  level_count = parts.level_count(width)
  for _ in 0..60 {
    place = rng.below(level_count + 1)
    item = [1, u64(rng.below(3)), u64(rng.below(3))]
    parent: List<u64> = if place == level_count { [u64(rng.below(5))] } else { [] }
    body = List.filled(place, u64(0)) + item + parent + List.filled(level_count - place, u64(0))
    store = restore(width, forge(width, bodies + [body])).store catch error {
      expect error == RestoreError { problem: :unreadable, good_bytes: forge(width, bodies).size }
      continue
    }

    bodies.push(body)
  }

  expect store.pair_count() == bodies.size
  store.check_rules()
}

test "a restored store takes shortcuts, as the first one did" {
  var store = Store.new(6), state = List.filled(6, u32(5))
  is_empty = each(false, true)
  if not is_empty { _ = store.add(state) }

  store = restore(6, full(edit store, "")).store
  store.expand_into(store.add(state).handle, edit state)
  expect store.shortcuts.is_open(0)
}

test "the parts that a refused successor left are restored too" {
  var store = Store.with_capacity(4, 3)
  start = store.add([1, 2, 3, 4]).handle
  changes = [Change { position: 0, value: 5 }, Change { position: 3, value: 6 }]
  expect store.add_changes(start, changes) fails Full {}
  expect restore(4, full(edit store, "")).store.pair_count() == 4 and store.pair_count() == 4
}
