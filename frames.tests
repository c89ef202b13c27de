import cursor

fn pieces_of(after: Link, note: [u8], numbers: [u64]) -> (List<List<u8>>, Link) {
  var pieces = List<List<u8>>()
  link = write(
    3,
    after,
    note,
    visit => for number in numbers { visit(number) },
    piece => { pieces.push(piece) },
  )

  (pieces, link)
}

fn bytes_of(after: Link, note: [u8], numbers: [u64]) -> List<u8> {
  pieces_of(after, note, numbers).0.flat_map(piece => piece)
}

fn frame_of(bytes: [u8]) -> Frame {
  var frame = Frame.new()
  count = frame.fill(bytes)
  _ = frame.fill(bytes[count..])
  frame
}

fn is_whole(bytes: [u8], width: Size, after: Link) -> Bool {
  frame_of(bytes).contents(width, after) is not none
}

test "a frame gives back its note and its numbers, and takes no bytes past its end" (
  note: List<u8>,
  numbers: List<u64>,
) {
  (pieces, link) = pieces_of(Link {}, note, numbers)
  bytes = pieces.flat_map(piece => piece)
  frame = frame_of(bytes + [1, 2, 3])
  contents = frame.contents(3, Link {}) else panic("the frame is whole")
  expect contents.note == note and contents.link == link and link.end == bytes.size
  expect frame.bytes == bytes

  var body = cursor.new(contents.body)
  expect numbers.map(_ => body.varint()) == numbers and body.is_at_end()
}

// The longest number comes just as a piece fills up, and the checksum has to fit after it.
test "no piece is over 1 MiB, wherever the note and the body end" {
  size = max_piece_size + each(-30, -28, -27, -19, -18, -9, -8, 0, 1)
  note = List.filled(size, u8(7))
  (pieces, link) = pieces_of(Link {}, note, List.filled(size, u64(1)) + [u64.max_value()])
  expect pieces.all(piece => 0 < piece.size <= 1 << 20)
  expect frame_of(pieces.flat_map(piece => piece)).contents(3, Link {})?.link == link
}

test "the start of a frame has no contents yet, and isn't refused" {
  bytes = bytes_of(Link {}, "note", [1, 300])
  for size in 0..bytes.size { expect frame_of(bytes[..size]).contents(3, Link {}) is none }
}

test "a frame is refused anywhere but in its own place" {
  after = Link { end: 70, checksum: 5 }
  frame = frame_of(bytes_of(after, "", []))
  expect frame.contents(3, after) is not none
  expect frame.contents(4, after) fails :wrong_width
  other = each(Link {}, Link { ..after, end: 71 }, Link { ..after, checksum: 6 })
  expect frame.contents(each(3, 4), other) fails :out_of_order
}

test "a link depends on the checkpoints before the last" {
  links = [u64(1), 2].map(checksum => pieces_of(Link { end: 70, checksum }, "same", [1]).1)
  expect links[0] != links[1]
}

test "a changed byte is unreadable, even in a frame that's also out of place" {
  bytes = bytes_of(Link {}, "note", [1, 300])
  (width, after) = each((3, Link {}), (4, Link {}), (3, Link { end: 70, checksum: 5 }))
  for at in 0..bytes.size {
    var damaged = copy bytes
    damaged[at] ^= 0x10
    expect is_whole(damaged, width, after) fails :unreadable
  }
}

test "another format or version is unreadable from its eighth byte on" {
  start = each("treestr\x02", "treestr\x00", "some old")
  expect frame_of(start[..7]).contents(3, Link {}) is none
  expect frame_of(start) fails :unreadable
}
