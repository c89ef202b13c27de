fn header_of(after: Link, note: [u8], body: [u8]) -> Header {
  var header = Header.new(3, after, note)
  for piece in body.chunks(3) { header.cover(piece) }
  header
}

fn bytes_of(after: Link, note: [u8], body: [u8]) -> List<u8> {
  header_of(after, note, body).bytes() + note + body
}

fn frame_of(bytes: [u8]) -> Frame {
  var frame = Frame.new()
  count = frame.fill(bytes)
  _ = frame.fill(bytes[count..])
  frame
}

fn is_whole(bytes: [u8], width: Size, after: Link) -> Bool {
  frame_of(bytes).contents(width, after) is not none
}

test "a frame gives back its note and its body, and takes no bytes past its end" (
  note: List<u8>,
  body: List<u8>,
) {
  bytes = bytes_of(Link {}, note, body)
  frame = frame_of(bytes + [1, 2, 3])
  contents = frame.contents(3, Link {}) else panic("the frame is whole")
  expect contents.note == note and contents.body == body and frame.bytes == bytes
  expect contents.link == header_of(Link {}, note, body).link() and contents.link.end == bytes.size
}

test "the start of a frame has no contents yet, and isn't refused" {
  bytes = bytes_of(Link {}, "note", "body")
  for size in 0..bytes.size { expect frame_of(bytes[..size]).contents(3, Link {}) is none }
}

test "a frame is refused anywhere but in its own place" {
  after = Link { end: 70, checksum: 5 }
  frame = frame_of(bytes_of(after, "", []))
  expect frame.contents(3, after) is not none
  expect frame.contents(4, after) fails :wrong_width
  other = each(Link {}, Link { ..after, end: 71 }, Link { ..after, checksum: 6 })
  expect frame.contents(each(3, 4), other) fails :out_of_order
}

test "a link depends on the checkpoints before the last" {
  links = [u64(1), 2].map(checksum => header_of(Link { end: 70, checksum }, "same", [1]).link())
  expect links[0] != links[1]
}

test "a changed byte is unreadable, even in a frame that's also out of place" {
  bytes = bytes_of(Link {}, "note", "body")
  (width, after) = each((3, Link {}), (4, Link {}), (3, Link { end: 70, checksum: 5 }))
  for at in 0..bytes.size {
    var damaged = copy bytes
    damaged[at] ^= 0x10
    expect is_whole(damaged, width, after) fails :unreadable
  }
}

test "another format or version is unreadable from its eighth byte on" {
  start = each("treestr\x02", "treestr\x00", "some old")
  expect frame_of(start[..7]).contents(3, Link {}) is none
  expect frame_of(start) fails :unreadable
}
