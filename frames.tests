fn draft_of(after: Link, note: [u8], body: [u8]) -> Draft {
  var draft = Draft.new(3, after, note)
  for piece in body.chunks(3) { draft.cover(piece) }
  draft
}

// The link of one checkpoint with this note.
fn link_of(note: [u8]) -> Link { draft_of(Link.new(), note, []).link() }

fn Link.names(self) -> List<u64> { Version.all.map(version => @name(version)) }

fn bytes_of(after: Link, note: [u8], body: [u8]) -> List<u8> {
  draft_of(after, note, body).header.bytes() + note + body
}

fn frame_of(bytes: [u8]) -> Frame {
  var frame = Frame.new()
  count = frame.fill(bytes)
  _ = frame.fill(bytes[count..])
  frame
}

fn is_whole(bytes: [u8], width: Size, after: Link) -> Bool {
  frame_of(bytes).contents(width, after) is not none
}

test "a frame gives back its note and its body, and takes no bytes past its end" (
  note: List<u8>,
  body: List<u8>,
) {
  bytes = bytes_of(Link.new(), note, body)
  frame = frame_of(bytes + [1, 2, 3])
  contents = frame.contents(3, Link.new()) else panic("the frame is whole")
  expect contents.note == note and contents.body == body and frame.bytes == bytes
  written = draft_of(Link.new(), note, body).link()
  expect contents.link.names() == written.names()
  expect contents.link.end == bytes.size and written.end == bytes.size
}

test "the start of a frame has no contents yet, and isn't refused" {
  bytes = bytes_of(Link.new(), "note", "body")
  for size in 0..bytes.size {
    expect frame_of(bytes[..size]).contents(3, Link.new()) is none
  }
}

test "a frame is refused anywhere but in its own place" {
  after = link_of("first")
  frame = frame_of(bytes_of(after, "", []))
  expect frame.contents(3, after) is not none
  expect frame.contents(4, after) fails :wrong_width
  other = each(Link.new(), Link { ..after, end: 71 }, link_of("other"))
  expect frame.contents(each(3, 4), other) fails :out_of_order
}

test "a link depends on the checkpoints before the last" {
  links = ["first", "other"].map(note => draft_of(link_of(note), "same", [1]).link())
  for version in Version.all { expect links[0].name(version) != links[1].name(version) }
}

test "a changed byte is unreadable, even in a frame that's also out of place" {
  bytes = bytes_of(Link.new(), "note", "body")
  (width, after) = each((3, Link.new()), (4, Link.new()), (3, link_of("first")))
  for at in 0..bytes.size {
    var damaged = copy bytes
    damaged[at] ^= 0x10
    expect is_whole(damaged, width, after) fails :unreadable
  }
}

test "another format or version is unreadable from its eighth byte on" {
  start = each("treestr\x03", "treestr\x00", "some old", "unknown\x02")
  expect frame_of(start[..7]).contents(3, Link.new()) is none
  expect frame_of(start) fails :unreadable
}
