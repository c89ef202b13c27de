// The header before a checkpoint's contents, which says how long they are, which checkpoints they
// follow, and whether they're damaged. README.md gives the format.

import crc

// The last byte is the format's version.
const signature = "treestr\x01"

// The header ends with a checksum of its own, so that a damaged size can't pass for a cut.
const fields_size = 56
const header_size = fields_size + 8

// Why some bytes can't be restored.
pub type Problem = cut_short | wrong_width | out_of_order | unreadable

// Stands for a run of checkpoints, by their length and the last header's checksum. Each header has
// the link of those before it, so that checksum depends on them all. `Link {}` is the empty run.
pub data Link { end: Int = 0, checksum: u64 = 0 }

// `checksum` is of the note and the body.
pub type Header {
  width: u64,
  start: Size,
  previous: u64,
  note_size: Size,
  body_size: Size,
  checksum: u64,
}

// The header of a checkpoint that follows `after`, and has no body yet.
pub fn Header.new(width: Size, after: Link, note: [u8]) -> Header {
  Header {
    width: u64(width),
    start: after.end,
    previous: after.checksum,
    note_size: note.size,
    body_size: 0,
    checksum: crc.crc64(0, note),
  }
}

// Makes the header cover the next piece of its body too.
pub fn Header.cover(edit self, piece: [u8]) {
  @body_size += piece.size
  @checksum = crc.crc64(@checksum, piece)
}

pub fn Header.bytes(self) -> List<u8> {
  claim result.size == header_size

  var bytes = copy signature.bytes
  fields = [@width, u64(@start), @previous, u64(@note_size), u64(@body_size), @checksum]
  bytes.put_le64s(fields, field => field)
  bytes.put_le64(crc.crc64(0, bytes))
  bytes
}

// The link for the run that ends with this checkpoint.
pub fn Header.link(self) -> Link {
  Link { end: @start + @frame_size(), checksum: @bytes().load_le64(fields_size) }
}

fn Header.frame_size(self) -> Int { header_size + @note_size + @body_size }

// Returns none if these are too few bytes for a header, but could be the start of one.
fn Header.read(bytes: [u8]) -> Header? fails Problem {
  claim if succeeds { (result is none) == (bytes.size < header_size) }

  if bytes.size >= signature.size and not bytes.starts_with(signature) { fail :unreadable }
  if bytes.size < header_size { return none }
  if bytes.load_le64(fields_size) != crc.crc64(0, bytes[..fields_size]) { fail :unreadable }

  Header {
    width: bytes.load_le64(8),
    start: Size.of(bytes.load_le64(16)) else fail :unreadable,
    previous: bytes.load_le64(24),
    note_size: Size.of(bytes.load_le64(32)) else fail :unreadable,
    body_size: Size.of(bytes.load_le64(40)) else fail :unreadable,
    checksum: bytes.load_le64(48),
  }
}

// One checkpoint's bytes, as they arrive. Memory is only taken for those that have, whatever size
// the header gives.
pub type Frame { bytes: List<u8> = [], header: Header? = none }
  claim @bytes.size <= size_wanted(@header) and (@header is none or @bytes.size >= header_size)

// The header's size until that has arrived, and then the whole frame's.
fn size_wanted(header: Header?) -> Int { header?.frame_size() else header_size }

pub spec fn Frame.wants_more(self) -> Bool { @bytes.size < size_wanted(@header) }

// What a whole, undamaged checkpoint holds. `link` is for the run that ends with it.
pub data Contents { note: [u8], body: [u8], link: Link }

pub fn Frame.new() -> Frame { Frame {} }

// Takes bytes from the start of the piece, but none past the end of the header or of the
// checkpoint, and returns how many.
pub fn Frame.fill(edit self, piece: [u8]) -> Size fails Problem {
  count = min(piece.size, size_wanted(@header) - @bytes.size)
  @bytes.extend(piece[..count])
  if @header is none { @header = Header.read(@bytes) }
  count
}

// Returns the contents, or none if some are still to come. Damage is looked for first, so that it's
// never reported as something else.
pub fn Frame.contents(self, width: Size, after: Link) -> Contents? fails Problem {
  header = try @header
  if @bytes.size < header.frame_size() { return none }

  payload = @bytes[header_size..]
  if crc.crc64(0, payload) != header.checksum { fail :unreadable }
  @check_place(width, after)
  Contents {
    note: payload[..header.note_size],
    body: payload[header.note_size..],
    link: header.link(),
  }
}

// Fails if the header has arrived, and wasn't written for this place.
pub fn Frame.check_place(self, width: Size, after: Link) fails Problem {
  header = @header else return
  if header.start != after.end or header.previous != after.checksum { fail :out_of_order }
  if header.width != width { fail :wrong_width }
}
