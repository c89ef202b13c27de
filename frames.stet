// The header before a checkpoint's contents, which says how long they are, which checkpoints they
// follow, and whether they're damaged. README.md gives the format.

import crc
import xxh { Xxh64 }

// A byte for the format's version comes next.
const signature = "treestr"

// The versions only differ in how a header names the checkpoints before it. See `Link.name`.
table Version | byte: u8 {
  crc_link    | 1
  hash_link   | 2
}

// The header ends with a checksum of its own, so that a damaged size can't pass for a cut.
const fields_size = 56
const header_size = fields_size + 8

// Why some bytes can't be restored.
pub type Problem = cut_short | wrong_width | out_of_order | unreadable

// Stands for a run of checkpoints. `end` is their length, and `last_checksum` is that of the last
// header. `hash` has had all of their bytes, with each header after its body, since that's the
// order in which they're made.
pub type Link { pub readonly end: Int, last_checksum: u64, hash: Xxh64 }

// The empty run.
pub fn Link.new() -> Link {
  claim result.end == 0

  Link { end: 0, last_checksum: 0, hash: Xxh64.new() }
}

// What a header of this version has to say of the run before it. A CRC is sure to notice a changed
// byte, but it's linear, so two runs whose differences cancel have the same one. That's why version
// 1 is only read.
fn Link.name(self, version: Version) -> u64 {
  match version {
    :crc_link => @last_checksum
    :hash_link => @hash.digest()
  }
}

// `checksum` is of the note and the body.
pub type Header {
  version: Version,
  width: u64,
  start: Size,
  previous: u64,
  note_size: Size,
  body_size: Size,
  checksum: u64,
}

// A checkpoint's header while its body is being made, and the hash of its run so far.
pub type Draft { pub readonly header: Header, hash: Xxh64 }

// The draft of a checkpoint that follows `after`, and has no body yet.
pub fn Draft.new(width: Size, after: Link, note: [u8]) -> Draft {
  var hash = after.hash
  hash.add(note)
  header = Header {
    version: :hash_link,
    width: u64(width),
    start: after.end,
    previous: after.name(:hash_link),
    note_size: note.size,
    body_size: 0,
    checksum: crc.crc64(0, note),
  }

  Draft { header, hash }
}

// Makes the draft cover the next piece of its body too.
pub fn Draft.cover(edit self, piece: [u8]) {
  @header.body_size += piece.size
  @header.checksum = crc.crc64(@header.checksum, piece)
  @hash.add(piece)
}

// The link for the run that ends with this checkpoint.
pub fn Draft.link(self) -> Link { @header.link(@hash) }

pub fn Header.bytes(self) -> List<u8> {
  claim result.size == header_size

  var bytes = copy signature.bytes
  bytes.push(@version.byte)
  fields = [@width, u64(@start), @previous, u64(@note_size), u64(@body_size), @checksum]
  bytes.put_le64s(fields, field => field)
  bytes.put_le64(crc.crc64(0, bytes))
  bytes
}

// `hash` has had all of the run but this header.
fn Header.link(self, take hash: Xxh64) -> Link {
  bytes = @bytes()
  hash.add(bytes)
  Link { end: @start + @frame_size(), last_checksum: bytes.load_le64(fields_size), hash }
}

fn Header.frame_size(self) -> Int { header_size + @note_size + @body_size }

// Returns none if these are too few bytes for a header, but could be the start of one.
fn Header.read(bytes: [u8]) -> Header? fails Problem {
  claim if succeeds { (result is none) == (bytes.size < header_size) }

  byte = bytes.get(signature.size) else return none
  version = Version.all.first_where(known => known.byte == byte) else fail :unreadable
  if not bytes.starts_with(signature) { fail :unreadable }
  if bytes.size < header_size { return none }
  if bytes.load_le64(fields_size) != crc.crc64(0, bytes[..fields_size]) { fail :unreadable }

  Header {
    version,
    width: bytes.load_le64(8),
    start: Size.of(bytes.load_le64(16)) else fail :unreadable,
    previous: bytes.load_le64(24),
    note_size: Size.of(bytes.load_le64(32)) else fail :unreadable,
    body_size: Size.of(bytes.load_le64(40)) else fail :unreadable,
    checksum: bytes.load_le64(48),
  }
}

// One checkpoint's bytes, as they arrive. Memory is only taken for those that have, whatever size
// the header gives.
pub type Frame { bytes: List<u8> = [], header: Header? = none }
  claim @bytes.size <= size_wanted(@header) and (@header is none or @bytes.size >= header_size)

// The header's size until that has arrived, and then the whole frame's.
fn size_wanted(header: Header?) -> Int { header?.frame_size() else header_size }

pub spec fn Frame.wants_more(self) -> Bool { @bytes.size < size_wanted(@header) }

// What a whole, undamaged checkpoint holds. `link` is for the run that ends with it.
pub data Contents { note: [u8], body: [u8], link: Link }

pub fn Frame.new() -> Frame { Frame {} }

// Takes bytes from the start of the piece, but none past the end of the header or of the
// checkpoint, and returns how many.
pub fn Frame.fill(edit self, piece: [u8]) -> Size fails Problem {
  count = min(piece.size, size_wanted(@header) - @bytes.size)
  @bytes.extend(piece[..count])
  if @header is none { @header = Header.read(@bytes) }
  count
}

// Returns the contents, or none if some are still to come. Damage is looked for first, so that it's
// never reported as something else.
pub fn Frame.contents(self, width: Size, after: Link) -> Contents? fails Problem {
  header = try @header
  if @bytes.size < header.frame_size() { return none }

  payload = @bytes[header_size..]
  if crc.crc64(0, payload) != header.checksum { fail :unreadable }
  @check_place(width, after)
  var hash = after.hash
  hash.add(payload)
  Contents {
    note: payload[..header.note_size],
    body: payload[header.note_size..],
    link: header.link(hash),
  }
}

// Fails if the header has arrived, and wasn't written for this place.
pub fn Frame.check_place(self, width: Size, after: Link) fails Problem {
  header = @header else return
  if header.start != after.end or header.previous != after.name(header.version) {
    fail :out_of_order
  }

  if header.width != width { fail :wrong_width }
}
