// The frame around a checkpoint's contents, which says how long they are, which checkpoints they
// follow, and whether they're damaged. README.md gives the format.

import crc
import leb128

// The last byte is the format's version.
const signature = "treestr\x01"

// The header has a checksum of its own, so that a damaged size can't pass for a cut.
const checksum_size = 8
const header_size = 48 + checksum_size

const max_piece_size = 1 << 20

// Why some bytes can't be restored.
pub type Problem = cut_short | wrong_width | out_of_order | unreadable

// Stands for a run of checkpoints, by their length and the last one's checksum. Each header has the
// link of those before it, so that checksum depends on them all. `Link {}` is the empty run.
pub data Link { end: Int = 0, checksum: u64 = 0 }

data Header { width: u64, start: Size, previous: u64, note_size: Size, body_size: Size }

fn Header.frame_size(self) -> Int { header_size + @note_size + @body_size + checksum_size }

// All of the header but its checksum.
fn Header.fields(self) -> List<u8> {
  claim result.size == header_size - checksum_size

  var bytes = copy signature.bytes
  bytes.put_le64s(
    [@width, u64(@start), @previous, u64(@note_size), u64(@body_size)],
    field => field,
  )
  bytes
}

// Returns none if these are too few bytes for a header, but could be the start of one.
fn Header.read(bytes: [u8]) -> Header? fails Problem {
  claim if succeeds { (result is none) == (bytes.size < header_size) }

  if bytes.size >= signature.size and not bytes.starts_with(signature) { fail :unreadable }
  if bytes.size < header_size { return none }
  if bytes.load_le64(48) != crc.crc64(0, bytes[..48]) { fail :unreadable }

  Header {
    width: bytes.load_le64(8),
    start: Size.of(bytes.load_le64(16)) else fail :unreadable,
    previous: bytes.load_le64(24),
    note_size: Size.of(bytes.load_le64(32)) else fail :unreadable,
    body_size: Size.of(bytes.load_le64(40)) else fail :unreadable,
  }
}

// Gives `write` a checkpoint that follows `after`, and returns the link for the next. Its body has
// the numbers that `each_number` visits. That's called twice, since the body's size comes first.
pub fn write<E>(
  width: Size,
  after: Link,
  note: [u8],
  each_number: fn(fn(u64) fails E) fails E,
  output: fn([u8]) fails E,
) -> Link fails E {
  var body_size: Size = 0
  each_number(number => body_size += (number | 1).bit_width().ceil_div(7))
  header = Header {
    width: u64(width),
    start: after.end,
    previous: after.checksum,
    note_size: note.size,
    body_size,
  }

  // The frame's checksum skips the header's. A CRC of some bytes and their own CRC is a constant,
  // so it would no longer depend on the header.
  var piece = header.fields(), checksum = crc.crc64(0, piece)
  piece.put_le64(checksum)
  hand_over(piece, output)
  checksum = crc.crc64(checksum, note)
  for chunk in note.chunks(max_piece_size) { hand_over(chunk, output) }

  piece.clear()
  each_number(number => {
    leb128.put(edit piece, number)
    if piece.size > max_piece_size - leb128.max_size - checksum_size {
      checksum = crc.crc64(checksum, piece)
      hand_over(piece, output)
      piece.clear()
    }
  })

  checksum = crc.crc64(checksum, piece)
  piece.put_le64(checksum)
  hand_over(piece, output)
  Link { end: after.end + header.frame_size(), checksum }
}

fn hand_over<E>(piece: [u8], output: fn([u8]) fails E) fails E {
  require piece.size <= max_piece_size

  output(piece)
}

// One checkpoint's bytes, as they arrive. Memory is only taken for those that have, whatever size
// the header gives.
pub type Frame { bytes: List<u8> = [], header: Header? = none }

// What a whole, undamaged checkpoint holds. `link` is for the run that ends with it.
pub data Contents { note: [u8], body: [u8], link: Link }

pub fn Frame.new() -> Frame { Frame {} }

// Takes bytes from the start of the piece, but none past the end of the header or of the
// checkpoint, and returns how many.
pub fn Frame.fill(edit self, piece: [u8]) -> Size fails Problem {
  count = min(piece.size, (@header?.frame_size() else header_size) - @bytes.size)
  @bytes.extend(piece[..count])
  if @header is none { @header = Header.read(@bytes) }
  count
}

// Returns the contents, or none if some are still to come. Damage is looked for first, so that it's
// never reported as something else.
pub fn Frame.contents(self, width: Size, after: Link) -> Contents? fails Problem {
  header = try @header
  if @bytes.size < header.frame_size() { return none }

  payload = @bytes[header_size..][..header.note_size + header.body_size]
  checksum = crc.crc64(@bytes.load_le64(header_size - checksum_size), payload)
  if checksum != @bytes.load_le64(header_size + payload.size) { fail :unreadable }
  @check_place(width, after)

  Contents {
    note: payload[..header.note_size],
    body: payload[header.note_size..],
    link: Link { end: header.start + header.frame_size(), checksum },
  }
}

// Fails if the header has arrived, and wasn't written for this place.
pub fn Frame.check_place(self, width: Size, after: Link) fails Problem {
  header = @header else return
  if header.start != after.end or header.previous != after.checksum { fail :out_of_order }
  if header.width != width { fail :wrong_width }
}
