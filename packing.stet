// Packs a state into four words, so that a change to it takes a few instructions.
//
// Most of a controller's values are small, and many never change. So a value is kept as the bits in
// which it differs from the first state's value at that position, in a field that's just wide
// enough for the values seen so far. A position that has never changed takes no bits at all.

import ./differences { Change, Differences }
import ./parts { left_size }

// The packed values of one half of a state.
pub data Key { low: u64 = 0, high: u64 = 0 }

// The top bit is never part of a field, so no half has `no_key`.
const key_bits = 127
pub const no_key = Key { high: 1 << 63 }

// The left half's key, and then the right half's.
pub type Packed { words: [u64; 4] }

pub inline fn Packed.new(left: Key, right: Key) -> Packed {
  Packed { words: [left.low, left.high, right.low, right.high] }
}

pub inline fn Packed.left(self) -> Key { Key { low: @words[0], high: @words[1] } }
pub inline fn Packed.right(self) -> Key { Key { low: @words[2], high: @words[3] } }

type WordIndex = u8 where it < 4

// Where one position's value goes.
data Field {
  first: u32,      // The first state's value.
  limit: u32 = 0,  // Has a low bit set for each bit of the field.
  word: WordIndex = 0,
  scale: u64 = 0,         // Multiplying by this shifts a value into place.
  others: u64 = ~u64(0),  // The rest of the word's bits.
}

// The fields of eight positions, as vectors. A lane is half of a word, and no field is in two.
data Block {
  first: [u32; 8] = [0; 8],
  limit: [u32; 8] = [0; 8],
  lane: [u32; 8] = [0; 8],
  shift: [u32; 8] = [0; 8],
}

// The last block ends at the last position, so it may overlap the one before.
pub type Packing { fields: List<Field>, blocks: List<Block> = [] }

// Only `first` itself fits the result.
pub fn Packing.new(first: [u32]) -> Packing {
  var packing = Packing { fields: first.map(value => Field { first: value }) }
  packing.fill_blocks()
  packing
}

// Widens fields until these changes fit, which makes all earlier keys useless. Returns false if a
// half no longer fits in a key, and then the packing can't be used.
pub fn Packing.widen(edit self, changes: [Change]) -> Bool {
  for change in changes {
    edit field = @fields[change.position]
    field.limit |= u32((1 << (change.value ^ field.first).bit_width()) - 1)
  }

  middle = left_size(@fields.size)
  if not place(edit @fields[..middle], 0) or not place(edit @fields[middle..], 2) { return false }
  @fill_blocks()
  true
}

// Gives each of a half's fields a place in its key, and returns whether they all fit.
fn place(edit fields: [Field], first_word: Int) -> Bool {
  var used = 0
  for edit field in fields {
    bits = field.limit.bit_width()
    if bits == 0 { continue }
    if used % 32 + bits > 32 { used = used.round_up(32) }
    if used + bits > key_bits { return false }

    field.word = u8(first_word + used / 64)
    field.scale = u64(1) << (used % 64)
    field.others = ~(u64(field.limit) * field.scale)
    used += bits
  }

  true
}

fn Packing.fill_blocks(edit self) {
  @blocks.clear()
  for start in 0..@fields.size by 8 {
    var block = Block {}
    for at, field in @fields.first_items(start + 8).last_items(8) {
      shift = field.scale.trailing_zeros() % 64
      block.first[at] = field.first
      block.limit[at] = field.limit
      block.lane[at] = u32(2 * field.word + shift / 32)
      block.shift[at] = u32(shift % 32)
    }

    @blocks.push(block)
  }
}

// Makes the changes in order. Returns false, with only some of them made, if a value doesn't fit
// or a position is outside the state.
pub inline fn Packing.apply(self, edit packed: Packed, changes: [Change]) -> Bool {
  for change in changes {
    if not @set(edit packed, change.position, change.value) { return false }
  }

  true
}

// The same, for the changes that turn `before` into `after`.
pub inline fn Packing.apply_differences(
  self,
  edit packed: Packed,
  before: [u32],
  after: [u32],
) -> Bool {
  require before.size == after.size

  var differences = Differences.new()
  while differences.next(before, after) is some(change) {
    if not @set(edit packed, change.position, change.value) { return false }
  }

  true
}

inline fn Packing.set(self, edit packed: Packed, position: Int, value: u32) -> Bool {
  field = @fields.get(position) else return false
  bits = value ^ field.first
  if bits > field.limit { return false }

  packed.words[field.word] = (packed.words[field.word] & field.others) | (u64(bits) * field.scale)
  true
}

// Writes out a packed state's values. It's only fast inside a `simd fn`.
pub inline fn Packing.unpack(self, packed: Packed, edit values: [u32]) {
  require values.size == @fields.size

  var lanes = [u32(0); 8]
  for at in 0..4 {
    lanes[2 * at] = u32.wrap(packed.words[at])
    lanes[2 * at + 1] = u32(packed.words[at] >> 32)
  }

  if values.size < 8 {
    return values.copy_from(@blocks[0].values(lanes)[..values.size])
  }

  for index, block in @blocks[..values.size / 8] {
    block.write(lanes, edit values[8 * index..][..8])
  }

  if values.size % 8 > 0 {
    @blocks[values.size / 8].write(lanes, edit values[values.size - 8..])
  }
}

inline fn Block.write(self, lanes: [u32; 8], edit values: [u32]) {
  require values.size == 8

  row = @values(lanes)
  for at in 0..8 { values[at] = row[at] }
}

// Each lane and shift is already in range. The masks tell the compiler so.
inline fn Block.values(self, lanes: [u32; 8]) -> [u32; 8] {
  var values = [u32(0); 8]
  for at in 0..8 {
    values[at] = @first[at] ^ ((lanes[Int(@lane[at] & 7)] >> Int(@shift[at] & 31)) & @limit[at])
  }

  values
}
