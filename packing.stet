// Packs a state into four words, so that a change to it takes a few instructions.
//
// Most of a controller's values are small, and many never change. So a value is kept as the bits in
// which it differs from the first state's value at that position, in a field that's just wide
// enough for the values seen so far. A position that has never changed takes no bits at all.

part proofs/packing

import ./differences { Change, Differences, are_inside, changed }
import ./parts { left_size }

// The packed values of one half of a state.
pub data Key { low: u64 = 0, high: u64 = 0 }

// The top bit is never part of a field, so no half has `no_key`.
const key_bits = 127
pub const no_key = Key { high: 1 << 63 }

// The left half's key, and then the right half's.
pub type Packed { words: [u64; 4] }

pub inline fn Packed.new(left: Key, right: Key) -> Packed {
  Packed { words: [left.low, left.high, right.low, right.high] }
}

pub inline fn Packed.left(self) -> Key { Key { low: @words[0], high: @words[1] } }
pub inline fn Packed.right(self) -> Key { Key { low: @words[2], high: @words[3] } }

pub spec fn Key.is_valid(self) -> Bool { @high < no_key.high }
pub spec fn Packed.is_valid(self) -> Bool { @left().is_valid() and @right().is_valid() }

type WordIndex = u8 where it < 4

// Where one position's value goes.
data Field {
  first: u32,      // The first state's value.
  limit: u32 = 0,  // Has a low bit set for each bit of the field.
  word: WordIndex = 0,
  scale: u64 = 0,         // Multiplying by this shifts a value into place.
  others: u64 = ~u64(0),  // The rest of the word's bits.
}

// The fields of eight positions, as vectors. A lane is half of a word, and no field is in two.
data Block {
  first: [u32; 8] = [0; 8],
  limit: [u32; 8] = [0; 8],
  lane: [u32; 8] = [0; 8],
  shift: [u32; 8] = [0; 8],
}

// The last block ends at the last position, so it may overlap the one before.
pub type Packing { fields: List<Field>, blocks: List<Block> = [] }

// Whether the fields don't overlap, each is in its half's key, and the blocks say the same.
pub spec fn Packing.is_valid(self) -> Bool {
  opaque
  @has_fields() and @has_blocks()
}

pub spec fn Packing.width(self) -> Int { @fields.size }

// The state that these words stand for.
pub spec fn Packing.values(self, packed: Packed) -> [u32] {
  opaque

  claim result.size == @fields.size
  claim every position, field in @fields {
    result[position] == field.value_in(packed.words[field.word])
  }

  @fields.map(field => field.value_in(packed.words[field.word]))
}

pub spec fn Packing.left_values(self, key: Key) -> [u32] {
  parts.left_half(@values(Packed(key, Key {})))
}

pub spec fn Packing.right_values(self, key: Key) -> [u32] {
  parts.right_half(@values(Packed(Key {}, key)))
}

// Only `first` itself fits the result.
pub fn Packing.new(first: [u32]) -> Packing {
  claim result.is_valid() and result.width() == first.size

  var packing = Packing { fields: first.map(value => Field { first: value }) }
  packing.fill_blocks()
  packing
}

// Widens fields until these changes fit, which makes all earlier keys useless. Returns false if a
// half no longer fits in a key, and then the packing can't be used.
internal fn Packing.widen(edit self, changes: [Change]) -> Bool {
  proved require @is_valid() and are_inside(changes, @width())
  claim never panics
  claim if result { @is_valid() and @width() == (old self).width() }

  prove every position in 0..@fields.size { @fields[position].can_be_placed() }

  for change in changes {
    edit field = @fields[change.position]
    proof widening_keeps_mask(field.limit, (change.value ^ field.first).bit_width())
    field.limit |= u32((1 << (change.value ^ field.first).bit_width()) - 1)
  }

  middle = left_size(@fields.size)
  if not place(edit @fields[..middle], 0) or not place(edit @fields[middle..], 2) { return false }
  @fill_blocks()
  true
}

// Gives each of a half's fields a place in its key, and returns whether they all fit.
fn place(edit fields: [Field], first_word: Int) -> Bool {
  proved require 0 <= first_word <= 2 and every field in fields { field.can_be_placed() }
  claim if result {
    are_placed(fields, 64 * first_word, 64 * first_word + key_bits)
  }

  var used = 0
  for at, edit field in fields {
    invariant 0 <= used <= key_bits
      and are_placed(fields[..at], 64 * first_word, 64 * first_word + used)
    invariant every later in at..fields.size { fields[later].can_be_placed() }

    bits = field.limit.bit_width()
    if bits == 0 { continue }
    if used % 32 + bits > 32 { used = used.round_up(32) }
    if used + bits > key_bits { return false }

    proof scaling_shifts(field.limit, used % 64)
    field.word = u8(first_word + used / 64)
    field.scale = u64(1) << (used % 64)
    field.others = ~(u64(field.limit) * field.scale)
    prove field.is_placed() and field.start() == 64 * first_word + used
    used += bits
  }

  true
}

fn Packing.fill_blocks(edit self) {
  claim @has_blocks() and @fields == old @fields

  @blocks.clear()
  for start in 0..@fields.size by 8 {
    invariant 8 * @blocks.size == start
      and every index, block in @blocks { @has_block(index, block) }

    var block = Block {}
    for at, field in @fields.first_items(start + 8).last_items(8) {
      invariant every done in 0..at {
        block.has_field(done, @fields[block_start(@blocks.size, @fields.size) + done])
      }

      shift = field.scale.trailing_zeros() % 64
      block.first[at] = field.first
      block.limit[at] = field.limit
      block.lane[at] = u32(2 * field.word + shift / 32)
      block.shift[at] = u32(shift % 32)
    }

    @blocks.push(block)
  }
}

// Makes the changes in order. Returns false, with only some of them made, if a value doesn't fit
// or a position is outside the state.
internal inline fn Packing.apply(self, edit packed: Packed, changes: [Change]) -> Bool {
  proved require @is_valid() and packed.is_valid()
  claim never panics
  claim if result {
    are_inside(changes, @width())
      and packed.is_valid()
      and @values(packed) == changed(@values(old packed), changes)
  }

  for change in changes {
    if not @set(edit packed, change.position, change.value) { return false }
  }

  true
}

// The same, for the changes that turn `before` into `after`.
internal inline fn Packing.apply_differences(
  self,
  edit packed: Packed,
  before: [u32],
  after: [u32],
) -> Bool {
  require before.size == after.size
  proved require @is_valid() and packed.is_valid() and @values(packed) == before
  claim never panics
  claim if result { packed.is_valid() and @values(packed) == after }

  var differences = Differences.new()
  while differences.next(before, after) is some(change) {
    invariant packed.is_valid() and @values(packed) == differences.so_far(before, after)

    if not @set(edit packed, change.position, change.value) { return false }
  }

  true
}

inline fn Packing.set(self, edit packed: Packed, position: Int, value: u32) -> Bool {
  proved require @is_valid() and packed.is_valid()
  claim if result {
    0 <= position < @width()
      and packed.is_valid()
      and @values(packed) == @values(old packed).with_item_at(position, value)
  }

  field = @fields.get(position) else return false
  bits = value ^ field.first
  if bits > field.limit { return false }

  spec word = packed.words[field.word]
  proof field_is_in_its_key(self, position)
  proof written_value_reads_back(field, word, bits)
  packed.words[field.word] = (packed.words[field.word] & field.others) | (u64(bits) * field.scale)
  prove every at, other in @fields {
    if at != position and other.word == field.word {
      other.value_in(field.written(word, bits)) == other.value_in(word)
    }
  } by {
    other_value_is_kept(field, other, word, bits)
  }

  prove packed.words[field.word] == field.written(word, bits) and field.first ^ bits == value
  prove every at in 0..4 {
    packed.words[at] >> 63 == (old packed).words[at] >> 63 or at % 2 == 0
  }

  prove every at in 0..@fields.size {
    @values(packed)[at] == if at == position { value } else { @values(old packed)[at] }
  }

  true
}

// Writes out a packed state's values. It's only fast inside a `simd fn`.
internal inline fn Packing.unpack(self, packed: Packed, edit values: [u32]) {
  require values.size == @fields.size
  proved require @is_valid() and values.size > 0
  claim never panics
  claim values == @values(packed)

  var lanes = [u32(0); 8]
  for at in 0..4 {
    lanes[2 * at] = u32.wrap(packed.words[at])
    lanes[2 * at + 1] = u32(packed.words[at] >> 32)
  }

  prove are_lanes(lanes, packed) and @has_blocks()
  if values.size < 8 {
    proof block_gives_values(self, packed, lanes, 0)
    return values.copy_from(@blocks[0].values(lanes)[..values.size])
  }

  for index, block in @blocks[..values.size / 8] {
    invariant every position in 0..8 * index { values[position] == @values(packed)[position] }

    block.write(lanes, edit values[8 * index..][..8])
  }

  if values.size % 8 > 0 {
    @blocks[values.size / 8].write(lanes, edit values[values.size - 8..])
  }
}

inline fn Block.write(self, lanes: [u32; 8], edit values: [u32]) {
  require values.size == 8
  claim every at in 0..8 { values[at] == @value(lanes, at) }

  row = @values(lanes)
  for at in 0..8 { values[at] = row[at] }
}

// Each lane and shift is already in range. The masks tell the compiler so.
inline fn Block.values(self, lanes: [u32; 8]) -> [u32; 8] {
  claim every at in 0..8 { result[at] == @value(lanes, at) }

  var values = [u32(0); 8]
  for at in 0..8 {
    values[at] = @first[at] ^ ((lanes[Int(@lane[at] & 7)] >> Int(@shift[at] & 31)) & @limit[at])
  }

  values
}
