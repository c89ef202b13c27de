// Why setting one packed field leaves the others alone, and each unpacks to its value.

part of packing

// One field.

spec fn Field.shift(self) -> Int { @scale.trailing_zeros() % 64 }

// Where it starts and ends among a packed state's 256 bits.
spec fn Field.start(self) -> Int { 64 * @word + @shift() }
spec fn Field.end(self) -> Int { @start() + @limit.bit_width() }

spec fn Field.value_in(self, word: u64) -> u32 {
  opaque
  @first ^ (u32.wrap(word >> @shift()) & @limit)
}

// A field that has no bits has never been given a place.
spec fn Field.can_be_placed(self) -> Bool {
  @limit & (@limit +% 1) == 0 and (@limit != 0 or (@scale == 0 and @others == ~u64(0)))
}

// Whether it's inside one lane, and its columns agree about where.
spec fn Field.is_placed(self) -> Bool {
  opaque
  @can_be_placed()
    and (@limit == 0
      or (@scale == u64(1) << @shift()
        and @others == ~(u64(@limit) <<% @shift())
        and @shift() % 32 + @limit.bit_width() <= 32))
}

spec fn Field.written(self, word: u64, bits: u32) -> u64 {
  (word & @others) | (u64(bits) <<% @shift())
}

proof fn scaling_shifts(bits: u32, shift: Int) {
  require 0 <= shift < 64, shift + bits.bit_width() <= 64
  claim (u64(1) << shift).trailing_zeros() == shift
  claim u64(bits) * (u64(1) << shift) == u64(bits) <<% shift
}

proof fn written_value_reads_back(field: Field, word: u64, bits: u32) {
  require field.is_placed(), bits <= field.limit
  claim u64(bits) * field.scale == u64(bits) <<% field.shift()
  claim field.value_in(field.written(word, bits)) == field.first ^ bits
  claim if field.limit == 0 or field.shift() + field.limit.bit_width() < 64 {
    field.written(word, bits) >> 63 == word >> 63
  }

  unfold field.is_placed()
  scaling_shifts(bits, field.shift())
  if field.limit != 0 {
    bits_read_back(word, bits, field.limit, field.shift(), field.limit.bit_width())
  }
}

proof fn fits_its_width(limit: u32) { claim u64(limit) >> limit.bit_width() == 0 }

proof fn bits_read_back(word: u64, bits: u32, limit: u32, shift: Int, width: Int) {
  require 0 <= shift < 64, 0 <= width <= 32, shift + width <= 64
  require limit & (limit +% 1) == 0, u64(limit) >> width == 0, bits <= limit

  spec written = (word & ~(u64(limit) <<% shift)) | (u64(bits) <<% shift)
  claim u32.wrap(written >> shift) & limit == bits
  claim if shift + width < 64 { written >> 63 == word >> 63 }
}

proof fn other_value_is_kept(field: Field, other: Field, word: u64, bits: u32) {
  require field.is_placed(), other.is_placed(), bits <= field.limit, field.word == other.word
  require field.limit == 0
    or other.limit == 0
    or field.end() <= other.start()
    or other.end() <= field.start()
  claim other.value_in(field.written(word, bits)) == other.value_in(word)

  unfold field.is_placed()
  unfold other.is_placed()
  unfold other.value_in(field.written(word, bits))
  unfold other.value_in(word)
  if field.limit != 0 and other.limit != 0 {
    fits_its_width(field.limit)
    fits_its_width(other.limit)
    (low, high) = if field.end() <= other.start() { (field, other) } else { (other, field) }
    masks_apart(low.limit, low.shift(), low.limit.bit_width(), high.limit, high.shift())
    bits_stay_in_mask(bits, field.limit, field.shift())
    only_mask_is_written(
      word,
      u64(bits) <<% field.shift(),
      u64(field.limit) <<% field.shift(),
      u64(other.limit) <<% other.shift(),
    )
    only_mask_is_read(field.written(word, bits), word, other.limit, other.shift())
  }
}

proof fn masks_apart(low: u32, low_shift: Int, width: Int, high: u32, high_shift: Int) {
  require 0 <= low_shift,
    0 <= width <= 32,
    low_shift + width <= high_shift < 64,
    u64(low) >> width == 0
  claim (u64(low) <<% low_shift) & (u64(high) <<% high_shift) == 0

  low_bits_miss(u64(low) <<% low_shift, u64(high), high_shift)
}

proof fn low_bits_miss(low: u64, high: u64, shift: Int) {
  require 0 <= shift < 64, low >> shift == 0
  claim low & (high <<% shift) == 0 by { cases shift }
}

proof fn bits_stay_in_mask(bits: u32, limit: u32, shift: Int) {
  require 0 <= shift < 64, limit & (limit +% 1) == 0, bits <= limit
  claim (u64(bits) <<% shift) & ~(u64(limit) <<% shift) == 0
}

proof fn only_mask_is_read(a: u64, b: u64, limit: u32, shift: Int) {
  require 0 <= shift < 64, (a ^ b) & (u64(limit) <<% shift) == 0
  claim u32.wrap(a >> shift) & limit == u32.wrap(b >> shift) & limit by { cases shift }
}

proof fn only_mask_is_written(word: u64, bits: u64, mask: u64, other_mask: u64) {
  require bits & ~mask == 0, mask & other_mask == 0 or other_mask & mask == 0
  claim (((word & ~mask) | bits) ^ word) & other_mask == 0
}

proof fn lane_has_field(field: Field, word: u64) {
  require field.is_placed()

  spec lane = if field.shift() < 32 { u32.wrap(word) } else { u32(word >> 32) }
  claim field.first ^ ((lane >> (field.shift() % 32)) & field.limit) == field.value_in(word)

  if field.limit != 0 {
    bits_in_lane(word, field.limit, field.shift(), field.limit.bit_width())
  }
}

proof fn bits_in_lane(word: u64, limit: u32, shift: Int, width: Int) {
  require 0 <= shift < 64, 0 <= width, shift % 32 + width <= 32, u64(limit) >> width == 0

  spec lane = if shift < 32 { u32.wrap(word) } else { u32(word >> 32) }
  claim (lane >> (shift % 32)) & limit == u32.wrap(word >> shift) & limit by { cases shift }
}

proof fn widening_keeps_mask(limit: u32, width: Int) {
  require limit & (limit +% 1) == 0, 0 <= width <= 32

  spec wider = limit | u32((1 << width) - 1)
  claim wider & (wider +% 1) == 0 and (limit == 0 or wider != 0)
}

// All the fields.

// Whether the fields that have bits are in order, and lie between these two bits.
spec fn are_placed(fields: [Field], start: Int, end: Int) -> Bool {
  (every field in fields {
    field.is_placed() and (field.limit == 0 or (start <= field.start() and field.end() <= end))
  })
    and every later in 0..fields.size {
      every earlier in 0..later {
        fields[earlier].limit == 0
          or fields[later].limit == 0
          or fields[earlier].end() <= fields[later].start()
      }
    }
}

spec fn Packing.has_fields(self) -> Bool {
  middle = @fields.size - @fields.size / 2
  are_placed(@fields[..middle], 0, key_bits) and are_placed(@fields[middle..], 128, 128 + key_bits)
}

spec fn Block.has_field(self, at: Int, field: Field) -> Bool {
  0 <= at < 8
    and @first[at] == field.first
    and @limit[at] == field.limit
    and @lane[at] == 2 * field.word + field.shift() / 32
    and @shift[at] == field.shift() % 32
}

// The position of a block's first field.
spec fn block_start(index: Int, width: Int) -> Int { max(min(8 * index, width - 8), 0) }

spec fn Packing.has_block(self, index: Int, block: Block) -> Bool {
  every at in 0..min(8, @fields.size) {
    block.has_field(at, @fields[block_start(index, @fields.size) + at])
  }
}

spec fn Packing.has_blocks(self) -> Bool {
  @blocks.size == (@fields.size + 7) / 8
    and every index, block in @blocks { @has_block(index, block) }
}

proof fn field_is_in_its_key(packing: Packing, position: Int) {
  require packing.is_valid(), 0 <= position < packing.fields.size

  spec field = packing.fields[position]
  spec start = if position < packing.fields.size - packing.fields.size / 2 { 0 } else { 128 }
  claim field.is_placed() and field.can_be_placed()
  claim field.limit == 0 or (start <= field.start() < field.end() <= start + key_bits)

  middle = packing.fields.size - packing.fields.size / 2
  if position < middle {
    prove packing.fields[..middle][position] == field
  } else {
    prove packing.fields[middle..][position - middle] == field
  }
}

// Each half's values only depend on its own key.
pub proof fn keys_spell_halves(packing: Packing, packed: Packed) {
  require packing.is_valid()
  claim parts.left_half(packing.values(packed)) == packing.left_values(packed.left())
  claim parts.right_half(packing.values(packed)) == packing.right_values(packed.right())
}

proof fn block_gives_values(packing: Packing, packed: Packed, lanes: [u32; 8], index: Int) {
  require packing.is_valid(), 0 <= index < packing.blocks.size, are_lanes(lanes, packed)

  spec start = block_start(index, packing.fields.size)
  claim every at in 0..min(8, packing.fields.size) {
    packing.blocks[index].value(lanes, at) == packing.values(packed)[start + at]
  }

  prove every at in 0..min(8, packing.fields.size) {
    packing.blocks[index].value(lanes, at) == packing.values(packed)[start + at]
  } by {
    field = packing.fields[start + at]
    lane_has_field(field, packed.words[field.word])
  }
}

spec fn are_lanes(lanes: [u32; 8], packed: Packed) -> Bool {
  every at in 0..4 {
    lanes[2 * at] == u32.wrap(packed.words[at]) and lanes[2 * at + 1] == packed.words[at] >> 32
  }
}

spec fn Block.value(self, lanes: [u32; 8], at: Int) -> u32 {
  require 0 <= at < 8

  @first[at] ^ ((lanes[@lane[at] % 8] >> (@shift[at] % 32)) & @limit[at])
}
