type SmallWidth = Int where 1 <= it <= 200

fn zero() -> Packed { Packed(Key {}, Key {}) }

fn unpacked(packing: Packing, packed: Packed) -> List<u32> {
  var values = List.filled(packing.fields.size, u32(7))
  packing.unpack(packed, edit values)
  values
}

test "a packed state unpacks to the first state with its changes made" (
  width: SmallWidth,
  first_value: u32,
  flips: List<(u8, u32, u8)>,
) {
  first = List.filled_by(width, position => first_value +% u32(position))
  changes = flips.first_items(8).map(((pick, bits, shift)) => {
    position = Int(pick) % width
    Change { position, value: first[position] ^ (~bits >> Int(shift % 32)) }
  })

  var packing = Packing.new(first), state = copy first, packed = zero(), from_differences = zero()
  for change in changes { state[change.position] = change.value }
  if not packing.widen(changes) {
    expect changes.size > 3  // Any three fields fit in a key.
    return
  }

  expect packing.apply(edit packed, changes) and unpacked(packing, packed) == state
  expect packing.apply_differences(edit from_differences, first, state)
  expect from_differences == packed and unpacked(packing, zero()) == first
}

test "a value that's too large for its field, or a position outside the state, is refused" {
  var packing = Packing.new([8, 0, 0, 0]), packed = zero()
  expect packing.widen([Change { position: 0, value: 10 }])
  expect packing.apply(edit packed, [Change { position: 0, value: 11 }])

  (position, value) = each((0, 12), (0, 0), (1, 1), (4, 0))
  expect not packing.apply(edit packed, [Change { position, value: u32(value) }])
}

test "each half has room for 127 bits" {
  var packing = Packing.new(List.filled(256, u32(0))), packed = zero()
  changes = List.filled_by(256, position => Change { position, value: u32(position % 128 > 0) })
  expect packing.widen(changes) and packing.apply(edit packed, changes)
  expect unpacked(packing, packed) == changes.map(change => change.value)
  expect packed.left().high < no_key.high and packed.right().high < no_key.high
  expect not packing.widen([Change { position: each(0, 128), value: 1 }])
}
