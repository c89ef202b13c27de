// Finds a successor's root without climbing the tree, if both of its halves have been met before.
//
// A search has far fewer halves than states, so nearly every climb would end at a half that's
// already stored. This remembers each half's number by its packed values. It holds nothing that the
// tree doesn't, so it can forget everything, and whenever it has no answer the store climbs.

import ./differences { Change }
import ./packing { Key, Packed, Packing, no_key }
import ./pairs { Pair, no_id }

const min_slots = 64

// The known halves of one side. `keys` is indexed by a half's number, and `slots` finds those
// numbers by linear probing. It's kept sparse, so that the first probe is nearly always the last.
type Halves {
  keys: List<Key> = [],
  slots: List<u32> = List.filled(min_slots, no_id),
  count: Size = 0,
}

inline fn Halves.first_slot(self, key: Key) -> Int {
  hash = (key.low *% 0x9e37_79b9_7f4a_7c15) +% (key.high *% 0xc2b2_ae3d_27d4_eb4f)
  Int(hash.mul_high(u64(@slots.size)))
}

inline fn Halves.find(self, key: Key) -> u32? {
  var at = @first_slot(key)
  loop {
    half = @slots[at]
    if (try @keys.get(half)) == key { return half }
    at = (at + 1) & (@slots.size - 1)
  }
}

inline fn Halves.key_of(self, half: u32) -> Key? {
  key = try @keys.get(half)
  if key.high == no_key.high { none } else { key }
}

fn Halves.add(edit self, half: u32, key: Key) {
  if @key_of(half) is not none { return }
  if half >= @keys.size { @keys.grow_to(half + 1, no_key) }
  @keys[half] = key
  @count += 1
  if 8 * @count <= @slots.size { return @fill_slot(half) }

  @slots = List.filled(2 * @slots.size, no_id)
  for known in 0..@keys.size {
    if @keys[known] != no_key { @fill_slot(u32(known)) }
  }
}

fn Halves.fill_slot(edit self, half: u32) {
  var at = @first_slot(@keys[half])
  while @slots[at] != no_id { at = (at + 1) & (@slots.size - 1) }
  @slots[at] = half
}

fn Halves.bytes_used(self) -> Int { 16 * @keys.size + 4 * @slots.size }

// One state is open at a time, and it's the parent of the successors that are looked up.
pub type Shortcuts {
  pub readonly is_on: Bool = false,
  packing: Packing = Packing.new([]),
  left: Halves = Halves {},
  right: Halves = Halves {},

  // The open state. If its keys were kept as a `Packed`, each lookup would copy this whole record.
  open_id: u32 = no_id,
  left_key: Key = Key {},
  right_key: Key = Key {},
  pub readonly values: List<u32> = [],
}

// These never open a state.
pub fn Shortcuts.off() -> Shortcuts { Shortcuts {} }

// Each half has to have two values or more, so that its number is an id and not a value.
pub fn Shortcuts.new(first_state: [u32]) -> Shortcuts {
  require first_state.size >= 4

  Shortcuts { is_on: true, packing: Packing.new(first_state), values: first_state }
}

pub inline fn Shortcuts.is_open(self, id: u32) -> Bool { @open_id == id }

// Opens the state that has this id and root, if both of its halves are known.
pub simd fn Shortcuts.open(edit self, id: u32, root: Pair) -> Bool {
  left = @left.key_of(root.left()) else return false
  right = @right.key_of(root.right()) else return false
  @open_id = id
  (@left_key, @right_key) = (left, right)
  @packing.unpack(Packed(left, right), edit @values)
  true
}

// Writes out the state that has this root, if both of its halves are known.
pub simd fn Shortcuts.expand(self, root: Pair, edit values: [u32]) -> Bool {
  left = @left.key_of(root.left()) else return false
  right = @right.key_of(root.right()) else return false
  @packing.unpack(Packed(left, right), edit values)
  true
}

// Returns the root of the open state with these changes, which can be in any order.
pub inline fn Shortcuts.root_after(self, changes: [Change]) -> Pair? {
  var packed = @open_keys()
  if @packing.apply(edit packed, changes) { @root_of(packed) } else { none }
}

// Returns the root of a state that differs little from the open one.
pub simd fn Shortcuts.root_of_successor(self, state: [u32]) -> Pair? {
  var packed = @open_keys()
  if @packing.apply_differences(edit packed, @values, state) { @root_of(packed) } else { none }
}

inline fn Shortcuts.open_keys(self) -> Packed { Packed(@left_key, @right_key) }

inline fn Shortcuts.root_of(self, packed: Packed) -> Pair? {
  Pair(try @left.find(packed.left()), try @right.find(packed.right()))
}

// Remembers the halves of a state.
pub fn Shortcuts.learn_state(edit self, root: Pair, values: [u32]) {
  require @is_on

  changes = List.filled_by(values.size, position => Change { position, value: values[position] })
  if not @learn(root, changes) and @is_on { _ = @learn(root, changes) }
}

// Remembers the halves of the open state with these changes. If a value is too large for its
// field, this instead widens the field, forgets every half, closes the state and returns false. It
// turns the shortcuts off for good if there's no room to widen.
pub fn Shortcuts.learn(edit self, root: Pair, changes: [Change]) -> ignorable Bool {
  var packed = @open_keys()
  if @packing.apply(edit packed, changes) {
    @left.add(root.left(), packed.left())
    @right.add(root.right(), packed.right())
    return true
  }

  if @packing.widen(changes) {
    (@left, @right, @open_id) = (Halves {}, Halves {}, no_id)
    (@left_key, @right_key) = (Key {}, Key {})
  } else {
    self = Shortcuts.off()
  }

  false
}

pub fn Shortcuts.bytes_used(self) -> Int { @left.bytes_used() + @right.bytes_used() }
