// Finds a successor's root without walking the tree, if both of its halves have been met before.
//
// A search has far fewer halves than states, so nearly every walk would end at a half that's
// already stored. This remembers each half's number by its packed values. It holds nothing that the
// tree doesn't, so it can forget everything, and whenever it has no answer the store walks.

part proofs/shortcuts

import ./differences { Change, are_inside, changed }
import ./hashing
import ./packing { Key, Packed, Packing, no_key }
import ./pairs { Pair, no_id }
import ./parts { Parts }
import ./probing { is_power_of_two, steps_between }

const min_slots = 64

// The known halves of one side. `keys` is indexed by a half's number, and `slots` finds those
// numbers by linear probing. It's kept sparse, so that the first probe is nearly always the last.
type Halves {
  keys: List<Key> = [],
  slots: List<u32> = List.filled(min_slots, no_id),
  count: Size = 0,
}
  claim @slots.size >= min_slots and is_power_of_two(@slots.size) and @keys.size <= no_id

spec fn Halves.filled_count(self) -> Int { @slots.count(half => half != no_id) }

// Most slots are empty, so a search always ends.
spec fn Halves.is_sparse(self) -> Bool {
  8 * @count <= @slots.size
    and @filled_count() <= @count
    and @keys.count(key => key != no_key) <= @count
}

spec fn Halves.steps_to_empty(self, at: Int) -> Int {
  steps_between(at, @slots.find(no_id) else 0, @slots.size)
}

inline fn Halves.first_slot(self, key: Key) -> Int {
  claim 0 <= result < @slots.size

  hash = hashing.mix(key.low +% (key.high *% 0xc2b2_ae3d_27d4_eb4f))
  Int(hash & u64(@slots.size - 1))
}

inline fn Halves.find(self, key: Key) -> u32? {
  proved require @is_sparse()
  claim if result is some(half) { @keys.get(half) == key }

  var at = @first_slot(key)
  loop {
    decreases @steps_to_empty(at)

    proof probing.single_step_wraps(at, @slots.size)
    half = @slots[at]
    if (try @keys.get(half)) == key { return half }
    at = (at + 1) & (@slots.size - 1)
  }
}

inline fn Halves.key_of(self, half: u32) -> Key? {
  key = try @keys.get(half)
  if key.high == no_key.high { none } else { key }
}

fn Halves.add(edit self, half: u32, key: Key) {
  proved require half != no_id and @is_sparse()
  claim never panics
  claim @is_sparse()
  claim every other: u32 {
    @key_of(other) == (old self).key_of(other) or (other == half and @key_of(other) == key)
  }

  if @key_of(half) is not none { return }
  if half >= @keys.size { @keys.grow_to(half + 1, no_key) }
  @keys[half] = key
  @count += 1
  if 8 * @count <= @slots.size { return @fill_slot(half) }

  @slots = List.filled(2 * @slots.size, no_id)
  for known in 0..@keys.size {
    invariant @filled_count() <= @keys[..known].count(known_key => known_key != no_key)

    if @keys[known] != no_key { @fill_slot(u32(known)) }
  }
}

fn Halves.fill_slot(edit self, half: u32) {
  proved require half < @keys.size and @filled_count() < @slots.size
  claim @filled_count() == (old self).filled_count() + 1
  claim @keys == old @keys and @count == old @count and @slots.size == old @slots.size

  var at = @first_slot(@keys[half])
  while @slots[at] != no_id {
    decreases @steps_to_empty(at)

    proof probing.single_step_wraps(at, @slots.size)
    at = (at + 1) & (@slots.size - 1)
  }

  @slots[at] = half
}

fn Halves.bytes_used(self) -> Int { 16 * @keys.size + 4 * @slots.size }

// One state is open at a time, and it's the parent of the successors that are looked up.
pub type Shortcuts {
  pub readonly is_on: Bool = false,
  packing: Packing = Packing.new([]),
  left: Halves = Halves {},
  right: Halves = Halves {},

  // The open state. If its keys were kept as a `Packed`, each lookup would copy this whole record.
  pub readonly open_id: u32 = no_id,
  left_key: Key = Key {},
  right_key: Key = Key {},
  pub readonly values: List<u32> = [],
}
  claim @packing.is_valid() and @values.size == @packing.width()
  claim @left.is_sparse() and @right.is_sparse()
  claim if @is_on { @values.size >= 4 } else { @left.keys.is_empty() and @open_id == no_id }
  claim @left_key.is_valid() and @right_key.is_valid()
  claim every half: u32 {
    if @left.key_of(half) is some(key) { key.is_valid() }
  }
  claim every half: u32 {
    if @right.key_of(half) is some(key) { key.is_valid() }
  }
  claim @open_id == no_id or @values == @packing.values(Packed(@left_key, @right_key))

// Whether each known half's number stands for the values of its key.
pub spec fn Shortcuts.agrees_with(self, stored: Parts) -> Bool {
  opaque
  (every half: u32 {
    if @left.key_of(half) is some(key) { stored.is_part(half, @packing.left_values(key), 0) }
  })
    and every half: u32 {
      if @right.key_of(half) is some(key) { stored.is_part(half, @packing.right_values(key), 0) }
    }
}

// Whether both of this root's halves are known, and their keys spell this state.
pub spec fn Shortcuts.knows(self, root: Pair, state: [u32]) -> Bool {
  opaque
  @left.key_of(root.left()) is some(left)
    and @right.key_of(root.right()) is some(right)
    and state == @packing.values(Packed(left, right))
}

// Whether a call left this right for any tree that it was right for, and that has this state.
pub spec fn Shortcuts.has_learned(self, before: Shortcuts, root: Pair, state: [u32]) -> Bool {
  (not @is_on or (before.is_on and @values == before.values))
    and (@open_id == before.open_id or @open_id == no_id)
    and every stored: Parts {
      if before.agrees_with(stored) and stored.is_root(root, state) { @agrees_with(stored) }
    }
}

// These never open a state.
pub fn Shortcuts.off() -> Shortcuts {
  claim not result.is_on and every stored: Parts { result.agrees_with(stored) }

  Shortcuts {}
}

// Each half has to have two values or more, so that its number is an id and not a value.
pub fn Shortcuts.new(first_state: [u32]) -> Shortcuts {
  require first_state.size >= 4
  claim result.values == first_state and result.open_id == no_id
  claim every stored: Parts { result.agrees_with(stored) }

  Shortcuts { is_on: true, packing: Packing.new(first_state), values: first_state }
}

pub inline fn Shortcuts.is_open(self, id: u32) -> Bool { @open_id == id }

// Opens the state that has this id and root, if both of its halves are known.
pub simd fn Shortcuts.open(edit self, id: u32, root: Pair) -> Bool {
  claim never panics
  claim if result {
    @open_id == id and (old self).knows(root, @values)
  } else {
    identical(self, old self)
  }

  claim @is_on == old @is_on and @values.size == old @values.size and (@is_on or not result)
  claim every stored: Parts {
    if (old self).agrees_with(stored) { @agrees_with(stored) }
  }

  left = @left.key_of(root.left()) else return false
  right = @right.key_of(root.right()) else return false
  @open_id = id
  (@left_key, @right_key) = (left, right)
  @packing.unpack(Packed(left, right), edit @values)
  true
}

// Writes out the state that has this root, if both of its halves are known.
internal simd fn Shortcuts.expand(self, root: Pair, edit values: [u32]) -> Bool {
  proved require not @is_on or values.size == @values.size
  claim never panics
  claim if result { @knows(root, values) }

  left = @left.key_of(root.left()) else return false
  right = @right.key_of(root.right()) else return false
  @packing.unpack(Packed(left, right), edit values)
  true
}

// Returns the root of the open state with these changes, which can be in any order.
internal inline fn Shortcuts.root_after(self, changes: [Change]) -> Pair? {
  proved require @open_id != no_id
  claim never panics
  claim if result is some(root) {
    are_inside(changes, @values.size) and @knows(root, changed(@values, changes))
  }

  @root_of(try @pack(changes))
}

// Returns the root of a state that differs little from the open one.
internal simd fn Shortcuts.root_of_successor(self, state: [u32]) -> Pair? {
  proved require @open_id != no_id and state.size == @values.size
  claim never panics
  claim if result is some(root) { @knows(root, state) }

  var packed = @open_keys()
  if @packing.apply_differences(edit packed, @values, state) { @root_of(packed) } else { none }
}

inline fn Shortcuts.open_keys(self) -> Packed { Packed(@left_key, @right_key) }

// Returns the open state's keys with these changes made, or none if a value doesn't fit its field.
inline fn Shortcuts.pack(self, changes: [Change]) -> Packed? {
  claim if result is some(packed) {
    are_inside(changes, @values.size)
      and packed.is_valid()
      and @packing.values(packed) == changed(@packing.values(@open_keys()), changes)
  }

  var packed = @open_keys()
  if @packing.apply(edit packed, changes) { packed } else { none }
}

inline fn Shortcuts.root_of(self, packed: Packed) -> Pair? {
  proved require packed.is_valid()
  claim if result is some(root) { @knows(root, @packing.values(packed)) }

  Pair(try @left.find(packed.left()), try @right.find(packed.right()))
}

// Remembers the halves of a state, unless it's too large to pack, which turns the shortcuts off.
internal fn Shortcuts.learn_state(edit self, root: Pair, values: [u32]) {
  proved require @is_on and values.size == @values.size and root.has_ids()
  claim never panics
  claim @has_learned(old self, root, values)

  // These set every position, so it doesn't matter which state is open, if any.
  changes = List.filled_by(values.size, position => Change { position, value: values[position] })
  prove every position in 0..values.size {
    differences.last_value(changes, position) == values[position]
  }

  if @pack(changes) is some(packed) { return @remember(root, packed) }

  // The store is about to open this state, so it's packed again once the fields fit it.
  @widen_or_turn_off(changes)
  if @is_on and @pack(changes) is some(packed) { @remember(root, packed) }
}

// Remembers the halves of the open state with these changes. If a value is too large for its field,
// this only widens the field, and the halves are learned when they're next met.
internal fn Shortcuts.learn_successor(edit self, root: Pair, changes: [Change]) {
  proved require @open_id != no_id and are_inside(changes, @values.size) and root.has_ids()
  claim never panics
  claim @has_learned(old self, root, changed(old @values, changes))

  if @pack(changes) is some(packed) { @remember(root, packed) } else { @widen_or_turn_off(changes) }
}

fn Shortcuts.remember(edit self, root: Pair, packed: Packed) {
  proved require @is_on and packed.is_valid() and root.has_ids()
  claim never panics
  claim @has_learned(old self, root, (old @packing).values(packed))

  proof packing.keys_spell_halves(@packing, packed)
  @left.add(root.left(), packed.left())
  @right.add(root.right(), packed.right())
}

// Widens the fields to fit these changes. That spoils every key, so it forgets all the halves and
// closes the open state. If there's no room to widen, it turns the shortcuts off for good.
fn Shortcuts.widen_or_turn_off(edit self, changes: [Change]) {
  proved require @is_on and are_inside(changes, @values.size)
  claim never panics
  claim @open_id == no_id and (not @is_on or @values == old @values)
  claim every stored: Parts { @agrees_with(stored) }

  if @packing.widen(changes) {
    (@left, @right, @open_id) = (Halves {}, Halves {}, no_id)
    (@left_key, @right_key) = (Key {}, Key {})
  } else {
    self = Shortcuts.off()
  }
}

pub fn Shortcuts.bytes_used(self) -> Int { @left.bytes_used() + @right.bytes_used() }
