// A flat hash table that stores each distinct pair of 32-bit numbers once, and numbers the pairs in
// the order that they arrive.

import ./hashing
import ./probing { Slots, is_power_of_two }

// A slot holds a 32-bit id, so there are at most 2^32 slots, and a quarter of them stay empty.
pub const max_pairs = 3 << 30

// No pair has this id, since a table's capacity is smaller.
pub const no_id: u32 = 0xffff_ffff

pub const min_slots = 64

// A table of up to this many slots (256 KB) is kept sparse. It's then cheap to make the first probe
// nearly always the last, which the processor can predict.
const max_sparse_slots = 1 << 16

// How many pairs ahead a rebuild asks for the slot that it will need.
const prefetch_distance = 16

pub type Capacity = Int where 1 <= it <= max_pairs

// A table has no room for another pair.
pub data Full {}

Full is Shown {
  fn text(self) -> Text { "the state store is full" }
}

// Both sides are in one word, so that they're hashed and compared together.
pub type Pair { pub readonly bits: u64 }

pub inline fn Pair.new(left: u32, right: u32) -> Pair {
  claim result.left() == left and result.right() == right

  Pair { bits: u64(left) | (u64(right) << 32) }
}

pub inline fn Pair.left(self) -> u32 { u32.wrap(@bits) }
pub inline fn Pair.right(self) -> u32 { u32(@bits >> 32) }

// Whether both sides could be the ids of pairs.
pub spec fn Pair.has_ids(self) -> Bool { @left() != no_id and @right() != no_id }

pub proof fn sides_decide(a: Pair, b: Pair) {
  claim (a == b) == (a.left() == b.left() and a.right() == b.right())
}

pub inline fn Pair.hash(self) -> u32 { u32.wrap(hashing.mix(@bits)) }

// A pair's id is its index in `pairs`, so ids survive when the slots are rebuilt.
//
// `slots` finds the ids, by linear probing. Its size is a power of two, and the low bits of a hash
// choose a slot. An empty slot is 0. Any other has id + 1 in those low bits, and the rest of the
// hash above them, so that a probe can pass over most other pairs without reading them.
pub type PairTable {
  pub readonly pairs: List<Pair>,
  pub readonly capacity: Capacity,
  slots: List<u32>,
}
  claim is_slot_count(@slots.size) and @pairs.size <= min(max_load(@slots.size), @capacity)
  claim finds_all(@slots, @pairs)

  // Each distinct pair is stored once.
  claim every later in 0..@pairs.size {
    every earlier in 0..later { @pairs[earlier] != @pairs[later] }
  }

// Where a search ended: at the pair, or at the empty slot where it would go.
type Probe = found(u32) | vacant(u32)

pub fn PairTable.new(capacity: Capacity) -> PairTable {
  claim result.pairs.is_empty() and result.capacity == capacity

  PairTable { pairs: [], capacity, slots: List.filled(min_slots, u32(0)) }
}

// Returns the pair's id, if it has one.
pub fn PairTable.find(self, pair: Pair) -> u32? {
  claim never panics
  claim terminates
  claim if result is some(id) {
    id < @pairs.size and @pairs[id] == pair
  } else {
    not @pairs.has(pair)
  }

  if @probe(pair) is :found(id) { id } else { none }
}

// Returns the pair's id, and gives it the next one if it's new.
pub inline fn PairTable.intern(edit self, pair: Pair) -> u32 fails Full {
  claim never panics
  claim terminates
  claim if succeeds { result < @pairs.size and @pairs[result] == pair }
  claim fails == (old @pairs.size == @capacity and not (old @pairs).has(pair))
  claim @pairs
    == if succeeds and result == old @pairs.size { old @pairs + [pair] } else { old @pairs }

  match @probe(pair) {
    :found(id) => id
    :vacant(at) => @insert(pair, at)
  }
}

// The bytes that the pairs and the slots take.
pub fn PairTable.bytes_used(self) -> Int { 8 * @pairs.size + 4 * @slots.size }

inline fn PairTable.mask(self) -> u32 { u32(@slots.size - 1) }

inline fn PairTable.probe(self, pair: Pair) -> Probe {
  claim match result {
    :found(id) => id < @pairs.size and @pairs[id] == pair
    :vacant(at) => not @pairs.has(pair) and linear(@slots).ends_at(pair.hash() & @mask(), at)
  }

  hash = pair.hash()
  mask = @mask()
  tag = hash & ~mask
  var at = hash & mask
  proof probing.leads_to_itself(linear(@slots), at)
  loop {
    decreases linear(@slots).distance(at)

    // The search has only passed filled slots, and if the pair is here, it's still ahead.
    invariant at <= mask and linear(@slots).leads(hash & mask, at)
    invariant every known, stored in @pairs {
      if stored == pair {
        linear(@slots).finds(at, filled_slot(u32(known), hash, mask))
      }
    }

    proof if @pairs.find(pair) is some(known) {
      probing.finds_here_or_later(linear(@slots), at, filled_slot(u32(known), hash, mask))
      slot_gives_id(u32(known), hash, mask)
    }

    // If the slot is empty or has another tag, this is too large to be an id.
    id = (@slots[at] ^ tag) -% 1
    if id < @pairs.size and @pairs[id] == pair { return :found(id) }
    if @slots[at] == 0 { return :vacant(at) }
    proof probing.step_goes_on(linear(@slots), hash & mask, at)
    at = (at +% 1) & mask
  }
}

fn PairTable.insert(edit self, pair: Pair, at: u32) -> u32 fails Full {
  proved require not @pairs.has(pair) and linear(@slots).ends_at(pair.hash() & @mask(), at)
  claim fails == (old @pairs.size == @capacity)
  claim if succeeds {
    result == old @pairs.size and @pairs == old @pairs + [pair]
  } else {
    @pairs == old @pairs
  }

  if @pairs.size >= @capacity { fail Full {} }

  id = u32(@pairs.size)
  mask = @mask()
  spec before = linear(@slots)
  @pairs.push(pair)
  @slots[at] = filled_slot(id, pair.hash(), mask)
  proof probing.fill_keeps_entries(before, linear(@slots), pair.hash() & mask, at, @slots[at])
  if @pairs.size > max_load(@slots.size) { grow(edit @slots, @pairs) }
  id
}

pub inline fn filled_slot(id: u32, hash: u32, mask: u32) -> u32 {
  require id < no_id
  claim never panics

  (hash & ~mask) | (id + 1)
}

// The most pairs that this many slots may hold.
pub fn max_load(slot_count: Size) -> Int {
  if slot_count <= max_sparse_slots { slot_count / 8 } else { slot_count / 4 * 3 }
}

// Doubles the slots, and fills them afresh.
fn grow(edit slots: List<u32>, pairs: [Pair]) {
  proved require is_slot_count(slots.size) and slots.size < 1 << 32 and pairs.size < slots.size
  claim slots.size == 2 * old slots.size and is_slot_count(slots.size) and finds_all(slots, pairs)

  slot_count = 2 * slots.size
  proof probing.power_of_two_doubles(slots.size)

  // The old slots aren't needed, and freeing them first lowers the peak memory.
  slots = []
  slots = List.filled(slot_count, u32(0))
  mask = u32(slot_count - 1)
  for id, pair in pairs {
    invariant slots.size == slot_count and finds_all(slots, pairs[..id])

    if pairs.get(id + prefetch_distance) is some(later) { slots.prefetch(later.hash() & mask) }
    hash = pair.hash()
    var at = hash & mask
    spec before = linear(slots)
    proof probing.leads_to_itself(before, at)
    while slots[at] != 0 {
      decreases before.distance(at)
      invariant at <= mask and before.leads(hash & mask, at)

      proof probing.step_goes_on(before, hash & mask, at)
      at = (at +% 1) & mask
    }

    slots[at] = filled_slot(u32(id), hash, mask)
    proof probing.fill_keeps_entries(before, linear(slots), hash & mask, at, slots[at])
  }
}

// Whether this is a power of two that a 32-bit hash can cover.
pub spec fn is_slot_count(count: Int) -> Bool {
  min_slots <= count <= 1 << 32 and is_power_of_two(count)
}

spec fn linear(slots: [u32]) -> Slots {
  Slots { entries: slots, mask: u32.wrap(slots.size - 1), stride: 1 }
}

// Whether a search for each pair meets the slot that has its id.
spec fn finds_all(slots: [u32], pairs: [Pair]) -> Bool {
  mask = linear(slots).mask
  linear(slots).filled_count() == pairs.size <= mask and every id, pair in pairs {
    linear(slots).finds(pair.hash() & mask, filled_slot(u32(id), pair.hash(), mask))
  }
}

// A filled slot isn't taken for an empty one, and a search with the same hash reads its id back.
pub proof fn slot_gives_id(id: u32, hash: u32, mask: u32) {
  require is_power_of_two(mask + 1), id < mask
  claim filled_slot(id, hash, mask) != 0
    and (filled_slot(id, hash, mask) ^ (hash & ~mask)) -% 1 == id
}
