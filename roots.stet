// A flat hash table of whole states, each of which is the pair of its halves' numbers. It numbers
// the pairs in the order that they arrive.
//
// This table is far too large for the cache, so it's laid out to make a search wait for memory as
// seldom as it can. Halves are numbered as they're met, so a search tends to look up runs of pairs
// that have one half in common, and nearby numbers for the other. Such pairs are hashed together,
// as a tile, and get neighboring slots. A half of one value has that value as its number, so nearby
// is counted in whatever step the numbers rise by.

import ./hashing
import ./pairs { Capacity, Full, Pair, filled_slot, is_slot_count, max_load, min_slots }
import ./probing { Slots }

// The number of pairs in a tile.
const tile_size = 256

// How many of the newest pairs are looked at to choose the tiles.
const sample_size = 4096

// A table of up to this many slots (256 KB) stays in the cache without tiles.
const max_untiled_slots = 1 << 16

// How many pairs ahead a rebuild asks for the slot that it will need.
const prefetch_distance = 32

// How far ahead a lookup loads slots and pairs, for the lookups that are likely to follow it.
const slots_ahead = 16
const pairs_ahead = 24

// Most searches have so few halves that their numbers fit in 16 bits.
data ShortPair { left: u16, right: u16 }

// Which pairs are hashed together. Multiplying a pair by `factor` turns its step into 1 << `shift`,
// and a tile's pairs are those whose products agree in `shared_bits`. The factor is odd, so no two
// pairs have the same product.
//
// A probe steps by `stride`, which takes it past the rest of its tile. That's odd too, so it
// reaches every slot in the end.
data Tiling { factor: u64, shift: Shift, shared_bits: u64, stride: u32 }
type Shift = Int where 0 <= it < 64

const untiled = Tiling { factor: 1, shift: 0, shared_bits: ~u64(0), stride: 1 }

// Tiles for pairs whose sides rise by those of `step`.
fn Tiling.along(step: Pair) -> Tiling {
  require step.bits != 0
  claim result.stride % 2 == 1

  shift = step.bits.trailing_zeros()
  Tiling {
    factor: inverse(step.bits >> shift),
    shift,
    shared_bits: ~(u64(tile_size - 1) <<% shift),
    stride: tile_size + 1,
  }
}

// The number whose wrapping product with this one is 1. An odd number is its own inverse in the low
// three bits, and each round of Newton's method doubles the bits that are right.
fn inverse(odd: u64) -> u64 {
  var guess = odd
  for _ in 0..5 { guess *%= 2 -% odd *% guess }
  guess
}

inline fn Tiling.tile(self, pair: Pair) -> u64 { (pair.bits *% @factor) & @shared_bits }

// Pairs that are a step apart have consecutive places.
inline fn Tiling.place(self, pair: Pair) -> u64 { (pair.bits *% @factor) >> @shift }

// A pair's id is its index in `short_pairs` followed by `long_pairs`, which has all the pairs from
// the first that wasn't short. The slots are filled as a PairTable's are.
pub type RootTable {
  pub readonly capacity: Capacity,
  short_pairs: List<ShortPair> = [],
  long_pairs: List<Pair> = [],
  slots: List<u32> = List.filled(min_slots, u32(0)),
  mask: u32 = min_slots - 1,
  tiling: Tiling = untiled,
}

// Where a search ended: at the pair, or at the empty slot where it would go.
type Probe = found(u32) | vacant(u32)

pub fn RootTable.new(capacity: Capacity) -> RootTable {
  claim result.is_valid() and result.size() == 0 and result.capacity == capacity

  RootTable { capacity }
}

pub inline fn RootTable.size(self) -> Size { @short_pairs.size + @long_pairs.size }

pub inline fn RootTable.pair(self, id: Int) -> Pair {
  require 0 <= id < @size()

  if @short_pairs.get(id) is some(short) {
    Pair(short.left, short.right)
  } else {
    @long_pairs[id - @short_pairs.size]
  }
}

// Whether every pair of `earlier` has the same id here.
pub spec fn RootTable.extends(self, earlier: RootTable) -> Bool {
  @size() >= earlier.size() and every id in 0..earlier.size() { @pair(id) == earlier.pair(id) }
}

pub spec fn RootTable.has(self, pair: Pair) -> Bool {
  any id in 0..@size() { @pair(id) == pair }
}

// Whether every pair can be found, and there's room for another. This isn't a claim on the type,
// since it doesn't hold while the table grows.
pub spec fn RootTable.is_valid(self) -> Bool {
  opaque
  @has_slots() and @size() <= min(max_load(@slots.size), @capacity) and @finds_from(0)
}

spec fn RootTable.has_slots(self) -> Bool {
  is_slot_count(@slots.size)
    and @mask == @slots.size - 1
    and @size() <= @mask
    and @tiling.stride % 2 == 1
}

spec fn RootTable.probed(self) -> Slots {
  Slots { entries: @slots, mask: @mask, stride: @tiling.stride }
}

// Whether a search for each pair, from this id on, meets the slot that has its id.
spec fn RootTable.finds_from(self, first_id: Int) -> Bool {
  require 0 <= first_id and @size() <= @mask

  @probed().filled_count() == @size() - first_id and every id in first_id..@size() {
    hash = @hash(@pair(id))
    @probed().finds(hash & @mask, filled_slot(u32(id), hash, @mask))
  }
}

// Returns the pair's id, if it has one.
internal fn RootTable.find(self, pair: Pair) -> u32? {
  proved require @is_valid()
  claim terminates
  claim if result is some(id) { id < @size() and @pair(id) == pair } else { not @has(pair) }

  if @probe(pair, @hash(pair)) is :found(id) { id } else { none }
}

// A quick search, which finds most of the pairs that are looked up, but can miss one.
pub inline fn RootTable.find_in_first_slot(self, pair: Pair) -> u32? {
  claim if result is some(id) { id < @size() and @pair(id) == pair }

  hash = @hash(pair)
  id = @id_in_slot(hash & @mask, hash)
  @slots.prefetch(Int(hash & @mask) + slots_ahead)
  short = try @short_pairs.get(id)
  @short_pairs.prefetch(Int(id) + pairs_ahead)
  if short.left == pair.left() and short.right == pair.right() { id } else { none }
}

// Returns the pair's id, and gives it the next one if it's new.
internal inline fn RootTable.intern(edit self, pair: Pair) -> u32 fails Full {
  proved require @is_valid()
  claim terminates
  claim @is_valid() and @capacity == old @capacity
  claim if succeeds and result == (old self).size() { not (old self).has(pair) }
  claim fails == ((old self).size() == @capacity and not (old self).has(pair))
  claim if succeeds { result < @size() and @pair(result) == pair }
  claim @size() == (old self).size() + Int(succeeds and result == (old self).size())
  claim @extends(old self)

  hash = @hash(pair)
  match @probe(pair, hash) {
    :found(id) => id
    :vacant(at) => @insert(pair, hash, at)
  }
}

// Whether all of these pairs could be interned.
internal inline fn RootTable.has_room_for(self, wanted: [Pair]) -> Bool {
  proved require @is_valid()
  claim result == (@size() + @count_new(wanted) <= @capacity)

  room = @capacity - @size()
  wanted.size <= room or @are_few_new(wanted, room)
}

fn RootTable.are_few_new(self, wanted: [Pair], limit: Int) -> Bool {
  proved require @is_valid() and 0 <= limit <= pairs.max_pairs
  claim result == (@count_new(wanted) <= limit)

  var new = Set<Pair>()
  for at, pair in wanted {
    invariant new.size == @count_new(wanted[..at]) <= limit
    invariant every other: Pair {
      new.has(other) == (wanted[..at].has(other) and not @has(other))
    }

    if @find(pair) is none { new.add(pair) }
    proof count_of_start(self, wanted, at + 1)
    if new.size > limit { return false }
  }

  true
}

// The number of distinct pairs among these that aren't in the table.
pub spec fn RootTable.count_new(self, wanted: [Pair]) -> Int {
  claim 0 <= result <= wanted.size
  claim result == 0 or any pair in wanted { not @has(pair) }

  last = wanted.last() else return 0
  earlier = wanted[..wanted.size - 1]
  @count_new(earlier) + Int(not @has(last) and not earlier.has(last))
}

pub proof fn count_of_start(roots: RootTable, wanted: [Pair], size: Int) {
  require 0 <= size <= wanted.size
  claim roots.count_new(wanted[..size]) <= roots.count_new(wanted)
}

// Starts loading the slot that a search for this pair will read first.
pub inline fn RootTable.prefetch(self, pair: Pair) { @slots.prefetch(@hash(pair) & @mask) }

// The bytes that the pairs and the slots take.
pub fn RootTable.bytes_used(self) -> Int {
  4 * @short_pairs.size + 8 * @long_pairs.size + 4 * @slots.size
}

// One tile's pairs have consecutive hashes.
inline fn RootTable.hash(self, pair: Pair) -> u32 {
  u32.wrap(hashing.mix(@tiling.tile(pair)) +% @tiling.place(pair))
}

// If the slot is empty or has another tag, the result is too large to be an id.
inline fn RootTable.id_in_slot(self, at: u32, hash: u32) -> u32 {
  (@slots[at] ^ (hash & ~@mask)) -% 1
}

inline fn RootTable.probe(self, pair: Pair, hash: u32) -> Probe {
  proved require @is_valid() and hash == @hash(pair)
  claim match result {
    :found(id) => id < @size() and @pair(id) == pair
    :vacant(at) => not @has(pair) and @probed().ends_at(hash & @mask, at)
  }

  var at = hash & @mask
  proof probing.leads_to_itself(@probed(), at)
  while @slots[at] != 0 {
    decreases @probed().distance(at)

    // The search has only passed filled slots, and if the pair is here, it's still ahead.
    invariant at <= @mask and @probed().leads(hash & @mask, at)
    invariant @finds_pair_from(at, pair)

    proof search_goes_on(self, at, pair)
    proof probing.step_goes_on(@probed(), hash & @mask, at)
    id = @id_in_slot(at, hash)
    if id < @size() and @pair(id) == pair { return :found(id) }
    at = (at +% @tiling.stride) & @mask
    @slots.prefetch(Int(at) + slots_ahead)
  }

  :vacant(at)
}

// Whether a search for this pair that has got to `at` is still to meet it, if it's in the table.
spec fn RootTable.finds_pair_from(self, at: u32, pair: Pair) -> Bool {
  require @size() <= @mask

  every id in 0..@size() {
    if @pair(id) == pair {
      @probed().finds(at, filled_slot(u32(id), @hash(pair), @mask))
    }
  }
}

proof fn search_goes_on(roots: RootTable, at: u32, pair: Pair) {
  require roots.has_slots(), at <= roots.mask, roots.finds_pair_from(at, pair)

  spec here = roots.id_in_slot(at, roots.hash(pair))
  claim if roots.slots[at] == 0 { not roots.has(pair) }
  claim (here < roots.size() and roots.pair(here) == pair)
    or roots.finds_pair_from(roots.probed().next(at), pair)

  prove every id in 0..roots.size() {
    if roots.pair(id) == pair {
      roots.slots[at] != 0
        and (here == id
          or roots.probed()
            .finds(roots.probed().next(at), filled_slot(u32(id), roots.hash(pair), roots.mask)))
    }
  } by {
    pairs.slot_gives_id(u32(id), roots.hash(pair), roots.mask)
  }
}

// A search mostly meets recent states again, so the new pair takes its first slot. The one that it
// displaces is still found, since every slot from there to `vacant` is full.
inline fn RootTable.insert(edit self, pair: Pair, hash: u32, vacant: u32) -> u32 fails Full {
  proved require @is_valid() and hash == @hash(pair) and @probed().ends_at(hash & @mask, vacant)
  claim @is_valid() and @capacity == old @capacity and @extends(old self)
  claim fails == ((old self).size() == @capacity)
  claim @size() == (old self).size() + Int(succeeds)
  claim if succeeds { result == (old self).size() and @pair(result) == pair }

  if @size() >= @capacity { fail Full {} }

  id = u32(@size())
  if @long_pairs.is_empty()
      and u16.of(pair.left()) is some(left)
      and u16.of(pair.right()) is some(right) {
    @short_pairs.push(ShortPair { left, right })
  } else {
    @long_pairs.push(pair)
  }

  @slots[vacant] = @slots[hash & @mask]
  @slots[hash & @mask] = filled_slot(id, hash, @mask)
  proof probing.displacing_keeps_entries(
    (old self).probed(),
    @probed(),
    hash & @mask,
    vacant,
    filled_slot(id, hash, @mask),
  )
  prove @extends(old self) and @size() == id + 1 and @pair(id) == pair
  prove @finds_from(0)
  if @size() > max_load(@slots.size) { @grow() }
  id
}

fn RootTable.grow(edit self) {
  proved require @has_slots() and @slots.size < 1 << 32
  claim @has_slots() and @slots.size == 2 * old @slots.size and @finds_from(0)
  claim @short_pairs == old @short_pairs
    and @long_pairs == old @long_pairs
    and @capacity == old @capacity

  proof probing.power_of_two_doubles(@slots.size)
  slot_count = 2 * @slots.size
  if slot_count > max_untiled_slots { @tiling = @best_tiling() }

  // The old slots aren't needed, and freeing them first lowers the peak memory.
  @slots = []
  @slots = List.filled(slot_count, u32(0))
  @mask = u32(slot_count - 1)

  // The newest pairs go in first, so that they get their first slots.
  for id in reverse 0..@size() {
    invariant @slots.size == slot_count and @finds_from(id)

    if id >= prefetch_distance { @prefetch(@pair(id - prefetch_distance)) }
    hash = @hash(@pair(id))
    var at = hash & @mask
    spec before = @probed()
    proof probing.leads_to_itself(before, at)
    while @slots[at] != 0 {
      decreases before.distance(at)

      proof probing.step_goes_on(before, hash & @mask, at)
      at = (at +% @tiling.stride) & @mask
    }

    @slots[at] = filled_slot(u32(id), hash, @mask)
    proof pairs.slot_gives_id(u32(id), hash, @mask)
    proof probing.fill_keeps_entries(before, @probed(), hash & @mask, at, @slots[at])
  }
}

// Chooses the tiles that gather the newest pairs best. With tiles each probe reads another cache
// line, so they have to gather a good part of the pairs to be worth it.
fn RootTable.best_tiling(self) -> Tiling {
  claim result.stride % 2 == 1

  count = min(@size(), sample_size)
  sample = List.filled_by(count, back => @pair(@size() - 1 - back))
  left_step = Pair(common_step(sample.map(pair => pair.left())), 0)
  right_step = Pair(0, common_step(sample.map(pair => pair.right())))
  var best = untiled, fewest_tiles = count * 3 / 4
  for step in [left_step, right_step] {
    if step.bits == 0 { continue }
    tiling = Tiling.along(step)
    tiles = Set.of(sample.map(pair => tiling.tile(pair))).size
    if tiles < fewest_tiles { (best, fewest_tiles) = (tiling, tiles) }
  }

  best
}

// The largest step that all of these numbers are a multiple of apart, or 0 if they're the same.
fn common_step(numbers: [u32]) -> u32 {
  var step: u32 = 0
  for number in numbers {
    step = step.gcd(max(number, numbers[0]) - min(number, numbers[0]))
  }

  step
}
