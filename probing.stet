// What the proofs of the four hash tables share. None of it is compiled.
//
// Most of it is for pairs.stet and roots.stet, whose tables must find all that they hold. It says
// which entries a search gets to, and shows that filling or displacing a slot loses none of them.
// The tables of moves.stet and shortcuts.stet are free to miss, so they only need a search to end.

// A search steps through the slots by `stride`, and stops at one that's 0, which is empty.
pub spec data Slots { entries: List<u32>, mask: u32, stride: u32 }

spec data Steps { count: Int }

pub spec fn Slots.next(self, at: u32) -> u32 { (at +% @stride) & @mask }

pub spec fn Slots.is_filled(self, at: u32) -> Bool { at < @entries.size and @entries[at] != 0 }

spec fn Slots.leads_within(self, from: u32, to: u32, steps: Int) -> Bool {
  decreases steps

  from == to or (steps > 0 and @is_filled(from) and @leads_within(@next(from), to, steps - 1))
}

// Whether a search gets from one slot to another.
pub spec fn Slots.leads(self, from: u32, to: u32) -> Bool {
  opaque
  any steps: Steps { @leads_within(from, to, steps.count) }
}

// Whether a search that starts at `from` meets this entry.
pub spec fn Slots.finds(self, from: u32, entry: u32) -> Bool {
  opaque
  any at: u32 {
    @is_filled(at) and @entries[at] == entry and @leads(from, at)
  }
}

// Whether a search from `first` ends at the empty slot `vacant`.
pub spec fn Slots.ends_at(self, first: u32, vacant: u32) -> Bool {
  @leads(first, vacant) and vacant < @entries.size and @entries[vacant] == 0
}

// Whether every slot that's filled in `earlier` is filled here.
spec fn Slots.covers(self, earlier: Slots) -> Bool {
  @mask == earlier.mask and @stride == earlier.stride and every at: u32 {
    if earlier.is_filled(at) { @is_filled(at) }
  }
}

proof fn leads_in_steps(slots: Slots, from: u32, to: u32, steps: Steps) {
  require slots.leads_within(from, to, steps.count)
  claim slots.leads(from, to)
}

pub proof fn leads_to_itself(slots: Slots, at: u32) { claim slots.leads(at, at) }

proof fn leads_back(slots: Slots, from: u32, to: u32) {
  require slots.is_filled(from), slots.leads(slots.next(from), to)
  claim slots.leads(from, to)

  prove every steps: Steps {
    if slots.leads_within(slots.next(from), to, steps.count) { slots.leads(from, to) }
  } by {
    leads_in_steps(slots, from, to, Steps { count: max(steps.count, 0) + 1 })
  }
}

proof fn leads_on_within(
  before: Slots,
  after: Slots,
  from: u32,
  by_way_of: u32,
  to: u32,
  steps: Int,
) {
  require after.covers(before),
    before.leads_within(from, by_way_of, steps),
    after.leads(by_way_of, to)
  decreases steps
  claim after.leads(from, to)

  if from != by_way_of {
    leads_on_within(before, after, before.next(from), by_way_of, to, steps - 1)
    leads_back(after, from, to)
  }
}

// Two searches can be joined end to end, even if more slots were filled in between.
proof fn leads_on(before: Slots, after: Slots, from: u32, by_way_of: u32, to: u32) {
  require after.covers(before), before.leads(from, by_way_of), after.leads(by_way_of, to)
  claim after.leads(from, to)

  prove every steps: Steps {
    if before.leads_within(from, by_way_of, steps.count) { after.leads(from, to) }
  } by {
    leads_on_within(before, after, from, by_way_of, to, steps.count)
  }
}

proof fn still_leads(before: Slots, after: Slots, from: u32, to: u32) {
  require after.covers(before), before.leads(from, to)
  claim after.leads(from, to)

  leads_on(before, after, from, to, to)
}

proof fn leads_further(slots: Slots, from: u32, at: u32) {
  require slots.leads(from, at), slots.is_filled(at)
  claim slots.leads(from, slots.next(at))

  leads_back(slots, at, slots.next(at))
  leads_on(slots, slots, from, at, slots.next(at))
}

// An entry that can be found is in this slot, or else the search carries on and can still find it.
pub proof fn finds_here_or_later(slots: Slots, from: u32, entry: u32) {
  require slots.finds(from, entry)
  claim slots.is_filled(from)
  claim slots.entries[from] == entry or slots.finds(slots.next(from), entry)
}

// Putting an entry in the empty slot where its search ended loses nothing, and the entry is found.
pub proof fn fill_keeps_entries(before: Slots, after: Slots, first: u32, vacant: u32, entry: u32) {
  require before.ends_at(first, vacant)
  require entry != 0,
    after == Slots { ..before, entries: before.entries.with_item_at(vacant, entry) }
  claim after.finds(first, entry) and after.filled_count() == before.filled_count() + 1
  claim every from: u32 {
    every other: u32 {
      if before.finds(from, other) { after.finds(from, other) }
    }
  }

  still_leads(before, after, first, vacant)
}

// The same, if the entry takes its first slot, and what was there moves to the empty one.
pub proof fn displacing_keeps_entries(
  before: Slots,
  after: Slots,
  first: u32,
  vacant: u32,
  entry: u32,
) {
  require before.ends_at(first, vacant)
  require entry != 0, first < before.entries.size
  require after == Slots {
    ..before,
    entries: before.entries.with_item_at(vacant, before.entries[first]).with_item_at(first, entry),
  }

  claim after.finds(first, entry) and after.filled_count() == before.filled_count() + 1
  claim every from: u32 {
    every other: u32 {
      if before.finds(from, other) { after.finds(from, other) }
    }
  }

  still_leads(before, after, first, vacant)

  prove every from: u32 {
    if before.leads(from, first) { after.leads(from, vacant) }
  } by {
    leads_on(before, after, from, first, vacant)
  }
}

// The rest shows that every search ends, if the number of slots is a power of two, the stride is
// odd, and some slot is empty.

pub spec fn is_power_of_two(n: Int) -> Bool { 1 <= n < 1 << 62 and n & (n - 1) == 0 }

pub spec fn Slots.filled_count(self) -> Int { @entries.count(entry => entry != 0) }

pub spec fn Slots.has_way_out(self) -> Bool {
  @entries.size == @mask + 1
    and is_power_of_two(@entries.size)
    and @stride % 2 == 1
    and @filled_count() < @entries.size
}

// The number of steps from this slot to an empty one.
pub spec fn Slots.distance(self, at: u32) -> Int {
  opaque

  claim result >= 0

  @steps_to_empty(at, @entries.size)
}

spec fn Slots.steps_to_empty(self, at: u32, limit: Int) -> Int {
  decreases limit
  claim result >= 0

  if limit > 0 and @is_filled(at) { 1 + @steps_to_empty(@next(at), limit - 1) } else { 0 }
}

// A step past a filled slot is part of the same search, and brings it closer to its end.
pub proof fn step_goes_on(slots: Slots, first: u32, at: u32) {
  require slots.has_way_out(), slots.leads(first, at), slots.is_filled(at)
  claim slots.leads(first, slots.next(at))
  claim slots.distance(slots.next(at)) < slots.distance(at)

  leads_further(slots, first, at)
  size = slots.entries.size
  vacant = slots.entries.find_where(entry => entry == 0) else never
  steps = steps_across(vacant - at, slots.stride, size)
  search_reaches(slots, at, vacant, steps, size)
  limit_is_spare(slots, slots.next(at), size - 1)
}

proof fn limit_is_spare(slots: Slots, at: u32, limit: Int) {
  require slots.steps_to_empty(at, limit) < limit
  decreases limit
  claim slots.steps_to_empty(at, limit + 1) == slots.steps_to_empty(at, limit)

  if slots.is_filled(at) { limit_is_spare(slots, slots.next(at), limit - 1) }
}

// How many odd strides it takes to cross a gap, going around `size` slots as often as it needs to.
spec fn steps_across(gap: Int, stride: Int, size: Int) -> Int {
  require is_power_of_two(size), stride >= 0, stride % 2 == 1
  decreases size
  claim 0 <= result < size and (result * stride - gap) % size == 0

  if size == 1 { return 0 }
  half = size / 2
  prove is_power_of_two(half) and size == 2 * half
  steps = steps_across(gap, stride, half)
  laps = (steps * stride - gap) / half
  prove steps * stride - gap == laps * half
  if laps % 2 == 0 {
    proof multiple_divides(steps * stride - gap, laps / 2, size)
    return steps
  }

  proof multiple_divides((steps + half) * stride - gap, (laps + stride) / 2, size)
  steps + half
}

proof fn multiple_divides(n: Int, times: Int, size: Int) {
  require size > 0, n == times * size
  claim n % size == 0
}

proof fn search_reaches(slots: Slots, at: u32, vacant: Int, steps: Int, limit: Int) {
  spec size = slots.entries.size

  require slots.has_way_out(), at < size, 0 <= vacant < size, slots.entries[vacant] == 0
  require steps >= 0, (steps * slots.stride - (vacant - at)) % size == 0
  decreases steps

  claim slots.steps_to_empty(at, limit) <= steps

  if steps > 0 {
    step_wraps(at, slots.stride, slots.mask)
    search_reaches(slots, slots.next(at), vacant, steps - 1, limit - 1)
  }
}

proof fn step_wraps(at: u32, stride: u32, mask: u32) {
  require is_power_of_two(mask + 1)
  claim (at +% stride) & mask == (Int(at) + stride) % (mask + 1)

  exponent = mask.bit_width()
  prove mask + 1 == 1 << exponent
  prove (at +% stride) & mask == (Int(at) + stride) % (mask + 1) by { cases exponent }
}

// The same for the quick ways' tables, which step by one: the steps from `at` on to `vacant`.
pub spec fn steps_between(at: Int, vacant: Int, size: Int) -> Int {
  if vacant >= at { vacant - at } else { vacant + size - at }
}

pub proof fn single_step_wraps(at: Int, size: Int) {
  require is_power_of_two(size), 0 <= at < size
  claim (at + 1) & (size - 1) == if at + 1 == size { 0 } else { at + 1 }
}

pub proof fn power_of_two_doubles(size: Int) {
  require is_power_of_two(size), size < 1 << 61
  claim is_power_of_two(2 * size)
}
