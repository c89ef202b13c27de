// What the two hash tables' proofs share. It says which entries a search gets to, and shows that
// filling or displacing a slot loses nothing that could be found before. None of it is compiled.

// A search steps through the slots by `stride`, and stops at one that's 0, which is empty.
pub spec data Slots { entries: List<u32>, mask: u32, stride: u32 }

spec data Steps { count: Int }

pub spec fn Slots.next(self, at: u32) -> u32 { (at +% @stride) & @mask }

pub spec fn Slots.is_filled(self, at: u32) -> Bool { at < @entries.size and @entries[at] != 0 }

spec fn Slots.leads_within(self, from: u32, to: u32, steps: Int) -> Bool {
  decreases steps

  from == to or (steps > 0 and @is_filled(from) and @leads_within(@next(from), to, steps - 1))
}

// Whether a search gets from one slot to another.
pub spec fn Slots.leads(self, from: u32, to: u32) -> Bool {
  opaque
  any steps: Steps { @leads_within(from, to, steps.count) }
}

// Whether a search that starts at `from` meets this entry.
pub spec fn Slots.finds(self, from: u32, entry: u32) -> Bool {
  opaque
  any at: u32 {
    @is_filled(at) and @entries[at] == entry and @leads(from, at)
  }
}

// Whether a search from `first` ends at the empty slot `vacant`.
pub spec fn Slots.ends_at(self, first: u32, vacant: u32) -> Bool {
  @leads(first, vacant) and vacant < @entries.size and @entries[vacant] == 0
}

// Whether every slot that's filled in `earlier` is filled here.
spec fn Slots.covers(self, earlier: Slots) -> Bool {
  @mask == earlier.mask and @stride == earlier.stride and every at: u32 {
    if earlier.is_filled(at) { @is_filled(at) }
  }
}

proof fn leads_in_steps(slots: Slots, from: u32, to: u32, steps: Steps) {
  require slots.leads_within(from, to, steps.count)
  claim slots.leads(from, to)
}

pub proof fn leads_to_itself(slots: Slots, at: u32) {
  claim slots.leads(at, at)

  leads_in_steps(slots, at, at, Steps { count: 0 })
}

proof fn leads_back(slots: Slots, from: u32, to: u32) {
  require slots.is_filled(from), slots.leads(slots.next(from), to)
  claim slots.leads(from, to)

  prove every steps: Steps {
    if slots.leads_within(slots.next(from), to, steps.count) { slots.leads(from, to) }
  } by {
    leads_in_steps(slots, from, to, Steps { count: max(steps.count, 0) + 1 })
  }
}

proof fn leads_on_within(
  before: Slots,
  after: Slots,
  from: u32,
  by_way_of: u32,
  to: u32,
  steps: Int,
) {
  require after.covers(before),
    before.leads_within(from, by_way_of, steps),
    after.leads(by_way_of, to)
  decreases steps
  claim after.leads(from, to)

  if from != by_way_of {
    leads_on_within(before, after, before.next(from), by_way_of, to, steps - 1)
    leads_back(after, from, to)
  }
}

// Two searches can be joined end to end, even if more slots were filled in between.
proof fn leads_on(before: Slots, after: Slots, from: u32, by_way_of: u32, to: u32) {
  require after.covers(before), before.leads(from, by_way_of), after.leads(by_way_of, to)
  claim after.leads(from, to)

  prove every steps: Steps {
    if before.leads_within(from, by_way_of, steps.count) { after.leads(from, to) }
  } by {
    leads_on_within(before, after, from, by_way_of, to, steps.count)
  }
}

proof fn still_leads(before: Slots, after: Slots, from: u32, to: u32) {
  require after.covers(before), before.leads(from, to)
  claim after.leads(from, to)

  leads_to_itself(after, to)
  leads_on(before, after, from, to, to)
}

pub proof fn leads_further(slots: Slots, from: u32, at: u32) {
  require slots.leads(from, at), slots.is_filled(at)
  claim slots.leads(from, slots.next(at))

  leads_to_itself(slots, slots.next(at))
  leads_back(slots, at, slots.next(at))
  leads_on(slots, slots, from, at, slots.next(at))
}

proof fn leads_by_next(slots: Slots, from: u32, to: u32) {
  require slots.leads(from, to), from != to
  claim slots.is_filled(from) and slots.leads(slots.next(from), to)

  prove every steps: Steps {
    if slots.leads_within(from, to, steps.count) {
      slots.is_filled(from) and slots.leads(slots.next(from), to)
    }
  } by {
    leads_in_steps(slots, slots.next(from), to, Steps { count: steps.count - 1 })
  }
}

// An entry that can be found is in this slot, or else the search carries on and can still find it.
pub proof fn finds_here_or_later(slots: Slots, from: u32, entry: u32) {
  require slots.finds(from, entry)
  claim slots.is_filled(from)
  claim slots.entries[from] == entry or slots.finds(slots.next(from), entry)

  prove every at: u32 {
    if slots.is_filled(at) and slots.entries[at] == entry and slots.leads(from, at) {
      slots.is_filled(from) and (from == at or slots.finds(slots.next(from), entry))
    }
  } by {
    if from != at { leads_by_next(slots, from, at) }
  }
}

// Putting an entry in the empty slot where its search ended loses nothing, and the entry is found.
pub proof fn fill_keeps_entries(before: Slots, after: Slots, first: u32, vacant: u32, entry: u32) {
  require before.ends_at(first, vacant)
  require entry != 0,
    after == Slots { ..before, entries: before.entries.with_item_at(vacant, entry) }
  claim after.finds(first, entry)
  claim every from: u32 {
    every other: u32 {
      if before.finds(from, other) { after.finds(from, other) }
    }
  }

  still_leads(before, after, first, vacant)
  prove every from: u32 {
    every at: u32 {
      if before.leads(from, at) { after.leads(from, at) }
    }
  } by {
    still_leads(before, after, from, at)
  }
}

// The same, if the entry takes its first slot, and what was there moves to the empty one.
pub proof fn displacing_keeps_entries(
  before: Slots,
  after: Slots,
  first: u32,
  vacant: u32,
  entry: u32,
) {
  require before.ends_at(first, vacant)
  require entry != 0, first < before.entries.size
  require after == Slots {
    ..before,
    entries: before.entries.with_item_at(vacant, before.entries[first]).with_item_at(first, entry),
  }

  claim after.finds(first, entry)
  claim every from: u32 {
    every other: u32 {
      if before.finds(from, other) { after.finds(from, other) }
    }
  }

  if first != vacant { leads_by_next(before, first, vacant) }
  prove after.covers(before)
  leads_to_itself(after, first)
  still_leads(before, after, first, vacant)
  prove every from: u32 {
    every at: u32 {
      if before.leads(from, at) { after.leads(from, at) }
    }
  } by {
    still_leads(before, after, from, at)
  }

  prove every from: u32 {
    if before.leads(from, first) { after.leads(from, vacant) }
  } by {
    leads_on(before, after, from, first, vacant)
  }
}
