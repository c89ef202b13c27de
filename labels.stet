// The states' labels, by their handles' numbers.
//
// Some callers label every state, and others only a few of millions. So labels are kept in pages of
// neighboring states, and a page is only made once one of its states has a label.

const page_size = 64

// `filled` has a bit for each place, which is set if the value there is a label.
type Page { filled: u64 = 0, values: [u32; page_size] = [0; page_size] }

// A page, and about what its entry takes in the map.
const page_bytes = 8 + 4 * page_size + 32

pub type Labels {
  // Without the boxes, the map would copy the pages as it grew, and raise the peak memory.
  pages: Map<u32, Box<Page>> = Map(),

  // The labelled states, in the order that they got their labels. Any state can get one at any
  // time, so this is how a checkpoint finds those that are new.
  pub readonly order: List<u32> = [],
}
  claim every index: u32 { @order.has(index) == (@get(index) is not none) }

pub fn Labels.new() -> Labels {
  claim result.order.is_empty()

  Labels {}
}

pub fn Labels.get(self, index: u32) -> u32? {
  (try @pages.get(index / page_size)).get(index % page_size)
}

// Returns false, and changes nothing, if the state already has a label.
pub fn Labels.add(edit self, index: u32, label: u32) -> Bool {
  claim never panics
  claim result == ((old self).get(index) is none)
  claim @get(index) == ((old self).get(index) else label)
  claim every other: u32 { other == index or @get(other) == (old self).get(other) }
  claim @order == if result { old @order + [index] } else { old @order }

  edit page = @pages.get_or_insert_by(index / page_size, () => Box.of(Page {}))
  if page.get(index % page_size) is not none { return false }
  page.set(index % page_size, label)
  @order.push(index)
  true
}

pub fn Labels.bytes_used(self) -> Int { page_bytes * @pages.size + 4 * @order.size }

type Place = u32 where it < page_size

fn Page.get(self, place: Place) -> u32? {
  if (@filled >> place) & 1 == 1 { @values[place] } else { none }
}

fn Page.set(edit self, place: Place, label: u32) {
  claim every other: Place {
    @get(other) == if other == place { label } else { (old self).get(other) }
  }

  @filled |= u64(1) << place
  @values[place] = label
}
