// A list of the states' parents, which usually takes little more than a byte for each.
//
// States that arrive together were nearly always reached from states that arrived together. So the
// list is cut into blocks, and a block keeps how far each parent is above its lowest.

const block_size = 32

// A block whose parents are too far apart for that says where they start in `far_parents`.
type Block = near(u32, [u8; block_size]) | far(u32)

// `newest` has the parents that don't fill a block yet.
pub type Parents { blocks: List<Block> = [], far_parents: List<u32> = [], newest: List<u32> = [] }

pub fn Parents.new() -> Parents { Parents {} }

pub fn Parents.size(self) -> Int { block_size * @blocks.size + @newest.size }

pub fn Parents.at(self, index: Int) -> u32 {
  require 0 <= index < @size()

  within = index % block_size
  block = @blocks.get(index / block_size) else return @newest[within]
  match block {
    :near(lowest, offsets) => lowest + offsets[within]
    :far(start) => @far_parents[Int(start) + within]
  }
}

// Whether this starts with all of `earlier`.
pub spec fn Parents.extends(self, earlier: Parents) -> Bool {
  @size() >= earlier.size() and every index in 0..earlier.size() { @at(index) == earlier.at(index) }
}

pub inline fn Parents.push(edit self, parent: u32) {
  @newest.push(parent)
  if @newest.size == block_size { @close_block() }
}

fn Parents.close_block(edit self) {
  require @newest.size == block_size

  var lowest = u32.max_value(), highest: u32 = 0
  for parent in @newest {
    (lowest, highest) = (min(lowest, parent), max(highest, parent))
  }

  if highest - lowest <= u8.max_value() {
    var offsets = [u8(0); block_size]
    for within in 0..block_size { offsets[within] = u8(@newest[within] - lowest) }
    @blocks.push(:near(lowest, offsets))
  } else {
    @blocks.push(:far(u32(@far_parents.size)))
    @far_parents.extend(@newest)
  }

  @newest.clear()
}

// A block has a byte for its case, four for its number, and one for each offset.
pub fn Parents.bytes_used(self) -> Int {
  (5 + block_size) * @blocks.size + 4 * (@far_parents.size + @newest.size)
}
