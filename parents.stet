// A list of the states' parents, which usually takes little more than a byte for each.
//
// States that arrive together were nearly always reached from states that arrived together. So the
// list is cut into blocks, and a block keeps how far each parent is above its lowest.

const block_size = 32

// A near block has its lowest parent. A block whose parents are too far apart says where they start
// in `far_parents`.
type Block = near(u32) | far(u32)

pub type Parents {
  blocks: List<Block> = [],
  offsets: List<u8> = [],  // One for each parent in `blocks`, though a far block's aren't used.
  far_parents: List<u32> = [],
  newest: List<u32> = [],  // The parents that aren't in a block yet.
}
  claim @offsets.size == block_size * @blocks.size and @newest.size <= block_size
  claim @far_parents.size <= @offsets.size
  claim every block in @blocks {
    if block is :far(start) { start + block_size <= @far_parents.size }
  }

pub fn Parents.new() -> Parents { Parents {} }

pub fn Parents.size(self) -> Int { block_size * @blocks.size + @newest.size }

pub fn Parents.at(self, index: Int) -> Size {
  require 0 <= index < @size()

  within = index % block_size
  block = @blocks.get(index / block_size) else return @newest[within]
  match block {
    :near(lowest) => Int(lowest) + @offsets[index]
    :far(start) => @far_parents[Int(start) + within]
  }
}

// Whether this starts with all of `earlier`.
pub spec fn Parents.extends(self, earlier: Parents) -> Bool {
  @size() >= earlier.size() and every index in 0..earlier.size() { @at(index) == earlier.at(index) }
}

internal inline fn Parents.push(edit self, parent: u32) {
  proved require @size() < 1 << 32
  claim never panics
  claim @size() == (old self).size() + 1 and @at(@size() - 1) == parent
  claim @extends(old self)

  if @newest.size == block_size { @close_block() }
  @newest.push(parent)
}

fn Parents.close_block(edit self) {
  require @newest.size == block_size
  proved require @size() < 1 << 32
  claim @size() == (old self).size() and @extends(old self) and @newest.is_empty()

  var lowest = u32.max_value(), highest: u32 = 0
  for parent in @newest {
    (lowest, highest) = (min(lowest, parent), max(highest, parent))
  }

  if highest - lowest <= u8.max_value() {
    @blocks.push(:near(lowest))
    for parent in @newest { @offsets.push(u8(parent - lowest)) }
  } else {
    @blocks.push(:far(u32(@far_parents.size)))
    @far_parents.extend(@newest)
    @offsets.grow_by(block_size, 0)
  }

  @newest.clear()
}

pub fn Parents.bytes_used(self) -> Int {
  5 * @blocks.size + @offsets.size + 4 * (@far_parents.size + @newest.size)
}
