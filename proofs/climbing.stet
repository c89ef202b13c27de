// Why a climb from each changed leaf ends at the root of the changed state.

part of open_state

// What a climb knows. `state` is the open one, and `target` is that with all the changes made.
spec data Climb { state: List<u32>, target: List<u32> }
  where 1 <= state.size <= 1 << 30 and target.size == state.size

// The left halves that have been changed, and are waiting for a change in the right half.
spec data Waiting { numbers: [u32; 32], levels: Levels }

type Levels = Int where 0 <= it < 1 << 32

spec fn has_level(levels: Levels, level: Int) -> Bool {
  0 <= level < 32 and (levels >> level) & 1 == 1
}

proof fn one_level_changes(levels: Levels, level: Int) {
  require 0 <= level < 32
  claim 0 <= levels & ~(1 << level) < 1 << 32 and 0 <= levels | (1 << level) < 1 << 32
  claim every other in 0..32 {
    has_level(levels & ~(1 << level), other) == (has_level(levels, other) and other != level)
  }

  claim every other in 0..32 {
    has_level(levels | (1 << level), other) == (has_level(levels, other) or other == level)
  }
}

spec fn Climb.is_unchanged(self, from: Int, to: Int) -> Bool {
  every position in max(from, 0)..min(to, @state.size) { @target[position] == @state[position] }
}

// Whether all that's to the left of this node, on the way up to the root, is waiting or unchanged.
spec fn Climb.is_ready_above(self, stored: Parts, waiting: Waiting, node: Int) -> Bool {
  opaque

  decreases node

  if node <= 1 { return true }
  if node >= 1 << 31 { return false }
  left = span_of(@state.size, node - 1)
  is_left_ready = if has_level(waiting.levels, level_of(node)) {
    node % 2 == 1 and is_number(stored, waiting.numbers[level_of(node)], @target, node - 1)
  } else {
    node % 2 == 0 or @is_unchanged(left.start, left.end)
  }

  is_left_ready and @is_ready_above(stored, waiting, node / 2)
}

// Whether a climb can start from this node.
spec fn Climb.is_ready(self, stored: Parts, waiting: Waiting, node: Int) -> Bool {
  1 <= node < 1 << 31
    and @is_ready_above(stored, waiting, node)
    and every level in level_of(node) + 1..32 { not has_level(waiting.levels, level) }
}

// Storing more parts, or changing what waits at lower levels, doesn't matter to the way up.
proof fn stays_ready(
  climb: Climb,
  before: Parts,
  after: Parts,
  was: Waiting,
  now: Waiting,
  node: Int,
) {
  require 1 <= node < 1 << 31, climb.is_ready_above(before, was, node), after.extends(before)
  require every level in 0..min(level_of(node) + 1, 32) {
    has_level(now.levels, level) == has_level(was.levels, level)
      and now.numbers[level] == was.numbers[level]
  }

  decreases node
  claim climb.is_ready_above(after, now, node)

  if node > 1 { stays_ready(climb, before, after, was, now, node / 2) }
}

// The next change can start from its leaf, since it's the first one under this node.
proof fn ready_down_to_leaf(
  climb: Climb,
  stored: Parts,
  waiting: Waiting,
  node: Int,
  position: Int,
) {
  spec width = climb.state.size

  require climb.is_ready(stored, waiting, node), covers(width, node, position)
  require climb.is_unchanged(span_of(width, node).start, position)
  decreases span_of(width, node).size() + Int(node == 1)

  claim climb.is_ready(stored, waiting, leaf_under(width, 1, position))

  position_has_one_leaf(width, node, position)
  if has_halves(width, node) {
    step_down(width, node)
    half = if position < span_of(width, 2 * node).end { 2 * node } else { 2 * node + 1 }
    ready_down_to_leaf(climb, stored, waiting, half, position)
  }
}

// Whether a change at `position` has climbed to this node, and `number` is the node's new number.
spec fn Climb.has_reached(
  self,
  stored: Parts,
  waiting: Waiting,
  node: Int,
  number: u32,
  position: Int,
  next_position: Int,
) -> Bool {
  @is_ready(stored, waiting, node)
    and is_half(@state.size, node)
    and is_number(stored, number, @target, node)
    and covers(@state.size, node, position)
    and span_of(@state.size, node).end <= next_position <= @state.size
    and @is_unchanged(position + 1, next_position)
}

// The halves of the node above are this node's new number, and its sibling's.
proof fn sibling_is_right(
  open: OpenState,
  climb: Climb,
  stored: Parts,
  waiting: Waiting,
  node: Int,
  number: u32,
  position: Int,
  next_position: Int,
) {
  spec width = climb.state.size
  spec other = if node % 2 == 0 { node + 1 } else { node - 1 }

  require open.is_open(stored), open.values == climb.state
  require climb.has_reached(stored, waiting, node, number, position, next_position)
  require next_position >= span_of(width, node / 2).end

  claim other < open.numbers.size and 0 <= level_of(node) < 32
  claim is_number(
    stored,
    if has_level(waiting.levels, level_of(node)) {
      waiting.numbers[level_of(node)]
    } else {
      open.numbers[other]
    },
    climb.target,
    other,
  )
  claim climb.is_ready_above(stored, waiting, node / 2)

  open_node_has_its_number(open, stored, other)
  if not has_level(waiting.levels, level_of(node)) {
    prove climb.is_unchanged(span_of(width, other).start, span_of(width, other).end)
    prove values_at(climb.target, other) == values_at(climb.state, other)
  }
}

// A climb only stops at a left half, and the next change is in the right one.
proof fn next_change_is_ready(
  climb: Climb,
  stored: Parts,
  was: Waiting,
  now: Waiting,
  node: Int,
  number: u32,
  position: Int,
  next_position: Int,
) {
  spec width = climb.state.size

  require climb.has_reached(stored, was, node, number, position, next_position)
  require next_position < span_of(width, node / 2).end
  require 0 <= level_of(node) < 32, now.numbers[level_of(node)] == number
  require every level in 0..32 {
    has_level(now.levels, level) == (has_level(was.levels, level) or level == level_of(node))
      and (level == level_of(node) or now.numbers[level] == was.numbers[level])
  }

  claim climb.is_ready(stored, now, leaf_under(width, 1, next_position))

  stays_ready(climb, stored, stored, was, now, node / 2)
  ready_down_to_leaf(climb, stored, now, node + 1, next_position)
}

proof fn neighbors_by_bits(node: Int) {
  require 0 <= node < 1 << 31
  claim node >> 1 == node / 2 and (node & 1 == 1) == (node % 2 == 1)
  claim node ^ 1 == if node % 2 == 0 { node + 1 } else { node - 1 }
}
