// Why the open state's nodes make a tree, and hold the numbers of its parts.

part of open_state

// The shape of the tree.

spec fn span_of(width: Width, node: Int) -> Span {
  opaque

  decreases node
  claim result.start <= result.end <= width

  if node <= 1 { return Span { start: 0, end: u32(width) } }
  whole = span_of(width, node / 2)
  if node / 2 != 1 and whole.size() <= 1 { return Span {} }
  middle = u32(whole.end - whole.size() / 2)
  if node % 2 == 0 {
    Span { start: whole.start, end: middle }
  } else {
    Span { start: middle, end: whole.end }
  }
}

spec fn has_halves(width: Width, node: Int) -> Bool {
  node == 1 or (node > 1 and span_of(width, node).size() > 1)
}

// Whether this is the half of some node.
spec fn is_half(width: Width, node: Int) -> Bool { has_halves(width, node / 2) }

spec fn covers(width: Width, node: Int, position: Int) -> Bool {
  node >= 1 and span_of(width, node).start <= position < span_of(width, node).end
}

spec fn count_of_nodes(width: Width) -> Int { 4 << parts.level_count(width) }

proof fn halves_divide(width: Width, node: Int) {
  require has_halves(width, node)

  spec whole = span_of(width, node)
  spec middle = whole.end - whole.size() / 2
  claim span_of(width, 2 * node).start == whole.start and span_of(width, 2 * node).end == middle
  claim span_of(width, 2 * node + 1).start == middle
    and span_of(width, 2 * node + 1).end == whole.end
}

// Each level halves the size, so the tree fits in its nodes, and its parts in their levels.
proof fn tree_is_shallow(width: Width, node: Int) {
  require node == 1 or is_half(width, node)
  decreases node

  spec levels = parts.level_count(width)
  claim 1 <= node < count_of_nodes(width) <= 1 << 31 and -1 <= level_of(node) <= levels
  claim span_of(width, node).size() <= 1 << (levels - level_of(node))
  claim if has_halves(width, node) {
    2 * node + 1 < count_of_nodes(width) and level_of(node) < levels
  }

  if node > 1 { tree_is_shallow(width, node / 2) }
}

// All that a step from a node to its halves needs.
proof fn step_down(width: Width, node: Int) {
  require has_halves(width, node)

  spec whole = span_of(width, node)
  spec middle = whole.end - whole.size() / 2
  claim 2 * node + 1 < count_of_nodes(width) <= 1 << 31
  claim -1 <= level_of(node) < parts.level_count(width) and (level_of(node) == -1) == (node == 1)
  claim level_of(2 * node) == level_of(node) + 1 and level_of(2 * node + 1) == level_of(node) + 1
  claim span_of(width, 2 * node).start == whole.start and span_of(width, 2 * node).end == middle
  claim span_of(width, 2 * node + 1).start == middle
    and span_of(width, 2 * node + 1).end == whole.end
  claim if node == 1 { whole.start == 0 and whole.end == width } else { is_half(width, node) }

  tree_is_shallow(width, node)
}

spec fn leaf_under(width: Width, node: Int, position: Int) -> Int {
  opaque

  decreases span_of(width, node).size() + Int(node == 1)

  if not has_halves(width, node) { return node }
  proof halves_divide(width, node)
  leaf_under(
    width,
    if position < span_of(width, 2 * node).end { 2 * node } else { 2 * node + 1 },
    position,
  )
}

proof fn position_has_one_leaf(width: Width, node: Int, position: Int) {
  require covers(width, node, position)
  decreases node
  claim leaf_under(width, 1, position) == leaf_under(width, node, position)
  claim has_halves(width, node) or leaf_under(width, 1, position) == node

  if node > 1 { position_has_one_leaf(width, node / 2, position) }
}

// Whether these are the spans of a state's tree.
spec fn is_tree(width: Width, spans: [Span]) -> Bool {
  spans.size == count_of_nodes(width)
    and every node in 1..spans.size { spans[node] == span_of(width, node) }
}

// What the nodes hold.

spec fn values_at(state: [u32], node: Int) -> [u32] {
  require 1 <= state.size <= 1 << 30

  span = span_of(state.size, node)
  state[span.start..span.end]
}

// Whether `number` stands for this node's part of the state.
spec fn is_number(stored: Parts, number: u32, state: [u32], node: Int) -> Bool {
  require 1 <= state.size <= 1 << 30

  2 <= node < 1 << 31 and stored.is_part(number, values_at(state, node), level_of(node))
}

proof fn number_has_halves(stored: Parts, halves: Pair, state: [u32], node: Int) {
  require 1 <= state.size <= 1 << 30, has_halves(state.size, node)
  claim node < 1 << 30
  claim stored.are_halves(halves, values_at(state, node), level_of(node) + 1)
    == (is_number(stored, halves.left(), state, 2 * node)
      and is_number(stored, halves.right(), state, 2 * node + 1))

  step_down(state.size, node)
}

// Whether a node agrees with its value or its halves. One that has never been set has `no_id`.
spec fn OpenState.is_settled(self, stored: Parts, node: Int) -> Bool {
  require 2 <= node < @numbers.size, 1 <= @values.size <= 1 << 30

  span = span_of(@values.size, node)
  number = @numbers[node]
  if span.size() <= 1 {
    return number == (if span.size() == 1 { @values[span.start] } else { 0 })
  }

  number == no_id
    or (2 * node + 1 < @numbers.size
      and stored.stored_halves(number, level_of(node)) is some(halves)
      and halves.left() == @numbers[2 * node]
      and halves.right() == @numbers[2 * node + 1])
}

// Whether a node has the number that it has in `state`, and values to pass that on to.
spec fn OpenState.is_pending(self, stored: Parts, state: [u32], node: Int) -> Bool {
  require 1 <= state.size <= 1 << 30

  2 <= node < @numbers.size
    and span_of(state.size, node).size() > 0
    and is_number(stored, @numbers[node], state, node)
}

// If all the nodes are settled, the number at the top decides what's below it.
proof fn number_decides_values(open: OpenState, stored: Parts, state: [u32], node: Int) {
  require open.agrees_with(stored), state.size == open.values.size, node < open.numbers.size
  require is_number(stored, open.numbers[max(node, 0)], state, node)
  decreases open.numbers.size - node
  claim values_at(open.values, node) == values_at(state, node)

  prove open.is_settled(stored, node)

  if has_halves(state.size, node) {
    step_down(state.size, node)
    halves = stored.stored_halves(open.numbers[node], level_of(node)) else never
    number_has_halves(stored, halves, state, node)
    number_decides_values(open, stored, state, 2 * node)
    number_decides_values(open, stored, state, 2 * node + 1)
  }
}

pub proof fn agreement_is_kept(open: OpenState, before: Parts, after: Parts) {
  require after.extends(before), open.agrees_with(before)

  about after.extends(before), open.agrees_with(before)
  claim open.agrees_with(after)
}
