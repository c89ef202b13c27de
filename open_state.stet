// Keeps one state expanded, with the number of each of its parts, so that expanding a nearby
// state only has to revisit the branches that differ.
//
// Each place in a state's tree is a node. Node 1 is the whole state, and the halves of node n are
// nodes 2n and 2n + 1. A leaf is a node with a single value.

part proofs/open_state

import ./pairs { Pair, no_id }
import ./parts { Parts, Width, left_size }

// The positions that a node covers.
data Span { start: u32 = 0, end: u32 = 0 }

fn Span.size(self) -> Int { Int(@end) - @start }

// A stored pair never changes, so nothing here can go stale.
pub type OpenState {
  pub readonly values: List<u32>,
  numbers: List<u32>,  // The number of the part at each node.
  spans: List<Span>,   // The span of each node.
  queue: List<u32>,    // Scratch space for `move_to`, with room for every node.
}
  claim 1 <= @values.size <= 1 << 30 and is_tree(@values.size, @spans)
  claim @numbers.size == @spans.size and @queue.size == @spans.size

// Whether every node that has been set has the halves that are stored for its number.
pub spec fn OpenState.agrees_with(self, stored: Parts) -> Bool {
  opaque
  stored.levels.size == parts.level_count(@values.size)
    and every node in 2..@numbers.size { @is_settled(stored, node) }
}

// Whether this holds a stored state.
pub spec fn OpenState.is_open(self, stored: Parts) -> Bool {
  @agrees_with(stored) and stored.is_root(Pair(@numbers[2], @numbers[3]), @values)
}

// The result isn't a state yet, so call `move_to` first.
pub fn OpenState.new(width: Width) -> OpenState {
  claim result.values.size == width
  claim every stored: Parts {
    if stored.levels.size == parts.level_count(width) { result.agrees_with(stored) }
  }

  node_count = 4 << parts.level_count(width)
  var spans = List.filled(node_count, Span {})
  spans[1] = Span { start: 0, end: u32(width) }
  for node in 1..node_count {
    invariant every other in 1..node_count {
      spans[other] == if other < 2 * node { span_of(width, other) } else { Span {} }
    }

    proof if has_halves(width, node) { step_down(width, node) }
    span = spans[node]
    if node == 1 or span.size() > 1 {
      middle = span.start + u32(left_size(span.size()))
      spans[2 * node] = Span { start: span.start, end: middle }
      spans[2 * node + 1] = Span { start: middle, end: span.end }
    }
  }

  OpenState {
    values: List.filled(width, u32(0)),
    numbers: spans.map(span => if span.size() > 1 { no_id } else { 0 }),
    spans,
    queue: List.filled(node_count, u32(0)),
  }
}

// The level of `Parts` that a node's part is in.
inline fn level_of(node: Int) -> Int {
  require node >= 0
  claim never panics

  node.bit_width() - 2
}

// Opens the state that has this root. It only descends into parts that differ from those held now.
internal inline fn OpenState.move_to(edit self, stored: Parts, root: Pair) {
  spec state = stored.joined_values(root, old @values.size, 0)
  proved require @agrees_with(stored) and stored.is_root(root, state)
  claim never panics
  claim terminates
  claim @is_open(stored) and @values == state

  spec width = state.size
  spec var last = 1
  proof step_down(width, 1)
  var head = 0, tail = @set_halves(1, root, 0)
  while head < tail {
    decreases @numbers.size - last
    invariant @values.size == width
      and 0 <= head <= tail <= 2 * last
      and tail <= @queue.size
      and 1 <= last < @numbers.size

    // Nodes are queued in order, so the queue has room for them.
    invariant every at in head..tail { last < @queue[at] <= 2 * last + 1 }
    invariant every later in head..tail {
      every at in head..later { @queue[at] < @queue[later] }
    }

    // A queued node has its new number, and any other is settled.
    invariant every at in head..tail { @is_pending(stored, state, @queue[at]) }
    invariant every node in 2..@numbers.size {
      @is_settled(stored, node) or any at in head..tail { @queue[at] == node }
    }

    node = Int(@queue[head])
    prove @is_pending(stored, state, node)
    spec before = self
    spec last = node
    head += 1
    span = @spans[node]
    if span.size() == 1 {
      @values[span.start] = @numbers[node]
      prove every other in 2..@numbers.size {
        if other == node or before.is_settled(stored, other) { @is_settled(stored, other) }
      } by {
        position_has_one_leaf(width, node, span.start)
        if covers(width, other, span.start) { position_has_one_leaf(width, other, span.start) }
      }
    } else {
      proof step_down(width, node)
      proof number_has_halves(
        stored,
        stored.stored_halves(@numbers[node], level_of(node)) else never,
        state,
        node,
      )
      tail = @set_halves(node, stored.halves(level_of(node), @numbers[node]), tail)
    }
  }

  proof number_decides_values(self, stored, state, 2)
  proof number_decides_values(self, stored, state, 3)
}

// Sets a node's halves, queues those that changed, and returns the queue's new tail. Which of them
// changed is hard to predict, so each is written to the queue and then counted or not.
inline fn OpenState.set_halves(edit self, node: Int, halves: Pair, tail: Int) -> Int {
  var new_tail = tail
  for side, number in [halves.left(), halves.right()] {
    half = 2 * node + side
    @queue[new_tail] = u32(half)
    new_tail += Int(@numbers[half] != number)
    @numbers[half] = number
  }

  new_tail
}
