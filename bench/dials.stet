// A state space whose size is known in advance. Some dials, of four settings each, are spread over
// a wide state. A move turns one dial a step, and sets a lamp beside it.

import treestore { Batch, Change, Store }
import ../support/ways { Way }

pub data Dials { count: Int, width: Int } where 1 <= count <= 15 and 2 * count <= width <= 1 << 30

const settings: u32 = 4

pub fn Dials.state_count(self) -> Int { Int(settings).pow(@count) }

// Every state has a move for each dial.
pub fn Dials.move_count(self) -> Int { @count * @state_count() }

pub fn Dials.position(self, dial: Int) -> Int { dial * (@width / @count) }

// The values that never change are all different, so that no parts are shared by luck.
pub fn Dials.initial_state(self) -> List<u32> {
  var state = List.filled_by(@width, position => u32(1000 + position))
  for dial in 0..@count { state[@position(dial)..][..2].fill(0) }
  state
}

fn Dials.turn(self, state: [u32], dial: Int) -> [Change; 2] {
  position = @position(dial)
  setting = (state[position] + 1) % settings
  [Change { position, value: setting }, Change { position: position + 1, value: setting / 2 }]
}

fn Dials.write_successor(self, state: [u32], dial: Int, edit successor: [u32]) {
  successor.copy_from(state)
  for change in @turn(state, dial) { successor[change.position] = change.value }
}

// Visits every state, breadth first.
pub fn Dials.search(self, way: Way) -> Store {
  var store = Store.new(@width), batch = Batch.new(), next = 0
  var state = @initial_state(), successor = @initial_state()
  _ = store.add(state)
  while next < store.size() {
    parent = store.handle_at(next)
    store.expand_into(parent, edit state)
    match way {
      :add_batch => {
        batch.clear()
        for dial in 0..@count { batch.push(@turn(state, dial)) }
        _ = store.add_batch(parent, batch)
      }
      :add_changes => for dial in 0..@count { _ = store.add_changes(parent, @turn(state, dial)) }
      :add_successor => for dial in 0..@count {
        @write_successor(state, dial, edit successor)
        _ = store.add_successor(parent, successor)
      }
      :add_successors => panic("that isn't one of the timed ways")
    }

    next += 1
  }

  store
}

// The same search, with whole states in a Set. It returns the number of states.
pub fn Dials.plain_search(self) -> Int {
  var seen = Set<List<u32>>(), queue = Deque<List<u32>>(), successor = @initial_state()
  seen.add(successor)
  queue.push_back(successor)
  while queue.pop_front() is some(state) {
    for dial in 0..@count {
      @write_successor(state, dial, edit successor)
      if seen.has(successor) { continue }
      seen.add(successor)
      queue.push_back(successor)
    }
  }

  seen.size
}
