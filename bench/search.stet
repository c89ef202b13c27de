// A breadth-first search of a controller, as a caller of the package would write it.

import treestore { Batch, Change, Store }
import ../demo/elevator { Controller }
import ../support/ways { Way }
import ./units { Units }

pub type World = elevator(Controller) | units(Units)

// `checksum` covers every handle that the store returned, and every value on the paths.
pub data Totals { states: Int = 0, successors: Int = 0, bytes: Int = 0, checksum: u64 = 0 }

const path_count = 1000

fn Totals.mix(edit self, number: u32) { @checksum = @checksum.rotate_left(1) +% u64(number) }

fn Totals.count(edit self, added: treestore.Added) {
  @successors += 1
  @states += Int(added.is_new)
  @mix(added.handle.index)
}

fn World.initial_state(self) -> List<u32> {
  match self {
    :elevator(controller) => controller.initial_state()
    :units(units) => units.initial_state()
  }
}

fn World.each_move<E>(self, state: [u32], visit: fn([Change]) fails E) fails E {
  match self {
    :elevator(controller) => controller.each_move(state, visit)
    :units(units) => units.each_move(state, visit)
  }
}

// Visits every state, and then expands the paths to a thousand of them.
pub fn World.search(self, way: Way) -> Totals {
  var state = @initial_state(), successor = @initial_state(), totals = Totals { states: 1 }
  var store = Store.new(state.size), batch = Batch.new(), next = 0
  _ = store.add(state)
  while next < store.size() {
    parent = store.handle_at(next)
    store.expand_into(parent, edit state)
    match way {
      :add_batch => {
        batch.clear()
        @each_move(state, changes => batch.push(changes))
        for added in store.add_batch(parent, batch) { totals.count(added) }
      }
      :add_changes => @each_move(state, changes => totals.count(store.add_changes(parent, changes)))
      :add_successor => @each_move(state, changes => {
        successor.copy_from(state)
        for change in changes { successor[change.position] = change.value }
        totals.count(store.add_successor(parent, successor))
      })
      :add_successors => panic("that isn't one of the timed ways")
    }

    next += 1
  }

  for number in 0..path_count {
    for step in store.path(store.handle_at(number * store.size() / path_count)) {
      for value in store.expand(step) { totals.mix(value) }
    }
  }

  Totals { ..totals, bytes: store.bytes_used() }
}
