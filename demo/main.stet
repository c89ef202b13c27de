// Searches every state of two elevator controllers for a car that moves with its door open. The
// first has a bug, and the demo prints the shortest way to reach it.
//
// Its one argument is the number of floors, which is 3 if it's left out.

import treestore { Batch, Handle, Store }
import ./elevator { Controller, Floors, Interlock }

// Searches breadth first, and returns the first unsafe state if there is one.
fn search(controller: Controller, edit store: Store) -> Handle? {
  var state = controller.initial_state(), batch = Batch.new(), next = 0
  _ = store.add(state)
  while next < store.size() {
    handle = store.handle_at(next)
    store.expand_into(handle, edit state)
    if not controller.is_safe(state) { return handle }

    batch.clear()
    controller.each_move(state, changes => batch.push(changes))
    _ = store.add_batch(handle, batch)
    next += 1
  }

  none
}

// Prints the values that each step of a path changes.
fn print_path(store: Store, end: Handle, names: [Text]) {
  states = store.path(end).map(handle => store.expand(handle))
  for step in 1..states.size {
    var changes = List<Text>()
    for position, value in states[step] {
      if value != states[step - 1][position] { changes.push("{names[position]} = {value}") }
    }

    Console.print("  {step}. {changes.join(", ")}")
  }
}

fn report(controller: Controller) {
  var store = Store.new(controller.width())
  if search(controller, edit store) is some(unsafe) {
    Console.print("{controller.interlock.name}: a car can move with its door open")
    print_path(store, unsafe, controller.value_names())
  } else {
    bytes_each = F64(store.bytes_used()) / F64(store.size())
    Console.print("{controller.interlock.name}: all {store.size().with_commas()} states are safe")
    Console.print(
      "  Each takes {bytes_each.to_fixed(1)} bytes, where a plain copy takes {4 * store.width}."
    )
  }
}

fn floors_argument() -> Floors? {
  match Env.args() {
    [] => 3
    [floors] => Floors.of(try floors.to_int())
    else => none
  }
}

fn main() -> u8 {
  floors = floors_argument() else {
    Log.line("usage: demo [FLOORS], with 2 to 100 floors")
    return 2
  }

  for interlock in Interlock.all { report(Controller { floors, interlock }) }
  0
}
