# treestore

A visited-state set for searching a controller's states. It splits each state into halves, then
quarters, and stores each distinct pair of parts once, so millions of nearly identical states cost
as little as 20 bytes each. It tells you whether a state is new, gives you a four-byte handle for
it, and can rebuild the path that first reached it.

## Using it
Add the package to your program with `stet add DIR local/treestore`, where DIR is this folder. A
state is a row of `u32` values, and all of a store's states have the same width.

```stet
import local/treestore { Change, Store }

// Three counters each count from 0 to 9. This finds the shortest way to [1, 0, 2].
fn main() {
  var store = Store.new(3), state: List<u32> = [0, 0, 0], next = 0
  _ = store.add(state)

  // Handles are numbered in the order that states arrive, so the store is also the queue.
  while next < store.size() {
    parent = store.handle_at(next)
    store.expand_into(parent, edit state)
    for position, value in state {
      if value < 9 { _ = store.add_changes(parent, [Change { position, value: value + 1 }]) }
    }

    next += 1
  }

  Console.print("{store.size()} states")
  goal = store.find([1, 0, 2]) else return
  for handle in store.path(goal) { Console.print("{store.expand(handle)}") }
}
```

| Call | What it does |
|-|-|
| `add(state)` | Adds an initial state, and returns `Added { handle, is_new }`. |
| `add_successor(parent, state)` | Adds a state that was reached from `parent`. It compares the two, and only revisits the branches that changed. |
| `add_changes(parent, changes)` | The same, given just the values to set. |
| `add_batch(parent, batch)` | Adds several successors at once, which is the fastest way. Fill a `Batch` with `push(changes)`, and `clear()` it for the next parent. |
| `add_successors(parent, states)` | The same, for successors that are given in full. |
| `find(state)` | Returns a state's handle, or none if it hasn't been added. |
| `expand(handle)` | Returns a handle's state. In a loop, `expand_into(handle, edit state)` is faster. |
| `parent(handle)`, `path(handle)` | Return the state that first reached this one, or the whole path. |
| `size()`, `handle_at(index)` | Count the states, and number them from 0. `handle.index` goes the other way. |
| `pair_count()`, `bytes_used()` | Say how well the states compress. |

States compress best when values that change together sit together, and the two halves vary
independently. At worst, a successor with one change stores a new pair for each level of its tree.
States with nothing in common take more room than plain copies would.

A store has room for about 3.2 billion states, and as many distinct parts at each level. Past that,
adding a new state fails with `Full`. Use a handle only with the store that it came from.

## The demo
demo/ searches two elevator controllers for a car that moves with its door open. Its argument is
the number of floors.

    $ stet build demo/main.stet -o tmp/demo
    $ tmp/demo 4
    trusts_timer: a car can move with its door open
      1. car0.button[1] = 1
      2. car0.going_up = 1
      3. car0.motor_on = 1, car0.timer = 1
      4. car0.timer = 0
      5. car0.door_open = 1, car0.timer = 2
    checks_motor: all 7,916,704 states are safe
      Each takes 20.5 bytes, where a plain copy takes 88.

With 5 floors it visits 103 million states, in 100 seconds and 2.3 GB.

## Speed
bench/main.stet searches a space in which each move changes two values. These are its times for each
successor, including the search's own work, on one core of a virtual AMD EPYC. When that machine
was busy, all four took up to 60% longer.

| States | `add_batch` | `add_changes` | `add_successor` | A `Set` of whole states | Bytes a state |
|-|-|-|-|-|-|
| 4 million of 256 bytes (arguments `11 64`) | 66 ns | 110 ns | 121 ns | 211 ns | 20 |
| 1 million of 4 KB (arguments `10 1024`) | 90 ns | 121 ns | 174 ns | 1,327 ns | 20 |

## What's proved, and what's only tested
Proved:
- A table only ever answers with the id of the very pair that it was asked about, whatever the hash
  does, and interning never changes an earlier id's pair. That it finds every pair that it holds is
  only tested.
- Once a state has a handle, no call changes its top pair or its parent.
- When `add`, `add_successor` or `add_changes` says that a state is new, it has a handle that wasn't
  in use, and the parent that was given (none for `add`). Otherwise the call adds no state. Each
  state that a batch adds has the batch's parent.
- `path` always finishes. It starts at a state with no parent, ends at the handle, and each step is
  the parent of the next.

Only tested, against a plain list of whole states, on small worlds in full, and on 4 million states:
- Two states get the same handle exactly when all their values agree.
- Every handle expands to its original state.
- A state is new exactly once, even if all of its parts have been seen before.
- Parts are shared, and a successor only revisits the branches that changed.
- A batch that fails with `Full` adds no state. `Full` is tested on tiny tables, not at its real limit.

Checked at run time: a state of the wrong width, a position outside the state, or a handle that's
beyond the store's size is a panic. Another store's handle that's within that size isn't noticed.
