# treestore

A visited-state set for searching a controller's states. It splits each state into halves, then
quarters, and stores each distinct pair of parts once, so millions of nearly identical states cost
as little as 13 bytes each. It tells you whether a state is new, gives you a four-byte handle for
it, and can rebuild the path that first reached it.

## Using it
Add the package to your program with `stet add DIR local/treestore`, where DIR is this folder. A
state is a row of `u32` values, and all of a store's states have the same width.

```stet
import local/treestore { Change, Store }

// Three counters each count from 0 to 9. This finds the shortest way to [1, 0, 2].
fn main() {
  var store = Store.new(3), state: List<u32> = [0, 0, 0], next = 0
  _ = store.add(state)

  // Handles are numbered in the order that states arrive, so the store is also the queue.
  while next < store.size() {
    parent = store.handle_at(next)
    store.expand_into(parent, edit state)
    for position, value in state {
      if value < 9 { _ = store.add_changes(parent, [Change { position, value: value + 1 }]) }
    }

    next += 1
  }

  Console.print("{store.size()} states")
  goal = store.find([1, 0, 2]) else return
  for handle in store.path(goal) { Console.print("{store.expand(handle)}") }
}
```

| Call | What it does |
|-|-|
| `add(state)` | Adds an initial state, and returns `Added { handle, is_new }`. |
| `add_successor(parent, state)` | Adds a state that was reached from `parent`. It compares the two, and only revisits the branches that changed. |
| `add_changes(parent, changes)` | The same, given just the values to set, which is faster. |
| `add_batch(parent, batch)` | Adds several successors at once, and lets their lookups wait for memory together. Fill a `Batch` with `push(changes)`, and `clear()` it for the next parent. |
| `add_successors(parent, states)` | The same, for successors that are given in full. |
| `find(state)` | Returns a state's handle, or none if it hasn't been added. |
| `expand(handle)` | Returns a handle's state. In a loop, `expand_into(handle, edit state)` is faster. |
| `parent(handle)`, `path(handle)` | Return the state that first reached this one, or the whole path. |
| `add_label(handle, label)`, `label(handle)` | Give a state a number of yours, and read it back. See Labels, below. |
| `size()`, `handle_at(index)` | Count the states, and number them from 0. `handle.index` goes the other way. |
| `pair_count()`, `bytes_used()` | Say how well the states compress. |
| `checkpoint(note)`, `follow_on(note)` | Save the whole store, or what's new in it. See Checkpoints, below. |

States compress best when values that change together sit together, and the two halves vary
independently. At worst, a successor with one change stores a new pair for each level of its tree,
so if one value is a counter that never repeats, a state of 100 values takes about 115 bytes. States
with nothing in common take more room than plain copies would.

A store also reserves working space, which `bytes_used` leaves out. For wide states that's 36 to 68
bytes for each value of one state, however many states there are.

A store has room for about 3.2 billion states, and as many distinct parts at each level. Past that,
adding a new state fails with `Full`. Use a handle only with the store that it came from, or one
that's restored from that.

## Labels
A label is a `u32` of yours that's kept with a state, such as the number of the move that reached
it. This search labels each new state, and then prints a path with its moves.

```stet
import local/treestore { Change, Store }

const move_names: List<Text> = ["raise a", "raise b", "raise c"]

fn main() {
  var store = Store.new(3), state: List<u32> = [0, 0, 0], next = 0
  _ = store.add(state)
  while next < store.size() {
    parent = store.handle_at(next)
    store.expand_into(parent, edit state)
    for position, value in state {
      if value == 9 { continue }
      added = store.add_changes(parent, [Change { position, value: value + 1 }])
      if added.is_new { _ = store.add_label(added.handle, u32(position)) }
    }

    next += 1
  }

  goal = store.find([1, 0, 2]) else return
  for handle in store.path(goal) {
    name = if store.label(handle) is some(move) { move_names[move] } else { "start" }
    Console.print("{name}: {store.expand(handle)}")
  }
}
```

    start: [0, 0, 0]
    raise a: [1, 0, 0]
    raise c: [1, 0, 1]
    raise c: [1, 0, 2]

You can label any state at any time, and 0 is a label like any other. A state keeps its first label,
and `add_label` returns whether this one was taken. `label` returns none for a state that has none.
A label is no part of a state's values, and checkpoints save it.

Both calls take constant time on average. With every state labelled, `bytes_used` counts under 9
bytes for each label. One that's far from any other takes 300, since room is made for 64 states at
a time. A search that uses no labels pays nothing for them.

## Checkpoints
This search saves itself to a file as it goes. If it's stopped, or part of the file is spoiled, the
next run goes on from the last good checkpoint. It locks the file, since two runs that both appended
would mix their checkpoints. `stet needs src/main.stet --fix` lets the program edit that file. The
package itself opens none.

```stet
import io
import local/treestore { Change, RestoreError, Restored, Restorer, Store }

// Restores the checkpoints in the file's first `size` bytes.
fn restore(file: io.File, size: Int) -> Restored {
  var restorer = Restorer.new(3)
  file.read_with(max_bytes: size, piece => restorer.push(piece))
  restorer.finish()
}

// Returns the store, and the index of the next state to expand.
fn resume(file: io.File) -> (Store, Int) {
  restored = restore(file, file.size()) catch RestoreError(error) {
    if error.problem == :cut_short {
      file.resize(0)  // No checkpoint has been finished yet.
      return (Store.new(3), 0)
    }

    if error.good_bytes == 0 { fail error }  // This may not be our file, so it's left as it is.
    Log.line("{error}, so the search goes on from those before it")
    restore(file, error.good_bytes)
  }

  next = restored.note.to_int() else panic("the note is a count")
  file.resize(restored.good_bytes)  // This drops whatever is cut short or comes after a problem.
  (restored.store, next)
}

// A new store has nothing to follow, so its first checkpoint is a full one.
fn save(edit store: Store, next: Int, file: io.File) {
  note = "{next}"
  var checkpoint = store.follow_on(note)
  while checkpoint.next_piece(store) is some(piece) { file.add(piece) }
  file.sync()
}

// Three counters each count from 0 to 199.
fn main() {
  file = io.open_to_write("search.checkpoints")
  file.lock()  // A second run waits here until this one ends.
  var (store, next) = resume(file)
  var state: List<u32> = [0, 0, 0]
  _ = store.add(state)
  while next < store.size() {
    parent = store.handle_at(next)
    store.expand_into(parent, edit state)
    for position, value in state {
      if value < 199 {
        _ = store.add_changes(parent, [Change { position, value: value + 1 }])
      }
    }

    next += 1
    if next % 1_000_000 == 0 { save(edit store, next, file) }
  }

  Console.print("{store.size()} states")
}
```

| Call | What it does |
|-|-|
| `store.checkpoint(note)` | Starts a full checkpoint. It's no larger than `bytes_used()`, plus the note and 1 KiB. The note is any bytes of yours. |
| `store.follow_on(note)` | Starts one of just the states and labels that were added since the last checkpoint, or since the store was restored. Append it to the earlier good bytes. If there's nothing to follow, it's a full one. |
| `checkpoint.next_piece(store)` | Returns the next bytes, at most 1 MiB, or none at the end. Give it the store that the checkpoint came from. |
| `Restorer.new(width)`, `push(piece)` | Read a full checkpoint and its follow-ons, in pieces that are cut anywhere. |
| `finish()` | Returns `Restored { store, note, good_bytes }`, as of the last whole checkpoint, which ends after `good_bytes`. |

The store can't see whether you saved the pieces. If a write fails, start afresh with a full
checkpoint, and keep the old file until the new one is whole, as `io.save_with` does. If a follow-on
is asked for and never saved, the next is written with no complaint, and is only found out of order
on restoring.

A last follow-on that's cut short is left out. Otherwise `push` or `finish` fails with
`RestoreError { problem, good_bytes }`. To fall back on the checkpoints before the problem, restore
again from just the first `good_bytes`.

**After restoring, you must cut the file to `good_bytes` before you append to it,** as the example
does. Follow-ons that come after a cut one are taken for the rest of it, since a note can hold any
bytes. They're all lost, however whole they are. Restoring gives the store from before the cut, with
no error, until the file outgrows the cut one's length and is found unreadable. A cut inside a
header is found as soon as that has its 64 bytes.

| `problem` | What it means |
|-|-|
| `:cut_short` | The bytes end before the first checkpoint does. |
| `:wrong_width` | The checkpoints are of a store with another width. |
| `:out_of_order` | A checkpoint wasn't written to follow exactly those before it. One is missing, repeated, swapped or another search's. |
| `:unreadable` | A checkpoint is damaged, or of an unknown format or version. |

A follow-on is out of order after any checkpoints but those that it was written to follow, barring
forgery or a chance like that of guessing 64 random bits. Searches whose checkpoints have been the
same byte for byte count as one. A follow-on that an earlier release wrote has a weaker check (see
The format).

The four-floor elevators' checkpoint is 39 MB, which is 5 bytes a state, and writing it takes 4 MB
more memory. Restoring it takes about a quarter of the search's time, and 150 MB to the search's
110, since a restorer holds one checkpoint's bytes until they've all arrived.

### The format
It's the same on every machine. A checkpoint is a header of 64 bytes, the note, and a body. The
header starts with the ASCII letters `treestr` and a byte for the version, which is 2. The rest is
little-endian 64-bit numbers, and its checksums are xz's CRC-64.

| Offset | Number |
|-|-|
| 8 | The width |
| 16 | The length of the checkpoints before this one, which is 0 for a full one |
| 24 | The XXH64, with a seed of 0, of the checkpoints before this one, each taken as its note, its body and then its header. For a full one, that's the XXH64 of no bytes |
| 32 | The note's length |
| 40 | The body's length |
| 48 | The checksum of the note followed by the body |
| 56 | The checksum of the header's first 56 bytes |

The body is unsigned LEB128 numbers, and has just what's new since the checkpoint before:
1. For each level of parts, from the lowest up to the halves: a count, and that many pairs. A pair
   is the number of its left half, and then of its right.
2. A count, and that many states in the order of their handles. A state is the pair of its halves,
   and then its parent's index minus that of the state before it in this body, or minus 0 for the
   first. That difference is zigzag-coded, so 0, -1, 1 and -2 are 0, 1, 2 and 3. An initial state is
   its own parent.
3. Only if there are new labels: a count, and that many labels in the order that they were given.
   Each is its state's index minus that of the label before it in this body, or minus 0 for the
   first, zigzag-coded, and then the label. The state can be in an earlier checkpoint.

A left half gets the odd value. A part of one value has that value as its number, and the empty
right half at width 1 has 0. A longer part's number is its pair's place in its level, counting from
0 through all the checkpoints. Widths 1 and 2 have no levels, 3 and 4 have one, 5 to 8 have two, and
so on. A body is unreadable if it repeats a pair of a level or a state, needs a part that isn't
there, gives a state a later one as its parent, labels a state that isn't there or has a label, has
a count of 0 labels, or has bytes left over.

Earlier releases of the package wrote version 1, and find version 2 unreadable. Checkpoints of
version 1 still restore, even those from before there were labels, and take new follow-ons. Their
headers only differ at offset 24, which has the number at offset 56 of the checkpoint before, or 0
for a full one. That's a weaker link, so a follow-on of version 1 can be accepted after the
checkpoints of a search that's very like its own.

## The demo
demo/ searches two elevator controllers for a car that moves with its door open. Its argument is
the number of floors.

    $ stet build demo/main.stet -o tmp/demo
    $ tmp/demo 4
    trusts_timer: a car can move with its door open
      1. car0.button[1] = 1
      2. car0.going_up = 1
      3. car0.motor_on = 1, car0.timer = 1
      4. car0.timer = 0
      5. car0.door_open = 1, car0.timer = 2
    checks_motor: all 7,916,704 states are safe
      Each takes 13.8 bytes, where a plain copy takes 88.

With 5 floors it visits 103 million states, in 80 seconds and 1.6 GB.

## Speed
bench/controllers.stet searches a controller breadth first, and then expands the paths to a thousand
of its states. These are its times for each successor, including the search's own work, on one core
of a busy virtual Intel Xeon. They vary by a quarter or more from run to run.

| Controller | `add_batch` | `add_changes` | `add_successor` | Peak memory |
|-|-|-|-|-|
| Two elevator cars: 7.9 million states of 22 values (`elevator 4`) | 65 ns | 78 ns | 113 ns | 110 MB |
| Eight units that share a lock: 9.8 million states of 100 values (`units 8`) | 61 ns | 57 ns | 122 ns | 130 MB |

bench/main.stet compares the store with a `Set`, on a simpler space in which each move changes two
values.

| States | `add_batch` | `add_changes` | `add_successor` | A `Set` of whole states | Bytes a state |
|-|-|-|-|-|-|
| 4 million of 256 bytes (`11 64`) | 38 ns | 33 ns | 91 ns | 511 ns | 13 |
| 1 million of 4 KB (`10 1024`) | 136 ns | 107 ns | 412 ns | 2,371 ns | 13 |

A store has three ways to find a successor's halves, and uses the first that can answer. They only
differ in speed.

| Way | When it applies |
|-|-|
| It looks up what the same changes did to each half before (moves.stet). | There are up to four changes, with positions below 511 and values below 128, and the halves are among the first 65,535 stored. |
| It looks up each half by its packed values (shortcuts.stet). | States have 4 to 2,048 values, the ones that vary fit in about 127 bits for each half, and there are far fewer halves than states. |
| It walks the changed branches of the parent's tree (walk.stet). | Always. This is how new parts get stored. |

What `add_changes` and `add_batch` cost doesn't grow with the width, apart from the tree's depth and
the second way's unpacking of a parent of up to 2,048 values. The calls that take or give a whole
state read all of it. They can also walk each branch in which their handle's state differs from the
last one that they needed, so on wide states they're fastest if those are alike.

A value that rises by a fixed step, such as a clock, costs about the same whatever the step. Many
large values together can outgrow the first two ways, though. Thirteen counters that all step by 30
million took four to five times as long as with steps of 1.

bench/unusual.stet times loads that the quick ways suit less well.

## What's proved, and what's only tested
The proofs compare a store with a plain list of whole states, `store.states`, which only exists in
proofs. Your own claims can name it too. They cover any width, any values and any program that
imports the package. They hold whether a successor is found by walking the tree, or by one of the
two quick ways that Speed describes.

Proved of a search that starts with an empty store, and adds, expands and labels states in any
order, with no call that fails (laws.stet):
- Two states get the same handle exactly when all their values agree.
- Every handle expands to its original state, whatever is added later.
- A state is new exactly once, even if all of its parts have been seen before.
- A handle gives the first label that its state was given, and none if it was given none.

That these four also hold across a stop and a restore is only tested.

Proved of each call (treestore.stet):
- `add`, `add_successor` and `add_changes` return the handle of the state that they were given, or
  that the changes make in order. A new state gets the next handle, and the parent that was given
  (none for `add`). Otherwise the call adds no state.
- `add_batch` and `add_successors` give the answers, and add the states, that those calls would one
  by one.
- `expand` and `expand_into` give the handle's state. `find` gives a state's handle, and none only
  if it hasn't been added.
- No call changes a handle's state or its parent. `path` starts at a state with no parent, ends at
  the handle, and each step is the parent of the next.
- `add_label` takes a label, and says so, exactly when the state has none. It changes nothing else
  in the store. No other call gives or changes a label, and a new state has none.
- A call that fails with `Full` adds no state. It only fails if it has a new state, and either one
  level of the tree is full of parts, or it was given more states than there's room left for.
- A store from `Store.new` has room for 3 * 2^30 states, and as many parts at each level.
- No pair is stored twice at one level of the tree.
- No call succeeds if one of its changes is outside the state.
- All of those calls end, and none panics unless it's given one of the bad arguments below.
- The four calls that add successors never run out of stack, since they don't recurse.

Proved of checkpoints (checkpoints.stet and restoring.stet):
- Writing one changes nothing in the store but where the next follow-on starts, and no piece is over
  1 MiB. That writing ends, and doesn't panic, is only tested.
- Whatever bytes it's given, restoring ends, and doesn't panic or run out of stack.
- Any store that it gives keeps the rules that are proved of each call. So no state has two handles,
  every handle expands, and every path ends. That good checkpoints are accepted, and give the store
  that was saved, is only tested. So is a restored store's room, and only to millions of states.

The proofs suppose that memory doesn't run out, and that the stack has room for `add`, `find` and
`expand` to recurse through a tree of up to 30 levels. They say nothing about time or memory, so a
quick way that never answered would pass them.

Only tested:
- A successor that's given by its changes only revisits the branches that changed, whatever its
  parent and the call before it.
- A successor stores no more parts than adding it whole would. A state takes a few words, in
  searches of millions whose states share their halves.
- A clock's step hardly changes the time of a search, or of restoring it. A few steps are timed, the
  largest searches in slow/clocks.stet, which is run by hand. The slots that a lookup passes are
  counted for every step up to 10,000, and for drawn ones.
- The quick ways do answer, and are dropped when they stop paying.
- `pair_count` and `bytes_used`, which no proof covers.
- The time that labels take, and the memory that's reported for them.
- Restoring gives the states, handles, parents, labels, pair count and note that were saved, and the
  search goes on to the same answers. That's run on generated searches with crashes, and on the
  elevators, which have no labels.
- Which failure restoring gives, and its `good_bytes`. Every cut and every change of one byte is
  tried on a small run of checkpoints. Follow-ons are tried after the checkpoints of generated
  searches that are very like their own, in both versions of the format.
- The checkpoint example above, which is built from this page, and run several times at once and on
  spoiled files.
- The format, a checkpoint's size, a follow-on's time, and that restoring is quicker than searching.

The memory that writing and restoring take, and a restored search's speed, were measured by hand. So
were the memory that labels really take, and that a search without them is no slower.

Pairs that were forged to collide in the tables' hashes make restoring take quadratic time, as
adding their states would.

The tests also compare a store with a plain list, on small worlds in full and on generated
controllers, and try each kind of call at the moments when a quick way is dropped, reset or
outgrown. `Full` is only run on tiny tables, not at its real limit.

Checked at run time: a state of the wrong width, a change's position that's outside the state, or a
handle that's beyond the store's size, is a panic. Another store's handle that's within this one's
size isn't noticed. Nor is giving `next_piece` another store, which can panic, or give bytes that
can't be restored.

Most lemmas are in proofs/ and probing.stet. `stet doc FILE --code` prints a file without its
proofs.
