# treestore

This Stet package remembers which states a search has visited. To test a controller, such as an
elevator's, you can try every move from every state that it can reach. That search has to know which
states it has already seen, and there can be too many to keep a copy of each.

You give a store each state that you reach. It tells you whether the state is new, and gives you a
four-byte handle for it. From a handle you can get back the state, and the path that first reached
it. Nearly identical states share their memory, so millions of them can cost as little as 13 bytes
each.

## Your first search
These commands make a program and add the package to it. Replace DIR with the full path of this
folder.

```sh
stet new counters tool empty
cd counters
stet add DIR local/treestore
```

A state is a row of `u32` values. All of a store's states have the same number of values, which is
the store's width. A state that one move leads to is a successor, and the state that the move was
made from is its parent. Put this search in src/main.stet.

```stet
import local/treestore { Change, Store }

// Three counters each count from 0 to 9. This finds the shortest way to [1, 0, 2].
fn main() {
  var store = Store.new(3), state: List<u32> = [0, 0, 0], next = 0
  _ = store.add(state)

  // Handles are numbered in the order that states arrive, so the store is also the queue.
  while next < store.size() {
    parent = store.handle_at(next)
    store.expand_into(parent, edit state)
    for position, value in state {
      if value < 9 { _ = store.add_changes(parent, [Change { position, value: value + 1 }]) }
    }

    next += 1
  }

  Console.print("{store.size()} states")
  goal = store.find([1, 0, 2]) else return
  for handle in store.path(goal) { Console.print("{store.expand(handle)}") }
}
```

Now build it and run it.

```sh
stet build
tmp/main
```

It prints the number of states, and then the path.

```text
1000 states
[0, 0, 0]
[1, 0, 0]
[1, 0, 1]
[1, 0, 2]
```

## What you can rely on
These are proved, for any width, any values and any program that imports the package:
- Two states get the same handle exactly when all their values agree.
- Every handle expands to its original state, whatever is added later.
- A state is new exactly once, even if all of its parts have been seen in other states.
- A state's path is the one that first reached it.
- A handle gives the first label that its state was given, and none if it was given none.
- Restoring a checkpoint never panics or hangs, and never gives a store in which a state has two
  handles, whatever the bytes are.

It's only tested that restoring gives back the store that was saved, and so that the first five hold
across a stop and a restore. All that this page says about time and memory is only tested or
measured. [What's proved, in detail](#whats-proved-in-detail) has the full lists, and what the
proofs suppose.

## The calls
| Call | What it does |
|-|-|
| `Store.new(width)` | Makes an empty store for states of that many values. |
| `add(state)` | Adds an initial state, which has no parent, and returns `Added { handle, is_new }`. |
| `add_successor(parent, state)` | Adds a state that was reached from `parent`. It compares the two, and only works on the parts that changed. |
| `add_changes(parent, changes)` | Does the same, given just the values to set, which is faster. |
| `add_batch(parent, batch)` | Adds several successors at once, and lets their lookups wait for memory together. Fill a `Batch` with `push(changes)`, and `clear()` it for the next parent. |
| `add_successors(parent, states)` | Does the same, for successors that are given in full. |
| `find(state)` | Returns a state's handle, or none if it hasn't been added. |
| `expand(handle)` | Returns a handle's state. In a loop, `expand_into(handle, edit state)` is faster. |
| `parent(handle)`, `path(handle)` | Return the state that first reached this one, or the whole path. |
| `add_label(handle, label)`, `label(handle)` | Give a state a number of yours, and read it back. See [Labels](#labels). |
| `size()`, `handle_at(index)` | Count the states, and number them from 0. `handle.index` goes the other way. |
| `pair_count()`, `bytes_used()` | Say how well the states compress. |
| `checkpoint(note)`, `follow_on(note)` | Save the whole store, or what's new in it. See [Checkpoints](#checkpoints). |

## Memory and limits
A move usually changes only a few values, so most of a successor is already in the store. To share
that, the store splits each state into halves, then quarters, and so on, which makes a tree. Each
part is stored once, as the pair of its two halves. A new state whose halves have both been seen
then costs just one more pair.

So states compress best when values that change together sit together, and the two halves vary
independently. At worst, a successor with one change stores a new pair for each level of its tree,
so if one value is a counter that never repeats, a state of 100 values takes about 115 bytes. States
with nothing in common take more room than plain copies would.

- A store also reserves working space, which `bytes_used` leaves out. For wide states that's 36 to
  68 bytes for each value of one state, however many states there are.
- A store has room for about 3.2 billion states, and as many distinct parts at each level. Past
  that, adding a new state fails with `Full`.
- A call panics if a state has the wrong width, a change's position is outside the state, or a
  handle is beyond the store's size.
- Use a handle only with the store that it came from, or one that's restored from that. Another
  store's handle isn't noticed if it's within this one's size.
- One value that rises by a fixed step, such as a clock, costs about the same whatever the step. But
  many large values together can outgrow the store's two quick ways (see [Speed](#speed)). Thirteen
  counters that all step by 30 million took four to five times as long as with steps of 1.
- Pairs that were chosen or forged to collide in the store's hash tables take quadratic time, both
  to add and to restore.

## Labels
A label is a `u32` of yours that's kept with a state, such as the number of the move that reached
it. This search labels each new state, and then prints a path with its moves.

```stet
import local/treestore { Change, Store }

const move_names: List<Text> = ["raise a", "raise b", "raise c"]

fn main() {
  var store = Store.new(3), state: List<u32> = [0, 0, 0], next = 0
  _ = store.add(state)
  while next < store.size() {
    parent = store.handle_at(next)
    store.expand_into(parent, edit state)
    for position, value in state {
      if value == 9 { continue }
      added = store.add_changes(parent, [Change { position, value: value + 1 }])
      if added.is_new { _ = store.add_label(added.handle, u32(position)) }
    }

    next += 1
  }

  goal = store.find([1, 0, 2]) else return
  for handle in store.path(goal) {
    name = if store.label(handle) is some(move) { move_names[move] } else { "start" }
    Console.print("{name}: {store.expand(handle)}")
  }
}
```

It prints:

```text
start: [0, 0, 0]
raise a: [1, 0, 0]
raise c: [1, 0, 1]
raise c: [1, 0, 2]
```

You can label any state at any time, and 0 is a label like any other. A state keeps its first label,
and `add_label` returns whether this one was taken. `label` returns none for a state that has none.
A label is no part of a state's values, and checkpoints save it.

Both calls take constant time on average. With every state labelled, `bytes_used` counts under 9
bytes for each label. One that's far from any other takes 300, since room is made for 64 states at
a time. A search that uses no labels pays nothing for them.

## Checkpoints
A checkpoint is a store saved as bytes, so that a long search can be stopped and go on later. A full
checkpoint has the whole store, and a follow-on has just what was added since the checkpoint before.

This search saves itself to a file as it goes. If it's stopped, or part of the file is spoiled, the
next run goes on from the last good checkpoint. It locks the file, since two runs that both appended
would mix their checkpoints. `stet needs src/main.stet --fix` lets the program edit that file. The
package itself opens none.

```stet
import io
import local/treestore { Change, RestoreError, Restored, Restorer, Store }

// Restores the checkpoints in the file's first `size` bytes.
fn restore(file: io.File, size: Int) -> Restored {
  var restorer = Restorer.new(3)
  file.read_with(max_bytes: size, piece => restorer.push(piece))
  restorer.finish()
}

// Returns the store, and the index of the next state to expand.
fn resume(file: io.File) -> (Store, Int) {
  restored = restore(file, file.size()) catch RestoreError(error) {
    if error.problem == :cut_short {
      file.resize(0)  // No checkpoint has been finished yet.
      return (Store.new(3), 0)
    }

    if error.good_bytes == 0 { fail error }  // This may not be our file, so it's left as it is.
    Log.line("{error}, so the search goes on from those before it")
    restore(file, error.good_bytes)
  }

  next = restored.note.to_int() else panic("the note is a count")
  file.resize(restored.good_bytes)  // This drops whatever is cut short or comes after a problem.
  (restored.store, next)
}

// A new store has nothing to follow, so its first checkpoint is a full one.
fn save(edit store: Store, next: Int, file: io.File) {
  note = "{next}"
  var checkpoint = store.follow_on(note)
  while checkpoint.next_piece(store) is some(piece) { file.add(piece) }
  file.sync()
}

// Three counters each count from 0 to 199.
fn main() {
  file = io.open_to_write("search.checkpoints")
  file.lock()  // A second run waits here until this one ends.
  var (store, next) = resume(file)
  var state: List<u32> = [0, 0, 0]
  _ = store.add(state)
  while next < store.size() {
    parent = store.handle_at(next)
    store.expand_into(parent, edit state)
    for position, value in state {
      if value < 199 {
        _ = store.add_changes(parent, [Change { position, value: value + 1 }])
      }
    }

    next += 1
    if next % 1_000_000 == 0 { save(edit store, next, file) }
  }

  Console.print("{store.size()} states")
}
```

| Call | What it does |
|-|-|
| `store.checkpoint(note)` | Starts a full checkpoint. It's no larger than `bytes_used()`, plus the note and 1 KiB. The note is any bytes of yours. |
| `store.follow_on(note)` | Starts one of just the states and labels that were added since the last checkpoint, or since the store was restored. Append it to the earlier good bytes. If there's nothing to follow, it's a full one. |
| `checkpoint.next_piece(store)` | Returns the next bytes, at most 1 MiB, or none at the end. Give it the store that the checkpoint came from. |
| `Restorer.new(width)`, `push(piece)` | Read a full checkpoint and its follow-ons, in pieces that are cut anywhere. |
| `finish()` | Returns `Restored { store, note, good_bytes }`, as of the last whole checkpoint, which ends after `good_bytes`. |

`next_piece` doesn't notice if it's given another store. It can then panic, or give bytes that can't
be restored.

The store can't see whether you saved the pieces. If a write fails, start afresh with a full
checkpoint, and keep the old file until the new one is whole, as `io.save_with` does. If a follow-on
is asked for and never saved, the next is written with no complaint, and is only found out of order
on restoring.

A last follow-on that's cut short is left out. Otherwise `push` or `finish` fails with
`RestoreError { problem, good_bytes }`. To fall back on the checkpoints before the problem, restore
again from just the first `good_bytes`.

**After restoring, you must cut the file to `good_bytes` before you append to it,** as the example
does. Follow-ons that come after a cut one are taken for the rest of it, since a note can hold any
bytes. They're all lost, however whole they are. Restoring gives the store from before the cut, with
no error, until the file outgrows the cut one's length and is found unreadable. A cut inside a
header is found as soon as that has its 64 bytes.

| `problem` | What it means |
|-|-|
| `:cut_short` | The bytes end before the first checkpoint does. |
| `:wrong_width` | The checkpoints are of a store with another width. |
| `:out_of_order` | A checkpoint wasn't written to follow exactly those before it. One is missing, repeated, swapped or another search's. |
| `:unreadable` | A checkpoint is damaged, or of an unknown format or version. |

A follow-on is out of order after any checkpoints but those that it was written to follow, barring
forgery or a chance like that of guessing 64 random bits. Searches whose checkpoints have been the
same byte for byte count as one. A follow-on that an earlier release wrote has a weaker check (see
[The checkpoint format](#the-checkpoint-format)).

The four-floor elevators' checkpoint is 39 MB, which is 5 bytes a state, and writing it takes 4 MB
more memory. Restoring it takes about a quarter of the search's time, and 150 MB to the search's
110, since a restorer holds one checkpoint's bytes until they've all arrived.

## The demo
demo/ searches two elevator controllers for a car that moves with its door open. Its argument is
the number of floors, from 2 to 100, and is 3 if it's left out.

    $ stet build demo/main.stet -o tmp/demo
    $ tmp/demo 4
    trusts_timer: a car can move with its door open
      1. car0.button[1] = 1
      2. car0.going_up = 1
      3. car0.motor_on = 1, car0.timer = 1
      4. car0.timer = 0
      5. car0.door_open = 1, car0.timer = 2
    checks_motor: all 7,916,704 states are safe
      Each takes 13.8 bytes, where a plain copy takes 88.

With 5 floors it visits 103 million states, in 80 seconds and 1.6 GB.

## What's proved, in detail
The proofs compare a store with a plain list of whole states, `store.states`, which only exists in
proofs. Your own claims can name it too. They hold however the store finds a successor. They suppose
that memory doesn't run out, and that the stack has room for `add`, `find` and `expand` to recurse
through a tree of up to 30 levels.

laws.stet proves the rules about handles, expanding, new states and labels for a whole search. That
search starts with an empty store, and adds, expands and labels states in any order, with no call
that fails. treestore.stet proves these of each call:
- A call that adds a state returns the handle of the state that it was given, or that its changes
  make in order. Only a new state is added, and it gets the next handle and the parent that was
  given, if any. `add_batch` and `add_successors` do what single calls would, one by one.
- `expand` and `expand_into` give the handle's state. `find` gives a state's handle, and none only
  if it hasn't been added.
- No call changes a handle's state or its parent. `path` starts at a state with no parent, ends at
  the handle, and each step is the parent of the next.
- `add_label` takes a label, and says so, exactly when the state has none. It changes nothing else
  in the store. No other call gives or changes a label, and a new state has none.
- A new store has room for 3 * 2^30 states, and as many parts at each level, where no pair is stored
  twice. A call that fails with `Full` adds no state. It only fails if it has a new state, and
  either a level is full, or it was given more states than there's room left for.
- These calls end, and only panic on the bad arguments that are listed under
  [Memory and limits](#memory-and-limits). None succeeds with a change that's outside the state. The
  four that add successors never run out of stack.

checkpoints.stet and restoring.stet prove these:
- Writing a checkpoint changes nothing in the store but where the next follow-on starts, and no
  piece is over 1 MiB.
- Whatever bytes it's given, restoring ends, and doesn't panic or run out of stack. Any store that
  it gives keeps the rules that are proved of each call.

### What's only tested
- **Time.** A successor that's given by its changes only revisits the branches that changed,
  whatever its parent and the call before it. The quick ways do answer, and are dropped when they
  stop paying. Labels and follow-ons take the time that this page says, and restoring is quicker
  than searching.
- **Clocks.** A clock's step hardly changes the time to search or to restore. A few steps are timed,
  and the largest searches, in slow/clocks.stet, are run by hand. The slots that a lookup passes are
  counted for every step up to 10,000, and for drawn ones.
- **Memory.** A successor stores no more parts than adding it whole would, and millions of states
  that share their halves take a few words each. No proof covers `pair_count`, `bytes_used`, the
  memory that's reported for labels, or a checkpoint's size.
- **Saving and restoring.** Writing ends, doesn't panic, and follows the format. Good checkpoints
  are accepted, and give the states, handles, parents, labels, pair count and note that were saved,
  and the search goes on to the same answers. That's run on generated searches with crashes, and on
  the elevators, which have no labels. A restored store's room is only tried to millions of states.
- **Bad checkpoints.** Restoring gives the right failure and `good_bytes` for every cut and every
  change of one byte in a small run of checkpoints. Follow-ons are tried after the checkpoints of
  generated searches that are very like their own, in both versions of the format.
- **This page's examples.** They're built from the page and run. The one with checkpoints is also
  run several times at once, and on spoiled files.

The tests also compare a store with a plain list, on small worlds in full and on generated
controllers, and try each kind of call at the moments when a quick way is dropped, reset or
outgrown. `Full` is only run on tiny tables, not at its real limit.

A few things were only measured by hand. They are the memory that writing, restoring and labels
really take, a restored search's speed, and that a search without labels is no slower for them.

## Speed
bench/controllers.stet searches a controller breadth first, and then expands the paths to a thousand
of its states. These are its times for each successor, including the search's own work, on one core
of a busy virtual Intel Xeon. They vary by a quarter or more from run to run.

| Controller | `add_batch` | `add_changes` | `add_successor` | Peak memory |
|-|-|-|-|-|
| Two elevator cars: 7.9 million states of 22 values (`elevator 4`) | 65 ns | 78 ns | 113 ns | 110 MB |
| Eight units that share a lock: 9.8 million states of 100 values (`units 8`) | 61 ns | 57 ns | 122 ns | 130 MB |

bench/main.stet compares the store with a `Set`, on a simpler space in which each move changes two
values.

| States | `add_batch` | `add_changes` | `add_successor` | A `Set` of whole states | Bytes a state |
|-|-|-|-|-|-|
| 4 million of 256 bytes (`11 64`) | 38 ns | 33 ns | 91 ns | 511 ns | 13 |
| 1 million of 4 KB (`10 1024`) | 136 ns | 107 ns | 412 ns | 2,371 ns | 13 |

A store has three ways to find a successor's halves, and uses the first that can answer. They only
differ in speed, and the first two are the quick ways. No proof says that those ever answer.

| Way | When it applies |
|-|-|
| It looks up what the same changes did to each half before (moves.stet). | There are up to four changes, with positions below 511 and values below 128, and the halves are among the first 65,535 stored. |
| It looks up each half by its packed values (shortcuts.stet). | States have 4 to 2,048 values, the ones that vary fit in about 127 bits for each half, and there are far fewer halves than states. |
| It walks the changed branches of the parent's tree (walk.stet). | Always. This is how new parts get stored. |

What `add_changes` and `add_batch` cost doesn't grow with the width, apart from the tree's depth and
the second way's unpacking of a parent of up to 2,048 values. The calls that take or give a whole
state read all of it. They can also walk each branch in which their handle's state differs from the
last one that they needed, so on wide states they're fastest if those are alike.

bench/unusual.stet times loads that the quick ways suit less well.

## The checkpoint format
You only need this to read or write checkpoints without the package.

The format is the same on every machine. A checkpoint is a header of 64 bytes, the note, and a body.
The header starts with the ASCII letters `treestr` and a byte for the version, which is 2. The rest
is little-endian 64-bit numbers, and its checksums are xz's CRC-64.

| Offset | Number |
|-|-|
| 8 | The width |
| 16 | The length of the checkpoints before this one, which is 0 for a full one |
| 24 | The XXH64, with a seed of 0, of the checkpoints before this one, each taken as its note, its body and then its header. For a full one, that's the XXH64 of no bytes |
| 32 | The note's length |
| 40 | The body's length |
| 48 | The checksum of the note followed by the body |
| 56 | The checksum of the header's first 56 bytes |

The body is unsigned LEB128 numbers, and has just what's new since the checkpoint before:
1. For each level of parts, from the lowest up to the halves: a count, and that many pairs. A pair
   is the number of its left half, and then of its right.
2. A count, and that many states in the order of their handles. A state is the pair of its halves,
   and then its parent's index minus that of the state before it in this body, or minus 0 for the
   first. That difference is zigzag-coded, so 0, -1, 1 and -2 are 0, 1, 2 and 3. An initial state is
   its own parent.
3. Only if there are new labels: a count, and that many labels in the order that they were given.
   Each is its state's index minus that of the label before it in this body, or minus 0 for the
   first, zigzag-coded, and then the label. The state can be in an earlier checkpoint.

A left half gets the odd value. A part of one value has that value as its number, and the empty
right half at width 1 has 0. A longer part's number is its pair's place in its level, counting from
0 through all the checkpoints. Widths 1 and 2 have no levels, 3 and 4 have one, 5 to 8 have two, and
so on. A body is unreadable if it repeats a pair of a level or a state, needs a part that isn't
there, gives a state a later one as its parent, labels a state that isn't there or has a label, has
a count of 0 labels, or has bytes left over.

Earlier releases of the package wrote version 1, and find version 2 unreadable. Checkpoints of
version 1 still restore, even those from before there were labels, and take new follow-ons. Their
headers only differ at offset 24, which has the number at offset 56 of the checkpoint before, or 0
for a full one. That's a weaker link, so a follow-on of version 1 can be accepted after the
checkpoints of a search that's very like its own.
