# Reviews

## 2027-01-09, at a8d288f
One bug, which is of speed. I saw no wrong answer, lost data or unexpected panic.

### Bug: a value that rises by certain fixed steps makes a search take minutes
**Input.** Search breadth first at width 8, from all zeros, with `add_changes`. A state has three
moves, in this order: raise position 0 by 1 modulo 4, do the same to position 1, and add STEP to
position 3 if that's under 600,000 * STEP. So position 3 is a clock or an odometer. Each STEP below
gives 9,600,016 states and 19,800,048 pairs.

**Right answer.** Each takes a few seconds, since the searches differ only in the clock's unit.
README.md and NOTES.md allow for slowness on pairs that were forged or chosen to collide, but this
is a plain counter in a caller's own search.

**What it did.** The counts were right, and it took:

| STEP | Search | Restoring its checkpoint |
|-|-|-|
| 7036 | 3.4 s | 1.4 s |
| **7037** | **195 s** | **16 s** |
| 7038 | 4.1 s | 1.6 s |
| **1816** | **51 s** | 4.9 s |
| **908** | **31 s** | 3.3 s |
| 248 | 9.4 s | 1.9 s |

**A smaller case.** At width 4, add [0, 0, 0, 0], and then [0, 0, 0, i * 7037] for i from 1 to
599,999, each by `add_changes` from the one before. That takes 16 s. It takes under 0.1 s with 7036
or 7038, or with the counter at position 2. The last position of width 100 takes 16 s too.

**How likely it is.** Few steps are this bad, and I found them by scanning those up to 10,000. A
million states of the smaller case take 0.3 s with a step of 1 or 1000, 1.1 s with 227, 2.4 s with
992 and 11 s with 3632.

### For the owner to decide
README.md or NOTES.md names the first three of these gaps, and I tried each.
- Another store's handle isn't noticed if it's within this store's size. `expand` gave an unrelated
  state, and `add_label` labelled that state for good.
- Giving `next_piece` another store panicked if that store was smaller. A larger one gave a
  checkpoint with no complaint, and it was only found unreadable on restoring.
- If a follow-on is asked for and not saved, the next is written with no complaint, and is only
  found out of order on restoring.
- README.md's checkpoint example doesn't lock its file. Two runs at once both finished, and the next
  run stopped with "out of order". It also stops, with "unreadable", if the file's cut tail is
  padded with zeros, as a power failure can leave it. Both errors give the `good_bytes` to fall back
  on, but the example doesn't use them.

### What I tried
- 3,150 generated searches against a plain map, at widths from 1 to 2,049 and with values around
  2^7, 2^16 and 2^32. They mixed the five ways of adding, labels, full checkpoints, follow-ons,
  notes that were themselves checkpoints, and restoring from cut bytes in pieces of any size.
- A separate reader of the format, written from README.md, on 150 of those searches. The package
  from before labels read 94 runs of checkpoints without labels, and found 106 with labels
  unreadable.
- README.md's three examples in programs of their own, and the demo. The checkpoint example was
  killed and rerun, and given a file that was cut, doubled, foreign or behind a link.
- Two counters in many proportions, with 12 million states, and a restored store of width 2^26 + 1.
- The time and peak memory of up to 17 million labels, in order, scattered and far apart.
- Handles beyond the store's size, and a change outside the state, which panic as they should.

I didn't reach `Full` at its real limit, or the width of 2^30, for lack of memory.

## 2027-01-09, a second review, at 2b50aac
One bug, which gives a wrong answer without warning, but only on a rare mix-up of checkpoints. The
code hasn't changed since the review above, so that one's bug is still open too.

### Bug: another search's follow-on can be accepted, and gives a path that neither search took
**Input.** Run two searches of width 1, with empty notes. Nothing is forged or damaged.

| Search A | Search B | Then save |
|-|-|-|
| Add [1] | Add [2] | A full checkpoint: A1, B1 |
| Add [2], and then [200] to [207] | Add [1], and then [200] to [207] | A follow-on: A2, B2 |
| Add [98] as a successor of [1] | Add [99] as a successor of [2] | A follow-on: A3, B3 |

Restore A1, A2 and B3, in that order.

**Right answer.** It fails with `:out_of_order`, and `good_bytes` is 168. README.md gives that for a
checkpoint that's "another search's". NOTES.md only counts two searches as one if their checkpoints
have been the same byte for byte, and here A1 differs from B1, and A2 from B2.

**What it did.** It gave a store of 11 states, with `good_bytes` of 236. The path to [99] is [1],
[99], though A never reached [99], and B reached it from [2].

**How likely it is.** It's rare, and I built the input from README.md's format. With [200] to [206],
or to [208], B3 is refused as it should be. But the values don't matter: all 4,753 pairs of values
below 98 were accepted in place of 1 and 2. Two more inputs show it:
- Two searches of width 8 have the same million states. One labels handle 0 with 1, saves, labels
  handle 1 with 2 and handles 2 to 17 with 0, and saves. The other swaps the labels 1 and 2. The
  second's next follow-on is accepted after the first's two checkpoints.
- Two full checkpoints differ only in their notes, "run A" and "run B", each of which is followed by
  its own CRC-64 (xz's, little-endian). The second's follow-on is accepted after the first.

### For the owner to decide
- If a caller appends to a file that ends in a cut follow-on, and doesn't first cut it to
  `good_bytes`, whole follow-ons are dropped with no error. After 1,000 bytes of a large one, I
  appended three small ones in turn, and each restore gave just the first checkpoint. The file was
  only found unreadable once it had outgrown the cut one's length. The comment on `finish` warns of
  this, and README.md's example cuts its file, but README.md's text doesn't say that you must.

### What I tried, and found right
- 20,000 generated searches against a plain map, at widths from 1 to 2,049. They copied a store
  midway and went on with each copy, gave one batch to two parents, restored as they went, and read
  one store from four tasks.
- 200 of those as JavaScript, as WebAssembly (without the tasks), in a development build and under
  valgrind. The checksums of their checkpoints, and `bytes_used`, agreed with the native build's.
- A store of 830 million states, and its checkpoint of 5.8 GB. Every 97th state had its handle,
  values, parent and label, both before and after restoring.
- The time of about 3,100 searches of one to five counters, breadth first and depth first, with up
  to 4 million states and everyday steps such as 1, 60, 1000 and powers of two. None took over 6 s.
  A step of 46368 at position 0 of width 8 is 8 times slower than 46367, but still under a second.
- Seven searches that were restored halfway, which went on about as fast as those that weren't.
- An importer's own claims about `store.states`, which were proved, and bad arguments to the demo.

`Full` at its real limit, and the width of 2^30, are still untried, for lack of memory.
