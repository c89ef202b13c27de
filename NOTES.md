# Notes

## Rules that must always hold
1. Two states get the same handle exactly when all their values agree, however each was added.
2. Every handle expands to its original state, whatever is added later.
3. A state is called new the first time that it's added, and never again. Having seen all of its
   parts doesn't make it visited.
4. A state's path is the one that first reached it, from an initial state. Reaching it again
   doesn't change that.
5. Each distinct pair is stored once, and a successor only revisits the branches that changed,
   whichever state its parent is. One that's given in full is first compared with all of its parent.
   Nearly identical states that share their halves cost a few words each.
6. None of the four ways of adding a successor can run out of stack.
7. One value that rises by any fixed step, at any position and width, costs about what it does with
   a step of 1, in searching and in restoring. Either may be slow on pairs that were chosen to
   collide.
8. A handle gives the first label that its state was given, and none if it was given none. A label
   changes no handle, parent, path or count of pairs.
9. Giving or reading a label takes no time that grows with the width or, on average, with the
   store's size. With every state labelled, labels take at most 16 bytes a state, beyond a fixed
   amount, and `bytes_used` counts them.
10. Labels and checkpoints cost a search that doesn't use them no time, and no memory for each
    state.
11. Restoring gives the store as it was at the last whole checkpoint, or else no store. Checkpoints
    of either version of the format restore, and take new follow-ons. A search that writes
    checkpoints, or is stopped and restored, gets the same answers and labels as one that does
    neither, apart from the memory that a restored store reports. It takes the old handles, and goes
    on about as fast.
12. No bytes, even forged ones, make restoring panic or hang, or give a store that breaks these
    rules. Changing any one byte of a whole checkpoint makes it unreadable, and never passes for a
    cut.
13. A follow-on of version 2 is only accepted after the checkpoints that it was written to follow,
    whatever their version, barring forgery or a chance like that of guessing 64 random bits.
14. A checkpoint comes in pieces of at most 1 MiB, and writing it takes only a few megabytes. A full
    one is no larger than `bytes_used`, plus its note and 1 KiB. A follow-on's size and time go with
    what was added, whether states or labels. The package opens no file.

## Other rules
- A state has from 1 to 2^30 values.
- If several changes of one successor set the same position, the last one wins.
- A call that fails with `Full` keeps the new parts that it had already stored.
- A checkpoint with several faults is unreadable if it's damaged, or else out of order, or else of
  the wrong width. So a follow-on from a search of another width is out of order.
- A checkpoint that's cut is judged as far as it can be: its format and version once it has 8 bytes,
  and its order and width once it has a whole header. Only if those pass is it a cut.
- A label that's given after a checkpoint was asked for is left for the next one. If it's lost in a
  crash, the restored state has no label, and can take another.
