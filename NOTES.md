# Notes

## Open question
Is rule 15 meant for many values at once? I took it to be about one. If so many take large steps
that a half no longer packs into 127 bits, the search loses its quick ways, and can be about five
times slower. README.md's Speed gives that as a limit.

## Rules that must always hold
1. Two states get the same handle exactly when all their values agree, however each was added.
2. Every handle expands to its original state, whatever is added later.
3. A state is called new the first time that it's added, and never again. Having seen all of its
   parts doesn't make it visited.
4. A state's path is the one that first reached it, from an initial state. Reaching it again
   doesn't change that.
5. Each distinct pair is stored once, and a successor only revisits the branches that changed,
   whichever state its parent is. One that's given in full is first compared with all of its parent.
   Nearly identical states that share their halves cost a few words each.
6. None of the four ways of adding a successor can run out of stack.
7. A search that's stopped and restored gets the same answers as one that never stopped, apart from
   the memory that's reported. That includes its labels. It takes the old handles, and goes on about
   as fast.
8. No bytes, even forged ones, make restoring panic or hang, or give a store that breaks these rules.
   Restoring must end, but may be slow on pairs that were chosen to collide.
9. Writing a checkpoint changes no other answer, and a search that writes none is no slower.
10. Restoring gives the store as it was at the last whole checkpoint, or else no store. Changing any
    one byte of a whole checkpoint makes it unreadable, and never passes for a cut.
11. A checkpoint comes in pieces of at most 1 MiB, and writing it takes only a few megabytes. A full
    one is no larger than `bytes_used`, plus its note and 1 KiB. A follow-on's size and time go with
    what was added, whether states or labels. The package opens no file.
12. A handle gives the first label that its state was given, and none if it was given none. A label
    changes no handle, parent, path or count of pairs.
13. A search that uses no labels is no slower for them, and takes no more memory for each state.
14. Giving or reading a label takes no time that grows with the width or, on average, with the
    store's size. With every state labelled, labels take at most 16 bytes a state, beyond a fixed
    amount, and `bytes_used` counts them.
15. A value that rises by any fixed step, at any position and width, costs about what it does with a
    step of 1, in searching and in restoring. Pairs that were chosen to collide may be slow.
16. A new follow-on is only accepted after the checkpoints that it was written to follow, whether
    those are old or new, barring forgery or a chance like that of guessing 64 random bits.
17. Checkpoints that are already written still restore, and take new follow-ons.

## Other rules
- A state has from 1 to 2^30 values.
- If several changes of one successor set the same position, the last one wins.
- A batch gives the same handles and answers as adding its successors one by one, unless it fails
  with `Full`. Then it adds no state, though the new parts that it had stored stay.
- A checkpoint counts as the store's last from the moment that it's asked for. If it isn't saved, a
  follow-on after it is out of order.
- A checkpoint with several faults is unreadable if it's damaged, or else out of order, or else of
  the wrong width. So a follow-on from a search of another width is out of order.
- A checkpoint that's cut is judged as far as it can be: its format and version once it has 8 bytes,
  and its order and width once it has a whole header. Only if those pass is it a cut.
- A label that's given after a checkpoint was asked for is left for the next one. If it's lost in a
  crash, the restored state has no label, and can take another.
