# Notes

## Open questions
- SPEC.md doesn't say what a state is made of. Here it's a row of `u32` values, and all the states
  of one store have the same width. A caller pads a state that varies in size.
- SPEC.md doesn't say whether a path includes the moves that were made. Here it's only the states,
  which saves a word for each. A caller can keep moves in a list beside the store, by handle index.
- Should a store refuse another store's handle? Here a handle is just a four-byte index, so if it's
  in range it silently stands for this store's state of that number. Noticing it would take a tag in
  each handle, which doubles its size, and something to tell stores apart, such as a caller's id.
- Does "a few words each" have to hold when states don't share their halves? Here a state whose
  changed half is new costs about 16 bytes for each level of its tree, as when one value is a
  counter that never repeats. Avoiding that would take another design than SPEC.md's pairs, such as
  storing a state as its changes.
- How wide do states really get? `Store.new` reserves 36 to 68 bytes for each value, which is 36 GB
  at the limit of 2^30. That space only speeds up `expand_into` and the successors that are given in
  full, so very wide stores could do without it.

## Rules that must always hold
1. Two states get the same handle exactly when all their values agree, however each was added.
2. Every handle expands to its original state, whatever is added later.
3. A state is called new the first time that it's added, and never again. Having seen all of its
   parts doesn't make it visited.
4. A state's path is the one that first reached it, from an initial state. Reaching it again
   doesn't change that.
5. Each distinct pair is stored once, and a successor only revisits the branches that changed,
   whichever state its parent is. One that's given in full is first compared with all of its parent.
   Nearly identical states that share their halves cost a few words each.

## Other rules
- A state has from 1 to 2^30 values.
- If several changes of one successor set the same position, the last one wins.
- A batch gives the same handles and answers as adding its successors one by one, unless it fails
  with `Full`. Then it adds no state, though the new parts that it had stored stay.
