// Why a half that's found by its key is the one that the tree would give.

part of shortcuts

pub proof fn agreement_is_kept(known: Shortcuts, before: Parts, after: Parts) {
  require after.extends(before), known.agrees_with(before)

  about after.extends(before), known.agrees_with(before)
  claim known.agrees_with(after)
}

// Whatever the shortcuts know of a root, the tree says too.
pub proof fn known_root_is_right(known: Shortcuts, stored: Parts, root: Pair, state: [u32]) {
  require known.agrees_with(stored), known.knows(root, state)

  about known.agrees_with(stored), known.knows(root, state)
  claim stored.is_root(root, state)

  left = known.left.key_of(root.left()) else never
  right = known.right.key_of(root.right()) else never
  packing.keys_spell_halves(known.packing, Packed(left, right))
}
