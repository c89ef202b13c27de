// Writes a store's checkpoints. They hold its pairs and parents in the order that those arrived,
// and nothing that can be worked out again, such as the tables' slots.

part of treestore

// How much of a store some checkpoints hold. Its tables only grow at the end, so whatever is past
// these counts has been added since.
data Mark { link: Link, pair_counts: List<Size>, state_count: Size }

// Gives `write` a checkpoint of the whole store, in pieces of at most 1 MiB. The note is any bytes
// of your own, and restoring gives it back.
pub fn Store.write_checkpoint<E>(edit self, note: [u8], write: fn([u8]) fails E) fails E {
  claim identical(self, Store { ..old self, last_checkpoint: @last_checkpoint })

  @last_checkpoint = none
  @write_follow_on(note, write)
}

// The same, for just what was added since the store's last checkpoint, or since it was restored.
// Append this to the earlier bytes. If there's nothing to follow, it's a full checkpoint.
//
// If a write fails, start afresh with a full checkpoint.
pub fn Store.write_follow_on<E>(edit self, note: [u8], write: fn([u8]) fails E) fails E {
  claim identical(self, Store { ..old self, last_checkpoint: @last_checkpoint })

  // Nobody knows how much of a failed write was kept, so it leaves nothing to follow.
  since = @last_checkpoint.take()
    else Mark { link: Link {}, pair_counts: @parts.levels.map(_ => 0), state_count: 0 }
  link = frames.write(@width, since.link, note, visit => @each_number(since, visit), write)
  @mark_checkpoint(link)
}

// Records that these checkpoints hold all that the store has.
fn Store.mark_checkpoint(edit self, link: Link) {
  claim identical(self, Store { ..old self, last_checkpoint: @last_checkpoint })

  pair_counts: List<Size> = @parts.levels.map(table => table.pairs.size)
  @last_checkpoint = Mark { link, pair_counts, state_count: @size() }
}

// Visits the numbers of a checkpoint's body. The lowest level comes first, so that a pair only
// refers to those before it.
fn Store.each_number<E>(self, since: Mark, visit: fn(u64) fails E) fails E {
  for level, table in reverse @parts.levels {
    added = table.pairs[since.pair_counts[level]..]
    visit(u64(added.size))
    for pair in added {
      visit(pair.left())
      visit(pair.right())
    }
  }

  visit(u64(@size() - since.state_count))
  var previous = 0
  for index in since.state_count..@size() {
    (root, parent) = (@roots.pair(index), @parents.at(index))
    visit(root.left())
    visit(root.right())
    visit(leb128.zigzag(parent - previous))
    previous = parent
  }
}
