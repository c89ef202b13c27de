// Writes a store's checkpoints. They hold its pairs and parents in the order that those arrived,
// and nothing that can be worked out again, such as the tables' slots.

part of treestore

// Gives `write` a checkpoint of the whole store, in pieces of at most 1 MiB. The note is any bytes
// of your own, and restoring gives it back.
pub fn Store.write_checkpoint<E>(self, note: [u8], write: fn([u8]) fails E) fails E {
  _ = frames.write(@width, Link {}, note, visit => @each_number(visit), write)
}

// Visits the numbers of a checkpoint's body. The lowest level comes first, so that a pair only
// refers to those before it.
fn Store.each_number<E>(self, visit: fn(u64) fails E) fails E {
  for table in reverse @parts.levels {
    visit(u64(table.pairs.size))
    for pair in table.pairs {
      visit(pair.left())
      visit(pair.right())
    }
  }

  visit(u64(@size()))
  var previous = 0
  for index in 0..@size() {
    (root, parent) = (@roots.pair(index), @parents.at(index))
    visit(root.left())
    visit(root.right())
    visit(leb128.zigzag(parent - previous))
    previous = parent
  }
}
