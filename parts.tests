import random
import ./pairs { max_pairs }

// The slow way to check a part, which visits all of its tree.
fn Parts.can_expand(self, number: u32, size: Int, level: Int) -> Bool {
  if size <= 1 { return size == 1 or number == 0 }
  halves = @levels[level].pairs.get(number) else return false
  @can_expand_halves(halves, size, level + 1)
}

fn Parts.can_expand_halves(self, halves: Pair, size: Int, level: Int) -> Bool {
  @can_expand(halves.left(), size.ceil_div(2), level)
    and @can_expand(halves.right(), size / 2, level)
}

type SmallWidth = Int where 1 <= it <= 70

test "a root passes just if it can be expanded, whatever pairs were offered" (
  width: SmallWidth,
  seed: u64,
) {
  var stored = Parts.new(width, max_pairs), rng = random.new(seed)
  for _ in 0..100 {
    pair = Pair(u32(rng.below(5)), u32(rng.below(5)))
    expect stored.has_root(pair, width) == stored.can_expand_halves(pair, width, 0)
    if stored.levels.size > 0 {
      _ = stored.restore_pair(pair, width, rng.below(stored.levels.size))
    }
  }
}

test "the pairs of real states all pass, lowest level first, and none passes twice" (
  width: SmallWidth,
  seed: u64,
) {
  var real = Parts.new(width, max_pairs), restored = copy real, rng = random.new(seed)
  roots = List.filled_by(20, _ => real.intern(List.filled_by(width, _ => u32(rng.below(4)))))
  for level in reverse 0..real.levels.size {
    for pair in real.levels[level].pairs {
      expect restored.restore_pair(pair, width, level)
      expect not restored.restore_pair(pair, width, level)
    }
  }

  expect roots.all(root => restored.has_root(root, width))
}

// At width 5, the left half has three values and the right has two.
test "a pair of two values can stand for three, once its left number is also a part's" {
  var stored = Parts.new(5, max_pairs)
  expect stored.restore_pair(Pair(0, 9), 5, 0) and not stored.has_root(Pair(0, 0), 5)
  expect stored.restore_pair(Pair(7, 8), 5, 1) and stored.has_root(Pair(0, 0), 5)
}

test "a pair is refused if its halves aren't stored" {
  var stored = Parts.new(8, max_pairs)
  expect stored.restore_pair(Pair(7, 8), 8, 1)
  expect not stored.restore_pair(each(Pair(0, 1), Pair(1, 0)), 8, 0) and stored.pair_count() == 1
}
