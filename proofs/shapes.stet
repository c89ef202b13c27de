// Why pairs that pass their checks stand for values.

part of parts

spec fn shorter_size(width: Width, level: Int) -> Int {
  if 0 <= level <= max_levels { width >> (level + 1) } else { 0 }
}

proof fn part_has_values(stored: Parts, number: u32, size: Int, level: Int) {
  require size >= 0
  decreases size
  claim stored.has_part(number, size, level)
    == stored.is_part(number, stored.part_values(number, size, level), level)

  if size > 1 and stored.stored_halves(number, level) is some(halves) {
    part_has_values(stored, halves.left(), size - size / 2, level + 1)
    part_has_values(stored, halves.right(), size / 2, level + 1)
  }
}

proof fn part_stays(before: Parts, after: Parts, number: u32, size: Int, level: Int) {
  require after.extends(before), before.has_part(number, size, level)
  decreases size
  claim after.has_part(number, size, level)

  if size > 1 {
    halves = before.levels[level].pairs[number]
    part_stays(before, after, halves.left(), size - size / 2, level + 1)
    part_stays(before, after, halves.right(), size / 2, level + 1)
  }
}

proof fn one_more_is_whole(before: Parts, after: Parts, pair: Pair, width: Width, level: Int) {
  spec size = shorter_size(width, level)

  require after.extends(before), before.is_whole(width), 0 <= level < before.levels.size
  require size == 1
    or (size > 1
      and before.has_part(pair.left(), size - size / 2, level + 1)
      and before.has_part(pair.right(), size / 2, level + 1))
  require every at, table in after.levels {
    every id in before.levels[at].pairs.size..table.pairs.size {
      at == level and table.pairs[id] == pair
    }
  }

  claim after.is_whole(width)

  if size > 1 {
    part_stays(before, after, pair.left(), size - size / 2, level + 1)
    part_stays(before, after, pair.right(), size / 2, level + 1)  // The same goes for both halves.
  }

  prove every at in 0..after.levels.size {
    every id: u32 {
      if id < after.levels[at].pairs.size { after.has_part(id, shorter_size(width, at), at) }
    }
  }
}
