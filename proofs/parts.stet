// Why a part's number and its values decide each other.

part of parts

// A stored pair never changes, so a number goes on standing for the same values.
pub proof fn part_is_kept(before: Parts, after: Parts, number: u32, values: [u32], level: Int) {
  require after.extends(before), before.is_part(number, values, level)

  about after.extends(before), before.is_part(number, values, level)

  decreases values.size

  claim after.is_part(number, values, level)

  if values.size > 1 {
    halves = before.levels[level].pairs[number]
    part_is_kept(before, after, halves.left(), left_half(values), level + 1)
    part_is_kept(before, after, halves.right(), right_half(values), level + 1)
  }
}

// Different values never share a number.
pub proof fn part_has_its_values(stored: Parts, number: u32, values: [u32], level: Int) {
  require stored.is_part(number, values, level)
  decreases values.size
  claim stored.part_values(number, values.size, level) == values

  if values.size > 1 {
    halves = stored.levels[level].pairs[number]
    part_has_its_values(stored, halves.left(), left_half(values), level + 1)
    part_has_its_values(stored, halves.right(), right_half(values), level + 1)
  }
}

// The same values never have two numbers, since no table has a pair twice.
pub proof fn part_has_one_number(stored: Parts, a: u32, b: u32, values: [u32], level: Int) {
  require stored.is_part(a, values, level), stored.is_part(b, values, level)
  decreases values.size
  claim a == b

  if values.size > 1 {
    first = stored.levels[level].pairs[a]
    second = stored.levels[level].pairs[b]
    part_has_one_number(stored, first.left(), second.left(), left_half(values), level + 1)
    part_has_one_number(stored, first.right(), second.right(), right_half(values), level + 1)
  }
}

proof fn part_has_one_pair(stored: Parts, halves: Pair, values: [u32], level: Int) {
  require values.size > 1, stored.are_halves(halves, values, level + 1)
  claim every number: u32 {
    if stored.is_part(number, values, level) { stored.stored_halves(number, level) == halves }
  } by {
    other = stored.stored_halves(number, level) else never
    part_has_one_number(stored, other.left(), halves.left(), left_half(values), level + 1)
    part_has_one_number(stored, other.right(), halves.right(), right_half(values), level + 1)
  }
}

pub proof fn root_has_its_values(stored: Parts, root: Pair, state: [u32]) {
  require stored.is_root(root, state)
  claim stored.joined_values(root, state.size, 0) == state

  part_has_its_values(stored, root.left(), left_half(state), 0)
  part_has_its_values(stored, root.right(), right_half(state), 0)
}

pub proof fn state_has_one_root(stored: Parts, a: Pair, b: Pair, state: [u32]) {
  require stored.is_root(a, state), stored.is_root(b, state)
  claim a == b

  part_has_one_number(stored, a.left(), b.left(), left_half(state), 0)
  part_has_one_number(stored, a.right(), b.right(), right_half(state), 0)
}
