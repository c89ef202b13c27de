fn parents_of(plain: [u32]) -> Parents {
  var parents = Parents.new()
  for parent in plain { parents.push(parent) }
  parents
}

fn Parents.list(self) -> List<u32> { List.filled_by(@size(), index => u32(@at(index))) }

test "parents come back as a plain list has them" (runs: List<(u32, u8, u8)>) {
  var plain = List<u32>()
  for (first, step, count) in runs {
    for n in 0..Int(count) % 100 { plain.push(first +% u32(n * (step % 16))) }
  }

  expect parents_of(plain).list() == plain
}

test "a block is only packed if its parents are within a byte of each other" {
  lowest: u32 = each(0, 1000, 0xffff_feff)
  spread: u32 = each(255, 256)
  plain = List.filled_by(block_size + 1, n => if n == 7 { lowest } else { lowest + spread })
  parents = parents_of(plain)
  expect parents.list() == plain and parents.far_parents.is_empty() == (spread == 255)
}
