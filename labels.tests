// These are at the edges of pages, and of the numbers that a handle can have.
const edges: List<u32> = [0, 1, 31, 32, 63, 64, 65, 127, 128, 65_535, 65_536, 0xffff_ffff]

test "labels come back as a plain map of the first ones has them" (given: List<(u8, u32)>) {
  var labels = Labels.new(), plain = Map<u32, u32>()
  for (choice, label) in given {
    index = edges[choice % edges.size]
    expect labels.add(index, label) == not plain.has(index)
    _ = plain.get_or_insert(index, label)
  }

  for index in edges { expect labels.get(index) == plain.get(index) }
  expect labels.order == plain.keys()
}

test "one label takes one page, however late its state is" {
  var labels = Labels.new()
  expect labels.bytes_used() == 0
  expect labels.add(each(edges), 0) and labels.bytes_used() == page_bytes + 4
}
