// A number on or beside the edge of one of the first few chunks.
fn near_edge(choice: u8) -> Size { max(Int(choice) / 32 * chunk_size + Int(choice) % 4 - 2, 0) }

test "a sparse bit set agrees with a list" (first: List<u8>, second: List<u8>) {
  var set = SparseBitSet.new(), other = SparseBitSet.new()
  for choice in first { set.add(near_edge(choice)) }
  for choice in second { other.add(near_edge(choice)) }
  set.add_all(other)

  added = (first + second).map(choice => near_edge(choice))
  expect set.list().sorted() == Set.of(added).keys().sorted()
  for choice in 0..256 {
    number = near_edge(u8(choice))
    expect set.has(number) == added.has(number)
  }
}
