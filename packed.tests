// An address on or beside the edge of one of the first few segments.
fn near_edge(choice: u8) -> Size {
  max(Int(choice) / 64 * segment_size + Int(choice) % 64 - 32, 0)
}

fn expect_just(set: PackedAddresses, addresses: [Size]) {
  expect set.list() == Set.of(addresses).keys().sorted()
  for choice in 0..256 {
    address = near_edge(u8(choice))
    expect set.has(address) == addresses.has(address)
  }
}

test "a packed set agrees with a list" (batches: List<List<u8>>) {
  var set = PackedAddresses.new(), added = List<Size>()
  for batch in batches {
    addresses = batch.map(choice => near_edge(choice))
    added.extend(addresses)
    set.add_all(addresses)
    expect_just(set, added)
  }

  set.retain(address => address % 3 == 0)
  expect_just(set, added.filter(address => address % 3 == 0))
}

test "a few new addresses wait, and repeats don't pile up" {
  var set = PackedAddresses.new()
  evens: List<Size> = List.filled_by(800, n => 2 * n)
  set.add_all(evens)
  set.add_all([7, 2, 7])
  expect set.recent.size == 3
  expect_just(set, evens + [7])

  for _ in 0..10_000 { set.add_all([7]) }
  expect set.segments[0].size == 801 and set.recent.size <= 100
}
