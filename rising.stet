// Lists that are in order and have no repeats.

// True if each item's key is greater than that of every item before it.
internal spec fn is_rising<T: Exact>(items: [T], key: fn(T) -> Int) -> Bool {
  every j, later in items {
    every i, earlier in items { i >= j or key(earlier) < key(later) }
  }
}

internal fn sorted_without_repeats(take addresses: List<Size>) -> List<Size> {
  claim is_rising(result, at => at)
  claim every at: Size { result.has(at) == (old addresses).has(at) }

  if not addresses.is_sorted() { addresses.sort() }
  addresses.dedup()
  addresses
}
