// A set of addresses that takes about four bytes for each, however far apart they lie. Every job
// has one, so bitmaps would cost the number of jobs times the heap's size.

const segment_size = 1 << 32

internal type PackedSet {
  // Segment n counts its addresses from n * segment_size, and has them in order.
  segments: List<List<u32>> = [],
  // New addresses wait here, repeats and all, so that adding a few never moves the rest.
  recent: List<Size> = [],
}

internal fn PackedSet.new() -> PackedSet { PackedSet {} }

internal fn PackedSet.has(self, address: Size) -> Bool {
  if @recent.has(address) { return true }
  offsets = @segments.get(address / segment_size) else return false
  offset = u32(address % segment_size)
  offsets.get(offsets.partition_point(each => each < offset)) == offset
}

internal fn PackedSet.add_all(edit self, take addresses: List<Size>) {
  @recent.append(addresses)

  // Waiting for an eighth more keeps the total cost linear.
  if @recent.size > @segments.sum(offsets => offsets.size) / 8 { self = pack(@list()) }
}

// Also frees the memory of the addresses that it drops.
internal fn PackedSet.retain(edit self, is_kept: fn(Size) -> Bool) {
  self = pack(@list().filter(is_kept))
}

// Returns each address once, in order.
internal fn PackedSet.list(self) -> List<Size> {
  var addresses = List<Size>()
  addresses.reserve(@segments.sum(offsets => offsets.size) + @recent.size)
  for n, offsets in @segments {
    for offset in offsets { addresses.push(n * segment_size + offset) }
  }

  addresses.extend(@recent)
  in_order(addresses)
}

// Sorts the addresses, and drops any repeats.
internal fn in_order(take addresses: List<Size>) -> List<Size> {
  if not addresses.is_sorted() { addresses.sort() }
  addresses.dedup()
  addresses
}

// The addresses have to be in order.
fn pack(addresses: [Size]) -> PackedSet {
  var segments = List<List<u32>>()
  for address in addresses {
    while segments.size <= address / segment_size { segments.push([]) }
    segments[address / segment_size].push(u32(address % segment_size))
  }

  for edit offsets in segments { offsets.shrink_to_fit() }
  PackedSet { segments }
}
