// A set of addresses that takes about four bytes for each, however far apart they lie. Every job
// has one, so bitmaps would cost the number of jobs times the heap's size.

const segment_size = 1 << 32

internal type PackedSet {
  // Segment n counts its addresses from n * segment_size, and has them in order.
  segments: List<List<u32>> = [],
  // New addresses wait here, repeats and all, so that adding a few never moves the rest.
  recent: List<Size> = [],
}
  claim every offsets in @segments { is_rising(offsets) }

spec fn is_rising(offsets: [u32]) -> Bool {
  every j, later in offsets {
    every i, earlier in offsets { i >= j or earlier < later }
  }
}

internal spec fn PackedSet.contains(self, at: Size) -> Bool {
  @recent.has(at) or is_packed(@segments, at)
}

spec fn is_packed(segments: [List<u32>], at: Size) -> Bool {
  at / segment_size < segments.size and segments[at / segment_size].has(u32(at % segment_size))
}

internal spec fn is_in_order(addresses: [Size]) -> Bool {
  every j, later in addresses {
    every i, earlier in addresses { i >= j or earlier < later }
  }
}

internal fn PackedSet.new() -> PackedSet { PackedSet {} }

internal fn PackedSet.has(self, address: Size) -> Bool {
  claim result == @contains(address)

  if @recent.has(address) { return true }
  offsets = @segments.get(address / segment_size) else return false
  offset = u32(address % segment_size)
  offsets.get(offsets.partition_point(each => each < offset)) == offset
}

internal fn PackedSet.add_all(edit self, take addresses: List<Size>) {
  claim every at: Size {
    @contains(at) == ((old self).contains(at) or (old addresses).has(at))
  }

  @recent.append(addresses)

  // Waiting for an eighth more keeps the total cost linear.
  if @recent.size > @segments.sum(offsets => offsets.size) / 8 { self = pack(@list()) }
}

// Also frees the memory of the addresses that it drops.
internal fn PackedSet.retain(edit self, is_kept: fn(Size) -> Bool) {
  self = pack(@list().filter(is_kept))
}

// Returns each address once, in order.
internal fn PackedSet.list(self) -> List<Size> {
  claim is_in_order(result) and every at: Size { result.has(at) == @contains(at) }

  var addresses = List<Size>()
  addresses.reserve(@segments.sum(offsets => offsets.size) + @recent.size)
  for n, offsets in @segments {
    invariant every at: Size {
      addresses.has(at) == (at / segment_size < n and is_packed(@segments, at))
    }

    spec so_far = addresses
    for done, offset in offsets {
      invariant every at: Size {
        addresses.has(at)
          == (so_far.has(at)
            or (at / segment_size == n and offsets[..done].has(u32(at % segment_size))))
      }

      addresses.push(n * segment_size + offset)
    }
  }

  addresses.extend(@recent)
  in_order(addresses)
}

// Sorts the addresses, and drops any repeats.
internal fn in_order(take addresses: List<Size>) -> List<Size> {
  claim is_in_order(result) and every at: Size { result.has(at) == (old addresses).has(at) }

  if not addresses.is_sorted() { addresses.sort() }
  addresses.dedup()
  addresses
}

fn pack(addresses: [Size]) -> PackedSet {
  proved require is_in_order(addresses)
  claim every at: Size { result.contains(at) == addresses.has(at) }

  var segments = List<List<u32>>()
  for done, address in addresses {
    // Nothing that's packed is above the last address, so the next keeps its segment in order.
    invariant every n, offsets in segments {
      every offset in offsets {
        done > 0 and n * segment_size + offset <= addresses[done - 1]
      }
    }

    while segments.size <= address / segment_size { segments.push([]) }
    segments[address / segment_size].push(u32(address % segment_size))
  }

  for edit offsets in segments { offsets.shrink_to_fit() }
  PackedSet { segments }
}
