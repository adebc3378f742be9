// A set of addresses that takes about four bytes for each, however far apart they lie. It's for
// what a named job wrote. There may be any number of those jobs, so a SparseBitSet for each would
// cost that number times the heap's size.

import ./rising { is_rising, sorted_without_repeats }

const segment_size = 1 << 32

internal type PackedAddresses {
  // Segment n counts its addresses from n * segment_size, and has them in order.
  segments: List<List<u32>> = [],
  // New addresses wait here, repeats and all, so that adding a few never moves the rest.
  recent: List<Size> = [],
}
  claim every offsets in @segments { is_rising(offsets, offset => offset) }

// What `has` returns, in a form that claims can use of every address.
internal spec fn PackedAddresses.spec_has(self, at: Size) -> Bool {
  @recent.has(at) or is_packed(@segments, at)
}

spec fn is_packed(segments: [List<u32>], at: Size) -> Bool {
  at / segment_size < segments.size and segments[at / segment_size].has(u32(at % segment_size))
}

internal fn PackedAddresses.new() -> PackedAddresses { PackedAddresses {} }

internal fn PackedAddresses.has(self, address: Size) -> Bool {
  claim result == @spec_has(address)

  if @recent.has(address) { return true }
  offsets = @segments.get(address / segment_size) else return false
  offset = u32(address % segment_size)
  offsets.get(offsets.partition_point(each => each < offset)) == offset
}

internal fn PackedAddresses.add_all(edit self, take addresses: List<Size>) {
  claim every at: Size {
    @spec_has(at) == ((old self).spec_has(at) or (old addresses).has(at))
  }

  @recent.append(addresses)

  // Waiting for an eighth more keeps the total cost linear.
  if @recent.size > @segments.sum(offsets => offsets.size) / 8 { self = pack(@list()) }
}

// Also frees the memory of the addresses that it drops.
internal fn PackedAddresses.retain(edit self, is_kept: fn(Size) -> Bool) {
  self = pack(@list().filter(is_kept))
}

// Returns each address once, in order.
internal fn PackedAddresses.list(self) -> List<Size> {
  claim is_rising(result, at => at) and every at: Size { result.has(at) == @spec_has(at) }

  var addresses = List<Size>()
  addresses.reserve(@segments.sum(offsets => offsets.size) + @recent.size)
  for n, offsets in @segments {
    invariant every at: Size {
      addresses.has(at) == (at / segment_size < n and is_packed(@segments, at))
    }

    spec so_far = addresses
    for done, offset in offsets {
      invariant every at: Size {
        addresses.has(at)
          == (so_far.has(at)
            or (at / segment_size == n and offsets[..done].has(u32(at % segment_size))))
      }

      addresses.push(n * segment_size + offset)
    }
  }

  addresses.extend(@recent)
  sorted_without_repeats(addresses)
}

fn pack(addresses: [Size]) -> PackedAddresses {
  proved require is_rising(addresses, at => at)
  claim every at: Size { result.spec_has(at) == addresses.has(at) }

  var segments = List<List<u32>>()
  for done, address in addresses {
    // Nothing that's packed is above the last address, so the next keeps its segment in order.
    invariant every n, offsets in segments {
      every offset in offsets {
        done > 0 and n * segment_size + offset <= addresses[done - 1]
      }
    }

    while segments.size <= address / segment_size { segments.push([]) }
    segments[address / segment_size].push(u32(address % segment_size))
  }

  for edit offsets in segments { offsets.shrink_to_fit() }
  PackedAddresses { segments }
}
