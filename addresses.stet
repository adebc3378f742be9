// A set of addresses, as a bitmap in chunks. One bitmap of the whole heap would take each small
// rehearsal far longer to clear and to read than its job takes to run.

import bitset { BitSet }

internal const chunk_size = 1 << 15

// Chunk n counts its addresses from n * chunk_size. Only those in use are here.
internal type AddressSet {
  internal readonly chunks: Map<Size, BitSet> = Map(),
  // The position of the chunk that was last added to. The next address is usually in it too.
  latest: Size = 0,
}
  claim every _, chunk in @chunks {
    every offset: Int { offset < chunk_size or not chunk.has(offset) }
  }

internal fn AddressSet.new() -> AddressSet {
  claim every at: Int { not result.has(at) }

  AddressSet {}
}

internal fn AddressSet.has(self, address: Int) -> Bool {
  address >= 0
    and @chunks.get(address / chunk_size) is some(chunk)
    and chunk.has(address % chunk_size)
}

// Returns true if the address is new.
internal fn AddressSet.add(edit self, address: Size) -> ignorable Bool {
  claim result == not (old self).has(address)
  claim every at: Int { @has(at) == ((old self).has(at) or at == address) }

  n = address / chunk_size
  if @latest >= @chunks.size or @chunks.key_at(@latest) != n {
    @latest = @chunks.position_or_insert(n, BitSet.new())
  }

  @chunks.value_at(@latest).add(address % chunk_size)
}

internal fn AddressSet.add_all(edit self, other: AddressSet) {
  claim every at: Int { @has(at) == ((old self).has(at) or other.has(at)) }

  for n, chunk in other.chunks {
    invariant every at: Int {
      @has(at) == ((old self).has(at) or (other.has(at) and not _rest.has(at / chunk_size)))
    }

    @chunks.get_or_insert(n, BitSet.new()).add_all(chunk)
  }
}

// The addresses are in no particular order.
internal fn AddressSet.list(self) -> List<Size> {
  claim every at: Size { result.has(at) == @has(at) }

  var addresses = List<Size>()
  for n, chunk in @chunks {
    invariant every at: Size {
      addresses.has(at) == (@has(at) and not _rest.has(at / chunk_size))
    }

    spec so_far = addresses
    for offset in chunk.iter() {
      invariant every at: Size {
        addresses.has(at)
          == (so_far.has(at)
            or (@has(at) and at / chunk_size == n and not _rest.has(at % chunk_size)))
      }

      addresses.push(n * chunk_size + offset)
    }
  }

  addresses
}
