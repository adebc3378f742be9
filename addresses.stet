// A set of addresses, as a bitmap in chunks. One bitmap of the whole heap would take each small
// rehearsal far longer to clear and to read than its job takes to run.

import bitset { BitSet }

internal const chunk_size = 1 << 15

// Chunk n counts its addresses from n * chunk_size.
internal type AddressSet { internal readonly chunks: List<BitSet> = [] }
  claim every chunk in @chunks {
    every offset: Int { offset < chunk_size or not chunk.has(offset) }
  }

internal fn AddressSet.new() -> AddressSet {
  claim every at: Int { not result.has(at) }

  AddressSet {}
}

internal fn AddressSet.has(self, address: Int) -> Bool {
  address >= 0
    and address / chunk_size < @chunks.size
    and @chunks[address / chunk_size].has(address % chunk_size)
}

internal inline fn AddressSet.add(edit self, address: Size) {
  claim every at: Int { @has(at) == ((old self).has(at) or at == address) }

  if address / chunk_size >= @chunks.size { @grow_to(address / chunk_size + 1) }
  @chunks[address / chunk_size].add(address % chunk_size)
}

internal fn AddressSet.add_all(edit self, other: AddressSet) {
  claim every at: Int { @has(at) == ((old self).has(at) or other.has(at)) }

  @grow_to(other.chunks.size)
  for n, chunk in other.chunks { @chunks[n].add_all(chunk) }
}

internal fn AddressSet.list(self) -> List<Size> {
  var addresses = List<Size>()
  for n, chunk in @chunks {
    for offset in chunk.iter() { addresses.push(n * chunk_size + offset) }
  }

  addresses
}

fn AddressSet.grow_to(edit self, count: Size) {
  claim @chunks.size >= count and every at: Int { @has(at) == (old self).has(at) }

  while @chunks.size < count { @chunks.push(BitSet.new()) }
}
