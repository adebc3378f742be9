// A set of numbers, such as addresses or pages, as a bitmap in chunks. One bitmap of the whole heap
// would take each small rehearsal far longer to clear and to read than its job takes to run.
//
// Adding to it is quick, but it may take a bit for each word of the heap, so it's for the sets that
// a heap has only a few of. What each named job keeps goes in packed.stet's set instead.

import bitset { BitSet }

internal const chunk_size = 1 << 15

// Chunk n counts its numbers from n * chunk_size. Only those in use are here.
internal type SparseBitSet {
  internal readonly chunks: Map<Size, BitSet> = Map(),
  // The position of the chunk that was last added to. The next number is usually in it too.
  latest: Size = 0,
}
  claim every _, chunk in @chunks {
    every offset: Int { offset < chunk_size or not chunk.has(offset) }
  }

internal fn SparseBitSet.new() -> SparseBitSet {
  claim every at: Int { not result.has(at) }

  SparseBitSet {}
}

internal fn SparseBitSet.has(self, number: Int) -> Bool {
  number >= 0 and @chunks.get(number / chunk_size) is some(chunk) and chunk.has(number % chunk_size)
}

// Returns true if the number is new.
internal fn SparseBitSet.add(edit self, number: Size) -> ignorable Bool {
  claim result == not (old self).has(number)
  claim every at: Int { @has(at) == ((old self).has(at) or at == number) }

  n = number / chunk_size
  if @latest >= @chunks.size or @chunks.key_at(@latest) != n {
    @latest = @chunks.position_or_insert(n, BitSet.new())
  }

  @chunks.value_at(@latest).add(number % chunk_size)
}

internal fn SparseBitSet.add_all(edit self, other: SparseBitSet) {
  claim every at: Int { @has(at) == ((old self).has(at) or other.has(at)) }

  for n, chunk in other.chunks {
    invariant every at: Int {
      @has(at) == ((old self).has(at) or (other.has(at) and not _rest.has(at / chunk_size)))
    }

    @chunks.get_or_insert(n, BitSet.new()).add_all(chunk)
  }
}

// The numbers are in no particular order.
internal fn SparseBitSet.list(self) -> List<Size> {
  claim every at: Size { result.has(at) == @has(at) }

  var numbers = List<Size>()
  for n, chunk in @chunks {
    invariant every at: Size {
      numbers.has(at) == (@has(at) and not _rest.has(at / chunk_size))
    }

    spec so_far = numbers
    for offset in chunk.iter() {
      invariant every at: Size {
        numbers.has(at)
          == (so_far.has(at)
            or (@has(at) and at / chunk_size == n and not _rest.has(at % chunk_size)))
      }

      numbers.push(n * chunk_size + offset)
    }
  }

  numbers
}
