// Collects a worker's private objects, by copying the live ones to a new space (Cheney's
// algorithm).
//
// It's given no way to reach a shared object. Those are never traced, marked or moved, and a
// reference to one is passed over by comparing its address.

part proofs/collecting

import bitset { BitSet }
import ./memory { Memory, Object }
import ./moves { Moves }
import ./objects { Header, no_object }

// A collection that's under way. Both spaces start at the address `base`. Once an object has been
// copied, its old header holds the complement of its new address, which is negative.
internal type Collector {
  internal readonly base: Size,
  from: List<Int>,
  internal readonly to: List<Int> = [],
  // All of the worker's memory as it was, and where each word has gone so far.
  internal readonly before: ProofOnly<Memory>,
  internal readonly moves: ProofOnly<Moves>,
}

internal fn Collector.new(
  base: Size,
  take private_words: List<Int>,
  before: ProofOnly<Memory>,
) -> Collector {
  proved require base <= before.words.size and before.words[base..] == private_words
  claim result.base == base and result.before == before
  claim if before.is_sound() and every at in 0..base { before.layout[at].end() <= base } {
    result.is_under_way(0)
  }

  Collector {
    base,
    from: private_words,
    before,
    moves: proof_only(first_moves(base, before.words.size)),
  }
}

// Keeps the objects that the roots name, and mends the roots.
internal fn Collector.keep_roots(edit self, edit roots: Map<Text, Size>) {
  spec is_sound = (old self).is_under_way(0) and (old @before).has_roots(old roots)
  claim if is_sound {
    @is_under_way(0) and @follows(old self) and @moves.carries(old roots, roots)
  }

  for _, edit address in roots {
    invariant if is_sound { @is_under_way(0) and @follows(old self) }
    invariant every name, _ in roots { (old roots).has(name) }
    invariant if is_sound {
      every name, root in old roots {
        roots.get(name) is some(new)
          and if _rest.has(name) { new == root } else { @moves.of(root) == new }
      }
    }

    address = @keep(address)
  }
}

// Keeps the objects that the words in these places refer to, and mends those words.
internal fn Collector.keep_each(edit self, edit words: [Int], places: BitSet) {
  spec is_sound = (old self).is_under_way(0) and every place, word in old words {
    if places.has(place) { (old @before).is_start(word) }
  }

  claim every place, word in old words { places.has(place) or words[place] == word }
  claim if is_sound {
    @is_under_way(0) and @follows(old self) and every place, word in old words {
      if places.has(place) { @moves.of(word) == words[place] }
    }
  }

  for place in places.iter() {
    invariant every at, word in old words {
      (places.has(at) and not _rest.has(at)) or words[at] == word
    }

    invariant if is_sound {
      @is_under_way(0) and @follows(old self) and every at, word in old words {
        if places.has(at) and not _rest.has(at) { @moves.of(word) == words[at] }
      }
    }

    words[place] = @keep(words[place])
  }
}

// Keeps the object that a stored reference leads to, and returns what to store from now on.
inline fn Collector.keep(edit self, word: Int) -> Int {
  claim every scanned: Int {
    if (old self).is_under_way(scanned) and (word == no_object or @before.is_start(word)) {
      @is_under_way(scanned) and @follows(old self) and @moves.of(word) == result
    }
  }

  if word < @base { return word }  // It's shared, or empty.

  start = word - @base
  first_word = @from[start]
  if first_word < 0 { return ~first_word }

  address = @base + @to.size
  size = Header.of_word(first_word).size()
  @to.extend(@from[start..start + size])
  @moves = proof_only(with_kept(@moves, word, word + size))
  @from[start] = ~address
  address
}

// Keeps all that the kept objects reach. The new space is its own queue, so a long chain needs no
// stack.
internal fn Collector.keep_reachable(edit self) {
  spec is_sound = (old self).is_under_way(0)
  claim if is_sound { @is_under_way(@to.size) and @follows(old self) }

  var start = 0
  while start < @to.size {
    invariant if is_sound {
      @is_under_way(start) and @follows(old self) and @is_between_objects(start)
    }

    header = Header.of_word(@to[start])
    spec object = Object { start: @base + start, header }
    prove if is_sound { @has_copy(object) } by {
      if is_sound { next_object(self, start) }
    }

    for at in start + 1..start + 1 + header.refs {
      invariant if is_sound {
        @is_under_way(at) and @follows(old self) and @has_copy(object)
      }

      word = @keep(@to[at])
      @to[at] = word
    }

    start += header.size()
  }
}

// Returns the new space.
internal fn Collector.finish(take self) -> List<Int> { @to }
