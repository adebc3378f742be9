// Collects a worker's private objects, by copying the live ones to a new space (Cheney's
// algorithm).
//
// It's given no way to reach a shared object. Those are never traced, marked or moved, and a
// reference to one is passed over by comparing its address.

import ./objects { Header }

// A collection that's under way. Both spaces start at the address `base`. Once an object has been
// copied, its old header holds the complement of its new address, which is negative.
internal type Collector { base: Size, from: List<Int>, to: List<Int> = [] }

internal fn Collector.new(base: Size, take private_words: List<Int>) -> Collector {
  Collector { base, from: private_words }
}

// Keeps the object that a stored reference leads to, and returns what to store from now on.
internal inline fn Collector.keep(edit self, word: Int) -> Int {
  if word < @base { return word }  // It's shared, or empty.

  start = word - @base
  first_word = @from[start]
  if first_word < 0 { return ~first_word }

  address = @base + @to.size
  @to.extend(@from[start..start + Header.of_word(first_word).size()])
  @from[start] = ~address
  address
}

// Keeps all that the kept objects reach, and returns the new space. The space is its own queue, so
// a long chain needs no stack.
internal fn Collector.finish(take self) -> List<Int> {
  var start = 0
  while start < @to.size {
    header = Header.of_word(@to[start])
    for at in start + 1..start + 1 + header.refs {
      word = @keep(@to[at])
      @to[at] = word
    }

    start += header.size()
  }

  @to
}
