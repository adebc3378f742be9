// What's true while a collection is under way.

part of collector

// The moves before any object has been kept: the shared words stay, and the private ones are
// dropped.
spec fn first_moves(base: Int, size: Int) -> Moves {
  opaque

  require 0 <= base <= size
  claim result.to.size == size and result.from.size == base
  claim every at, to in result.to {
    if at < base { to == at } else { to is none }
  }

  claim every at, from in result.from { from == at }

  Moves {
    to: range_list(0, size).map(at => if at < base { some(at) } else { none }),
    from: range_list(0, base).map(at => some(at)),
  }
}

// Returns the moves once the words in start..end have gone to the end of the new memory.
spec fn with_kept(moves: Moves, start: Int, end: Int) -> Moves {
  opaque

  require start <= end
  claim result.to.size == moves.to.size and result.from.size == moves.from.size + end - start
  claim every at, to in result.to {
    if start <= at < end { to == moves.from.size + at - start } else { to == moves.to[at] }
  }

  claim every new, from in result.from {
    if new < moves.from.size {
      from == moves.from[new]
    } else {
      from == start + new - moves.from.size
    }
  }

  Moves {
    to: range_list(0, moves.to.size)
      .map(at => if start <= at < end { some(moves.from.size + at - start) } else { moves.to[at] }),
    from: moves.from + range_list(start, end).map(at => some(at)),
  }
}

// True if the two spaces agree with the moves so far, and the first `scanned` new words have been
// mended.
internal spec fn Collector.is_under_way(self, scanned: Int) -> Bool {
  @before.is_sound()
    and @before.words.size == @base + @from.size
    and @moves.fits(@before.layout)
    and @moves.from.size == @base + @to.size
    and scanned <= @to.size
    and (every at in 0..@base { @moves.to[at] == at and @before.layout[at].end() <= @base })
    and (every at, word in @from {
      if @before.is_start(@base + at) and @moves.to[@base + at] is some(new) {
        word == -1 - new
      } else {
        word == @before.words[@base + at]
      }
    })
    and every at, word in @to {
      @moves.from[@base + at] is some(source)
        and if at < scanned {
          @moves.mended(@before, source) == word
        } else {
          @before.words[source] == word
        }
    }
}

// True if it's the same collection, and whatever `earlier` had kept is still in the same place.
internal spec fn Collector.follows(self, earlier: Collector) -> Bool {
  @base == earlier.base
    and @before == earlier.before
    and @moves.to.size == earlier.moves.to.size
    and every at, to in earlier.moves.to { to is none or @moves.to[at] == to }
}

// True if the new word before this one, if there is one, is the last of its object.
spec fn Collector.is_between_objects(self, at: Int) -> Bool {
  at == 0
    or (0 < at
      and @base + at <= @moves.from.size
      and @moves.from[@base + at - 1] is some(last)
      and @before.layout.get(last) is some(object)
      and object.end() == last + 1)
}

// True if this is where one whole object has been copied to.
spec fn Collector.has_copy(self, new: Object) -> Bool {
  @base <= new.start
    and new.end() <= @moves.from.size
    and @moves.from[new.start] is some(start)
    and @before.is_start(start)
    and @before.layout[start].header == new.header
    and every at in new.start..new.end() { @moves.from[at] == start + at - new.start }
}

proof fn next_object(collector: Collector, at: Int) {
  spec new = collector.base + at

  require collector.is_under_way(at), collector.is_between_objects(at), at < collector.to.size

  claim collector.to[at] >= 0
    and collector.has_copy(Object { start: new, header: Header.of_word(collector.to[at]) })

  if collector.moves.from[new] is some(start) {
    object = collector.before.layout[start]
    if object.start < start {
      prove collector.before.layout[start - 1] == object
        and collector.moves.to[start - 1] == new - 1
    }

    prove every other in new..new + object.end() - start {
      collector.moves.to[start + other - new] == other
    }
  }
}
