// What the claims mean by moving objects without harming them, as both arranging and collecting
// do. Nothing here is compiled.

import ./jobs { Jobs }
import ./memory { Memory, Object, is_tiled }
import ./objects { Header, no_object, word_bytes }

// `to` has the new address of each old word, or none if it was dropped. `from` has the old address
// of each new word, or none if it's padding.
internal spec data Moves { to: List<Int?>, from: List<Int?> }

// What a stored reference should become, or none if its object was dropped.
internal spec fn Moves.of(self, at: Int) -> Int? {
  if at == no_object { no_object } else if 0 <= at < @to.size { @to[at] } else { none }
}

// The two lists agree, so no two words get one place, and each object moves or is dropped whole.
internal spec fn Moves.fits(self, layout: [Object]) -> Bool {
  @to.size == layout.size
    and (every at, to in @to {
      if to is some(new) { 0 <= new < @from.size and @from[new] == at }
    })
    and (every new, from in @from {
      if from is some(at) { 0 <= at < @to.size and @to[at] == new }
    })
    and every at, object in layout {
      0 <= object.start <= at
        and if @to[object.start] is some(start) {
          @to[at] == start + at - object.start
        } else {
          @to[at] is none
        }
    }
}

// What the word at this address should become. Only a reference changes, to follow its object.
internal spec fn Moves.mended(self, before: Memory, at: Int) -> Int? {
  if not (0 <= at < before.words.size) { return none }
  if before.is_ref(at) { @of(before.words[at]) } else { before.words[at] }
}

// The object that a new word is a part of. A word of padding is an object with no fields.
spec fn object_at(layout: [Object], new: Int, from: Int?) -> Object {
  if from is some(at) and 0 <= at < layout.size {
    Object { start: new - (at - layout[at].start), header: layout[at].header }
  } else {
    Object { start: new, header: Header { kind: 0, refs: 0, numbers: 0 } }
  }
}

internal spec fn Moves.new_layout(self, layout: [Object]) -> [Object] {
  opaque

  claim result.size == @from.size
  claim every new, object in result { object == object_at(layout, new, @from[new]) }

  range_list(0, @from.size).map(new => object_at(layout, new, @from[new]))
}

// True if each object that was kept has its header and its numbers, and references to the same
// objects as before, which were therefore kept too.
internal spec fn Moves.turns(self, before: Memory, after: Memory) -> Bool {
  @fits(before.layout)
    and after.layout == @new_layout(before.layout)
    and after.words.size == @from.size
    and every new, word in after.words {
      if @from[new] is some(at) { @mended(before, at) == word } else { word == 0 }
    }
}

// True if there are the same roots, and each has followed its object.
internal spec fn Moves.carries(self, before: Map<Text, Size>, after: Map<Text, Size>) -> Bool {
  (every name, _ in after { before.has(name) })
    and every name, root in before { after.get(name) is some(new) and @of(root) == new }
}

// True if just the written objects went to `written_start` or above, and no word of one is on a
// page with a word of a quiet object.
internal spec fn Moves.separates(
  self,
  before: Memory,
  jobs: Jobs,
  written_start: Int,
  page_size: Int,
) -> Bool {
  page_size > 0
    and @to.size == before.layout.size
    and (every at, object in before.layout {
      if @to[at] is some(new) { (new >= written_start) == jobs.is_written(object) }
    })
    and every a in @to {
      every b in @to {
        if a is some(quiet) and b is some(changed) and quiet < written_start <= changed {
          quiet * word_bytes / page_size < changed * word_bytes / page_size
        }
      }
    }
}

// True if there's no padding from `written_start` on, and any word there that's between two of
// objects with the same writers is of an object with those writers too.
internal spec fn Moves.groups(self, before: Memory, jobs: Jobs, written_start: Int) -> Bool {
  (every new, from in @from { new < written_start or from is not none })
    and every a, first in before.layout {
      every b, between in before.layout {
        every c, last in before.layout {
          if @of(a) is some(low)
              and @of(b) is some(middle)
              and @of(c) is some(high)
              and written_start <= low <= middle <= high
              and jobs.have_same_writers(first, last) {
            jobs.have_same_writers(first, between)
          }
        }
      }
    }
}

internal proof fn moving_keeps_sound(before: Memory, after: Memory, moves: Moves) {
  require before.is_sound(), moves.turns(before, after)
  claim every at, to in moves.to {
    if to is some(new) { after.is_start(new) == before.is_start(at) }
  }

  claim after.is_sound()

  prove every new, object in after.layout {
    0 <= object.start <= new < object.end() <= after.layout.size
  } by {
    arrives_whole(before, moves, new, new)
  }

  prove every new, object in after.layout {
    every other in object.start..object.end() { after.layout[other] == object }
  } by {
    arrives_whole(before, moves, new, other)
  }
}

// The object that `new` is a part of fits in the new memory, and has all of its words.
proof fn arrives_whole(before: Memory, moves: Moves, new: Int, other: Int) {
  spec layout = moves.new_layout(before.layout)

  require is_tiled(before.layout), moves.fits(before.layout), 0 <= new < moves.from.size

  claim 0 <= layout[new].start <= new < layout[new].end() <= layout.size
  claim if layout[new].start <= other < layout[new].end() { layout[other] == layout[new] }

  if moves.from[new] is some(at) {
    object = before.layout[at]
    prove before.layout[object.end() - 1] == object
    if layout[new].start <= other < layout[new].end() {
      prove before.layout[at + other - new] == object
    }
  }
}
