// What the claims mean by memory that's sound. Nothing here is compiled.

import ./objects { Header, Ref, no_object }
import ./sparse_bits { SparseBitSet }

internal spec data Object { start: Int, header: Header }

internal spec fn Object.end(self) -> Int { @start + 1 + @header.refs + @header.numbers }

// The words, and for each of them the object that it's a part of. The words alone would only say
// that if they were read from the first one on, so the proofs keep the layout beside them.
internal spec data Memory { words: List<Int>, layout: List<Object> }

internal spec fn Memory.is_start(self, at: Int) -> Bool {
  0 <= at < @layout.size and @layout[at].start == at
}

internal spec fn Memory.is_ref(self, at: Int) -> Bool {
  0 <= at < @layout.size and 1 <= at - @layout[at].start <= @layout[at].header.refs
}

// The objects fill the memory without overlapping, each begins with its header, and each of their
// references is empty or leads to the start of an object.
internal spec fn Memory.is_sound(self) -> Bool {
  @words.size == @layout.size
    and is_tiled(@layout)
    and (every at, word in @words {
      if @is_start(at) { word == @layout[at].header.word() }
    })
    and every at, word in @words {
      if @is_ref(at) { word == no_object or @is_start(word) }
    }
}

internal spec fn is_tiled(layout: [Object]) -> Bool {
  (every at, object in layout { 0 <= object.start <= at < object.end() <= layout.size })
    and every object in layout {
      every at, other in layout {
        if object.start <= at < object.end() { other == object }
      }
    }
}

internal spec fn Memory.has_roots(self, roots: Map<Text, Size>) -> Bool {
  every _, root in roots { @is_start(root) }
}

// True if this root now names the target, and the others are as they were.
internal spec fn has_set_root(
  roots: Map<Text, Size>,
  earlier: Map<Text, Size>,
  name: Str,
  target: Ref?,
) -> Bool {
  roots.get(name) == target?.address
    and every other: Text { other == name or roots.get(other) == earlier.get(other) }
}

internal spec fn Memory.has_starts(self, addresses: SparseBitSet) -> Bool {
  every at: Int {
    if addresses.has(at) { @is_start(at) }
  }
}

// True if the words are the earlier ones and then a new object, with empty references and zeros.
internal spec fn has_added(
  words: [Int],
  earlier: [Int],
  object: Ref,
  refs: Int,
  numbers: Int,
) -> Bool {
  object.address == earlier.size
    and words.size == earlier.size + 1 + refs + numbers
    and earlier.is_prefix_of(words)
    and every at in earlier.size + 1..words.size {
      words[at] == if at <= earlier.size + refs { no_object } else { 0 }
    }
}

// Returns the layout with one more object at its end.
internal spec fn with_object(layout: [Object], header: Header) -> [Object] {
  opaque

  claim result.size == layout.size + 1 + header.refs + header.numbers
  claim every at, object in result {
    object == if at < layout.size { layout[at] } else { Object { start: layout.size, header } }
  }

  claim if is_tiled(layout) { is_tiled(result) }

  layout + range_list(0, 1 + header.refs + header.numbers)
    .map(_ => Object { start: layout.size, header })
}
