// A worker's roots. It shares the heap's, of which there may be millions, and holds only its own
// changes to them.

import ./collector { Collector }
import ./memory { Memory }
import ./moves { Moves }

internal type Roots {
  // These name only shared objects, so a collection never has to look at them.
  internal readonly inherited: Frozen<Map<Text, Size>>,
  // The roots that this worker has set, which hide any inherited ones of the same names.
  own: Map<Text, Size> = Map(),
  // The inherited roots that it has removed.
  removed: Set<Text> = Set(),
}

internal fn Roots.new(take inherited: Frozen<Map<Text, Size>>) -> Roots { Roots { inherited } }

internal fn Roots.get(self, name: Str) -> Size? {
  if @own.get(name) is some(address) { return address }
  if @removed.has(name) { return none }
  try @inherited.get(name)
}

internal fn Roots.set(edit self, name: Str, address: Size) { @own[name] = address }

internal fn Roots.remove(edit self, name: Str) {
  _ = @own.swap_remove(name)
  if @inherited.has(name) { @removed.add(name) }
}

// Leaves just the inherited roots, and frees the memory of the changes.
internal fn Roots.drop_changes(edit self) {
  @own = Map()
  @removed = Set()
}

// True if each root names an object, and each inherited one a shared object.
internal spec fn Roots.are_sound(self, memory: Memory, shared_size: Int) -> Bool {
  memory.has_roots(@own)
    and memory.has_roots(@inherited.value)
    and every _, root in @inherited.value { root < shared_size }
}

// True if there are the same roots as `earlier`, and each has followed its object.
internal spec fn Roots.have_followed(self, earlier: Roots, moves: Moves) -> Bool {
  every name: Text {
    if earlier.get(name) is some(root) {
      @get(name) is some(new) and moves.of(root) == new
    } else {
      @get(name) is none
    }
  }
}

// Keeps each private object that a root names, and mends the root.
internal fn Roots.keep_private(edit self, edit collector: Collector) {
  collector.keep_roots(edit @own)
}
