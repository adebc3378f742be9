// Loads a random graph into a heap and into the plain model.

import forkheap { Heap, Ref }
import random
import ./model { Model }

// A heap beside its model, with the Ref of each object.
pub data Loader { heap: Heap, rng: random.Rng, model: Model = Model {}, refs: List<Ref> = [] }

// Objects share kinds, since a heap has only so many.
pub fn kind_of(id: Int) -> Text { "kind {id % 23}" }

// Adds some objects, a few of which span several pages. It also rewrites some of the earlier ones
// and moves the roots, so an object can become garbage, or stop being garbage.
pub fn Loader.load_more(edit self) {
  first_new = @refs.size
  for id in first_new..first_new + 1 + @rng.below(40) {
    most = if @rng.below(10) == 0 { 70 } else { 4 }
    (ref_count, number_count) = (@rng.below(most), @rng.below(most))
    _ = @model.allocate(ref_count, number_count)
    @refs.push(@heap.allocate(@heap.kind(kind_of(id)), ref_count, number_count))
  }

  for id in 0..@refs.size {
    if id >= first_new or @rng.below(4) == 0 { @fill(id) }
  }

  for n in 0..3 {
    id = @rng.below(@refs.size)
    @model.set_root("root {n}", id)
    @heap.set_root("root {n}", @refs[id])
  }
}

fn Loader.fill(edit self, id: Int) {
  for n, edit number in @model.objects[id].numbers {
    number = @rng.below(400) - 2  // These are easy to mistake for addresses.
    @heap.set_number(@refs[id], n, number)
  }

  for n, edit target in @model.objects[id].refs {
    target = if @rng.below(5) > 0 { @rng.below(@refs.size) } else { none }
    @heap.set_ref(@refs[id], n, target.map(other => @refs[other]))
  }
}

// Compares every root and object, including the garbage.
pub fn Loader.compare(self) {
  for n in 0..4 {
    expect @heap.root("root {n}") == @model.roots.get("root {n}").map(id => @refs[id])
  }

  for id, object in @model.objects {
    for n, number in object.numbers { expect @heap.number(@refs[id], n) == number }
    for n, target in object.refs {
      expect @heap.ref(@refs[id], n) == target.map(other => @refs[other])
    }
  }
}
