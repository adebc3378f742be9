// A heap of five small objects, each a root: the positions a, b, c and d, and the rate q. A text
// such as "a c" names some of them.

import forkheap { Heap, Worker }
import ./fixtures { root }

pub const object_names: List<Text> = ["a", "b", "c", "d", "q"]

// Number 0 of each object is 10, 20 and so on.
pub fn load(edit heap: Heap, refs: Int = 0, numbers: Int = 3, names: [Text] = object_names) {
  for n, name in names {
    object = heap.allocate(heap.kind(if name == "q" { "rate" } else { "position" }), refs, numbers)
    heap.set_number(object, 0, 10 * (n + 1))
    heap.set_root(name, object)
  }
}

// The pages are 64 bytes, so by default two objects fit on one.
pub fn new_heap(refs: Int = 0, numbers: Int = 3) -> Heap {
  var heap = Heap.new(page_size: 64)
  load(edit heap, refs, numbers)
  heap
}

pub fn write(edit worker: Worker, names: Str) {
  for name in names.words() { worker.set_number(root(worker, name), 0, 1) }
}

pub fn rehearse(edit heap: Heap, job_name: Str, names: Str) {
  heap.rehearse((edit worker) => write(edit worker, names), job_name)
}

pub fn east_and_west(refs: Int = 0, numbers: Int = 3) -> Heap {
  var heap = new_heap(refs, numbers)
  rehearse(edit heap, "east", "a c")
  rehearse(edit heap, "west", "b d")
  heap
}
