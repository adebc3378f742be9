// Takes the largest object that a header can describe, on the largest pages, through every stage.

import forkheap { Heap, max_fields }

fn main() {
  var heap = Heap.new(page_size: 1 << 30)
  last = max_fields - 1
  loaded = heap.allocate(heap.kind("huge"), refs: max_fields, numbers: max_fields)
  heap.set_number(loaded, last, 7)
  heap.set_root("huge", loaded)

  var snapshot = heap.arrange()
  var worker = snapshot.fork()
  huge = worker.root("huge") else panic("the root was lost")
  _ = worker.allocate()
  note = worker.allocate(numbers: 1)
  worker.set_number(note, 0, 8)
  worker.set_ref(huge, last, note)
  worker.collect()

  kept = worker.ref(huge, last) else panic("the note was lost")
  if worker.number(huge, last) != 7 or worker.number(kept, 0) != 8 { panic("a number changed") }
  if worker.report().writes.map(write => write.field) != [:ref(last)] {
    panic("the report is wrong")
  }

  worker.start_over()
  if worker.ref(huge, last) is not none or worker.pages_copied() != 0 { panic("a write is left") }
}
