// A rehearsal that follows another should take time by what its job does, whatever the heap's size.

import forkheap { Heap }
import tasks
import ./fixtures { root }

test "a thousand rehearsals in an isolated task don't each copy the heap" {
  expect tasks.isolated(limits: tasks.Limits { cpu: :total(1s) }, () => {
    var heap = Heap.new(page_size: 1 << 20)
    for n in 0..2 {
      heap.set_root("table {n}", heap.allocate(heap.kind("table"), numbers: 600_000))
    }

    heap.set_root("account", heap.allocate(heap.kind("account"), numbers: 1))
    for n in 0..1000 {
      heap.rehearse((edit worker) => worker.set_number(root(worker, "account"), 0, 1), "job {n}")
    }
  }) succeeds
}
