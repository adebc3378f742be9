// A worker should pay for what it changes, and not for what it shares.

import forkheap { Heap }
import tasks

test "thirty workers share a heap's roots" {
  // The heap needs about 4 MiB.
  expect tasks.isolated(limits: tasks.Limits { memory: 12 << 20 }, () => {
    var heap = Heap.new()
    kind = heap.kind("security")
    for n in 0..30_000 {
      heap.set_root("security {n}", heap.allocate(kind, numbers: 1))
    }

    var snapshot = heap.arrange()
    expect snapshot.report(List.filled_by(30, _ => snapshot.fork())).pages_copied == 0
  }) succeeds
}
