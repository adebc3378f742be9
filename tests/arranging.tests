import forkheap { Heap }
import ./fixtures { follow, root }

test "garbage is dropped, and the rest keeps its contents and its links" {
  // These sizes put the objects on, across and well past the edges of the 64-word mark blocks.
  gap = each(0, 1, 59, 60, 61, 62, 200)
  length = each(1, 61, 62, 63, 300)

  var heap = Heap.new(page_size: 64)
  kind = heap.kind("thing")
  garbage = heap.allocate(kind, refs: 1, numbers: gap)
  series = heap.allocate(kind, refs: 1, numbers: length)
  heap.set_ref(garbage, 0, series)
  _ = heap.allocate(kind, numbers: gap)
  index = heap.allocate(kind, refs: 3)
  _ = heap.allocate(kind)
  heap.set_ref(index, 0, series)
  heap.set_ref(index, 2, index)
  heap.set_ref(series, 0, index)
  for n in 0..length { heap.set_number(series, n, n - 2) }
  heap.set_root("index", index)
  heap.set_root("series", series)

  var snapshot = heap.arrange()
  expect snapshot.bytes() == 8 * (2 + length + 4)
  worker = snapshot.fork()
  (new_index, new_series) = (root(worker, "index"), root(worker, "series"))
  expect follow(worker, new_index, 0) == new_series and worker.ref(new_index, 1) is none
  expect follow(worker, new_index, 2) == new_index and follow(worker, new_series, 0) == new_index
  for n in 0..length { expect worker.number(new_series, n) == n - 2 }
}

test "a heap with no roots is arranged to nothing" {
  var heap = Heap.new()
  _ = heap.allocate(heap.kind("thing"), refs: 2, numbers: 100)
  expect heap.arrange().bytes() == 0
}

test "a long chain is arranged" {
  var heap = Heap.new()
  kind = heap.kind("link")
  for _ in 0..100_000 {
    link = heap.allocate(kind, refs: 2)
    heap.set_ref(link, 0, heap.root("chain"))
    heap.set_root("chain", link)
  }

  expect heap.arrange().bytes() == 2_400_000
}
