// A worker should pay for what it changes, and not for what it shares.

import forkheap { Heap, Worker }
import tasks
import ./fixtures { Bulk, account, bulky_heap, root }

test "thirty workers share a heap's roots" {
  // The heap needs about 4 MiB.
  expect tasks.isolated(limits: tasks.Limits { memory: 12 << 20 }, () => {
    var heap = Heap.new()
    kind = heap.kind("security")
    for n in 0..30_000 {
      heap.set_root("security {n}", heap.allocate(kind, numbers: 1))
    }

    var snapshot = heap.arrange()
    expect snapshot.report(List.filled_by(30, _ => snapshot.fork())).pages_copied == 0
  }) succeeds
}

test "a write to a tiny heap costs little, even on the largest pages" {
  expect tasks.isolated(limits: tasks.Limits { memory: 1 << 20 }, () => {
    var heap = Heap.new(page_size: 1 << 30)
    heap.set_root("total", heap.allocate(heap.kind("total"), numbers: 1))
    var snapshot = heap.arrange()
    var worker = snapshot.fork()
    worker.set_number(root(worker, "total"), 0, 1)
    expect worker.pages_copied() == 1
  }) succeeds
}

test "a worker holds no copy of what it shares" {
  bulk = each(Bulk.all)

  // Each heap has a MiB or two, and its thirty page tables at most 3 MiB.
  expect tasks.isolated(limits: tasks.Limits { memory: 16 << 20 }, () => {
    var snapshot = bulky_heap(bulk).arrange()
    var workers = List.filled_by(30, _ => snapshot.fork())
    for edit worker in workers { leave_a_note(edit worker) }
    expect snapshot.report(workers).pages_copied == 30
  }) succeeds
}

test "a collection spends no time on what the worker hasn't changed" {
  bulk = each(Bulk.all)

  // A test counts CPU time in steps. A visit to each page or root would add over a billion.
  expect tasks.isolated(limits: tasks.Limits { cpu: :total(3s) }, () => {
    var snapshot = bulky_heap(bulk).arrange()
    var worker = snapshot.fork()
    for _ in 0..100_000 { leave_a_note(edit worker) }
  }) succeeds
}

test "starting over spends no time on what the worker hasn't changed" {
  bulk = each(Bulk.all)

  expect tasks.isolated(limits: tasks.Limits { cpu: :total(3s) }, () => {
    var snapshot = bulky_heap(bulk).arrange()
    var worker = snapshot.fork()
    for _ in 0..100_000 {
      leave_a_note(edit worker)
      worker.start_over()
    }
  }) succeeds
}

// Each way in which a worker can come to hold memory.
type Change = copied_pages | private_objects | added_roots | removed_roots

test "a worker that starts over lets go of its memory" {
  change = each(Change.all)

  // The heap needs about 2 MiB, and each of the sixty scenarios over 200 KiB.
  expect tasks.isolated(limits: tasks.Limits { memory: 6 << 20 }, () => {
    var heap = Heap.new()
    kind = heap.kind("filler")
    heap.set_root("table", heap.allocate(kind, numbers: 100_000))
    for n in 0..8000 { heap.set_root("old {n}", heap.allocate(kind)) }

    var snapshot = heap.arrange()
    var workers = List.filled_by(60, _ => snapshot.fork())
    for edit worker in workers {
      shared = root(worker, "table")
      for n in 0..8000 {
        match change {
          :copied_pages => worker.set_number(shared, 12 * n, 1)
          :private_objects => _ = worker.allocate(numbers: 11)
          :added_roots => worker.set_root("new {n}", shared)
          :removed_roots => worker.set_root("old {n}", none)
        }
      }

      worker.start_over()
    }

    expect snapshot.report(workers).pages_copied == 0
  }) succeeds
}

fn leave_a_note(edit worker: Worker) {
  note = worker.allocate(refs: 1)
  worker.set_ref(note, 0, root(worker, "accounts"))
  worker.set_ref(account(worker, 0), 0, note)
  worker.set_root("note", note)
  expect worker.collect().bytes_kept == 16
}
