// Starting over, on five small objects: the positions a, b, c and d, and the rate q.

import forkheap { Collection, Heap, Ref, Snapshot, Worker }
import ./five_objects { east_and_west, new_heap, object_names, write }
import ./fixtures { Call, account, call_worker, follow, heap_of_accounts, root }

const clean_report = "1 worker, pages of 64 bytes\nPages shared: 3 of 3\nPages copied: 0"

// It has q on page 0, a and c on page 1, and b and d on page 2.
fn new_snapshot() -> Snapshot { east_and_west(refs: 1, numbers: 2).arrange() }

fn expect_as_loaded(worker: Worker) {
  for n, name in object_names {
    object = root(worker, name)
    expect worker.number(object, 0) == 10 * (n + 1) and worker.number(object, 1) == 0
    expect worker.ref(object, 0) is none
  }
}

test "starting over undoes writes, and Refs to shared objects last" {
  var snapshot = new_snapshot()
  var worker = snapshot.fork()
  (a, q) = (root(worker, "a"), root(worker, "q"))
  worker.set_number(a, 0, 11)
  worker.set_number(q, 0, 51)
  expect worker.pages_copied() == 2

  worker.start_over()
  expect worker.number(a, 0) == 10 and worker.number(q, 0) == 50
  expect "{worker.report()}" == clean_report
}

test "a worker keeps its job, and a later write copies its page anew" {
  var snapshot = new_snapshot()
  var worker = snapshot.fork_for("east")
  (b, d) = (root(worker, "b"), root(worker, "d"))
  worker.set_number(b, 0, 21)
  worker.start_over()
  worker.set_number(d, 1, 7)

  expect worker.number(b, 0) == 20 and worker.number(d, 1) == 7
  expect "{worker.report()}" == """
    1 worker, pages of 64 bytes
    Pages shared: 2 of 3
    Pages copied: 1
    Copies  Job   Kind      Fields    In rehearsal
         1  east  position  number 1  other job
    """
}

test "starting over restores the roots" {
  var snapshot = new_snapshot()
  var worker = snapshot.fork()
  worker.set_root("a", none)
  worker.set_root("b", root(worker, "c"))
  worker.set_root("extra", root(worker, "q"))

  worker.start_over()
  expect worker.number(root(worker, "a"), 0) == 10 and worker.number(root(worker, "b"), 0) == 20
  expect worker.root("extra") is none
}

test "starting over drops the private objects, and later ones are collected as usual" {
  var snapshot = new_snapshot()
  var worker = snapshot.fork()
  (a, b) = (root(worker, "a"), root(worker, "b"))
  worker.set_ref(a, 0, worker.allocate(numbers: 1))
  worker.set_root("note", worker.allocate(numbers: 1))
  expect worker.private_bytes() == 32

  worker.start_over()
  expect worker.private_bytes() == 0 and worker.ref(a, 0) is none and worker.root("note") is none
  expect worker.collect() == Collection { pages_scanned: 0, bytes_kept: 0, bytes_freed: 0 }

  first = worker.allocate(numbers: 1)
  _ = worker.allocate(numbers: 1)
  worker.set_number(first, 0, 9)
  worker.set_ref(b, 0, first)
  expect worker.collect() == Collection { pages_scanned: 1, bytes_kept: 16, bytes_freed: 16 }
  expect worker.number(follow(worker, b, 0), 0) == 9
}

test "starting over changes no other worker" {
  var snapshot = new_snapshot()
  var workers = List.filled_by(2, _ => snapshot.fork())
  a = root(workers[0], "a")
  workers[0].set_number(a, 0, 11)
  workers[1].set_number(a, 0, 12)

  workers[0].start_over()
  expect workers[0].number(a, 0) == 10 and workers[1].number(a, 0) == 12
  report = snapshot.report(workers)
  expect report.pages == 3 and report.pages_shared == 2 and report.pages_copied == 1
  expect report.writes.map(write => Int(write.worker)) == [1]
}

test "a worker that has done nothing can start over, and again" {
  var snapshot = new_snapshot()
  var worker = snapshot.fork()
  worker.start_over()
  worker.start_over()
  expect "{worker.report()}" == clean_report
  expect_as_loaded(worker)
}

test "a worker of an empty heap can start over" {
  var snapshot = Heap.new().arrange()
  var worker = snapshot.fork()
  worker.set_root("note", worker.allocate())
  worker.start_over()
  expect worker.root("note") is none and worker.report() == snapshot.fork().report()
}

test "an earlier scenario's private Ref is stale, though a new object has its address" {
  call = each(Call.all)
  var snapshot = new_snapshot()
  var worker = snapshot.fork(), notes = List<Ref>()
  for scenario in 0..5 {
    own = worker.allocate(refs: 1, numbers: 1)
    for note in notes {
      expect call_worker(edit worker, call, note, own) fails :stale_ref
    }

    expect call_worker(edit worker, call, own, own) succeeds
    notes.push(own)
    if scenario == 2 { worker.collect() }
    worker.start_over()
  }
}

test "a rehearsal counts the writes of every scenario" {
  var heap = new_heap(refs: 1, numbers: 2)
  heap.rehearse((edit worker) => {
    for name in ["a", "c"] {
      write(edit worker, name)
      worker.start_over()
      expect "{worker.report()}" == clean_report
      expect_as_loaded(worker)
    }
  }, "east")

  var snapshot = heap.arrange()
  worker = snapshot.fork()
  expect object_names.map(name => Int(snapshot.pages_of(root(worker, name)).first))
    == [2, 0, 2, 0, 1]
}

test "workers that start over side by side each see only their latest scenario" {
  var snapshot = heap_of_accounts(20).arrange()
  var workers = List.filled_by(30, _ => snapshot.fork())
  workers.parallel_each((id, edit worker) => {
    for n in 0..=id % 20 {
      worker.start_over()
      worker.set_number(account(worker, n), 0, worker.number(account(worker, n), 0) + id)
    }
  })

  for id, worker in workers {
    expect worker.pages_copied() == 1
    for n in 0..20 {
      expect worker.number(account(worker, n), 0) == if n == id % 20 { 100 + id } else { 100 }
    }
  }
}
