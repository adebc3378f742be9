import forkheap { CopyingWrite, Heap, Snapshot }
import ./fixtures { account, heap_of_accounts, root }

// The table and 15 quiet accounts take pages 0 to 7, and account 3 is alone on page 8.
fn rehearsed_snapshot() -> Snapshot {
  var heap = heap_of_accounts(16)
  heap.rehearse((edit worker) => worker.set_number(account(worker, 3), 0, 1))
  heap.arrange()
}

test "a report names the first write to each copied page" {
  var snapshot = rehearsed_snapshot()
  var worker = snapshot.fork()
  (expected, surprise) = (account(worker, 3), account(worker, 0))
  worker.set_number(expected, 0, 1)
  worker.set_ref(expected, 0, none)
  worker.set_ref(surprise, 0, none)

  report = worker.report()
  expect report.pages == 9 and report.pages_shared == 7 and report.pages_copied == 2
  expect report.writes == [
    CopyingWrite {
      worker: 0,
      page: 8,
      object: expected,
      kind: "account",
      field: :number(0),
      was_rehearsed: true,
    },
    CopyingWrite {
      worker: 0,
      page: 2,
      object: surprise,
      kind: "account",
      field: :ref(0),
      was_rehearsed: false,
    },
  ]
}

test "a team's report counts every copy, and shows the costliest writes first" {
  var snapshot = rehearsed_snapshot()
  var workers = List.filled_by(3, _ => snapshot.fork())
  accounts = root(workers[1], "accounts")
  for n in [9, 2] { workers[1].set_ref(accounts, n, none) }
  for edit worker in workers { worker.set_number(account(worker, 3), 0, 1) }
  workers[2].set_number(account(workers[2], 15), 0, 1)

  report = snapshot.report(workers)
  expect report.writes.map(write => write.worker) == [0, 1, 1, 1, 2, 2]
  expect "{report}" == """
    3 workers, pages of 64 bytes
    Pages shared: 5 of 9
    Pages copied: 6
    Copies  Kind     Fields       In rehearsal
         3  account  number 0     written
         2  table    refs 2 to 9  quiet
         1  account  number 0     quiet
    """
}

test "with no workers, every page is shared" {
  expect "{rehearsed_snapshot().report([])}"
    == "0 workers, pages of 64 bytes\nPages shared: 9 of 9\nPages copied: 0"
}

test "another snapshot's worker is refused" {
  var other = rehearsed_snapshot()
  expect rehearsed_snapshot().report([other.fork()]) fails :foreign_worker
}

test "writes all over one large object share a row, and its counts have commas" {
  var heap = Heap.new(page_size: 64)
  heap.set_root("prices", heap.allocate(heap.kind("prices"), numbers: 20_000))
  var snapshot = heap.arrange()
  var worker = snapshot.fork()
  for n in 0..20_000 { worker.set_number(root(worker, "prices"), n, 1) }

  expect "{worker.report()}" == """
    1 worker, pages of 64 bytes
    Pages shared: 0 of 2,501
    Pages copied: 2,501
    Copies  Kind    Fields              In rehearsal
     2,501  prices  numbers 0 to 19999  quiet
    """
}
