import ./fixtures { account, follow, heap_of_accounts, root }

test "a worker's writes are invisible to workers cloned before and after them" {
  var snapshot = heap_of_accounts(3).arrange()
  var writer = snapshot.fork()
  earlier = snapshot.fork()
  first = account(writer, 0)
  writer.set_number(first, 0, 5)
  writer.set_ref(first, 0, writer.allocate())
  writer.set_root("accounts", none)
  later = snapshot.fork()

  expect writer.number(first, 0) == 5 and writer.root("accounts") is none
  expect earlier.number(first, 0) == 100 and earlier.ref(first, 0) is none
  expect later.number(first, 0) == 100 and later.ref(first, 0) is none
  expect account(earlier, 0) == first and account(later, 0) == first
  expect writer.pages_copied() == 1 and earlier.pages_copied() == 0 and later.pages_copied() == 0
}

test "private objects can refer to shared ones, and copy no page" {
  var snapshot = heap_of_accounts(3).arrange()
  var worker = snapshot.fork()
  line = worker.allocate(refs: 1, numbers: 2)
  worker.set_ref(line, 0, account(worker, 2))
  worker.set_number(line, 1, -7)
  worker.set_root("line", line)

  expect follow(worker, root(worker, "line"), 0) == account(worker, 2)
  expect worker.number(line, 0) == 0 and worker.number(line, 1) == -7
  expect worker.ref_count(line) == 1 and worker.number_count(line) == 2
  expect worker.private_bytes() == 32 and worker.pages_copied() == 0
}

test "another worker's private object is refused, and the refusal copies no page" {
  var snapshot = heap_of_accounts(1).arrange()
  var worker = snapshot.fork(), other = snapshot.fork()
  _ = worker.allocate(numbers: 1)
  theirs = other.allocate(numbers: 1)
  expect worker.number(theirs, 0) fails :foreign_ref
  expect worker.set_ref(account(worker, 0), 0, theirs) fails :foreign_ref
  expect worker.set_root("theirs", theirs) fails :foreign_ref
  expect worker.set_number(account(worker, 0), 1, 5) fails :no_such_field(:number(1))
  expect worker.pages_copied() == 0
}

test "a reference from before the heap was arranged is refused" {
  heap = heap_of_accounts(1)
  accounts = heap.root("accounts") else panic("the fixture sets it")
  var snapshot = heap.arrange()
  expect snapshot.fork().ref(accounts, 0) fails :stale_ref
}

test "workers that run side by side each see only their own writes" {
  var snapshot = heap_of_accounts(20).arrange()
  var workers = List.filled_by(30, _ => snapshot.fork())
  workers.parallel_each((id, edit worker) => {
    for n in 0..20 {
      worker.set_number(account(worker, n), 0, worker.number(account(worker, n), 0) + id)
    }
  })

  for id, worker in workers {
    for n in 0..20 { expect worker.number(account(worker, n), 0) == 100 + id }
  }
}
