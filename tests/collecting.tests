import forkheap { Collection, Heap, Worker }
import ./fixtures { account, follow, heap_of_accounts, root }

fn new_worker() -> Worker {
  var snapshot = heap_of_accounts(20).arrange()
  snapshot.fork()
}

test "a private object held only by a changed shared object survives" {
  var worker = new_worker()
  _ = worker.allocate(numbers: 9)  // Garbage, so that the note has to move.
  note = worker.allocate(numbers: 1)
  worker.set_number(note, 0, 42)
  holder = account(worker, 7)
  worker.set_ref(holder, 0, note)
  worker.set_root("accounts", none)  // The holder is shared, so it lasts even with no root.

  expect worker.collect() == Collection { pages_scanned: 1, bytes_kept: 16, bytes_freed: 80 }
  expect worker.collect() == Collection { pages_scanned: 1, bytes_kept: 16, bytes_freed: 0 }
  expect worker.number(follow(worker, holder, 0), 0) == 42
  expect worker.pages_copied() == 1
}

test "it's freed once the shared object lets go of it" {
  var worker = new_worker()
  holder = account(worker, 7)
  worker.set_ref(holder, 0, worker.allocate())
  worker.set_ref(holder, 0, each(none, some(holder)))
  expect worker.collect().bytes_kept == 0
}

test "a reference far inside an object that spans many pages is found" {
  var worker = new_worker()
  accounts = root(worker, "accounts")
  _ = worker.allocate()
  worker.set_ref(accounts, 18, worker.allocate(numbers: 3))
  expect worker.collect() == Collection { pages_scanned: 1, bytes_kept: 32, bytes_freed: 8 }
  expect worker.number_count(follow(worker, accounts, 18)) == 3
}

test "a number that looks like an address keeps nothing, and isn't changed" {
  var worker = new_worker()
  lookalike = each(80..84)  // The shared memory is 81 words, and the first private object is next.
  _ = worker.allocate()
  kept = worker.allocate(numbers: 1)
  worker.set_root("kept", kept)
  worker.set_number(kept, 0, lookalike)
  worker.set_number(account(worker, 0), 0, lookalike)
  expect worker.collect().bytes_kept == 16
  expect worker.number(root(worker, "kept"), 0) == lookalike
  expect worker.number(account(worker, 0), 0) == lookalike
}

test "a cycle is kept once while it has a root, and is then freed" {
  var worker = new_worker()
  first = worker.allocate(refs: 2)
  second = worker.allocate(refs: 1)
  worker.set_ref(first, 0, second)
  worker.set_ref(first, 1, account(worker, 3))
  worker.set_ref(second, 0, first)
  worker.set_root("ring", first)

  expect worker.collect() == Collection { pages_scanned: 0, bytes_kept: 40, bytes_freed: 0 }
  ring = root(worker, "ring")
  expect follow(worker, follow(worker, ring, 0), 0) == ring
  expect follow(worker, ring, 1) == account(worker, 3)
  expect worker.pages_copied() == 0

  worker.set_root("ring", none)
  expect worker.collect().bytes_freed == 40
}

test "a private reference from before a collection is refused" {
  var worker = new_worker()
  dropped = worker.allocate(numbers: 1)
  worker.collect()
  _ = worker.allocate(numbers: 1)  // This has the same address.
  expect worker.set_number(dropped, 0, 1) fails :stale_ref
  expect worker.set_root("dropped", dropped) fails :stale_ref
}

test "a worker of an empty heap collects a long chain" {
  var snapshot = Heap.new().arrange()
  var worker = snapshot.fork()
  for _ in 0..100_000 {
    link = worker.allocate(refs: 1)
    worker.set_ref(link, 0, worker.root("chain"))
    worker.set_root("chain", link)
  }

  expect worker.collect() == Collection { pages_scanned: 0, bytes_kept: 1_600_000, bytes_freed: 0 }
}

test "a worker's change to an inherited root lasts through a collection" {
  var worker = new_worker()
  for _ in 0..2 {
    _ = worker.allocate()  // Garbage, so that the replacement has to move.
    worker.set_root("accounts", worker.allocate(numbers: 3))
    worker.collect()
    expect worker.number_count(root(worker, "accounts")) == 3

    worker.set_root("accounts", none)
    expect worker.collect().bytes_kept == 0 and worker.root("accounts") is none
  }
}
