// Comparing Refs, and using them as a Map's keys.

import forkheap { Problem, Ref }
import ./fixtures { account, heap_of_accounts, root }

const stale_text = "the object may have moved or been freed since this reference was made; "
  + "if it was kept, get it again from a root"

test "a Ref from loading is the same in a rehearsal, and stale in a cloned worker" {
  var heap = heap_of_accounts(0)
  kept = heap.allocate(heap.kind("account"), numbers: 1)
  heap.set_root("account", kept)
  heap.rehearse((edit worker) => {
    expect root(worker, "account") == kept and worker.number(kept, 0) == 0
  })

  var snapshot = heap.arrange()
  worker = snapshot.fork()
  expect root(worker, "account") != kept
  expect worker.number(kept, 0) fails :stale_ref
}

test "a map of one worker's shared Refs serves another, through collecting and starting over" {
  var snapshot = heap_of_accounts(2).arrange()
  var workers = List.filled_by(2, _ => snapshot.fork()), owners = Map<Ref, Text>()
  owners[account(workers[0], 0)] = "Ada"
  expect owners.get(account(workers[1], 0)) == "Ada"

  for edit worker in workers {
    worker.collect()
    worker.start_over()
  }

  for worker in workers {
    expect owners.get(account(worker, 0)) == "Ada" and not owners.has(account(worker, 1))
  }
}

test "a stale private Ref equals no later one, and its refusal says that the object may be gone" {
  var snapshot = heap_of_accounts(1).arrange()
  var worker = snapshot.fork()
  first = worker.allocate(numbers: 1)
  worker.set_root("note", first)
  worker.collect()
  second = root(worker, "note")
  expect second != first

  worker.start_over()
  third = worker.allocate(numbers: 1)
  for stale in [first, second] {
    expect third != stale
    expect worker.set_number(stale, 0, 1) fails :stale_ref
  }

  expect "{Problem.stale_ref}" == stale_text
}
