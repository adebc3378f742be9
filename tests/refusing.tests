// Calls that are refused. Each bad Ref here has the address of a real object of whoever it's given
// to, so only its stamp stops the call.

import forkheap { Heap, Problem, Ref, Worker, max_kinds }
import sim
import tasks
import ./fixtures { Call, account, call_heap, call_worker, heap_of_accounts, root }

fn new_note(edit worker: Worker) -> Ref { worker.allocate(refs: 1, numbers: 1) }

fn accounts_of(heap: Heap) -> Ref { heap.root("accounts") else panic("the fixture sets it") }

test "no rehearsal or worker accepts the private references of one before it" {
  call = each(Call.all)
  var heap = heap_of_accounts(1), notes = List<Ref>()
  for _ in 0..3 {
    heap.rehearse((edit worker) => {
      own = new_note(edit worker)
      for note in notes {
        expect call_worker(edit worker, call, note, own) fails :foreign_ref
      }

      notes.push(own)
    })
  }

  var snapshot = heap.arrange()
  for _ in 0..4 {
    var worker = snapshot.fork()
    own = new_note(edit worker)
    for note in notes {
      expect call_worker(edit worker, call, note, own) fails :foreign_ref
    }

    expect call_worker(edit worker, call, own, own) succeeds
    notes.push(own)
  }
}

test "a heap refuses a rehearsal's private reference, even once it has an object there" {
  call = each(Call.all)
  var heap = heap_of_accounts(1), notes = List<Ref>()
  heap.rehearse((edit worker) => notes.push(new_note(edit worker)))
  own = heap.allocate(heap.kind("note"), refs: 1, numbers: 1)
  expect call_heap(edit heap, call, notes[0], own) fails :foreign_ref
  expect call_heap(edit heap, call, own, own) succeeds
}

// In a test with parameters, Stet generates the answers of `Random.below` too, and they often
// repeat.
test "a heap and its workers refuse another heap's references in a generated test" (call: Call) {
  var heap = heap_of_accounts(1), other = heap_of_accounts(1)
  own = accounts_of(heap)
  expect call_heap(edit heap, call, accounts_of(other), own) fails :foreign_ref

  var ours = heap.arrange(), theirs = other.arrange()
  var worker = ours.fork(), stranger = theirs.fork()
  note = new_note(edit worker)
  for foreign in [account(stranger, 0), new_note(edit stranger)] {
    expect call_worker(edit worker, call, foreign, note) fails :foreign_ref
  }

  expect ours.report([stranger]) fails :foreign_worker
}

test "a private reference stays stale through later collections" {
  call = each(Call.all)
  var snapshot = heap_of_accounts(1).arrange()
  var worker = snapshot.fork(), notes = List<Ref>()
  for _ in 0..4 {
    own = new_note(edit worker)
    for note in notes {
      expect call_worker(edit worker, call, note, own) fails :stale_ref
    }

    notes.push(own)
    worker.collect()
  }
}

test "a snapshot only says where its own shared objects are" {
  heap = heap_of_accounts(1)
  from_loading = accounts_of(heap)
  var snapshot = heap.arrange(), other = heap_of_accounts(1).arrange()
  var worker = snapshot.fork()
  note = new_note(edit worker)
  expect snapshot.pages_of(from_loading) fails :stale_ref
  expect snapshot.pages_of(root(other.fork(), "accounts")) fails :foreign_ref
  expect snapshot.pages_of(note) fails :foreign_ref
  expect snapshot.pages_of(account(worker, 0)) succeeds
}

test "a rehearsal's job panics if it swaps its worker for another" {
  sim.allow_panics(1)
  expect tasks.isolated(() => {
    var heap = heap_of_accounts(1), other = heap_of_accounts(1)
    heap.rehearse((edit ours) => other.rehearse((edit theirs) => swap(edit ours, edit theirs)))
  }) fails tasks.StopReport { .. }
}

fn refusal_of<T: Owned>(call: fn() -> T fails Problem) -> Text {
  _ = call() catch problem { return "{problem}" }
  "it wasn't refused"
}

test "each refusal says what was wrong" {
  var heap = Heap.new(page_size: 64), other = heap_of_accounts(1)
  kind = heap.kind("kind 0")
  empty = heap.allocate(kind)
  expect refusal_of(() => heap.ref(empty, 2)) == "the object has no reference 2"
  expect refusal_of(() => heap.number(empty, -1)) == "the object has no number -1"
  expect refusal_of(() => heap.allocate(kind, refs: -1))
    == "a count of fields must be from 0 to 67108863, not -1"
  expect refusal_of(() => other.allocate(kind)) == "the kind belongs to another heap"
  expect refusal_of(() => other.ref_count(empty))
    == "the reference belongs to another worker or another heap"

  for n in 1..max_kinds { _ = heap.kind("kind {n}") }
  expect refusal_of(() => heap.kind("one more")) == "a heap can have at most 2048 kinds"

  var ours = heap.arrange(), theirs = other.arrange()
  expect refusal_of(() => ours.report([theirs.fork()]))
    == "the worker wasn't cloned from this snapshot"
  expect refusal_of(() => ours.fork_for("east")) == "no job of that name was rehearsed or declared"
}
