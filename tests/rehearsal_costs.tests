// A rehearsal that follows another should take time by what its job does, whatever the heap's size.

import forkheap { Heap, Worker }
import tasks
import ../workloads/tables
import ./fixtures { Bulk, OutOfPaper, account, bulky_heap, heap_of_accounts, root }

test "a thousand rehearsals in an isolated task don't each copy the heap" {
  expect tasks.isolated(limits: tasks.Limits { cpu: :total(1s) }, () => {
    var heap = tables.load(2, numbers: 600_000, page_size: 1 << 20)
    tables.rehearse_tiny_jobs(edit heap, 1000, has_names: true)
  }) succeeds
}

// Each thing that can come between two rehearsals, and isn't loading.
type Interlude = no_call | reading | declaring | refused_loading | failed_job

fn pass_time(edit heap: Heap, interlude: Interlude) {
  accounts = heap.root("accounts") else panic("the fixture sets it")
  match interlude {
    :no_call => {}
    :reading => {
      first = heap.ref(accounts, 0) else panic("the fixture sets it")
      expect heap.number(first, 0) == 100 and heap.ref_count(first) == 1 and heap.bytes() > 0
    }
    :declaring => heap.declare_writes(heap.kind("account"), "audit")
    :refused_loading => {
      expect heap.allocate(heap.kind("account"), refs: -1) fails :bad_field_count(_)
      expect heap.set_number(accounts, 0, 1) fails :no_such_field(_)
      expect heap.set_ref(accounts, -1, none) fails :no_such_field(_)
      expect heap.set_root("other", heap_of_accounts(0).root("accounts")) fails :foreign_ref
    }
    :failed_job => {
      expect heap.rehearse((edit _worker) => fail OutOfPaper {}) fails OutOfPaper {}
    }
  }
}

test "a run of rehearsals copies no part of the heap more than once" {
  (bulk, interlude) = (each(Bulk.all), each(Interlude.all))

  // A test counts CPU time in steps. A copy for each rehearsal would add over 300 million.
  expect tasks.isolated(limits: tasks.Limits { cpu: :total(1s) }, () => {
    var heap = bulky_heap(bulk, page_size: 4096)
    for _ in 0..5000 {
      heap.rehearse((edit worker) => worker.set_number(account(worker, 0), 0, 1), "daily")
      pass_time(edit heap, interlude)
    }
  }) succeeds
}

test "many tiny rehearsals fit in the same time on a small heap and a large one" {
  (numbers, has_names) = (each(512, 1 << 19), each(false, true))

  expect tasks.isolated(limits: tasks.Limits { cpu: :total(500ms) }, () => {
    var heap = tables.load(16, numbers)
    tables.rehearse_tiny_jobs(edit heap, 50_000, has_names)
  }) succeeds
}

// Each sort of thing that a job can do.
type Action = reading | writing | changing_roots | collecting | starting_over | reporting

fn act(edit worker: Worker, action: Action) {
  last = root(worker, "last")
  if action is not :reading { worker.set_ref(last, 0, worker.allocate()) }
  match action {
    :reading => expect worker.number(last, 0) == 0
    :writing => worker.set_number(last, 0, 1)
    :changing_roots => worker.set_root("table", none)
    :collecting => worker.collect()
    :starting_over => worker.start_over()
    :reporting => expect worker.report().pages_shared == 1 << 20
  }
}

test "nothing that a job does takes time by the number of pages, or by an object's address" {
  (action, job_name) = (each(Action.all), each("", "daily"))

  expect tasks.isolated(limits: tasks.Limits { cpu: :total(300ms) }, () => {
    var heap = Heap.new(page_size: 64)
    heap.set_root("table", heap.allocate(heap.kind("table"), numbers: 1 << 23))
    heap.set_root("last", heap.allocate(heap.kind("account"), refs: 1, numbers: 1))
    for _ in 0..20_000 {
      heap.rehearse((edit worker) => act(edit worker, action), job_name)
    }
  }) succeeds
}
