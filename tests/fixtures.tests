// Heaps and helpers that many tests use.

import forkheap { Heap, PageSize, Ref, Worker }

// A failure for a rehearsal's job to end with.
pub data OutOfPaper {}

// Returns a heap whose root "accounts" is a table of accounts. Each has one empty reference and a
// balance of 100, and is 24 bytes. The pages are 64 bytes by default.
pub fn heap_of_accounts(count: Size, page_size: PageSize = 64) -> Heap {
  var heap = Heap.new(page_size)
  accounts = heap.allocate(heap.kind("table"), refs: count)
  heap.set_root("accounts", accounts)
  for n in 0..count {
    account = heap.allocate(heap.kind("account"), refs: 1, numbers: 1)
    heap.set_number(account, 0, 100)
    heap.set_ref(accounts, n, account)
  }

  heap
}

// Each way in which a heap can be large.
pub type Bulk = objects | fields | written_objects | roots | root_name | kind_name

pub fn bulky_heap(bulk: Bulk, page_size: PageSize = 64) -> Heap {
  var heap =
    heap_of_accounts(if bulk is :objects | :written_objects { 50_000 } else { 1 }, page_size)
  kind = heap.kind("filler")
  match bulk {
    :objects => {}
    :fields => heap.set_root("filler", heap.allocate(kind, refs: 100_000, numbers: 100_000))
    :written_objects => heap.rehearse((edit worker) => {
      for n in 0..50_000 { worker.set_number(account(worker, n), 0, 1) }
    })
    :roots => {
      for n in 0..30_000 { heap.set_root("filler {n}", heap.allocate(kind)) }
    }
    :root_name => heap.set_root("x".repeat(1 << 20), heap.allocate(kind))
    :kind_name => heap.set_root("filler", heap.allocate(heap.kind("x".repeat(1 << 20))))
  }

  heap
}

pub fn root(worker: Worker, name: Str) -> Ref { worker.root(name) else panic("no such root") }

pub fn follow(worker: Worker, object: Ref, index: Int) -> Ref {
  worker.ref(object, index) else panic("the reference is empty")
}

pub fn account(worker: Worker, n: Int) -> Ref { follow(worker, root(worker, "accounts"), n) }

// Each way to hand a Ref to a heap or a worker. `:store` passes it as the target of `set_ref`.
pub type Call = ref_count | number_count | number | set_number | ref | set_ref | store | set_root

// Only `:store` uses the holder, which needs a reference field.
pub fn call_worker(edit worker: Worker, call: Call, object: Ref, holder: Ref) {
  match call {
    :ref_count => _ = worker.ref_count(object)
    :number_count => _ = worker.number_count(object)
    :number => _ = worker.number(object, 0)
    :set_number => worker.set_number(object, 0, 1)
    :ref => _ = worker.ref(object, 0)
    :set_ref => worker.set_ref(object, 0, none)
    :store => worker.set_ref(holder, 0, object)
    :set_root => worker.set_root("root 0", object)
  }
}

pub fn call_heap(edit heap: Heap, call: Call, object: Ref, holder: Ref) {
  match call {
    :ref_count => _ = heap.ref_count(object)
    :number_count => _ = heap.number_count(object)
    :number => _ = heap.number(object, 0)
    :set_number => heap.set_number(object, 0, 1)
    :ref => _ = heap.ref(object, 0)
    :set_ref => heap.set_ref(object, 0, none)
    :store => heap.set_ref(holder, 0, object)
    :set_root => heap.set_root("root 0", object)
  }
}
