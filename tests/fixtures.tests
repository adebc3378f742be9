import forkheap { Heap, Ref, Worker }

// Returns a heap whose root "accounts" is a table of accounts. Each has one empty reference and a
// balance of 100, and is 24 bytes. The pages are 64 bytes.
pub fn heap_of_accounts(count: Size) -> Heap {
  var heap = Heap.new(page_size: 64)
  accounts = heap.allocate(heap.kind("table"), refs: count)
  heap.set_root("accounts", accounts)
  for n in 0..count {
    account = heap.allocate(heap.kind("account"), refs: 1, numbers: 1)
    heap.set_number(account, 0, 100)
    heap.set_ref(accounts, n, account)
  }

  heap
}

pub fn root(worker: Worker, name: Str) -> Ref { worker.root(name) else panic("no such root") }

pub fn follow(worker: Worker, object: Ref, index: Int) -> Ref {
  worker.ref(object, index) else panic("the reference is empty")
}

pub fn account(worker: Worker, n: Int) -> Ref { follow(worker, root(worker, "accounts"), n) }
