// A heap of a few large tables, and tiny jobs that never touch them.

import forkheap { Heap, PageSize }

// The heap also has an account, with one number.
pub fn load(count: Size, numbers: Size, page_size: PageSize = 4096) -> Heap {
  var heap = Heap.new(page_size)
  for n in 0..count {
    heap.set_root("table {n}", heap.allocate(heap.kind("table"), numbers: numbers))
  }

  heap.set_root("account", heap.allocate(heap.kind("account"), numbers: 1))
  heap
}

// Each job just writes the account. If they have names, those are `job 0`, `job 1` and so on.
pub fn rehearse_tiny_jobs(edit heap: Heap, jobs: Size, has_names: Bool) {
  for n in 0..jobs {
    job_name = if has_names { "job {n}" } else { "" }
    heap.rehearse((edit worker) => {
      worker.set_number(worker.root("account") else panic("load sets this root"), 0, 1)
    }, job_name)
  }
}
