// A bank whose desks each write their own positions, and whose month end writes securities.

import forkheap { Heap, Snapshot, Worker }

// A security has 25 numbers. One in 50 has a position, which is loaded right after it.
pub fn load(security_count: Size) -> Heap {
  var heap = Heap.new()
  (security_kind, position_kind) = (heap.kind("security"), heap.kind("position"))
  securities = heap.allocate(heap.kind("table"), refs: security_count)
  positions = heap.allocate(heap.kind("table"), refs: security_count.ceil_div(50))
  heap.set_root("securities", securities)
  heap.set_root("positions", positions)
  for n in 0..security_count {
    heap.set_ref(securities, n, heap.allocate(security_kind, numbers: 25))
    if n % 50 == 0 {
      heap.set_ref(positions, n / 50, heap.allocate(position_kind, refs: 2, numbers: 1))
    }
  }

  heap
}

// The positions are dealt out to the desks in turn, so a single desk writes them all.
pub data Team { desks: Size, workers: Size, has_month_end: Bool = false, has_names: Bool }

pub fn Team.rehearse(self, edit heap: Heap) {
  for desk in 0..@desks {
    heap.rehearse(
      (edit worker) => write_each(edit worker, "positions", desk, @desks),
      @job_name("desk {desk}"),
    )
  }

  if @has_month_end {
    heap.rehearse(
      (edit worker) => write_each(edit worker, "securities", 0, 5),
      @job_name("month end"),
    )
  }
}

// Has each worker do one desk's job, and returns how many pages they copied in all.
pub fn Team.work(self, edit snapshot: Snapshot) -> Int {
  var copies = 0
  for n in 0..@workers {
    desk = n % @desks
    var worker = snapshot.fork_for(@job_name("desk {desk}"))
    write_each(edit worker, "positions", desk, @desks)
    if worker.report().writes.any(write => write.in_rehearsal() != :written) {
      panic("a desk's own write wasn't reported as written")
    }

    copies += worker.pages_copied()
  }

  copies
}

fn Team.job_name(self, name: Str) -> Text {
  if @has_names { name } else { "" }
}

fn write_each(edit worker: Worker, table_name: Str, first: Size, step: Size) {
  objects = worker.root(table_name) else panic("load sets this root")
  for n in first..worker.ref_count(objects) by step {
    worker.set_number(worker.ref(objects, n) else panic("load fills the table"), 0, 1)
  }
}
