// A table of positions, and jobs that each write a random share of them.

import forkheap { Heap, Ref, Snapshot, Worker }

// Each position has three numbers, so with its place in the table it takes 40 bytes.
pub fn load(count: Size) -> Heap {
  var heap = Heap.new()
  kind = heap.kind("position")
  positions = heap.allocate(heap.kind("table"), refs: count)
  heap.set_root("positions", positions)
  for n in 0..count { heap.set_ref(positions, n, heap.allocate(kind, numbers: 3)) }
  heap
}

// Rehearses `job 0` to `job 999`, which each write about one position in `one_in`.
pub fn rehearse_overlapping(edit heap: Heap, one_in: Size) {
  var x = 1
  for job in 0..1000 {
    heap.rehearse((edit worker) => {
      positions = table_of(worker)
      for n in 0..worker.ref_count(positions) {
        x = x * 48_271 % 2_147_483_647
        if x % one_in == 0 { write(edit worker, positions, n) }
      }
    }, "job {job}")
  }
}

pub fn write_all(edit worker: Worker) {
  positions = table_of(worker)
  for n in 0..worker.ref_count(positions) { write(edit worker, positions, n) }
}

pub data Outcome { bytes: Int, pages_copied: Size, for_other_jobs: Size }

// Has a worker for this job write every position.
pub fn outcome(edit snapshot: Snapshot, job_name: Str) -> Outcome {
  var worker = snapshot.fork_for(job_name)
  write_all(edit worker)
  Outcome {
    bytes: snapshot.bytes(),
    pages_copied: worker.pages_copied(),
    for_other_jobs: worker.report().writes.count(line => line.in_rehearsal() == :other_job),
  }
}

fn table_of(worker: Worker) -> Ref { worker.root("positions") else panic("load sets this root") }

fn write(edit worker: Worker, positions: Ref, n: Size) {
  worker.set_number(worker.ref(positions, n) else panic("load fills the table"), 0, 1)
}
