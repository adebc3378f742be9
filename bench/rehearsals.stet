// Runs many overlapping jobs, one large job and many tiny ones, each at full size.

import forkheap { Heap }
import tasks
import ./positions { Outcome }

fn check_overlapping_jobs() {
  var heap = positions.load(396_000)
  positions.rehearse_overlapping(edit heap, one_in: 10)
  var snapshot = heap.arrange()
  found = positions.outcome(edit snapshot, "job 0")
  if found != Outcome { bytes: 15_842_304, pages_copied: 3094, for_other_jobs: 2810 } {
    panic("the overlapping jobs got {found}")
  }
}

fn check_large_job(first_name: Str, second_name: Str) {
  var heap = positions.load(20_000_000)
  heap.rehearse((edit _worker) => {}, first_name)
  heap.rehearse((edit worker) => positions.write_all(edit worker), second_name)
  if heap.arrange().bytes() != 800_002_048 { panic("the large job's snapshot has the wrong size") }
}

fn time_tiny_jobs(tables: Size, numbers: Size, jobs: Size, has_names: Bool) -> Duration {
  var heap = Heap.new()
  for n in 0..tables {
    heap.set_root("table {n}", heap.allocate(heap.kind("table"), numbers: numbers))
  }

  account = heap.allocate(heap.kind("account"), numbers: 1)
  heap.set_root("account", account)

  start = Clock.monotonic()
  for n in 0..jobs {
    job_name = if has_names { "job {n}" } else { "" }
    heap.rehearse((edit worker) => worker.set_number(account, 0, 1), job_name)
  }

  Clock.monotonic() - start
}

fn main() {
  check_overlapping_jobs()
  check_large_job("", "daily")
  check_large_job("idle", "")

  isolated = tasks.isolated(
    () => time_tiny_jobs(tables: 2, numbers: 60_000_000, jobs: 1000, has_names: true)
  )
  if isolated >= 5s { panic("the isolated rehearsals took {isolated}") }
  for has_names in [false, true] {
    took = time_tiny_jobs(tables: 16, numbers: 33_554_432, jobs: 100_000, has_names)
    if took >= 3s { panic("the tiny rehearsals took {took}") }
  }
}
