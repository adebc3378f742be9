// Runs many overlapping jobs, one large job and many tiny ones, each at full size.

import tasks
import ../../workloads/positions { Outcome }
import ../../workloads/tables

fn check_overlapping_jobs() {
  var heap = positions.load(396_000)
  positions.rehearse_overlapping(edit heap, one_in: 10)
  var snapshot = heap.arrange()
  found = positions.outcome(edit snapshot, "job 0")
  if found != Outcome { bytes: 15_842_304, pages_copied: 3094, for_other_jobs: 2810 } {
    panic("the overlapping jobs got {found}")
  }
}

fn check_large_job(first_name: Str, second_name: Str) {
  var heap = positions.load(20_000_000)
  heap.rehearse((edit _worker) => {}, first_name)
  heap.rehearse((edit worker) => positions.write_all(edit worker), second_name)
  if heap.arrange().bytes() != 800_002_048 { panic("the large job's snapshot has the wrong size") }
}

fn time_tiny_jobs(table_count: Size, numbers: Size, jobs: Size, has_names: Bool) -> Duration {
  var heap = tables.load(table_count, numbers)
  start = Clock.monotonic()
  tables.rehearse_tiny_jobs(edit heap, jobs, has_names)
  Clock.monotonic() - start
}

fn main() {
  check_overlapping_jobs()
  check_large_job("", "daily")
  check_large_job("idle", "")

  isolated = tasks.isolated(
    () => time_tiny_jobs(table_count: 2, numbers: 60_000_000, jobs: 1000, has_names: true)
  )
  if isolated >= 5s { panic("the isolated rehearsals took {isolated}") }
  for has_names in [false, true] {
    took = time_tiny_jobs(table_count: 16, numbers: 33_554_432, jobs: 100_000, has_names)
    if took >= 3s { panic("the tiny rehearsals took {took}") }
  }
}
