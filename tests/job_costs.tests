// Jobs should cost memory and time by what they wrote, and not by their number times the heap's
// size.

import forkheap { Heap }
import random
import tasks
import ../workloads/positions { Outcome }
import ./fixtures { account, heap_of_accounts }

fn rehearse_desks(edit heap: Heap, desks: Size, first_account: Size) {
  for desk in 0..desks {
    heap.rehearse(
      (edit worker) => worker.set_number(account(worker, first_account + desk), 0, 1),
      job_name: "desk {desk}",
    )
  }
}

fn declare_audits(edit heap: Heap, audits: Size) {
  for audit in 0..audits { heap.declare_writes(heap.kind("account"), "audit {audit}") }
}

test "a thousand jobs take little memory, whether they rehearse or declare" {
  audits = each(0, 10_000)

  // The heap has 1.2 MiB. A bitmap of it for each desk would add 19 MiB, and a list of each group's
  // writers at least 38 MiB.
  expect tasks.isolated(limits: tasks.Limits { memory: 12 << 20 }, () => {
    var heap = heap_of_accounts(40_000)
    declare_audits(edit heap, audits)
    rehearse_desks(edit heap, 1000, first_account: 39_000)
    var snapshot = heap.arrange()
    var workers = List.filled_by(30, desk => snapshot.fork_for("desk {desk}"))
    for edit worker in workers { worker.set_number(account(worker, 39_007), 0, 1) }
    expect snapshot.report(workers).writes.map(write => write.in_rehearsal() == :written)
      == List.filled_by(30, desk => desk == 7)
  }) succeeds
}

test "neither rehearsing nor arranging visits the heap once for each job" {
  audits = each(0, 10_000)

  // A test counts CPU time in steps, and this needs under half of its limit. A visit to each object
  // for each desk would add 100 million.
  expect tasks.isolated(limits: tasks.Limits { cpu: :total(2s) }, () => {
    var heap = heap_of_accounts(100_000, page_size: 1 << 16)
    declare_audits(edit heap, audits)
    rehearse_desks(edit heap, 1000, first_account: 99_000)
    expect heap.arrange().bytes() > 3_200_000
  }) succeeds
}

test "a thousand jobs that each write a random half of the positions take little memory" {
  set_time_limit(120s)
  expect tasks.isolated(limits: tasks.Limits { memory: 100 << 20 }, () => {
    var heap = positions.load(20_000)
    positions.rehearse_overlapping(edit heap, one_in: 2)
    var snapshot = heap.arrange()
    positions.outcome(edit snapshot, "job 0")
  }) == Outcome { bytes: 803_840, pages_copied: 157, for_other_jobs: 73 }
}

test "a name adds little to the memory of a rehearsal that writes every object" {
  (first_name, second_name) = each(("", ""), ("", "daily"), ("idle", ""))

  // The heap has 16 MB, and an isolated task holds it twice for a moment.
  expect tasks.isolated(limits: tasks.Limits { memory: 48 << 20 }, () => {
    var heap = positions.load(400_000)
    heap.rehearse((edit _worker) => {}, first_name)
    heap.rehearse((edit worker) => positions.write_all(edit worker), second_name)
    heap.arrange().bytes()
  }) == 16_003_072
}

type Doublings = Int where 0 <= it <= 8

// Each job writes accounts at random, so they overlap a lot if there are few and seldom if there
// are many.
data Workload {
  seed: u32,
  accounts: Doublings,
  jobs: Doublings,
  writes: Doublings,
  does_repeat: Bool,
  does_declare: Bool,
}

// These are in bytes, and come from the plan for memory in README.md.
//
// A job takes 4 for an object that it wrote, or up to 6 if it's rehearsed in parts.
const per_write = 6

// At worst, each written object is a group of its own. That takes about 100, on top of 24 to list
// the object and 32 to compare its writers, which comes to about 160.
const per_written_object = 160

// A job takes about 250 and its name. A limit also counts the spare room in the table of jobs, and
// so up to twice that.
const per_job = 600

fn Workload.expect_within_plan(self) {
  (accounts, jobs, writes) = (128 << @accounts, 1 << @jobs, 4 << @writes)

  // An account takes 32 bytes with its place in the table. The heap's list may have as much again
  // to spare, and an isolated task copies it.
  for_heap = (256 << 10) + 3 * 32 * accounts
  for_names = per_write * jobs * min(writes, accounts)
    + per_written_object * min(jobs * writes, accounts)
    + per_job * jobs

  // Arranging lists a declared object too, in 24 bytes, and a limit counts a list's spare room.
  for_declared = if @does_declare { 2 * 24 * accounts } else { 0 }
  expect tasks.isolated(
    limits: tasks.Limits { memory: for_heap + for_names + for_declared },
    () => {
      var heap = heap_of_accounts(accounts, page_size: 512)
      for job in 0..jobs {
        if @does_declare {
          heap.declare_writes(
            heap.kind(if job % 8 == 7 { "account" } else { "table" }),
            "job {job}",
          )
        }

        for _ in 0..if @does_repeat { 3 } else { 1 } {
          var rng = random.new(Int(@seed) + job)
          heap.rehearse((edit worker) => {
            for _ in 0..writes {
              worker.set_number(account(worker, rng.below(accounts)), 0, 1)
            }
          }, "job {job}")
        }
      }

      _ = heap.arrange()
    },
  ) succeeds
}

test "names take a few bytes for each object that a job wrote" (workload: Workload) {
  set_time_limit(120s)
  workload.expect_within_plan()
}

test "that holds for the most and the largest jobs, however much they overlap" {
  (accounts, has_extras) = (each(0, 3, 5, 8), each(false, true))
  Workload {
    seed: 1,
    accounts,
    jobs: 8,
    writes: 8,
    does_repeat: has_extras,
    does_declare: has_extras,
  }.expect_within_plan()
}
