// Named jobs on five small objects: the positions a, b, c and d, and the rate q.

import forkheap { Heap, InRehearsal, Snapshot, Worker }
import ./five_objects { east_and_west, load, new_heap, object_names, rehearse, write }
import ./fixtures { OutOfPaper }

// Lists the objects on each page by name, as in "q ac bd".
fn pages(edit snapshot: Snapshot) -> Text {
  worker = snapshot.fork()
  var names = List<Text>.filled(snapshot.bytes().ceil_div(64), "")
  for name in object_names {
    if worker.root(name) is some(object) { names[snapshot.pages_of(object).first].add(name) }
  }

  names.join(" ")
}

fn copies(edit snapshot: Snapshot, names: Str) -> Int {
  var worker = snapshot.fork()
  write(edit worker, names)
  worker.pages_copied()
}

test "each job's objects lie together, whichever is rehearsed first" {
  var jobs: List<(Text, Text)> = [("east", "a c"), ("west", "b d")]
  if each(false, true) { jobs.reverse() }
  var heap = new_heap()
  for (job_name, names) in jobs { rehearse(edit heap, job_name, names) }

  var snapshot = heap.arrange()
  expect snapshot.bytes() == 192 and pages(edit snapshot) == "q ac bd"
  expect copies(edit snapshot, "a c") == 1 and copies(edit snapshot, "b d") == 1
}

test "rehearsals with no name, or an empty one, are one job" {
  var heap = new_heap()
  heap.rehearse((edit worker) => write(edit worker, "a c"))
  if each(false, true) { rehearse(edit heap, "idle", "") }
  rehearse(edit heap, "", "b d")

  var snapshot = heap.arrange()
  expect snapshot.bytes() == 192 and pages(edit snapshot) == "q ab cd"
  expect copies(edit snapshot, "a c") == 2 and copies(edit snapshot, "b d") == 2
}

test "an object with two writers is in neither's own group, even if one's rehearsal failed" {
  (numbers, bytes, expected) = each((3, 192, "q ab cd"), (7, 320, "q a b d c"))
  var heap = east_and_west(numbers: numbers)
  expect heap.rehearse((edit worker) => {
    write(edit worker, "a")
    fail OutOfPaper {}
  }, job_name: "west") fails OutOfPaper {}

  var snapshot = heap.arrange()
  expect snapshot.bytes() == bytes and pages(edit snapshot) == expected
}

test "groups go in the order of their earliest objects that are kept" {
  var heap = east_and_west()
  heap.set_root("a", none)
  var snapshot = heap.arrange()
  expect snapshot.bytes() == 160 and pages(edit snapshot) == "q bd c"
}

// The audit declares the positions before there are any, and the last position is garbage.
fn east_and_audit() -> Heap {
  var heap = Heap.new(page_size: 64)
  heap.declare_writes(heap.kind("position"), "audit")
  load(edit heap)
  _ = heap.allocate(heap.kind("position"), numbers: 3)
  rehearse(edit heap, "east", "a c")
  heap
}

test "a declared kind counts as written, however often it's declared, and isn't kept alive" {
  var heap = east_and_audit()
  if each(false, true) { heap.declare_writes(heap.kind("position"), "audit") }
  var snapshot = heap.arrange()
  expect snapshot.bytes() == 192 and pages(edit snapshot) == "q ac bd"
}

test "what a job declares and what it rehearses are one group" {
  job_name = each("", "audit")
  var heap = new_heap()
  rehearse(edit heap, job_name, "a")
  rehearse(edit heap, "west", "b d")
  heap.declare_writes(heap.kind("rate"), job_name)
  var snapshot = heap.arrange()
  expect pages(edit snapshot) == "c aq bd"
}

test "a kind can be declared on a heap that names no job" {
  var heap = new_heap()
  heap.declare_writes(heap.kind("position"))
  var snapshot = heap.arrange()
  expect pages(edit snapshot) == "q ab cd"
}

test "an idle job moves nothing but is known, and a refused declaration changes nothing" {
  var heap = east_and_west(), other = east_and_west()
  rehearse(edit heap, "idle", "")
  expect heap.declare_writes(other.kind("rate"), "north") fails :foreign_kind
  var snapshot = heap.arrange()
  expect snapshot.bytes() == 192 and pages(edit snapshot) == "q ac bd"
  expect snapshot.fork_for("idle").report().has_jobs
  expect snapshot.fork_for(each("north", "East", "east ")) fails :unknown_job
  expect not snapshot.fork_for("").report().has_jobs
}

fn work(edit snapshot: Snapshot, job_name: Str, names: Str) -> Worker {
  var worker = snapshot.fork_for(job_name)
  write(edit worker, names)
  worker
}

test "a declared object is written for its job, and another job's for the rest" {
  var snapshot = east_and_audit().arrange()
  report = snapshot.report([work(edit snapshot, "audit", "b"), work(edit snapshot, "east", "b")])
  expect report.writes.map(line => line.in_rehearsal()) == [:written, :other_job]
  expect report.writes.map(line => line.job) == ["audit", "east"]
  expect report.writes.all(line => line.was_rehearsed)
}

test "a report splits its rows by job, and by what the rehearsals said" {
  var snapshot = east_and_west().arrange()
  team = [
    work(edit snapshot, "east", "a b q"),
    work(edit snapshot, "west", "b d"),
    work(edit snapshot, "", "d"),
  ]

  expect "{snapshot.report(team)}" == """
    3 workers, pages of 64 bytes
    Pages shared: 0 of 3
    Pages copied: 5
    Copies  Job   Kind      Fields    In rehearsal
         1  east  position  number 0  written
         1  east  position  number 0  other job
         1  east  rate      number 0  quiet
         1  west  position  number 0  written
         1  -     position  number 0  written
    """
  expect "{snapshot.report(team[2..])}" == """
    1 worker, pages of 64 bytes
    Pages shared: 2 of 3
    Pages copied: 1
    Copies  Kind      Fields    In rehearsal
         1  position  number 0  written
    """
}

test "a worker that has a job brings the column, even if it copied nothing" {
  var snapshot = east_and_west().arrange()
  report = snapshot.report([work(edit snapshot, "", "d"), snapshot.fork_for("east")])
  expect "{report}".lines()[3..].join("\n") == """
    Copies  Job  Kind      Fields    In rehearsal
         1  -    position  number 0  written
    """
}

test "one job's workers share a row, and a job named - doesn't share one with no job" {
  var heap = east_and_west()
  rehearse(edit heap, "-", "a c")
  var snapshot = heap.arrange()
  team = ["-", "", "east", "east"].map(job_name => work(edit snapshot, job_name, "a"))
  expect "{snapshot.report(team)}".lines()[3..].join("\n") == """
    Copies  Job   Kind      Fields    In rehearsal
         2  east  position  number 0  written
         1  -     position  number 0  written
         1  -     position  number 0  written
    """
}

test "a rehearsal's own report is the same whether or not it names its job" {
  var heap = east_and_west()
  heap.rehearse((edit worker) => {
    write(edit worker, "b q")
    expect worker.report().writes.all(line => line.job is none)
    expect "{worker.report()}".lines()[3..].join("\n") == """
      Copies  Kind      Fields    In rehearsal
           1  position  number 0  written
           1  rate      number 0  written
      """
  }, job_name: each("", "east"))
}

// Each of these four objects fills a page.
fn one_object_a_page() -> Heap {
  var heap = Heap.new(page_size: 64)
  load(edit heap, numbers: 7, names: ["a", "b", "c", "q"])
  heap
}

// Has a new worker write these objects, and returns the pages that it copied, with their verdicts.
fn copied_pages(edit snapshot: Snapshot, job_name: Str, names: Str) -> List<(Int, InRehearsal)> {
  work(edit snapshot, job_name, names)
    .report().writes
    .map(line => (Int(line.page), line.in_rehearsal()))
}

test "what was rehearsed with no name is another job's to a named one" {
  var heap = one_object_a_page()
  rehearse(edit heap, "", "a b")
  rehearse(edit heap, "east", "b c")
  var snapshot = heap.arrange()
  expect snapshot.bytes() == 256
  expect copied_pages(edit snapshot, "east", "q a b c")
    == [(0, :quiet), (1, :other_job), (2, :written), (3, :written)]
  expect copied_pages(edit snapshot, "", "q a b c")
    == [(0, :quiet), (1, :written), (2, :written), (3, :written)]
}

fn without_roots(names: Str) -> Snapshot {
  var heap = one_object_a_page()
  rehearse(edit heap, "east", "a")
  rehearse(edit heap, "west", "b")
  for name in names.words() { heap.set_root(name, none) }
  heap.arrange()
}

test "a job is still known when what it wrote is garbage" {
  var snapshot = without_roots("a")
  expect snapshot.bytes() == 192 and copied_pages(edit snapshot, "east", "b") == [(2, :other_job)]
}

test "a job is still known when all that any job wrote is garbage" {
  var snapshot = without_roots("a b")
  expect snapshot.bytes() == 128 and copied_pages(edit snapshot, "east", "c") == [(0, :quiet)]
}

test "a job owns both what it rehearsed and what it declared" {
  var heap = one_object_a_page()
  rehearse(edit heap, "audit", "a")
  heap.declare_writes(heap.kind("rate"), "audit")
  rehearse(edit heap, "east", "b")
  var snapshot = heap.arrange()
  expect copied_pages(edit snapshot, "audit", "c a q b")
    == [(0, :quiet), (1, :written), (2, :written), (3, :other_job)]
  expect copied_pages(edit snapshot, "east", "c a q b")
    == [(0, :quiet), (1, :other_job), (2, :other_job), (3, :written)]
}
