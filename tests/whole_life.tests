// Loads, rehearses, arranges and works on a heap and on the plain model, and compares the two.

import forkheap { CopyingWrite, Heap, PageSize, Problem, Ref, Report, Snapshot, Worker }
import random
import ./fixtures { OutOfPaper }
import ./loader { Loader, kind_of }
import ./model { Model }
import ./pair { Pair, Step, new_pair, random_step }

const job_names: List<Text> = ["", "east", "East", "-"]

type Job = Int where 0 <= it < 4
data Rehearsal { job: Job, steps: List<Step>, does_fail: Bool, then_loads: Bool }
type Rehearsals = List<Rehearsal> where it.size <= 5

// The names of the jobs that write each object that isn't quiet.
type Writers = Map<Int, Set<Text>>

// Clones a worker for the job, or else for none, after checking that an unknown one is refused.
fn pair_for(
  edit snapshot: Snapshot,
  job_name: Str,
  is_known: Bool,
  model: Model,
  bad_refs: [(Ref, Problem)],
) -> Pair {
  if not is_known {
    expect snapshot.fork_for(job_name) fails :unknown_job
    return new_pair(snapshot.fork(), model, bad_refs)
  }

  var pair = new_pair(snapshot.fork_for(job_name), model, bad_refs)
  pair.job_name = job_name
  pair
}

// Returns the ids of the objects that it wrote. A Pair owns its worker, so the rehearsal's is
// swapped with a spare one while it runs.
fn rehearse(
  edit heap: Heap,
  model: Model,
  rehearsal: Rehearsal,
  edit bad_refs: List<(Ref, Problem)>,
) -> Set<Int> {
  var written = Set<Int>(), spares = Heap.new().arrange(), has_failed = false
  heap.rehearse((edit worker) => {
    var pair = new_pair(replace(edit worker, spares.fork()), model, bad_refs)
    for step in rehearsal.steps { pair.take_step(step) }
    pair.compare()
    written = Set.of((pair.undone_writes + pair.shared_writes).map(write => write.id))
    bad_refs.append(pair.private_refs(:foreign_ref))
    swap(edit worker, edit pair.worker)
    if rehearsal.does_fail { fail OutOfPaper {} }
  }, job_name: job_names[rehearsal.job]) catch OutOfPaper(_) {
    has_failed = true
  }

  expect has_failed == rehearsal.does_fail
  written
}

// Sometimes declares a kind or two, each for any job, and notes each as (kind, job).
fn declare_some(edit loader: Loader, edit declared: List<(Text, Text)>) {
  while loader.rng.below(3) == 0 {
    (kind, job_name) = (kind_of(loader.rng.below(23)), job_names[loader.rng.below(job_names.size)])
    loader.heap.declare_writes(loader.heap.kind(kind), job_name)
    declared.push((kind, job_name))
  }
}

fn expect_separate_pages(snapshot: Snapshot, pair: Pair, writers: Writers) {
  var page_is_written = Map<Int, Bool>()
  for id in pair.shared {
    span = snapshot.pages_of(pair.refs[id])
    for page in span.first..=span.last {
      expect page_is_written.get_or_insert(page, writers.has(id)) == writers.has(id)
    }
  }
}

// Where the model puts the objects, in bytes.
data Plan { page_size: Size, writers: Writers, starts: Map<Int, Int>, bytes: Int }

fn Plan.of(model: Model, writers: Writers, page_size: Size) -> Plan {
  starts = model.layout(writers, page_size)
  bytes = starts.map((id, start) => start + model.bytes_of(id)).max() else 0
  Plan { page_size, writers, starts, bytes }
}

fn expect_planned_pages(snapshot: Snapshot, pair: Pair, plan: Plan) {
  expect snapshot.bytes() == plan.bytes
  for id, start in plan.starts {
    span = snapshot.pages_of(pair.refs[id])
    expect span.first == start / plan.page_size
    expect span.last == (start + pair.model.bytes_of(id) - 1) / plan.page_size
  }
}

// Returns the first write to each page, oldest first.
fn expected_writes(pair: Pair, position: Size, plan: Plan) -> List<CopyingWrite> {
  var writes = List<CopyingWrite>()
  for write in pair.shared_writes {
    words_before = match write.field {
      :ref(index) => 1 + index
      :number(index) => 1 + pair.model.objects[write.id].refs.size + index
    }

    page = (plan.starts[write.id] + 8 * words_before) / plan.page_size
    if writes.any(earlier => earlier.page == page) { continue }
    writes.push(CopyingWrite {
      worker: position,
      page,
      object: pair.refs[write.id],
      kind: kind_of(write.id),
      field: write.field,
      was_rehearsed: plan.writers.has(write.id),
      job: if pair.job_name == "" { none } else { pair.job_name },
      is_for_other_job: pair.job_name != ""
        and plan.writers.get(write.id) is some(writers)
        and not writers.has(pair.job_name),
    })
  }

  writes
}

fn expected_report(team: [Pair], plan: Plan) -> Report {
  var writes = List<CopyingWrite>()
  for position, pair in team { writes.append(expected_writes(pair, position, plan)) }
  pages = List.filled_by(plan.bytes.ceil_div(plan.page_size), page => page)
  Report {
    workers: team.size,
    page_size: plan.page_size,
    pages: pages.size,
    pages_shared: pages.count(page => writes.all(write => write.page != page)),
    pages_copied: writes.size,
    writes,
    has_jobs: team.any(pair => pair.job_name != ""),
  }
}

fn run_whole_life(seed: u32, rehearsals: [Rehearsal], work: [(u8, Step)]) {
  var rng = random.new(seed)
  page_size: PageSize = 64 << rng.below(4)
  var loader = Loader { heap: Heap.new(page_size), rng }, writers: Writers = Map()
  var bad_refs = List<(Ref, Problem)>(), declared = List<(Text, Text)>()
  declare_some(edit loader, edit declared)
  loader.load_more()
  for rehearsal in rehearsals {
    // Jobs that write nothing change nothing, but they make the others the 70th or the 200th.
    if loader.rng.below(4) == 0 {
      for n in 0..loader.rng.below(200) {
        loader.heap.rehearse((edit _worker) => {}, job_name: "idle {n}")
      }
    }

    for id in rehearse(edit loader.heap, loader.model, rehearsal, edit bad_refs) {
      writers.get_or_insert(id, Set()).add(job_names[rehearsal.job])
    }

    declare_some(edit loader, edit declared)
    loader.compare()
    if rehearsal.then_loads { loader.load_more() }
  }

  for (kind, job_name) in declared {
    for id in 0..loader.refs.size {
      if kind_of(id) == kind { writers.get_or_insert(id, Set()).add(job_name) }
    }
  }

  bad_refs.append(loader.refs.map(ref => (ref, Problem.stale_ref)))
  Loader { heap, model, .. } = take loader
  var snapshot = heap.arrange()
  var pairs = List.filled_by(3, n => {
    job_name = job_names[(Int(seed) + n) % job_names.size]
    is_known = job_name == ""
      or rehearsals.any(rehearsal => job_names[rehearsal.job] == job_name)
      or declared.any(((_, declarer)) => declarer == job_name)
    pair_for(edit snapshot, job_name, is_known, model, bad_refs)
  })

  expect_separate_pages(snapshot, pairs[0], writers)
  plan = Plan.of(model, writers, page_size)
  expect_planned_pages(snapshot, pairs[0], plan)

  for (who, step) in work {
    pairs[who % 3].take_step(step)
    if step is :allocate(_, _)
        and pairs[who % 3].private_refs(:foreign_ref).last() is some(theirs) {
      pairs[(who % 3 + 1) % 3].bad_refs.push(theirs)
    }
  }

  pairs.push(new_pair(snapshot.fork(), model, bad_refs))
  for edit pair in pairs {
    pair.compare()
    pair.collect()
  }

  for n, pair in pairs {
    expect pair.worker.report() == expected_report(pairs[n..=n], plan)
  }

  // The team is listed backward, since a report goes by position and not by the order of cloning.
  pairs.reverse()
  expected = expected_report(pairs, plan)
  var team = List<Worker>()
  for pair in take pairs { team.push(take pair.worker) }
  expect snapshot.report(team) == expected
}

test "a heap agrees with the model" (seed: u32, rehearsals: Rehearsals, work: List<(u8, Step)>) {
  run_whole_life(seed, rehearsals, work)
}

// Generated lists are short, and seldom leave private objects to outlive several collections.
test "a heap agrees with the model over long runs" {
  seed = each(0..40)
  var rng = random.new(1000 + seed)
  rehearsals = List.filled_by(1 + seed % 3, _ => Rehearsal {
    job: rng.below(4),
    steps: List.filled_by(seed, _ => random_step(edit rng)),
    does_fail: rng.below(4) == 0,
    then_loads: rng.below(2) == 0,
  })

  work = List.filled_by(720, _ => (u8(rng.below(3)), random_step(edit rng)))
  run_whole_life(u32(seed), rehearsals, work)
}

fn scenario_step(edit rng: random.Rng) -> Step {
  if rng.below(30) == 0 { :start_over } else { random_step(edit rng) }
}

test "a heap agrees with the model over many scenarios" {
  seed = each(0..40)
  var rng = random.new(2000 + seed)
  rehearsals = List.filled_by(1 + seed % 3, _ => Rehearsal {
    job: rng.below(4),
    steps: List.filled_by(2 * seed, _ => scenario_step(edit rng)),
    does_fail: rng.below(4) == 0,
    then_loads: rng.below(2) == 0,
  })

  work = List.filled_by(720, _ => (u8(rng.below(3)), scenario_step(edit rng)))
  run_whole_life(u32(seed), rehearsals, work)
}
