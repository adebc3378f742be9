// Loads, rehearses, arranges and works on a heap and on the plain model, and compares the two.

import forkheap { CopyingWrite, Heap, PageSize, Problem, Ref, Report, Snapshot, Worker }
import random
import ./fixtures { OutOfPaper }
import ./loader { Loader, kind_of }
import ./model { Model }
import ./pair { Pair, Step, new_pair, random_step }

const job_names: List<Text> = ["", "east", "East", "-"]

type Job = Int where 0 <= it < 4
data Rehearsal { job: Job, steps: List<Step>, does_fail: Bool, then_loads: Bool }
type Rehearsals = List<Rehearsal> where it.size <= 5

// The names of the jobs that write each object that isn't quiet.
type Writers = Map<Int, Set<Text>>

// What was done to a heap before it was arranged.
type History {
  rehearsed: Writers = Map(),
  // Each is a kind and the job that declared it.
  declared: List<(Text, Text)> = [],
  known_jobs: Set<Text> = Set(),
  // Refs that later workers have to refuse, and why.
  bad_refs: List<(Ref, Problem)> = [],
}

fn History.writers(self, model: Model) -> Writers {
  var writers = @rehearsed
  for (kind, job_name) in @declared {
    for id in 0..model.objects.size {
      if kind_of(id) == kind { writers.get_or_insert(id, Set()).add(job_name) }
    }
  }

  writers
}

// Returns the ids of the objects that it wrote. A Pair owns its worker, so the rehearsal's is
// swapped with a spare one while it runs.
fn rehearse(
  edit heap: Heap,
  model: Model,
  rehearsal: Rehearsal,
  edit bad_refs: List<(Ref, Problem)>,
) -> Set<Int> {
  var written = Set<Int>(), spares = Heap.new().arrange(), has_failed = false
  heap.rehearse((edit worker) => {
    var pair = new_pair(replace(edit worker, spares.fork()), model, bad_refs)
    for step in rehearsal.steps { pair.take_step(step) }
    pair.compare()
    written = Set.of((pair.undone_writes + pair.shared_writes).map(write => write.id))
    bad_refs.append(pair.private_refs(:foreign_ref))
    swap(edit worker, edit pair.worker)
    if rehearsal.does_fail { fail OutOfPaper {} }
  }, job_name: job_names[rehearsal.job]) catch OutOfPaper(_) {
    has_failed = true
  }

  expect has_failed == rehearsal.does_fail
  written
}

// Sometimes declares a kind or two, each for any job.
fn declare_some(edit loader: Loader, edit history: History) {
  while loader.rng.below(3) == 0 {
    (kind, job_name) = (kind_of(loader.rng.below(23)), job_names[loader.rng.below(job_names.size)])
    loader.heap.declare_writes(loader.heap.kind(kind), job_name)
    history.declared.push((kind, job_name))
    history.known_jobs.add(job_name)
  }
}

// Jobs that write nothing change nothing, but they make the others the 70th or the 200th.
fn rehearse_some_idle_jobs(edit loader: Loader) {
  if loader.rng.below(4) != 0 { return }
  for n in 0..loader.rng.below(200) {
    loader.heap.rehearse((edit _worker) => {}, job_name: "idle {n}")
  }
}

// Does all that comes before arranging.
fn load_and_rehearse(edit loader: Loader, rehearsals: [Rehearsal]) -> History {
  var history = History {}
  declare_some(edit loader, edit history)
  loader.load_more()
  for rehearsal in rehearsals {
    rehearse_some_idle_jobs(edit loader)
    job_name = job_names[rehearsal.job]
    history.known_jobs.add(job_name)
    for id in rehearse(edit loader.heap, loader.model, rehearsal, edit history.bad_refs) {
      history.rehearsed.get_or_insert(id, Set()).add(job_name)
    }

    declare_some(edit loader, edit history)
    loader.compare()
    if rehearsal.then_loads { loader.load_more() }
  }

  history.bad_refs.append(loader.refs.map(ref => (ref, Problem.stale_ref)))
  history
}

// Clones a worker for the job, or else for none, after checking that an unknown one is refused.
fn pair_for(edit snapshot: Snapshot, job_name: Str, model: Model, history: History) -> Pair {
  if job_name != "" and not history.known_jobs.has(job_name) {
    expect snapshot.fork_for(job_name) fails :unknown_job
    return new_pair(snapshot.fork(), model, history.bad_refs)
  }

  var pair = new_pair(snapshot.fork_for(job_name), model, history.bad_refs)
  pair.job_name = job_name
  pair
}

// Each step goes to one of the team. The next worker then has to refuse any new private Ref.
fn share_out(edit team: [Pair], work: [(u8, Step)]) {
  for (choice, step) in work {
    who = Int(choice) % team.size
    team[who].take_step(step)
    if step is :allocate(_, _) and team[who].private_refs(:foreign_ref).last() is some(theirs) {
      team[(who + 1) % team.size].bad_refs.push(theirs)
    }
  }
}

fn expect_separate_pages(snapshot: Snapshot, pair: Pair, writers: Writers) {
  var page_is_written = Map<Int, Bool>()
  for id in pair.shared {
    span = snapshot.pages_of(pair.refs[id])
    for page in span.first..=span.last {
      expect page_is_written.get_or_insert(page, writers.has(id)) == writers.has(id)
    }
  }
}

// Where the model puts the objects, in bytes.
data Plan { page_size: Size, writers: Writers, starts: Map<Int, Int>, bytes: Int }

fn Plan.of(model: Model, writers: Writers, page_size: Size) -> Plan {
  starts = model.layout(writers, page_size)
  bytes = starts.map((id, start) => start + model.bytes_of(id)).max() else 0
  Plan { page_size, writers, starts, bytes }
}

fn expect_planned_pages(snapshot: Snapshot, pair: Pair, plan: Plan) {
  expect snapshot.bytes() == plan.bytes
  for id, start in plan.starts {
    span = snapshot.pages_of(pair.refs[id])
    expect span.first == start / plan.page_size
    expect span.last == (start + pair.model.bytes_of(id) - 1) / plan.page_size
  }
}

// Returns the first write to each page, oldest first.
fn expected_writes(pair: Pair, position: Size, plan: Plan) -> List<CopyingWrite> {
  var writes = List<CopyingWrite>()
  for write in pair.shared_writes {
    words_before = match write.field {
      :ref(index) => 1 + index
      :number(index) => 1 + pair.model.objects[write.id].refs.size + index
    }

    page = (plan.starts[write.id] + 8 * words_before) / plan.page_size
    if writes.any(earlier => earlier.page == page) { continue }
    writes.push(CopyingWrite {
      worker: position,
      page,
      object: pair.refs[write.id],
      kind: kind_of(write.id),
      field: write.field,
      was_rehearsed: plan.writers.has(write.id),
      job: if pair.job_name == "" { none } else { pair.job_name },
      is_for_other_job: pair.job_name != ""
        and plan.writers.get(write.id) is some(writers)
        and not writers.has(pair.job_name),
    })
  }

  writes
}

fn expected_report(team: [Pair], plan: Plan) -> Report {
  var writes = List<CopyingWrite>()
  for position, pair in team { writes.append(expected_writes(pair, position, plan)) }
  pages = List.filled_by(plan.bytes.ceil_div(plan.page_size), page => page)
  Report {
    workers: team.size,
    page_size: plan.page_size,
    pages: pages.size,
    pages_shared: pages.count(page => writes.all(write => write.page != page)),
    pages_copied: writes.size,
    writes,
    has_jobs: team.any(pair => pair.job_name != ""),
  }
}

fn expect_reports(snapshot: Snapshot, take team: List<Pair>, plan: Plan) {
  for n, pair in team {
    expect pair.worker.report() == expected_report(team[n..=n], plan)
  }

  // The team is listed backward, since a report goes by position and not by the order of cloning.
  team.reverse()
  expected = expected_report(team, plan)
  var workers = List<Worker>()
  for pair in take team { workers.push(take pair.worker) }
  expect snapshot.report(workers) == expected
}

fn run_whole_life(seed: u32, rehearsals: [Rehearsal], work: [(u8, Step)]) {
  var rng = random.new(seed)
  page_size: PageSize = 64 << rng.below(4)
  var loader = Loader { heap: Heap.new(page_size), rng }
  history = load_and_rehearse(edit loader, rehearsals)

  Loader { heap, model, .. } = take loader
  var snapshot = heap.arrange()
  var team = List.filled_by(3, n => {
    pair_for(edit snapshot, job_names[(Int(seed) + n) % job_names.size], model, history)
  })

  plan = Plan.of(model, history.writers(model), page_size)
  expect_separate_pages(snapshot, team[0], plan.writers)
  expect_planned_pages(snapshot, team[0], plan)

  share_out(edit team, work)
  team.push(new_pair(snapshot.fork(), model, history.bad_refs))
  for edit pair in team {
    pair.compare()
    pair.collect()
  }

  expect_reports(snapshot, team, plan)
}

test "a heap agrees with the model" (seed: u32, rehearsals: Rehearsals, work: List<(u8, Step)>) {
  run_whole_life(seed, rehearsals, work)
}

// Generated lists are short, and seldom leave private objects to outlive several collections. So
// this draws its own steps.
fn run_long_life(
  seed: Size,
  take rng: random.Rng,
  rehearsal_steps: Size,
  draw_step: fn(edit random.Rng) -> Step,
) {
  rehearsals = List.filled_by(1 + seed % 3, _ => Rehearsal {
    job: rng.below(4),
    steps: List.filled_by(rehearsal_steps, _ => draw_step(edit rng)),
    does_fail: rng.below(4) == 0,
    then_loads: rng.below(2) == 0,
  })

  work = List.filled_by(720, _ => (u8(rng.below(3)), draw_step(edit rng)))
  run_whole_life(u32(seed), rehearsals, work)
}

test "a heap agrees with the model over long runs" {
  seed = each(0..40)
  run_long_life(seed, random.new(1000 + seed), rehearsal_steps: seed, draw_step: random_step)
}

fn scenario_step(edit rng: random.Rng) -> Step {
  if rng.below(30) == 0 { :start_over } else { random_step(edit rng) }
}

test "a heap agrees with the model over many scenarios" {
  seed = each(0..40)
  run_long_life(seed, random.new(2000 + seed), rehearsal_steps: 2 * seed, draw_step: scenario_step)
}
