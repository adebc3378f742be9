// Loads, rehearses, arranges and works on a heap and on the plain model, and compares the two.

import forkheap {
  CopyingWrite, Field, Heap, PageSize, Problem, Ref, Report, Snapshot, Worker, max_fields,
}
import random
import ./fixtures { Call, OutOfPaper, call_worker }
import ./loader { Loader, kind_of }
import ./model { Model }

// A u8 that stands for an object or a field picks among those that there are.
type Step =
  | allocate(u8, u8)
  | set_number(u8, u8, Int)
  | set_ref(u8, u8, u8?)
  | set_root(u8, u8?)
  | collect
  | start_over
  | pass_bad_ref(Call, u8, u8)
  | miss_fields(u8, Bool)
  | allocate_too_much

const job_names: List<Text> = ["", "east", "East", "-"]

type Job = Int where 0 <= it < 4
data Rehearsal { job: Job, steps: List<Step>, does_fail: Bool, then_loads: Bool }
type Rehearsals = List<Rehearsal> where it.size <= 5
data Write { id: Int, field: Field }

// The names of the jobs that write each object that isn't quiet.
type Writers = Map<Int, Set<Text>>

// A worker beside its model, with the Ref of each object that it can still use.
type Pair {
  worker: Worker,
  job_name: Text = "",
  model: Model,
  first_model: Model,
  shared: List<Int>,
  refs: Map<Int, Ref> = Map(),
  shared_writes: List<Write> = [],
  // The writes from before it last started over, which count only in a rehearsal.
  undone_writes: List<Write> = [],
  // Refs that the worker has to refuse, and why.
  bad_refs: List<(Ref, Problem)>,
}

fn Pair.pick(self, choice: u8) -> Int? {
  if @refs.is_empty() { none } else { @refs.keys()[Int(choice) % @refs.size] }
}

fn Pair.ref_of(self, id: Int?) -> Ref? { @refs[try id] }

// Most objects are small, so that steps often write the same field.
fn field_count(choice: u8) -> Size {
  if choice < 245 { choice % 4 } else { choice - 185 }
}

fn Pair.take_step(edit self, step: Step) {
  match step {
    :allocate(refs, numbers) => {
      id = @model.allocate(field_count(refs), field_count(numbers))
      @refs[id] = @worker.allocate(field_count(refs), field_count(numbers))
    }
    :set_number(object, field, value) => {
      id = @pick(object) else return
      if @model.objects[id].numbers.is_empty() { return }
      index = Int(field) % @model.objects[id].numbers.size
      @model.objects[id].numbers[index] = value
      @worker.set_number(@refs[id], index, value)
      if @shared.has(id) { @shared_writes.push(Write { id, field: :number(index) }) }
    }
    :set_ref(object, field, choice) => {
      id = @pick(object) else return
      if @model.objects[id].refs.is_empty() { return }
      index = Int(field) % @model.objects[id].refs.size
      target = if choice is some(picked) { @pick(picked) } else { none }
      @model.objects[id].refs[index] = target
      @worker.set_ref(@refs[id], index, @ref_of(target))
      if @shared.has(id) { @shared_writes.push(Write { id, field: :ref(index) }) }
    }
    :set_root(name, choice) => {
      target = if choice is some(picked) { @pick(picked) } else { none }
      @model.set_root("root {name % 4}", target)
      @worker.set_root("root {name % 4}", @ref_of(target))
    }
    :collect => @collect()
    :start_over => @start_over()
    :pass_bad_ref(call, choice, holder) => @pass_bad_ref(call, choice, holder)
    :miss_fields(object, is_below) => @miss_fields(object, is_below)
    :allocate_too_much => {
      bytes = @worker.private_bytes()
      expect @worker.allocate(1, max_fields + 1) fails :bad_field_count(_)
      expect @worker.private_bytes() == bytes
    }
  }
}

// The model isn't told of a refused call, so any trace that one leaves shows up as a difference.
fn Pair.pass_bad_ref(edit self, call: Call, choice: u8, holder: u8) {
  id = @pick(holder) else return
  if @bad_refs.is_empty() { return }
  (ref, problem) = @bad_refs[Int(choice) * @bad_refs.size / 256]
  var refusal: Problem? = none
  call_worker(edit @worker, call, ref, @refs[id]) catch e { refusal = e }
  lacks_field = call is :store and @model.objects[id].refs.is_empty()
  expect refusal == if lacks_field { :no_such_field(:ref(0)) } else { problem }
  @compare()
}

// Tries the fields just below, or just above, those that an object has.
fn Pair.miss_fields(edit self, object: u8, is_below: Bool) {
  id = @pick(object) else return
  ref_index = if is_below { -1 } else { @model.objects[id].refs.size }
  number_index = if is_below { -1 } else { @model.objects[id].numbers.size }
  expect @worker.ref(@refs[id], ref_index) fails :no_such_field(:ref(_))
  expect @worker.set_ref(@refs[id], ref_index, @refs[id]) fails :no_such_field(:ref(_))
  expect @worker.number(@refs[id], number_index) fails :no_such_field(:number(_))
  expect @worker.set_number(@refs[id], number_index, 1) fails :no_such_field(:number(_))
  @compare()
}

// Returns the Refs of the private objects, each with the problem that it's about to become.
fn Pair.private_refs(self, problem: Problem) -> List<(Ref, Problem)> {
  @refs.filter_map((id, ref) => if @shared.has(id) { none } else { (ref, problem) })
}

fn Pair.collect(edit self) {
  before = @worker.report()
  collection = @worker.collect()
  expect @worker.report() == before and collection.pages_scanned == before.pages_copied

  survivors = @model.reachable(@shared).filter(id => not @shared.has(id))
  expect collection.bytes_kept == survivors.sum(id => @model.bytes_of(id))
  @bad_refs.append(@private_refs(:stale_ref))
  @refs.retain((id, _) => @shared.has(id))
  @compare()
}

// The model becomes a new worker's. The Refs to shared objects are kept, and not looked up again.
fn Pair.start_over(edit self) {
  @worker.start_over()
  expect @worker.private_bytes() == 0 and @worker.pages_copied() == 0

  @model = @first_model
  @undone_writes.append(@shared_writes.take())
  @bad_refs.append(@private_refs(:stale_ref))
  @refs.retain((id, _) => @shared.has(id))
  @compare()
}

// Walks both graphs from the roots and the known objects, and learns the Refs that it's missing.
fn Pair.compare(edit self) {
  var pending = @refs.map((id, ref) => (some(id), some(ref))), seen = Set<Int>()
  for n in 0..4 {
    pending.push((@model.roots.get("root {n}").map(id => id), @worker.root("root {n}")))
  }

  while pending.pop() is some((expected, found)) {
    expect (expected is none) == (found is none)
    id = expected else continue
    ref = found else continue
    expect @refs.get_or_insert(id, ref) == ref
    if seen.has(id) { continue }
    seen.add(id)

    object = @model.objects[id]
    expect List.filled_by(@worker.number_count(ref), n => @worker.number(ref, n)) == object.numbers
    expect @worker.ref_count(ref) == object.refs.size
    for n, target in object.refs { pending.push((target, @worker.ref(ref, n))) }
  }

  // Each object had just one Ref above. No two have the same, and none has one that's refused.
  accepted = Set.of(@refs.values())
  expect accepted.size == @refs.size and not @bad_refs.any(((ref, _)) => accepted.has(ref))
}

fn new_pair(take worker: Worker, model: Model, bad_refs: [(Ref, Problem)]) -> Pair {
  var pair = Pair { worker, model, first_model: model, shared: model.reachable([]), bad_refs }
  pair.compare()
  pair
}

// Clones a worker for the job, or else for none, after checking that an unknown one is refused.
fn pair_for(
  edit snapshot: Snapshot,
  job_name: Str,
  is_known: Bool,
  model: Model,
  bad_refs: [(Ref, Problem)],
) -> Pair {
  if not is_known {
    expect snapshot.fork_for(job_name) fails :unknown_job
    return new_pair(snapshot.fork(), model, bad_refs)
  }

  var pair = new_pair(snapshot.fork_for(job_name), model, bad_refs)
  pair.job_name = job_name
  pair
}

// Returns the ids of the objects that it wrote. A Pair owns its worker, so the rehearsal's is
// swapped with a spare one while it runs.
fn rehearse(
  edit heap: Heap,
  model: Model,
  rehearsal: Rehearsal,
  edit bad_refs: List<(Ref, Problem)>,
) -> Set<Int> {
  var written = Set<Int>(), spares = Heap.new().arrange(), has_failed = false
  heap.rehearse((edit worker) => {
    var pair = new_pair(replace(edit worker, spares.fork()), model, bad_refs)
    for step in rehearsal.steps { pair.take_step(step) }
    pair.compare()
    written = Set.of((pair.undone_writes + pair.shared_writes).map(write => write.id))
    bad_refs.append(pair.private_refs(:foreign_ref))
    swap(edit worker, edit pair.worker)
    if rehearsal.does_fail { fail OutOfPaper {} }
  }, job_name: job_names[rehearsal.job]) catch OutOfPaper(_) {
    has_failed = true
  }

  expect has_failed == rehearsal.does_fail
  written
}

// Sometimes declares a kind or two, each for any job, and notes each as (kind, job).
fn declare_some(edit loader: Loader, edit declared: List<(Text, Text)>) {
  while loader.rng.below(3) == 0 {
    (kind, job_name) = (kind_of(loader.rng.below(23)), job_names[loader.rng.below(job_names.size)])
    loader.heap.declare_writes(loader.heap.kind(kind), job_name)
    declared.push((kind, job_name))
  }
}

fn expect_separate_pages(snapshot: Snapshot, pair: Pair, writers: Writers) {
  var page_is_written = Map<Int, Bool>()
  for id in pair.shared {
    span = snapshot.pages_of(pair.refs[id])
    for page in span.first..=span.last {
      expect page_is_written.get_or_insert(page, writers.has(id)) == writers.has(id)
    }
  }
}

// Where the model puts the objects, in bytes.
data Plan { page_size: Size, writers: Writers, starts: Map<Int, Int>, bytes: Int }

fn Plan.of(model: Model, writers: Writers, page_size: Size) -> Plan {
  starts = model.layout(writers, page_size)
  bytes = starts.map((id, start) => start + model.bytes_of(id)).max() else 0
  Plan { page_size, writers, starts, bytes }
}

fn expect_planned_pages(snapshot: Snapshot, pair: Pair, plan: Plan) {
  expect snapshot.bytes() == plan.bytes
  for id, start in plan.starts {
    span = snapshot.pages_of(pair.refs[id])
    expect span.first == start / plan.page_size
    expect span.last == (start + pair.model.bytes_of(id) - 1) / plan.page_size
  }
}

// Returns the first write to each page, oldest first.
fn Pair.copying_writes(self, position: Size, plan: Plan) -> List<CopyingWrite> {
  var writes = List<CopyingWrite>()
  for write in @shared_writes {
    words_before = match write.field {
      :ref(index) => 1 + index
      :number(index) => 1 + @model.objects[write.id].refs.size + index
    }

    page = (plan.starts[write.id] + 8 * words_before) / plan.page_size
    if writes.any(earlier => earlier.page == page) { continue }
    writes.push(CopyingWrite {
      worker: position,
      page,
      object: @refs[write.id],
      kind: kind_of(write.id),
      field: write.field,
      was_rehearsed: plan.writers.has(write.id),
      job: if @job_name == "" { none } else { @job_name },
      is_for_other_job: @job_name != ""
        and plan.writers.get(write.id) is some(writers)
        and not writers.has(@job_name),
    })
  }

  writes
}

fn expected_report(team: [Pair], plan: Plan) -> Report {
  var writes = List<CopyingWrite>()
  for position, pair in team { writes.append(pair.copying_writes(position, plan)) }
  pages = List.filled_by(plan.bytes.ceil_div(plan.page_size), page => page)
  Report {
    workers: team.size,
    page_size: plan.page_size,
    pages: pages.size,
    pages_shared: pages.count(page => writes.all(write => write.page != page)),
    pages_copied: writes.size,
    writes,
    has_jobs: team.any(pair => pair.job_name != ""),
  }
}

fn run_whole_life(seed: u32, rehearsals: [Rehearsal], work: [(u8, Step)]) {
  var rng = random.new(seed)
  page_size: PageSize = 64 << rng.below(4)
  var loader = Loader { heap: Heap.new(page_size), rng }, writers: Writers = Map()
  var bad_refs = List<(Ref, Problem)>(), declared = List<(Text, Text)>()
  declare_some(edit loader, edit declared)
  loader.load_more()
  for rehearsal in rehearsals {
    // Jobs that write nothing change nothing, but they make the others the 70th or the 200th.
    if loader.rng.below(4) == 0 {
      for n in 0..loader.rng.below(200) {
        loader.heap.rehearse((edit _worker) => {}, job_name: "idle {n}")
      }
    }

    for id in rehearse(edit loader.heap, loader.model, rehearsal, edit bad_refs) {
      writers.get_or_insert(id, Set()).add(job_names[rehearsal.job])
    }

    declare_some(edit loader, edit declared)
    loader.compare()
    if rehearsal.then_loads { loader.load_more() }
  }

  for (kind, job_name) in declared {
    for id in 0..loader.refs.size {
      if kind_of(id) == kind { writers.get_or_insert(id, Set()).add(job_name) }
    }
  }

  bad_refs.append(loader.refs.map(ref => (ref, Problem.stale_ref)))
  Loader { heap, model, .. } = take loader
  var snapshot = heap.arrange()
  var pairs = List.filled_by(3, n => {
    job_name = job_names[(Int(seed) + n) % job_names.size]
    is_known = job_name == ""
      or rehearsals.any(rehearsal => job_names[rehearsal.job] == job_name)
      or declared.any(((_, declarer)) => declarer == job_name)
    pair_for(edit snapshot, job_name, is_known, model, bad_refs)
  })

  expect_separate_pages(snapshot, pairs[0], writers)
  plan = Plan.of(model, writers, page_size)
  expect_planned_pages(snapshot, pairs[0], plan)

  for (who, step) in work {
    pairs[who % 3].take_step(step)
    if step is :allocate(_, _)
        and pairs[who % 3].private_refs(:foreign_ref).last() is some(theirs) {
      pairs[(who % 3 + 1) % 3].bad_refs.push(theirs)
    }
  }

  pairs.push(new_pair(snapshot.fork(), model, bad_refs))
  for edit pair in pairs {
    pair.compare()
    pair.collect()
  }

  for n, pair in pairs {
    expect pair.worker.report() == expected_report(pairs[n..=n], plan)
  }

  // The team is listed backward, since a report goes by position and not by the order of cloning.
  pairs.reverse()
  expected = expected_report(pairs, plan)
  var team = List<Worker>()
  for pair in take pairs { team.push(take pair.worker) }
  expect snapshot.report(team) == expected
}

test "a heap agrees with the model" (seed: u32, rehearsals: Rehearsals, work: List<(u8, Step)>) {
  run_whole_life(seed, rehearsals, work)
}

fn random_step(edit rng: random.Rng) -> Step {
  (a, b, c) = (u8(rng.below(256)), u8(rng.below(256)), u8(rng.below(256)))
  target = if rng.below(8) == 0 { none } else { some(c) }
  match rng.below(24) {
    0..=5 => :allocate(a, b)
    6..=8 => :set_number(a, b, rng.below(400) - 2)
    9..=17 => :set_ref(a, b, target)
    18 => :set_root(a, target)
    19..=21 => :pass_bad_ref(Call.all[rng.below(Call.all.size)], a, b)
    22 => if b < 200 { :miss_fields(a, c < 128) } else { :allocate_too_much }
    else => :collect
  }
}

// Generated lists are short, and seldom leave private objects to outlive several collections.
test "a heap agrees with the model over long runs" {
  seed = each(0..40)
  var rng = random.new(1000 + seed)
  rehearsals = List.filled_by(1 + seed % 3, _ => Rehearsal {
    job: rng.below(4),
    steps: List.filled_by(seed, _ => random_step(edit rng)),
    does_fail: rng.below(4) == 0,
    then_loads: rng.below(2) == 0,
  })

  work = List.filled_by(720, _ => (u8(rng.below(3)), random_step(edit rng)))
  run_whole_life(u32(seed), rehearsals, work)
}

fn scenario_step(edit rng: random.Rng) -> Step {
  if rng.below(30) == 0 { :start_over } else { random_step(edit rng) }
}

test "a heap agrees with the model over many scenarios" {
  seed = each(0..40)
  var rng = random.new(2000 + seed)
  rehearsals = List.filled_by(1 + seed % 3, _ => Rehearsal {
    job: rng.below(4),
    steps: List.filled_by(2 * seed, _ => scenario_step(edit rng)),
    does_fail: rng.below(4) == 0,
    then_loads: rng.below(2) == 0,
  })

  work = List.filled_by(720, _ => (u8(rng.below(3)), scenario_step(edit rng)))
  run_whole_life(u32(seed), rehearsals, work)
}
