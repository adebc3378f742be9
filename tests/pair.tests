// Takes the same steps in a worker and in the plain model, and compares the two.

import forkheap { Field, Problem, Ref, Worker, max_fields }
import random
import ./fixtures { Call, call_worker }
import ./model { Model }

// A u8 that stands for an object or a field picks among those that there are.
pub type Step =
  | allocate(u8, u8)
  | set_number(u8, u8, Int)
  | set_ref(u8, u8, u8?)
  | set_root(u8, u8?)
  | collect
  | start_over
  | pass_bad_ref(Call, u8, u8)
  | miss_fields(u8, Bool)
  | allocate_too_much

pub fn random_step(edit rng: random.Rng) -> Step {
  (a, b, c) = (u8(rng.below(256)), u8(rng.below(256)), u8(rng.below(256)))
  target = if rng.below(8) == 0 { none } else { some(c) }
  match rng.below(24) {
    0..=5 => :allocate(a, b)
    6..=8 => :set_number(a, b, rng.below(400) - 2)
    9..=17 => :set_ref(a, b, target)
    18 => :set_root(a, target)
    19..=21 => :pass_bad_ref(Call.all[rng.below(Call.all.size)], a, b)
    22 => if b < 200 { :miss_fields(a, c < 128) } else { :allocate_too_much }
    else => :collect
  }
}

pub data Write { id: Int, field: Field }

// A worker beside its model, with the Ref of each object that it can still use.
pub data Pair {
  worker: Worker,
  job_name: Text = "",
  model: Model,
  first_model: Model,
  shared: List<Int>,
  refs: Map<Int, Ref> = Map(),
  shared_writes: List<Write> = [],
  // The writes from before it last started over, which count only in a rehearsal.
  undone_writes: List<Write> = [],
  // Refs that the worker has to refuse, and why.
  bad_refs: List<(Ref, Problem)>,
}

fn Pair.pick(self, choice: u8) -> Int? {
  if @refs.is_empty() { none } else { @refs.keys()[Int(choice) % @refs.size] }
}

fn Pair.ref_of(self, id: Int?) -> Ref? { @refs[try id] }

// Most objects are small, so that steps often write the same field.
fn field_count(choice: u8) -> Size {
  if choice < 245 { choice % 4 } else { choice - 185 }
}

pub fn Pair.take_step(edit self, step: Step) {
  match step {
    :allocate(refs, numbers) => {
      id = @model.allocate(field_count(refs), field_count(numbers))
      @refs[id] = @worker.allocate(field_count(refs), field_count(numbers))
    }
    :set_number(object, field, value) => {
      id = @pick(object) else return
      if @model.objects[id].numbers.is_empty() { return }
      index = Int(field) % @model.objects[id].numbers.size
      @model.objects[id].numbers[index] = value
      @worker.set_number(@refs[id], index, value)
      if @shared.has(id) { @shared_writes.push(Write { id, field: :number(index) }) }
    }
    :set_ref(object, field, choice) => {
      id = @pick(object) else return
      if @model.objects[id].refs.is_empty() { return }
      index = Int(field) % @model.objects[id].refs.size
      target = if choice is some(picked) { @pick(picked) } else { none }
      @model.objects[id].refs[index] = target
      @worker.set_ref(@refs[id], index, @ref_of(target))
      if @shared.has(id) { @shared_writes.push(Write { id, field: :ref(index) }) }
    }
    :set_root(name, choice) => {
      target = if choice is some(picked) { @pick(picked) } else { none }
      @model.set_root("root {name % 4}", target)
      @worker.set_root("root {name % 4}", @ref_of(target))
    }
    :collect => @collect()
    :start_over => @start_over()
    :pass_bad_ref(call, choice, holder) => @pass_bad_ref(call, choice, holder)
    :miss_fields(object, is_below) => @miss_fields(object, is_below)
    :allocate_too_much => {
      bytes = @worker.private_bytes()
      expect @worker.allocate(1, max_fields + 1) fails :bad_field_count(_)
      expect @worker.private_bytes() == bytes
    }
  }
}

// The model isn't told of a refused call, so any trace that one leaves shows up as a difference.
fn Pair.pass_bad_ref(edit self, call: Call, choice: u8, holder: u8) {
  id = @pick(holder) else return
  if @bad_refs.is_empty() { return }
  (ref, problem) = @bad_refs[Int(choice) * @bad_refs.size / 256]
  var refusal: Problem? = none
  call_worker(edit @worker, call, ref, @refs[id]) catch e { refusal = e }
  lacks_field = call is :store and @model.objects[id].refs.is_empty()
  expect refusal == if lacks_field { :no_such_field(:ref(0)) } else { problem }
  @compare()
}

// Tries the fields just below, or just above, those that an object has.
fn Pair.miss_fields(edit self, object: u8, is_below: Bool) {
  id = @pick(object) else return
  ref_index = if is_below { -1 } else { @model.objects[id].refs.size }
  number_index = if is_below { -1 } else { @model.objects[id].numbers.size }
  expect @worker.ref(@refs[id], ref_index) fails :no_such_field(:ref(_))
  expect @worker.set_ref(@refs[id], ref_index, @refs[id]) fails :no_such_field(:ref(_))
  expect @worker.number(@refs[id], number_index) fails :no_such_field(:number(_))
  expect @worker.set_number(@refs[id], number_index, 1) fails :no_such_field(:number(_))
  @compare()
}

// Returns the Refs of the private objects, each with the problem that it's about to become.
pub fn Pair.private_refs(self, problem: Problem) -> List<(Ref, Problem)> {
  @refs.filter_map((id, ref) => if @shared.has(id) { none } else { (ref, problem) })
}

pub fn Pair.collect(edit self) {
  before = @worker.report()
  collection = @worker.collect()
  expect @worker.report() == before and collection.pages_scanned == before.pages_copied

  survivors = @model.reachable(@shared).filter(id => not @shared.has(id))
  expect collection.bytes_kept == survivors.sum(id => @model.bytes_of(id))
  @bad_refs.append(@private_refs(:stale_ref))
  @refs.retain((id, _) => @shared.has(id))
  @compare()
}

// The model becomes a new worker's. The Refs to shared objects are kept, and not looked up again.
fn Pair.start_over(edit self) {
  @worker.start_over()
  expect @worker.private_bytes() == 0 and @worker.pages_copied() == 0

  @model = @first_model
  @undone_writes.append(@shared_writes.take())
  @bad_refs.append(@private_refs(:stale_ref))
  @refs.retain((id, _) => @shared.has(id))
  @compare()
}

// Walks both graphs from the roots and the known objects, and learns the Refs that it's missing.
pub fn Pair.compare(edit self) {
  var pending = @refs.map((id, ref) => (some(id), some(ref))), seen = Set<Int>()
  for n in 0..4 {
    pending.push((@model.roots.get("root {n}").map(id => id), @worker.root("root {n}")))
  }

  while pending.pop() is some((expected, found)) {
    expect (expected is none) == (found is none)
    id = expected else continue
    ref = found else continue
    expect @refs.get_or_insert(id, ref) == ref
    if seen.has(id) { continue }
    seen.add(id)

    object = @model.objects[id]
    expect List.filled_by(@worker.number_count(ref), n => @worker.number(ref, n)) == object.numbers
    expect @worker.ref_count(ref) == object.refs.size
    for n, target in object.refs { pending.push((target, @worker.ref(ref, n))) }
  }

  // Each object had just one Ref above. No two have the same, and none has one that's refused.
  accepted = Set.of(@refs.values())
  expect accepted.size == @refs.size and not @bad_refs.any(((ref, _)) => accepted.has(ref))
}

pub fn new_pair(take worker: Worker, model: Model, bad_refs: [(Ref, Problem)]) -> Pair {
  var pair = Pair { worker, model, first_model: model, shared: model.reachable([]), bad_refs }
  pair.compare()
  pair
}
