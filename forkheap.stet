// A collector for workers that are cloned from one heap, and share its pages until they write.

pub module

import clock { random_id }
import ./compactor { Arrangement }
import ./jobs { Jobs }
import ./lendable { Lendable }
import ./memory { Memory, Object, has_added, has_set_root, with_object }
import ./moves { Moves }
import ./objects { Header, KindNumber, Stamp, append_object, no_object, word_bytes }
import ./pages { BlankTable, page_shift }
import ./report { has_page }
import ./roster { Job, Roster }
import ./words { Words }
import ./worker { Image }

pub type Worker = worker.Worker
pub type Collection = worker.Collection
pub type Report = report.Report
pub type CopyingWrite = report.CopyingWrite
pub type InRehearsal = report.InRehearsal
pub type PageSize = pages.PageSize
pub type Ref = objects.Ref
pub type Field = objects.Field
pub type Problem = objects.Problem

// The most kinds in a heap, and the most references, or numbers, in one object.
pub const max_kinds = objects.max_kinds
pub const max_fields = objects.max_fields

// A name for a sort of object, such as "account", by which reports describe it.
pub type Kind { heap: u64, number: KindNumber }

// The heap that's loaded before any worker exists. It's unique so that gigabytes are never copied
// by accident.
pub unique type Heap {
  pub readonly page_size: PageSize,
  stamp: Stamp,
  words: Words = Words.new(),
  layout: ProofOnly<List<Object>> = proof_only([]),
  roots: Lendable<Map<Text, Size>> = Lendable.of(Map()),
  kind_names: Lendable<List<Text>> = Lendable.of([]),
  jobs: Jobs = Jobs.new(),
  worker_count: Size = 0,
  // The last rehearsal's page table, wiped for the next to use. Making a new one would take time by
  // the heap's size.
  spare_table: BlankTable? = none,
}
  claim @kind_names.view().size <= max_kinds
  claim every pub method { @stamp == old @stamp and @worker_count >= old @worker_count }
  // A call leaves alone whatever it isn't for.
  claim every pub method {
    @page_size == old @page_size and (old @kind_names).view().is_prefix_of(@kind_names.view())
  }
  claim every pub method except [set_root] { identical(@roots.view(), (old @roots).view()) }
  claim every pub method except [allocate, set_number, set_ref] {
    @words.view() == (old @words).view()
  }
  // Only a rehearsal or a declaration makes an object written.
  claim every pub method except [rehearse, declare_writes] { identical(@jobs, old @jobs) }
  // It stays sound, and its Refs stay genuine.
  claim every pub method except [set_number, set_ref, set_root, rehearse] {
    if (old self).is_sound() { @is_sound() }
  }
  claim every pub method {
    every ref: Ref {
      if (old self).is_genuine(ref) { @is_genuine(ref) }
    }
  }

spec fn Heap.memory(self) -> Memory { Memory { words: @words.view(), layout: @layout } }

spec fn Heap.is_sound(self) -> Bool {
  @memory().is_sound() and @memory().has_roots(@roots.view()) and @jobs.are_sound(@memory())
}

// False of a Ref that the heap would accept although it has no object there. Only another heap that
// drew the same random owner could make one.
spec fn Heap.is_genuine(self, object: Ref?) -> Bool {
  ref = object else return true
  not @accepts(ref) or @memory().is_start(ref.address)
}

spec fn Heap.accepts(self, object: Ref?) -> Bool {
  ref = object else return true
  ref.stamp == @stamp
}

pub fn Heap.new(page_size: PageSize = 4096) -> Heap uses Random {
  claim result.is_sound() and result.page_size == page_size
  claim result.words.view().is_empty()

  // The random owner is only there to tell this heap's references from another heap's.
  Heap { page_size, stamp: Stamp { owner: u64(random_id(Int.max_value())), moves: 0 } }
}

// Returns the kind that has this name, adding it if it's new.
pub fn Heap.kind(edit self, name: Str) -> Kind fails Problem {
  claim succeeds
    == ((old @kind_names).view().has(name) or (old @kind_names).view().size < max_kinds)
  claim if fails { identical(self, old self) }
  claim if succeeds {
    result.heap == @stamp.owner and @kind_names.view().get(result.number) == name
  }

  known = @kind_names.view().find_where(each_name => each_name == name)
  number = KindNumber.of(known else @kind_names.view().size) else fail :too_many_kinds
  if known is none { @kind_names.for_editing().push(name) }
  Kind { heap: @stamp.owner, number }
}

// Adds an object with this many references, all empty, and this many numbers, all 0.
pub fn Heap.allocate(edit self, kind: Kind, refs: Int = 0, numbers: Int = 0) -> Ref fails Problem {
  claim succeeds
    == (kind.heap == @stamp.owner and 0 <= refs <= max_fields and 0 <= numbers <= max_fields)
  claim if fails { identical(self, old self) }
  claim if succeeds {
    has_added(@words.view(), (old @words).view(), result, refs, numbers)
  }

  claim if succeeds {
    @header_of(result) == Header { kind: kind.number, refs, numbers }
  }

  claim if succeeds and (old self).is_sound() { @accepts(result) and @is_genuine(result) }

  if kind.heap != @stamp.owner { fail :foreign_kind }
  header = Header.checked(kind.number, refs, numbers)
  @layout = proof_only(with_object(@layout, header))
  @ref_to(append_object(edit @words.for_editing(), header))
}

pub fn Heap.ref_count(self, object: Ref) -> Size fails Problem {
  claim succeeds == @accepts(object)
  claim if succeeds and @is_sound() and @is_genuine(object) {
    result == @layout[object.address].header.refs
  }

  @header_of(object).refs
}

pub fn Heap.number_count(self, object: Ref) -> Size fails Problem {
  claim succeeds == @accepts(object)
  claim if succeeds and @is_sound() and @is_genuine(object) {
    result == @layout[object.address].header.numbers
  }

  @header_of(object).numbers
}

pub fn Heap.number(self, object: Ref, index: Int) -> Int fails Problem {
  claim succeeds == (@accepts(object) and 0 <= index < @number_count(object))
  claim if succeeds {
    result == @words.view()[object.address + 1 + @ref_count(object) + index]
  }

  @find_field(object, :number(index), (words, at) => words[at])
}

pub fn Heap.set_number(edit self, object: Ref, index: Int, value: Int) fails Problem {
  claim succeeds == (@accepts(object) and 0 <= index < (old self).number_count(object))
  claim if fails { identical(self, old self) }
  claim if succeeds {
    @words.view() == (old @words).view()
      .with_item_at(object.address + 1 + (old self).ref_count(object) + index, value)
  }

  claim if (old self).is_sound() and @is_genuine(object) { @is_sound() }

  at = @address_of_field(object, :number(index))
  @words.set(at, value)
}

// Returns none if the field is empty.
pub fn Heap.ref(self, object: Ref, index: Int) -> Ref? fails Problem {
  claim succeeds == (@accepts(object) and 0 <= index < @ref_count(object))
  claim if succeeds {
    (result?.address else no_object) == @words.view()[object.address + 1 + index]
  }

  claim if succeeds and @is_sound() and @is_genuine(object) {
    @accepts(result) and @is_genuine(result)
  }

  word = @find_field(object, :ref(index), (words, at) => words[at])
  if word == no_object { none } else { @ref_to(word) }
}

pub fn Heap.set_ref(edit self, object: Ref, index: Int, target: Ref?) fails Problem {
  claim succeeds
    == (@accepts(object) and 0 <= index < (old self).ref_count(object) and @accepts(target))
  claim if fails { identical(self, old self) }
  claim if succeeds {
    @words.view() == (old @words).view()
      .with_item_at(object.address + 1 + index, target?.address else no_object)
  }

  claim if (old self).is_sound() and @is_genuine(object) and @is_genuine(target) { @is_sound() }

  at = @address_of_field(object, :ref(index))
  word = if target is some(ref) { ref.address_under(@stamp) } else { no_object }
  @words.set(at, word)
}

pub fn Heap.root(self, name: Str) -> Ref? {
  claim result?.address == @roots.view().get(name)
  claim if @is_sound() { @accepts(result) and @is_genuine(result) }

  @ref_to(try @roots.view().get(name))
}

// Names an object, so that it's kept and workers can find it. Passing none removes the root.
pub fn Heap.set_root(edit self, name: Str, target: Ref?) fails Problem {
  claim succeeds == @accepts(target)
  claim if succeeds {
    has_set_root(@roots.view(), (old @roots).view(), name, target)
  }

  claim if fails { identical(self, old self) }
  claim if (old self).is_sound() and @is_genuine(target) { @is_sound() }

  if target is some(ref) {
    address = ref.address_under(@stamp)
    @roots.for_editing()[name] = address
  } else {
    _ = @roots.for_editing().swap_remove(name)
  }
}

// The size of all that's been allocated, including garbage.
pub fn Heap.bytes(self) -> Int { @words.view().size * word_bytes }

// Runs a job in a throwaway worker, to learn which objects it writes. The heap's contents stay as
// they were. Rehearsals with the same `job_name` add up, even those that fail, and those with no
// name together count as one job.
pub fn Heap.rehearse<E>(edit self, job: fn(edit Worker) fails E, job_name: Str = "") fails E {
  claim @memory() == (old self).memory() and identical(@roots.view(), (old @roots).view())

  // It adds what its worker noted to this job's objects and no other's, even if the job fails.
  claim any Worker.end_rehearsal returned noted {
    @jobs.has_added_rehearsal(old @jobs, job_name, noted)
      and if (old self).is_sound() and @memory().has_starts(noted) { @is_sound() }
  }

  // Its worker has a new number, so it refuses the private Refs of every other.
  claim @worker_count == old @worker_count + 1
  claim before Worker.start_rehearsal(member) {
    member.private_stamp.owner == old @stamp.owner + old @worker_count + 1
  } except [job]

  claim before Worker.start_rehearsal(member) {
    member.memory() == (old self).memory() and (member.is_sound() or not (old self).is_sound())
  } except [job]

  claim before Worker.start_rehearsal(member) {
    every name: Text { member.root(name)?.address == (old @roots).view().get(name) }
  } except [job]

  // Refs from loading mean the same objects in it.
  claim before Worker.start_rehearsal(member) {
    every ref: Ref {
      if (old self).is_sound() and (old self).accepts(ref) and (old self).is_genuine(ref) {
        member.accepts(ref) and member.is_genuine(ref)
      }
    }
  } except [job]

  @worker_count += 1

  // Whatever it writes is written in rehearsal, so its own report calls no object quiet.
  image = @lend(@stamp, written_start: 0)
  var stand_in = Worker.new(image, @worker_count, spare: @spare_table.take())
  stand_in.start_rehearsal()
  var failure: E? = none
  job(edit stand_in) catch e { failure = e }
  written = stand_in.end_rehearsal(@stamp)

  // This frees the copied pages, so it comes before the job's record grows.
  @spare_table = stand_in.into_blank_table()
  @jobs.add_rehearsal(job_name, written)
  if take failure is some(e) { fail e }
}

// Declares that a job writes every object of this kind, whether it's loaded before or after. They
// then count as written in that job's rehearsal. It doesn't keep them alive.
pub fn Heap.declare_writes(edit self, kind: Kind, job_name: Str = "") fails Problem {
  claim succeeds == (kind.heap == @stamp.owner)
  claim if fails { identical(self, old self) }
  claim if succeeds {
    @jobs.has_added_declaration(old @jobs, job_name, kind.number)
  }

  if kind.heap != @stamp.owner { fail :foreign_kind }
  @jobs.declare(job_name, kind.number)
}

// Ends the loading, and returns the snapshot that workers are cloned from. It drops what no root
// leads to, and puts the written objects on pages of their own, with those that have the same
// writers side by side. Every Ref from before is then stale, so workers start from the roots.
pub fn Heap.arrange(take self) -> Snapshot {
  // Its workers refuse every Ref from loading or from a rehearsal.
  claim result.image.stamp.owner == old @stamp.owner and result.image.stamp.moves > old @stamp.moves
  claim result.worker_count == old @worker_count

  claim word_bytes << result.image.shift == old @page_size
  claim result.image.kind_names.value == (old @kind_names).view()

  // All that the roots reach is kept as it was, no written object shares a page with a quiet one,
  // and those with the same writers lie side by side.
  claim if (old self).is_sound() {
    result.image.is_sound() and any moves: Moves {
      moves.turns((old self).memory(), result.image.memory())
        and moves.carries((old @roots).view(), result.image.roots.value)
        and moves.separates(
          (old self).memory(),
          old @jobs,
          result.image.written_start,
          old @page_size,
        )
        and moves.groups((old self).memory(), old @jobs, result.image.written_start)
    }
  }

  @spare_table = none  // It would add to the peak in memory.
  jobs = replace(edit @jobs, Jobs.new())
  Arrangement { written_start, roster } = compactor.compact(
    edit @words.for_editing(),
    edit @roots.for_editing(),
    jobs,
    page_shift(@page_size),
    edit @layout,
  )
  stamp = Stamp { ..@stamp, moves: @stamp.moves + 1 }
  image = @lend(stamp, written_start)
  Snapshot { image, roster: Frozen.of(roster), worker_count: @worker_count }
}

// Workers share the heap's own memory, and not a copy of it.
fn Heap.lend(edit self, stamp: Stamp, written_start: Size) -> Image {
  Image {
    words: @words.lend(),
    layout: @layout,
    shift: page_shift(@page_size),
    stamp,
    roots: @roots.lend(Map()),
    written_start,
    kind_names: @kind_names.lend([]),
  }
}

fn Heap.ref_to(self, address: Size) -> Ref { Ref { address, stamp: @stamp } }

fn Heap.header_of(self, object: Ref) -> Header fails Problem {
  start = object.address_under(@stamp)
  Header.of_word(@words.read(start, words => words[start]))
}

inline fn Heap.address_of_field(self, object: Ref, field: Field) -> Int fails Problem {
  // It's never a header, or a word of some other object.
  claim if succeeds and @is_sound() and @is_genuine(object) {
    result != object.address and @layout[result].start == object.address
  }

  @find_field(object, field, (_, at) => at)
}

// Passes all of the words and the field's address to `reader`. Reading there, and not afterward,
// means that a call tests just once whether the words are lent.
inline fn Heap.find_field(self, object: Ref, field: Field, reader: fn([Int], Int) -> Int) -> Int
    fails Problem {
  start = object.address_under(@stamp)
  @words.read(start, words => reader(words, start + Header.of_word(words[start]).offset_of(field)))
}

// An arranged heap, which never changes. Its memory lasts until it and all its workers are dropped.
pub unique type Snapshot { image: Image, roster: Frozen<Roster>, worker_count: Size }

// Clones a worker, which starts out sharing every page.
pub fn Snapshot.fork(edit self) -> Worker {
  // It has a new number, so it refuses the private Refs of every other worker and rehearsal.
  claim @worker_count == old @worker_count + 1 and identical(@image, old @image)
  claim result.private_stamp.owner == @image.stamp.owner + @worker_count
  claim result.shared_stamp == @image.stamp

  // No earlier worker's writes show in it.
  claim result.starts_from(@image) and result.job is none

  @next_worker(none)
}

// Clones a worker for a job that was rehearsed or declared, or for no job if the name is empty. The
// job only shows in reports, so the worker can still read and write anything.
pub fn Snapshot.fork_for(edit self, job_name: Str) -> Worker fails Problem {
  claim succeeds == (job_name.is_empty() or @roster.jobs.has(job_name))
  claim if fails { identical(self, old self) }
  claim identical(@image, old @image) and identical(@roster, old @roster)
  claim if succeeds {
    if job_name.is_empty() { result.job is none } else { result.job?.name == job_name }
  }

  // Apart from its job, it's the worker that `fork` would have made.
  claim if succeeds {
    @worker_count == old @worker_count + 1
      and result.private_stamp.owner == @image.stamp.owner + @worker_count
      and result.shared_stamp == @image.stamp
      and result.starts_from(@image)
  }

  if job_name.is_empty() { return @fork() }
  position: Size = @roster.jobs.position(job_name) else fail :unknown_job
  @next_worker(Job { name: job_name, position, roster: @roster })
}

fn Snapshot.next_worker(edit self, take job: Job?) -> Worker {
  @worker_count += 1
  Worker.new(@image, @worker_count, job)
}

// Reports on these workers together.
pub fn Snapshot.report(self, workers: [Worker]) -> Report fails Problem {
  claim succeeds == every member in workers { member.shared_stamp == @image.stamp }
  claim if succeeds {
    result.workers == workers.size and result.page_size == word_bytes << @image.shift
  }

  claim if succeeds {
    result.pages == @image.words.size.ceil_div(1 << @image.shift)
  }

  claim if succeeds {
    result.pages_copied == workers.sum(member => member.pages_copied())
  }

  claim if succeeds {
    result.pages_shared
      == range_list(0, result.pages).count(page => not is_copied_by(workers, page))
  }

  // It has a line for each write that copied a page, and no more lines than that.
  claim if succeeds {
    result.writes.size == result.pages_copied and names_every_copy(result.writes, workers)
  }

  var writes = List<CopyingWrite>()
  for position, member in workers {
    invariant names_every_copy(writes, workers[..position])
    invariant every page: Int {
      has_page(writes, page) == is_copied_by(workers[..position], page)
    }

    if not member.is_clone_of(@image) { fail :foreign_worker }
    writes.append(member.copying_writes(position))
  }

  page_size = word_bytes << @image.shift
  has_jobs = workers.any(member => member.job is not none)
  Report.of(workers.size, has_jobs, page_size, @bytes().ceil_div(page_size), writes)
}

spec fn is_copied_by(workers: [Worker], page: Int) -> Bool {
  any member in workers { member.pages.is_copied(page) }
}

spec fn names_every_copy(writes: [CopyingWrite], workers: [Worker]) -> Bool {
  every position, member in workers {
    every fault in member.pages.faults {
      any write in writes { write.worker == position and member.names(write, fault) }
    }
  }
}

// The size of the memory that the workers share.
pub fn Snapshot.bytes(self) -> Int { @image.words.size * word_bytes }

// The numbers of the first and the last page that an object is on.
pub data PageSpan { first: Size, last: Size }

// Says where a shared object lies, given a Ref from any of this snapshot's workers.
pub fn Snapshot.pages_of(self, object: Ref) -> PageSpan fails Problem {
  claim succeeds == (object.stamp == @image.stamp)
  claim if succeeds and @image.is_sound() and @image.memory().is_start(object.address) {
    result.first == object.address >> @image.shift
      and result.last == (@image.layout[object.address].end() - 1) >> @image.shift
  }

  start = object.address_under(@image.stamp)
  end = start + Header.of_word(@image.words[start]).size()
  PageSpan { first: start >> @image.shift, last: (end - 1) >> @image.shift }
}
