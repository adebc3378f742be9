// A heap's jobs, and which of them write each object.

import bitset { BitSet }
import ./sparse_bits { SparseBitSet }
import ./groups { Group }
import ./labels { Labels, combine, kind_at }
import ./memory { Memory, Object }
import ./objects { Header, KindNumber }
import ./rising { is_rising, sorted_without_repeats }
import ./roster { JobNumber, Leader, Roster, Writes }

const unnamed_job = 0

// A job in a claim, whose number has no limit.
internal spec data AnyJob { number: Int }

internal type Jobs {
  // The named jobs, counted from 1.
  internal readonly numbers: Map<Text, JobNumber> = Map(),
  by_job: List<Writes> = [Writes {}],
  // The addresses of the objects that rehearsals with no name have written. They're left out of
  // `by_job`, so a heap that names no job needs only this bitmap.
  internal readonly unnamed_writes: SparseBitSet = SparseBitSet.new(),
  // The objects that any other rehearsal has written, and the kinds that any job has declared.
  internal readonly named_writes: SparseBitSet = SparseBitSet.new(),
  declared: BitSet = BitSet.new(),
}
  claim @by_job.size == @numbers.size + 1
  // The totals agree with what each job has.
  claim every writes in @by_job {
    every at: Size { @named_writes.has(at) or not writes.rehearsed.spec_has(at) }
  }
  claim every kind: KindNumber {
    @declared.has(kind) == any writes in @by_job { writes.declared.has(kind) }
  }
  claim if @numbers.is_empty() {
    every at: Int { not @named_writes.has(at) }
  }
  // No two names have one number, and none has the unnamed job's.
  claim every _, number in @numbers { 1 <= number <= @numbers.size }
  claim every name, number in @numbers {
    every other, other_number in @numbers { name == other or number != other_number }
  }

// True if this is the job of that name. A name that's unknown has none.
internal spec fn Jobs.is_named(self, job: AnyJob, name: Str) -> Bool {
  if name.is_empty() { job.number == unnamed_job } else { @numbers.get(name) == job.number }
}

internal spec fn Jobs.has_rehearsed(self, job: AnyJob, at: Int) -> Bool {
  if not (0 <= at <= Int.max_value() and 0 <= job.number < @by_job.size) { return false }
  if job.number == unnamed_job {
    @unnamed_writes.has(at)
  } else {
    at <= Size.largest() and @by_job[job.number].rehearsed.spec_has(at)
  }
}

internal spec fn Jobs.has_declared(self, job: AnyJob, kind: KindNumber) -> Bool {
  0 <= job.number < @by_job.size and @by_job[job.number].declared.has(kind)
}

internal spec fn Jobs.writes(self, job: AnyJob, object: Object) -> Bool {
  // What any job writes is never taken for quiet.
  claim if result { @is_written(object) }

  @has_rehearsed(job, object.start) or @has_declared(job, object.header.kind)
}

internal spec fn Jobs.is_rehearsed(self, at: Int) -> Bool {
  0 <= at <= Int.max_value() and (@unnamed_writes.has(at) or @named_writes.has(at))
}

internal spec fn Jobs.is_declared(self, kind: KindNumber) -> Bool { @declared.has(kind) }

internal spec fn Jobs.is_written(self, object: Object) -> Bool {
  @is_rehearsed(object.start) or @is_declared(object.header.kind)
}

// True if each address that a rehearsal wrote is an object's.
internal spec fn Jobs.are_sound(self, heap: Memory) -> Bool {
  heap.has_starts(@unnamed_writes) and heap.has_starts(@named_writes)
}

internal spec fn Jobs.have_same_writers(self, a: Object, b: Object) -> Bool {
  opaque

  every job: AnyJob { @writes(job, a) == @writes(job, b) }
}

// True if the known names are the earlier ones, with the numbers that they had, and this one.
spec fn has_added_name(
  numbers: Map<Text, JobNumber>,
  earlier: Map<Text, JobNumber>,
  name: Str,
) -> Bool {
  (name.is_empty() or numbers.has(name)) and every other: Text {
    numbers.get(other) == earlier.get(other)
      or (other == name and not name.is_empty() and not earlier.has(name))
  }
}

// True if all that's new since `earlier` is that this job wrote these objects.
internal spec fn Jobs.has_added_rehearsal(
  self,
  earlier: Jobs,
  name: Str,
  written: SparseBitSet,
) -> Bool {
  has_added_name(@numbers, earlier.numbers, name)
    and (every at: Int {
      @is_rehearsed(at) == (earlier.is_rehearsed(at) or written.has(at))
    })
    and (every job: AnyJob {
      every at: Size {
        @has_rehearsed(job, at)
          == (earlier.has_rehearsed(job, at) or (@is_named(job, name) and written.has(at)))
      }
    })
    and identical(@declared, earlier.declared)
    and every job: AnyJob {
      every kind: KindNumber { @has_declared(job, kind) == earlier.has_declared(job, kind) }
    }
}

// True if all that's new since `earlier` is that this job has declared this kind.
internal spec fn Jobs.has_added_declaration(
  self,
  earlier: Jobs,
  name: Str,
  kind: KindNumber,
) -> Bool {
  has_added_name(@numbers, earlier.numbers, name)
    and (every each: KindNumber {
      @is_declared(each) == (earlier.is_declared(each) or each == kind)
    })
    and (every job: AnyJob {
      every each: KindNumber {
        @has_declared(job, each)
          == (earlier.has_declared(job, each) or (@is_named(job, name) and each == kind))
      }
    })
    and identical(@unnamed_writes, earlier.unnamed_writes)
    and identical(@named_writes, earlier.named_writes)
    and every job: AnyJob {
      every at: Size { @has_rehearsed(job, at) == earlier.has_rehearsed(job, at) }
    }
}

internal fn Jobs.new() -> Jobs { Jobs {} }

internal fn Jobs.has_names(self) -> Bool { not @numbers.is_empty() }

// Notes that a rehearsal of this job wrote the objects at these addresses.
internal fn Jobs.add_rehearsal(edit self, name: Str, written: SparseBitSet) {
  claim @has_added_rehearsal(old self, name, written)

  job = @add_name(name)
  if job == unnamed_job {
    @unnamed_writes.add_all(written)
  } else {
    @named_writes.add_all(written)
    @by_job[job].rehearsed.add_all(written.list())
  }
}

// Notes that this job writes every object of this kind.
internal fn Jobs.declare(edit self, name: Str, kind: KindNumber) {
  claim @has_added_declaration(old self, name, kind)

  job = @add_name(name)
  @declared.add(kind)
  @by_job[job].declared.push_unique(kind)
}

// Returns the addresses of the objects whose kinds have been declared.
internal fn Jobs.declared_objects(
  self,
  words: [Int],
  layout: ProofOnly<List<Object>>,
) -> SparseBitSet {
  spec heap = Memory { words, layout }
  claim if heap.is_sound() {
    every at: Int {
      result.has(at) == (heap.is_start(at) and @is_declared(layout[at].header.kind))
    }
  }

  var declared = SparseBitSet.new(), next = 0
  if @declared.is_empty() { return declared }
  while next < words.size {
    invariant if heap.is_sound() {
      (heap.is_start(next) or next == words.size) and every at: Int {
        declared.has(at)
          == (at < next and heap.is_start(at) and @is_declared(layout[at].header.kind))
      }
    }

    header = Header.of_word(words[next])
    if @declared.has(header.kind) { declared.add(next) }
    next += header.size()
  }

  declared
}

// Returns labels that are equal for two objects exactly when they have the same writers.
internal fn Jobs.labels(self, words: [Int], layout: ProofOnly<List<Object>>) -> Labels {
  spec heap = Memory { words, layout }
  claim if heap.is_sound() {
    every a: Size {
      every b: Size {
        if heap.is_start(a) and heap.is_start(b) {
          (result.of(words, a) == result.of(words, b)) == @have_same_writers(layout[a], layout[b])
        }
      }
    }
  }

  @labels_among(0, @by_job.size, words)
}

spec fn Jobs.writes_at(self, job: AnyJob, words: [Int], at: Size) -> Bool {
  @has_rehearsed(job, at) or @has_declared(job, kind_at(words, at))
}

// True if each job in first..end writes both of these objects, or neither.
spec fn Jobs.are_alike(self, first: Int, end: Int, words: [Int], a: Size, b: Size) -> Bool {
  every job: AnyJob {
    if first <= job.number < end { @writes_at(job, words, a) == @writes_at(job, words, b) }
  }
}

// The same, going by just the jobs in first..end. Halving them means that a write is visited once
// for each level, and not once for each job.
fn Jobs.labels_among(self, first: JobNumber, end: JobNumber, words: [Int]) -> Labels {
  require first < end <= @by_job.size
  decreases end - first
  claim every a: Size {
    every b: Size {
      (result.of(words, a) == result.of(words, b)) == @are_alike(first, end, words, a, b)
    }
  }

  if end - first == 1 {
    return Labels.of_job(@rehearsed_by(first), @by_job[first].declared, proof_only(words))
  }

  middle = (first + end) / 2
  combine(@labels_among(first, middle, words), @labels_among(middle, end, words), words)
}

// Keeps just what reports need, given the groups and the words as they were loaded.
internal fn Jobs.into_roster(take self, take groups: List<Group>, words: [Int]) -> Roster {
  leaders = groups.map(group => Leader {
    from: group.first,
    to: group.start,
    kind: Header.of_word(words[group.first]).kind,
  })

  var kept = SparseBitSet.new(), by_job = take @by_job
  for leader in leaders { kept.add(leader.from) }
  for edit writes in by_job { writes.rehearsed.retain(address => kept.has(address)) }
  Roster { numbers: take @numbers, by_job, leaders }
}

fn Jobs.rehearsed_by(self, job: JobNumber) -> List<Size> {
  claim is_rising(result, at => at)
    and every at: Size { result.has(at) == @has_rehearsed(AnyJob { number: job }, at) }

  if job == unnamed_job {
    sorted_without_repeats(@unnamed_writes.list())
  } else {
    @by_job[job].rehearsed.list()
  }
}

// Returns this job's number, which is the next one if it's new.
fn Jobs.add_name(edit self, name: Str) -> JobNumber {
  if name.is_empty() { return unnamed_job }
  number: JobNumber = @numbers.get_or_insert(name, @by_job.size)
  if number == @by_job.size { @by_job.push(Writes {}) }
  number
}
