// A heap's jobs, and which of them write each object.

import ./addresses { AddressSet, chunk_size }
import ./groups { Group }
import ./job_sets { AnyJob, JobNumber, JobSet, JobSets, first_job_only, no_jobs }
import ./memory { Memory, Object }
import ./objects { Header, KindNumber }
import ./roster { Roster }

const unnamed_job = 0

internal type Jobs {
  // The named jobs, counted from 1.
  internal readonly numbers: Map<Text, JobNumber> = Map(),
  internal readonly sets: JobSets = JobSets.new(),
  // The addresses of the objects that any rehearsal has written.
  internal readonly rehearsed: AddressSet = AddressSet.new(),
  // Whose rehearsals those were. An object that's left out was written by the unnamed job alone, so
  // a heap that names no job keeps nothing here.
  rehearsers: Map<Size, JobSet> = Map(),
  // The jobs that have declared each kind, up to the last kind that any has.
  declarers: List<JobSet> = [],
}
  claim every _, set in @rehearsers { @sets.is_set(set) }
  claim every set in @declarers { @sets.is_set(set) }
  // No two names have one number, and none has the unnamed job's.
  claim every _, number in @numbers { 1 <= number <= @numbers.size }
  claim every name, number in @numbers {
    every other, other_number in @numbers { name == other or number != other_number }
  }
  claim if @numbers.is_empty() {
    @rehearsers.is_empty() and every set in @declarers { set == no_jobs or set == first_job_only }
  }

// True if this is the job of that name. A name that's unknown has none.
internal spec fn Jobs.is_named(self, job: AnyJob, name: Str) -> Bool {
  if name.is_empty() { job.number == unnamed_job } else { @numbers.get(name) == job.number }
}

internal spec fn Jobs.has_rehearsed(self, job: AnyJob, at: Int) -> Bool {
  0 <= at <= Size.largest()
    and @rehearsed.has(at)
    and @sets.contains(@rehearsers.get(at) else first_job_only, job)
}

internal spec fn Jobs.has_declared(self, job: AnyJob, kind: KindNumber) -> Bool {
  @sets.contains(@declarers_of(kind), job)
}

internal spec fn Jobs.writes(self, job: AnyJob, object: Object) -> Bool {
  // What any job writes is never taken for quiet.
  claim if result { @is_written(object) }

  @has_rehearsed(job, object.start) or @has_declared(job, object.header.kind)
}

internal spec fn Jobs.is_declared(self, kind: KindNumber) -> Bool { @declarers_of(kind) != no_jobs }

internal spec fn Jobs.is_written(self, object: Object) -> Bool {
  object.is_in(@rehearsed) or @is_declared(object.header.kind)
}

internal spec fn Jobs.have_same_writers(self, a: Object, b: Object) -> Bool {
  opaque

  every job: AnyJob { @writes(job, a) == @writes(job, b) }
}

// True if the known names are the earlier ones, with the numbers that they had, and this one.
spec fn has_added_name(
  numbers: Map<Text, JobNumber>,
  earlier: Map<Text, JobNumber>,
  name: Str,
) -> Bool {
  (name.is_empty() or numbers.has(name)) and every other: Text {
    numbers.get(other) == earlier.get(other)
      or (other == name and not name.is_empty() and not earlier.has(name))
  }
}

// True if all that's new since `earlier` is that this job wrote these objects.
internal spec fn Jobs.has_added_rehearsal(
  self,
  earlier: Jobs,
  name: Str,
  written: AddressSet,
) -> Bool {
  has_added_name(@numbers, earlier.numbers, name)
    and (every at: Int {
      @rehearsed.has(at) == (earlier.rehearsed.has(at) or written.has(at))
    })
    and (every job: AnyJob {
      every at: Size {
        @has_rehearsed(job, at)
          == (earlier.has_rehearsed(job, at) or (@is_named(job, name) and written.has(at)))
      }
    })
    and @declarers == earlier.declarers
    and @sets.extends(earlier.sets)
}

// True if all that's new since `earlier` is that this job has declared this kind.
internal spec fn Jobs.has_added_declaration(
  self,
  earlier: Jobs,
  name: Str,
  kind: KindNumber,
) -> Bool {
  has_added_name(@numbers, earlier.numbers, name)
    and (every each: KindNumber {
      @is_declared(each) == (earlier.is_declared(each) or each == kind)
    })
    and (every job: AnyJob {
      every each: KindNumber {
        @has_declared(job, each)
          == (earlier.has_declared(job, each) or (@is_named(job, name) and each == kind))
      }
    })
    and identical(@rehearsed, earlier.rehearsed)
    and identical(@rehearsers, earlier.rehearsers)
    and @sets.extends(earlier.sets)
}

internal fn Jobs.new() -> Jobs { Jobs {} }

internal fn Jobs.has_names(self) -> Bool { not @numbers.is_empty() }

// Notes that a rehearsal of this job wrote the objects at these addresses.
internal fn Jobs.add_rehearsal(edit self, name: Str, written: AddressSet) {
  claim @has_added_rehearsal(old self, name, written)

  job = @add_name(name)
  if not @has_names() {
    @rehearsed.add_all(written)
    return
  }

  spec named = self
  for n, chunk in written.chunks {
    invariant @has_added_writes(named, job, at => written.has(at) and at / chunk_size < n)

    for offset in chunk.iter() {
      invariant @has_added_writes(
        named,
        job,
        at => written.has(at)
          and (at / chunk_size < n or (at / chunk_size == n and not _rest.has(at % chunk_size))),
      )

      @add_write(job, n * chunk_size + offset)
    }
  }
}

fn Jobs.add_write(edit self, job: JobSet, address: Size) {
  proved require @has_names(), @sets.is_set(job)
  claim @has_added_writes(old self, job, at => at == address)

  earlier = @rehearsers_of(address)
  @rehearsers[address] = @sets.union(earlier, job)
  @rehearsed.add(address)
}

spec fn Jobs.has_added_writes(
  self,
  earlier: Jobs,
  writers: JobSet,
  is_new: fn(Int) -> Bool,
) -> Bool {
  identical(@numbers, earlier.numbers)
    and @declarers == earlier.declarers
    and @sets.extends(earlier.sets)
    and (every at: Int {
      @rehearsed.has(at) == (earlier.rehearsed.has(at) or is_new(at))
    })
    and every job: AnyJob {
      every at: Size {
        @has_rehearsed(job, at)
          == (earlier.has_rehearsed(job, at)
            or (earlier.sets.contains(writers, job) and is_new(at)))
      }
    }
}

// Notes that this job writes every object of this kind.
internal fn Jobs.declare(edit self, name: Str, kind: KindNumber) {
  claim @has_added_declaration(old self, name, kind)

  job = @add_name(name)
  @declarers.grow_to(kind + 1, no_jobs)
  @declarers[kind] = @sets.union(@declarers[kind], job)
}

// Returns the addresses of the objects whose kinds have been declared.
internal fn Jobs.declared_objects(
  self,
  words: [Int],
  layout: ProofOnly<List<Object>>,
) -> AddressSet {
  spec heap = Memory { words, layout }
  claim if heap.is_sound() {
    every at: Int {
      result.has(at) == (heap.is_start(at) and @is_declared(layout[at].header.kind))
    }
  }

  var declared = AddressSet.new(), next = 0
  if @declarers.is_empty() { return declared }
  while next < words.size {
    invariant if heap.is_sound() {
      (heap.is_start(next) or next == words.size) and every at: Int {
        declared.has(at)
          == (at < next and heap.is_start(at) and @is_declared(layout[at].header.kind))
      }
    }

    header = Header.of_word(words[next])
    if @declarers_of(header.kind) != no_jobs { declared.add(next) }
    next += header.size()
  }

  declared
}

// Returns the jobs that wrote an object in rehearsal, or declared its kind.
internal fn Jobs.writers_of(edit self, address: Size, kind: KindNumber) -> JobSet {
  claim @has_only_added_sets(old self) and @sets.is_set(result)
  claim every job: AnyJob {
    @sets.contains(result, job) == (@has_rehearsed(job, address) or @has_declared(job, kind))
  }

  (rehearsers, declarers) = (@rehearsers_of(address), @declarers_of(kind))
  @sets.union(rehearsers, declarers)
}

internal spec fn Jobs.has_only_added_sets(self, earlier: Jobs) -> Bool {
  identical(@numbers, earlier.numbers)
    and identical(@rehearsed, earlier.rehearsed)
    and identical(@rehearsers, earlier.rehearsers)
    and @declarers == earlier.declarers
    and @sets.extends(earlier.sets)
}

// Keeps just what reports need, once the objects have been put in these groups.
internal fn Jobs.into_roster(take self, take groups: List<Group>) -> Roster {
  Roster { numbers: take @numbers, sets: take @sets, groups }
}

fn Jobs.declarers_of(self, kind: KindNumber) -> JobSet { @declarers.get(kind) else no_jobs }

fn Jobs.rehearsers_of(self, address: Size) -> JobSet {
  if @rehearsed.has(address) { @rehearsers.get(address) else first_job_only } else { no_jobs }
}

// Returns the set of just this job, which gets the next number if it's new.
fn Jobs.add_name(edit self, name: Str) -> JobSet {
  claim has_added_name(@numbers, old @numbers, name) and @sets.extends(old @sets)
  claim @sets.is_set(result) and result != no_jobs and (@has_names() or result == first_job_only)
  claim every job: AnyJob { @sets.contains(result, job) == @is_named(job, name) }

  if name.is_empty() { return first_job_only }
  number: JobNumber = @numbers.get_or_insert(name, @numbers.size + 1)
  @sets.only(number)
}
