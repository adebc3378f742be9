// A heap's jobs, and which of them write each object.

import ./addresses { AddressSet, chunk_size }
import ./groups { Group }
import ./job_sets { JobNumber, JobSet, JobSets, first_job_only, no_jobs }
import ./objects { Header, KindNumber }
import ./roster { Roster }

const unnamed_job = 0

internal type Jobs {
  // The named jobs, counted from 1.
  numbers: Map<Text, JobNumber> = Map(),
  sets: JobSets = JobSets.new(),
  // The addresses of the objects that any rehearsal has written.
  internal readonly rehearsed: AddressSet = AddressSet.new(),
  // Whose rehearsals those were. An object that's left out was written by the unnamed job alone, so
  // a heap that names no job keeps nothing here.
  rehearsers: Map<Size, JobSet> = Map(),
  // The jobs that have declared each kind, up to the last kind that any has.
  declarers: List<JobSet> = [],
}

internal fn Jobs.new() -> Jobs { Jobs {} }

internal fn Jobs.has_names(self) -> Bool { not @numbers.is_empty() }

// Notes that a rehearsal of this job wrote the objects at these addresses.
internal fn Jobs.add_rehearsal(edit self, name: Str, written: AddressSet) {
  job = @sets.only(number_or_add(edit @numbers, name))
  if @has_names() {
    for n, chunk in written.chunks {
      for offset in chunk.iter() {
        address = n * chunk_size + offset
        earlier = @rehearsers_of(address)
        @rehearsers[address] = @sets.union(earlier, job)
      }
    }
  }

  @rehearsed.add_all(written)
}

// Notes that this job writes every object of this kind.
internal fn Jobs.declare(edit self, name: Str, kind: KindNumber) {
  job = @sets.only(number_or_add(edit @numbers, name))
  @declarers.grow_to(kind + 1, no_jobs)
  @declarers[kind] = @sets.union(@declarers[kind], job)
}

// Returns the addresses of the objects whose kinds have been declared.
internal fn Jobs.declared_objects(self, words: [Int]) -> AddressSet {
  var declared = AddressSet.new(), at = 0
  if @declarers.is_empty() { return declared }
  while at < words.size {
    header = Header.of_word(words[at])
    if @declarers_of(header.kind) != no_jobs { declared.add(at) }
    at += header.size()
  }

  declared
}

// Returns the jobs that wrote an object in rehearsal, or declared its kind.
internal fn Jobs.writers_of(edit self, address: Size, kind: KindNumber) -> JobSet {
  (rehearsers, declarers) = (@rehearsers_of(address), @declarers_of(kind))
  @sets.union(rehearsers, declarers)
}

// Keeps just what reports need, once the objects have been put in these groups.
internal fn Jobs.into_roster(take self, take groups: List<Group>) -> Roster {
  Roster { numbers: take @numbers, sets: take @sets, groups }
}

fn Jobs.declarers_of(self, kind: KindNumber) -> JobSet { @declarers.get(kind) else no_jobs }

fn Jobs.rehearsers_of(self, address: Size) -> JobSet {
  if @rehearsed.has(address) { @rehearsers.get(address) else first_job_only } else { no_jobs }
}

fn number_or_add(edit numbers: Map<Text, JobNumber>, name: Str) -> JobNumber {
  if name.is_empty() { unnamed_job } else { numbers.get_or_insert(name, numbers.size + 1) }
}
