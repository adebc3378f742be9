// A heap's jobs, and which of them write each object.

import bitset { BitSet }
import ./job_sets { JobNumber, JobSet, JobSets, first_job_only, no_jobs }

const unnamed_job = 0

internal type Jobs {
  // The named jobs, counted from 1.
  numbers: Map<Text, JobNumber> = Map(),
  sets: JobSets = JobSets.new(),
  // The addresses of the objects that any rehearsal has written.
  internal readonly rehearsed: BitSet = BitSet.new(),
  // Whose rehearsals those were. An object that's left out was written by the unnamed job alone, so
  // a heap that names no job keeps nothing here.
  rehearsers: Map<Size, JobSet> = Map(),
}

internal fn Jobs.new() -> Jobs { Jobs {} }

internal fn Jobs.has_names(self) -> Bool { not @numbers.is_empty() }

// Notes that a rehearsal of this job wrote the objects at these addresses.
internal fn Jobs.add_rehearsal(edit self, name: Str, written: BitSet) {
  job = @sets.only(number_or_add(edit @numbers, name))
  if @has_names() {
    for address in written.iter() {
      earlier = @rehearsers_of(address)
      @rehearsers[address] = @sets.union(earlier, job)
    }
  }

  @rehearsed.add_all(written)
}

internal fn Jobs.rehearsers_of(self, address: Size) -> JobSet {
  if @rehearsed.has(address) { @rehearsers.get(address) else first_job_only } else { no_jobs }
}

fn number_or_add(edit numbers: Map<Text, JobNumber>, name: Str) -> JobNumber {
  if name.is_empty() { unnamed_job } else { numbers.get_or_insert(name, numbers.size + 1) }
}
