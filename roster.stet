// What a snapshot remembers of the named jobs, so that a report can say whose object was written.

import ./jobs { NamedJob }
import ./objects { KindNumber }

// A group's first object, with its address before and after arranging. It stands for the whole
// group, since they all have the same writers.
internal data Leader { from: Size, to: Size, kind: KindNumber }

// Of the objects that a job rehearsed, this has just the leaders. There are none unless some job
// has a name.
internal data Roster { jobs: Map<Text, NamedJob>, leaders: List<Leader> }

// The job that a worker was cloned for, and its position among the roster's.
internal data Job { name: Text, position: Size, roster: Frozen<Roster> }

// True if this job is among the writers of the written object at this address.
internal fn Job.is_writer_of(self, address: Size) -> Bool {
  leader = @roster.leaders[@roster.leaders.partition_point(each => each.to <= address) - 1]
  own = @roster.jobs.value_at(@position)
  own.rehearsed.has(leader.from) or own.declared.has(leader.kind)
}
