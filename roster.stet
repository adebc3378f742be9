// What a snapshot remembers of the named jobs, so that a report can say whose object was written.

import ./objects { KindNumber }
import ./packed { PackedAddresses }

internal type JobNumber = Size

// The objects that one job wrote in rehearsal, by their addresses while loading, and the kinds that
// it declared.
internal data Writes {
  rehearsed: PackedAddresses = PackedAddresses.new(),
  declared: List<KindNumber> = [],
}

// A group's first object, with its address before and after arranging. It stands for the whole
// group, since they all have the same writers.
internal data Leader { from: Size, to: Size, kind: KindNumber }

// Of the objects that a job rehearsed, this has just the leaders. There are none unless some job
// has a name.
internal data Roster { numbers: Map<Text, JobNumber>, by_job: List<Writes>, leaders: List<Leader> }

// The job that a worker was cloned for.
internal data Job { name: Text, number: JobNumber, roster: Frozen<Roster> }

// True if this job is among the writers of the written object at this address.
internal fn Job.writes(self, address: Size) -> Bool {
  leader = @roster.leaders[@roster.leaders.partition_point(each => each.to <= address) - 1]
  own = @roster.by_job[@number]
  own.rehearsed.has(leader.from) or own.declared.has(leader.kind)
}
