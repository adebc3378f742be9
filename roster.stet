// What a snapshot remembers of the named jobs, so that a report can say whose object was written.

import ./groups { Group }
import ./jobs { Jobs, NamedJob }
import ./objects { Header, KindNumber }
import ./sparse_bits { SparseBitSet }

// A group's first object, with its address before and after arranging. It stands for the whole
// group, since they all have the same writers.
type Leader { from: Size, to: Size, kind: KindNumber }

// Of the objects that a job rehearsed, this has just the leaders. There are none unless some job
// has a name.
internal type Roster { internal readonly jobs: Map<Text, NamedJob>, leaders: List<Leader> }

// Keeps just what reports need, given the groups and the words as they were loaded.
internal fn Roster.new(take jobs: Jobs, take groups: List<Group>, words: [Int]) -> Roster {
  leaders = groups.map(group => Leader {
    from: group.first,
    to: group.start,
    kind: Header.of_word(words[group.first]).kind,
  })

  var kept = SparseBitSet.new(), named = jobs.into_named()
  for leader in leaders { kept.add(leader.from) }
  for _, edit job in named { job.rehearsed.retain(address => kept.has(address)) }
  Roster { jobs: named, leaders }
}

// The job that a worker was cloned for, and its position among the roster's.
internal data Job { name: Text, position: Size, roster: Frozen<Roster> }

// True if this job is among the writers of the written object at this address.
internal fn Job.is_writer_of(self, address: Size) -> Bool {
  leader = @roster.leaders[@roster.leaders.partition_point(each => each.to <= address) - 1]
  own = @roster.jobs.value_at(@position)
  own.rehearsed.has(leader.from) or own.declared.has(leader.kind)
}
