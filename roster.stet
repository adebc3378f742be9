// What a snapshot remembers of the named jobs, so that a report can say whose object was written.

import ./groups { Group }
import ./job_sets { JobNumber, JobSets }

// There are no groups here unless some job has a name.
internal data Roster { numbers: Map<Text, JobNumber>, sets: JobSets, groups: List<Group> }

// The job that a worker was cloned for.
internal data Job { name: Text, number: JobNumber, roster: Frozen<Roster> }

// True if this job is among the writers of the written object at this address.
internal fn Job.writes(self, address: Size) -> Bool {
  position = @roster.groups.partition_point(group => group.start <= address) - 1
  @roster.sets.has(@roster.groups[position].writers, @number)
}
