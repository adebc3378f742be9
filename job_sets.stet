// Sets of jobs. Each is stored once, so two sets are equal exactly when their numbers are.
//
// A set is a tree that shares its branches with other sets. If a thousand jobs declare a kind, and
// each of its objects has a writer of its own too, an object then costs a few nodes and not a
// thousand entries.

part proofs/job_trees

internal type JobNumber = Size

// The position of a set's top node in its JobSets.
internal type JobSet = u32

internal const no_jobs: JobSet = 0

// The set that has just job 0.
internal const first_job_only: JobSet = 1

// A node has a bit for each of its first 64 jobs. The later ones are dealt out in turn to its two
// branches, which each count theirs from 0.
type Node { bits: u64 = 0, even: JobSet = no_jobs, odd: JobSet = no_jobs }

internal type JobSets { nodes: Set<Node> }
  claim 2 <= @nodes.size <= 1 << 32
  claim @nodes.keys()[no_jobs] == Node {} and @nodes.keys()[first_job_only] == Node { bits: 1 }
  claim has_branches_first(@nodes.keys())

// A job in a claim, whose number has no limit.
internal spec data AnyJob { number: Int }

internal spec fn JobSets.is_set(self, set: Int) -> Bool { 0 <= set < @nodes.size }

internal spec fn JobSets.contains(self, set: Int, job: AnyJob) -> Bool {
  opaque

  claim if set == no_jobs { not result }
  claim if set == first_job_only { result == (job.number == 0) }

  is_in(@nodes.keys(), set, job)
}

// True if each of the earlier sets is still there, with the same jobs.
internal spec fn JobSets.extends(self, earlier: JobSets) -> Bool {
  @nodes.size >= earlier.nodes.size and every set in 0..earlier.nodes.size {
    every job: AnyJob { @contains(set, job) == earlier.contains(set, job) }
  }
}

internal fn JobSets.new() -> JobSets { JobSets { nodes: Set.of([Node {}, Node { bits: 1 }]) } }

internal fn JobSets.has(self, set: JobSet, job: JobNumber) -> Bool {
  decreases job
  claim result == @contains(set, AnyJob { number: job })

  node = @nodes.key_at(set)
  if job < 64 { return (node.bits >> job) & 1 == 1 }
  @has(if job % 2 == 0 { node.even } else { node.odd }, (job - 64) / 2)
}

// Returns the set that has just this job.
internal fn JobSets.only(edit self, job: JobNumber) -> JobSet {
  decreases job
  claim @extends(old self) and @is_set(result)
  claim @contains(result, AnyJob { number: job })
  claim every other: AnyJob { @contains(result, other) == (other.number == job) }

  if job < 64 { return @store(Node { bits: u64(1) << job }) }
  branch = @only((job - 64) / 2)
  @store(if job % 2 == 0 { Node { even: branch } } else { Node { odd: branch } })
}

// This only visits the branches that both sets have, so its cost goes by the smaller one.
internal fn JobSets.union(edit self, a: JobSet, b: JobSet) -> JobSet {
  require a < @nodes.size, b < @nodes.size
  decreases a
  claim terminates
  claim if a == no_jobs or a == b { result == b }
  claim result != no_jobs or b == no_jobs
  claim @extends(old self) and @is_set(result)
  claim every job: AnyJob {
    @contains(result, job) == ((old self).contains(a, job) or (old self).contains(b, job))
  }

  if a == no_jobs or a == b { return b }
  if b == no_jobs { return a }

  left: Node = @nodes.key_at(a)
  right: Node = @nodes.key_at(b)

  // allow(deep-input): each level halves a job's number, so no tree has more than 56.
  even = @union(left.even, right.even)
  odd = @union(left.odd, right.odd)
  both = @store(Node { bits: left.bits | right.bits, even, odd })
  prove every job: AnyJob {
    @contains(both, job) == ((old self).contains(a, job) or (old self).contains(b, job))
  } by {
    opens_node(self, both, job)
    opens_node(old self, a, job)
    opens_node(old self, b, job)
  }

  both
}

fn JobSets.store(edit self, node: Node) -> JobSet {
  proved require @is_set(node.even), @is_set(node.odd)
  claim @is_set(result) and @nodes.keys()[result] == node
  claim @extends(old self) by { more_nodes_change_no_set(old @nodes.keys(), @nodes.keys()) }

  if @nodes.position(node) is some(known) { return u32(known) }
  @nodes.add(node)
  u32(@nodes.size - 1)
}
