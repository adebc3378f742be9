// Sets of jobs. Each is stored once, so two sets are equal exactly when their numbers are.
//
// A set is a tree that shares its branches with other sets. If a thousand jobs declare a kind, and
// each of its objects has a writer of its own too, an object then costs a few nodes and not a
// thousand entries.

internal type JobNumber = Size

// The position of a set's top node in its JobSets.
internal type JobSet = u32

internal const no_jobs: JobSet = 0

// The set that has just job 0.
internal const first_job_only: JobSet = 1

// A node has a bit for each of its first 64 jobs. The later ones are dealt out in turn to its two
// branches, which each count theirs from 0.
type Node { bits: u64 = 0, even: JobSet = no_jobs, odd: JobSet = no_jobs }

internal type JobSets { nodes: Set<Node> }

internal fn JobSets.new() -> JobSets { JobSets { nodes: Set.of([Node {}, Node { bits: 1 }]) } }

internal fn JobSets.has(self, set: JobSet, job: JobNumber) -> Bool {
  node = @nodes.key_at(set)
  if job < 64 { return (node.bits >> job) & 1 == 1 }
  @has(if job % 2 == 0 { node.even } else { node.odd }, (job - 64) / 2)
}

// Returns the set that has just this job.
internal fn JobSets.only(edit self, job: JobNumber) -> JobSet {
  if job < 64 { return @store(Node { bits: u64(1) << job }) }
  branch = @only((job - 64) / 2)
  @store(if job % 2 == 0 { Node { even: branch } } else { Node { odd: branch } })
}

// This only visits the branches that both sets have, so its cost goes by the smaller one.
internal fn JobSets.union(edit self, a: JobSet, b: JobSet) -> JobSet {
  if a == no_jobs or a == b { return b }
  if b == no_jobs { return a }

  left: Node = @nodes.key_at(a)
  right: Node = @nodes.key_at(b)
  even = @union(left.even, right.even)
  odd = @union(left.odd, right.odd)
  @store(Node { bits: left.bits | right.bits, even, odd })
}

fn JobSets.store(edit self, node: Node) -> JobSet {
  if @nodes.position(node) is some(known) { return u32(known) }
  @nodes.add(node)
  u32(@nodes.size - 1)
}
