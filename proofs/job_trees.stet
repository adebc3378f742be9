// Shows that a tree's jobs never change, and that no two trees have the same jobs.

part of job_sets

spec fn has_branches_first(nodes: [Node]) -> Bool {
  every n, node in nodes { node.even < max(n, 1) and node.odd < max(n, 1) }
}

spec fn is_in(nodes: [Node], set: Int, job: AnyJob) -> Bool {
  decreases max(job.number, 0)

  if job.number < 0 or not (0 < set < nodes.size) { return false }
  if job.number < 64 { return has_bit(nodes[set].bits, job.number) }
  branch = if job.number % 2 == 0 { nodes[set].even } else { nodes[set].odd }
  is_in(nodes, branch, AnyJob { number: (job.number - 64) / 2 })
}

proof fn opens_node(sets: JobSets, set: Int, job: AnyJob) {
  require sets.is_set(set)

  spec node = sets.nodes.keys()[set]
  claim sets.contains(set, job)
    == if job.number < 64 {
      has_bit(node.bits, job.number)
    } else {
      sets.contains(if job.number % 2 == 0 { node.even } else { node.odd }, AnyJob {
        number: (job.number - 64) / 2,
      })
    }
}

proof fn more_nodes_change_no_set(earlier: [Node], nodes: [Node]) {
  require has_branches_first(earlier), earlier.is_prefix_of(nodes)
  claim every set in 0..earlier.size {
    every job: AnyJob { is_in(nodes, set, job) == is_in(earlier, set, job) }
  } by {
    keeps_job(earlier, nodes, set, job)
  }
}

proof fn keeps_job(earlier: [Node], nodes: [Node], set: Int, job: AnyJob) {
  require has_branches_first(earlier), earlier.is_prefix_of(nodes), 0 <= set < earlier.size
  decreases max(job.number, 0)
  claim is_in(nodes, set, job) == is_in(earlier, set, job)

  if job.number >= 64 {
    branch = if job.number % 2 == 0 { nodes[set].even } else { nodes[set].odd }
    keeps_job(earlier, nodes, branch, AnyJob { number: (job.number - 64) / 2 })
  }
}

// A job that's in just one of two sets. There is one, since no two nodes are alike.
spec fn telling_job(nodes: [Node], a: Int, b: Int) -> AnyJob {
  require 0 <= a < nodes.size, 0 <= b < nodes.size, a != b
  require has_branches_first(nodes), nodes[0] == Node {}
  require every n in 0..nodes.size {
    every m in 0..n { nodes[m] != nodes[n] }
  }

  decreases a + b
  claim result.number >= 0 and is_in(nodes, a, result) != is_in(nodes, b, result)

  (left, right) = (nodes[a], nodes[b])
  if left.bits != right.bits {
    AnyJob { number: telling_bit(left.bits, right.bits) }
  } else if left.even != right.even {
    AnyJob { number: 64 + 2 * telling_job(nodes, left.even, right.even).number }
  } else {
    AnyJob { number: 65 + 2 * telling_job(nodes, left.odd, right.odd).number }
  }
}

spec fn telling_bit(a: u64, b: u64) -> Int {
  opaque

  require a != b
  claim 0 <= result < 64 and has_bit(a, result) != has_bit(b, result)

  (a ^ b).trailing_zeros()
}

internal proof fn sets_differ(sets: JobSets, a: Int, b: Int) {
  require sets.is_set(a), sets.is_set(b)
  claim a == b or any job: AnyJob { sets.contains(a, job) != sets.contains(b, job) }

  if a != b {
    job = telling_job(sets.nodes.keys(), a, b)
    prove sets.contains(a, job) != sets.contains(b, job)
  }
}
