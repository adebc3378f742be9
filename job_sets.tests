// These reach four levels of a tree, and still collide often.
type SmallJob = Int where 0 <= it < 600

fn JobSets.of(edit self, jobs: [SmallJob]) -> JobSet {
  var set = no_jobs
  for job in jobs {
    one = @only(job)
    set = @union(set, one)
  }

  set
}

test "a union has the jobs of both sets, and no others" (a: List<SmallJob>, b: List<SmallJob>) {
  var sets = JobSets.new()
  (left, right) = (sets.of(a), sets.of(b))
  both = sets.union(left, right)
  for job in 0..600 {
    expect sets.has(left, job) == a.has(job) and sets.has(both, job) == (a.has(job) or b.has(job))
  }
}

test "a set has one number, however it was made" (a: List<SmallJob>, b: List<SmallJob>) {
  var sets = JobSets.new()
  (left, right) = (sets.of(a), sets.of(b))
  expect (left == right) == (Set.of(a) == Set.of(b))
  expect sets.union(left, right) == sets.of((a + b + a).sorted())
  expect sets.only(0) == first_job_only
}

test "a large set with one more job takes only a few more nodes" {
  var sets = JobSets.new(), large = no_jobs
  for job in 0..20_000 {
    one = sets.only(3 * job)
    large = sets.union(large, one)
  }

  before = sets.nodes.size
  one = sets.only(each(1, 30_001, 60_001))
  expect sets.union(large, one) != large and sets.nodes.size - before <= 20
}
