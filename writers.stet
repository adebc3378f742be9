// Works out which objects have the same writers, by combining the labels that each job gives them.

import ./jobs { Jobs, NamedJob, UnnamedJob }
import ./labels { Labels, combine, kind_at }
import ./memory { Memory, Object }
import ./rising { sorted_without_repeats }

// Returns labels that are equal for two objects exactly when they have the same writers.
internal fn label_by_writers(jobs: Jobs, words: [Int], layout: ProofOnly<List<Object>>) -> Labels {
  spec heap = Memory { words, layout }
  claim if heap.is_sound() {
    every a: Size {
      every b: Size {
        if heap.is_start(a) and heap.is_start(b) {
          (result.of(words, a) == result.of(words, b))
            == jobs.have_same_writers(layout[a], layout[b])
        }
      }
    }
  }

  refine(labels_of_unnamed(jobs.unnamed, proof_only(words)), jobs.named, 0, jobs.named.size, words)
}

spec fn is_written_by(job: NamedJob, words: [Int], at: Size) -> Bool {
  job.rehearsed.spec_has(at) or job.declared.has(kind_at(words, at))
}

// True if each job in first..end writes both of these objects, or neither.
spec fn are_alike(
  jobs: Map<Text, NamedJob>,
  first: Int,
  end: Int,
  words: [Int],
  a: Size,
  b: Size,
) -> Bool {
  every n in 0..jobs.size {
    if first <= n < end {
      is_written_by(jobs.value_at(n), words, a) == is_written_by(jobs.value_at(n), words, b)
    }
  }
}

// Returns labels that tell two objects apart if these do, or if one of the jobs in first..end
// writes just one of the two. Halving the jobs means that a write is visited once for each level,
// and not once for each job.
fn refine(
  take labels: Labels,
  jobs: Map<Text, NamedJob>,
  first: Size,
  end: Size,
  words: [Int],
) -> Labels {
  require first <= end <= jobs.size
  decreases end - first
  claim every a: Size {
    every b: Size {
      (result.of(words, a) == result.of(words, b))
        == ((old labels).of(words, a) == (old labels).of(words, b)
          and are_alike(jobs, first, end, words, a, b))
    }
  }

  if first == end { return labels }
  middle = (first + end - 1) / 2
  combine(
    refine(labels, jobs, first, middle, words),
    refine(labels_of_named(jobs.value_at(middle), proof_only(words)), jobs, middle + 1, end, words),
    words,
  )
}

fn labels_of_named(job: NamedJob, words: ProofOnly<List<Int>>) -> Labels {
  Labels.of_job(job.rehearsed.list(), job.declared, words)
}

fn labels_of_unnamed(job: UnnamedJob, words: ProofOnly<List<Int>>) -> Labels {
  Labels.of_job(sorted_without_repeats(job.rehearsed.list()), job.declared, words)
}
