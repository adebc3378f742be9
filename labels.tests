// The heap here has eight objects with no fields, of three kinds.
type Address = Int where 0 <= it < 8
type SmallKind = Int where 0 <= it < 3
data Job { rehearsed: Set<Address>, declared: SmallKind? }

fn Job.writes(self, address: Address) -> Bool {
  @rehearsed.has(address) or @declared == address % 3
}

fn labels_of(jobs: [Job], words: [Int]) -> Labels {
  var labels = Labels.of_job([], [], proof_only(words))
  for job in jobs {
    rehearsed: List<Size> = job.rehearsed.map(address => address)
    declared: List<KindNumber> = if job.declared is some(kind) { [kind] } else { [] }
    labels = combine(labels, Labels.of_job(rehearsed.sorted(), declared, proof_only(words)), words)
  }

  labels
}

test "labels are equal exactly when writers are" (first: List<Job>, second: List<Job>) {
  words = List.filled_by(8, at => Header { kind: at % 3, refs: 0, numbers: 0 }.word())
  labels = combine(labels_of(first, words), labels_of(second, words), words)
  for a in 0..8 {
    for b in 0..a {
      expect (labels.get(words, a) == labels.get(words, b))
        == (first + second).all(job => job.writes(a) == job.writes(b))
    }
  }
}
