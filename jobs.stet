// Records what each job writes in rehearsal, and which kinds it declares.

import bitset { BitSet }
import ./memory { Memory, Object }
import ./objects { Header, KindNumber }
import ./packed { PackedAddresses }
import ./sparse_bits { SparseBitSet }

// The objects that a job wrote in rehearsal, by their addresses while loading, and the kinds that
// it declared.
internal data NamedJob {
  rehearsed: PackedAddresses = PackedAddresses.new(),
  declared: List<KindNumber> = [],
}

// The same, for all that's rehearsed or declared with no name. There's only one such job, so it can
// have a bitmap, which is quicker, and smaller if it writes much of the heap.
internal data UnnamedJob {
  rehearsed: SparseBitSet = SparseBitSet.new(),
  declared: List<KindNumber> = [],
}

internal type Jobs {
  internal readonly unnamed: UnnamedJob = UnnamedJob {},
  internal readonly named: Map<Text, NamedJob> = Map(),
  // These totals let arranging find the written objects without asking each job.
  rehearsed_by_named: SparseBitSet = SparseBitSet.new(),
  declared_by_any: BitSet = BitSet.new(),
}
  claim not @named.has("")
  // The totals agree with what each job has.
  claim every _, job in @named {
    every at: Size {
      @rehearsed_by_named.has(at) or not job.rehearsed.spec_has(at)
    }
  }
  claim every kind: KindNumber {
    @declared_by_any.has(kind)
      == (@unnamed.declared.has(kind) or any _, job in @named { job.declared.has(kind) })
  }
  claim if @named.is_empty() {
    every at: Int { not @rehearsed_by_named.has(at) }
  }

// In these, the empty name is the unnamed job's, and an unknown name's job has done nothing.
internal spec fn Jobs.has_rehearsed(self, name: Str, at: Int) -> Bool {
  if not (0 <= at <= Int.max_value()) { return false }
  job = @named.get(name) else return name.is_empty() and @unnamed.rehearsed.has(at)
  at <= Size.largest() and job.rehearsed.spec_has(at)
}

internal spec fn Jobs.has_declared(self, name: Str, kind: KindNumber) -> Bool {
  job = @named.get(name) else return name.is_empty() and @unnamed.declared.has(kind)
  job.declared.has(kind)
}

internal spec fn Jobs.is_writer(self, name: Str, object: Object) -> Bool {
  // What any job writes is never taken for quiet.
  claim if result { @is_written(object) }

  @has_rehearsed(name, object.start) or @has_declared(name, object.header.kind)
}

internal spec fn Jobs.is_rehearsed(self, at: Int) -> Bool {
  0 <= at <= Int.max_value() and (@unnamed.rehearsed.has(at) or @rehearsed_by_named.has(at))
}

internal spec fn Jobs.is_declared(self, kind: KindNumber) -> Bool { @declared_by_any.has(kind) }

internal spec fn Jobs.is_written(self, object: Object) -> Bool {
  @is_rehearsed(object.start) or @is_declared(object.header.kind)
}

// True if each address that a rehearsal wrote is an object's.
internal spec fn Jobs.are_sound(self, heap: Memory) -> Bool {
  heap.has_starts(@unnamed.rehearsed) and heap.has_starts(@rehearsed_by_named)
}

internal spec fn Jobs.have_same_writers(self, a: Object, b: Object) -> Bool {
  opaque

  every name: Text { @is_writer(name, a) == @is_writer(name, b) }
}

// True if the known names are the earlier ones and this one.
spec fn Jobs.has_added_name(self, earlier: Jobs, name: Str) -> Bool {
  every other: Text {
    @named.has(other) == (earlier.named.has(other) or (other == name and not name.is_empty()))
  }
}

// True if all that's new since `earlier` is that this job wrote these objects.
internal spec fn Jobs.has_added_rehearsal(
  self,
  earlier: Jobs,
  name: Str,
  written: SparseBitSet,
) -> Bool {
  @has_added_name(earlier, name)
    and (every at: Int {
      @is_rehearsed(at) == (earlier.is_rehearsed(at) or written.has(at))
    })
    and (every job: Text {
      every at: Size {
        @has_rehearsed(job, at)
          == (earlier.has_rehearsed(job, at) or (job == name and written.has(at)))
      }
    })
    and identical(@declared_by_any, earlier.declared_by_any)
    and every job: Text {
      every kind: KindNumber { @has_declared(job, kind) == earlier.has_declared(job, kind) }
    }
}

// True if all that's new since `earlier` is that this job has declared this kind.
internal spec fn Jobs.has_added_declaration(
  self,
  earlier: Jobs,
  name: Str,
  kind: KindNumber,
) -> Bool {
  @has_added_name(earlier, name)
    and (every each: KindNumber {
      @is_declared(each) == (earlier.is_declared(each) or each == kind)
    })
    and (every job: Text {
      every each: KindNumber {
        @has_declared(job, each)
          == (earlier.has_declared(job, each) or (job == name and each == kind))
      }
    })
    and identical(@unnamed.rehearsed, earlier.unnamed.rehearsed)
    and identical(@rehearsed_by_named, earlier.rehearsed_by_named)
    and every job: Text {
      every at: Size { @has_rehearsed(job, at) == earlier.has_rehearsed(job, at) }
    }
}

internal fn Jobs.new() -> Jobs { Jobs {} }

internal fn Jobs.has_names(self) -> Bool { not @named.is_empty() }

// Notes that a rehearsal of this job wrote the objects at these addresses.
internal fn Jobs.add_rehearsal(edit self, name: Str, written: SparseBitSet) {
  claim @has_added_rehearsal(old self, name, written)

  if name.is_empty() {
    @unnamed.rehearsed.add_all(written)
  } else {
    @rehearsed_by_named.add_all(written)
    @named.get_or_insert(name, NamedJob {}).rehearsed.add_all(written.list())
  }
}

// Notes that this job writes every object of this kind.
internal fn Jobs.declare(edit self, name: Str, kind: KindNumber) {
  claim @has_added_declaration(old self, name, kind)

  @declared_by_any.add(kind)
  if name.is_empty() {
    @unnamed.declared.push_unique(kind)
  } else {
    @named.get_or_insert(name, NamedJob {}).declared.push_unique(kind)
  }
}

// Passes `visit` some sets that together have the addresses of just the written objects. Joining
// them into one would take more memory.
internal inline fn Jobs.visit_written(
  self,
  words: [Int],
  layout: ProofOnly<List<Object>>,
  visit: fn(SparseBitSet),
) {
  visit(@unnamed.rehearsed)
  visit(@rehearsed_by_named)
  visit(@declared_objects(words, layout))
}

// Returns the addresses of the objects whose kinds have been declared.
fn Jobs.declared_objects(self, words: [Int], layout: ProofOnly<List<Object>>) -> SparseBitSet {
  spec heap = Memory { words, layout }
  claim if heap.is_sound() {
    every at: Int {
      result.has(at) == (heap.is_start(at) and @is_declared(layout[at].header.kind))
    }
  }

  var declared = SparseBitSet.new(), next = 0
  if @declared_by_any.is_empty() { return declared }
  while next < words.size {
    invariant if heap.is_sound() {
      (heap.is_start(next) or next == words.size) and every at: Int {
        declared.has(at)
          == (at < next and heap.is_start(at) and @is_declared(layout[at].header.kind))
      }
    }

    header = Header.of_word(words[next])
    if @declared_by_any.has(header.kind) { declared.add(next) }
    next += header.size()
  }

  declared
}

internal fn Jobs.into_named(take self) -> Map<Text, NamedJob> { take @named }
