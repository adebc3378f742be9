// A worker: its view of the shared objects, and the private objects that it makes.
//
// As in a forked process, the private objects' addresses carry on where the shared ones' end.

import ./collector { Collector }
import ./memory { Memory, Object, has_added, with_object }
import ./moves { Moves, moving_keeps_sound }
import ./objects {
  Field, Header, Problem, Ref, Stamp, append_object, max_fields, no_object, word_bytes,
}
import ./pages { BlankTable, Fault, PageShift, Pages }
import ./report { CopyingWrite, Report, has_page }
import ./roots { Roots }
import ./roster { Job }
import ./sparse_bits { SparseBitSet }

// What a worker inherits from the heap.
internal data Image {
  words: Frozen<List<Int>>,
  layout: ProofOnly<List<Object>>,
  shift: PageShift,
  stamp: Stamp,
  roots: Frozen<Map<Text, Size>>,
  // The objects from this address on were written in rehearsal.
  written_start: Size,
  kind_names: Frozen<List<Text>>,
}

internal spec fn Image.memory(self) -> Memory { Memory { words: @words.value, layout: @layout } }

internal spec fn Image.is_sound(self) -> Bool {
  @memory().is_sound() and @memory().has_roots(@roots.value)
}

// What one collection did. The pages that it scanned are the shared ones that the worker has
// changed.
pub data Collection { pages_scanned: Size, bytes_kept: Int, bytes_freed: Int }

// It's unique because a copy would accept the original's references after the two had diverged.
pub unique type Worker {
  internal readonly pages: Pages,
  internal readonly shared_stamp: Stamp,
  private_words: List<Int> = [],
  layout: ProofOnly<List<Object>>,
  internal readonly private_stamp: Stamp,
  roots: Roots,
  written_start: Size,
  kind_names: Frozen<List<Text>>,
  // Only reports look at this.
  internal readonly job: Job?,
  // What it was cloned from, and so what starting over goes back to.
  origin: ProofOnly<Image>,
}
  claim @private_stamp.owner != @shared_stamp.owner
  claim identical(@pages.shared, @origin.words) and identical(@roots.inherited, @origin.roots)
  claim @pages.shift == @origin.shift and @shared_stamp == @origin.stamp
  claim @written_start == @origin.written_start and @kind_names == @origin.kind_names
  // It keeps its snapshot and its job.
  claim every pub method {
    identical(@origin, old @origin) and identical(@job, old @job)
  }
  // Nothing that a worker does changes the memory that the others read.
  claim every pub method { identical(@pages.shared, old @pages.shared) }
  // Only a write to a field copies a page, or is noted in a rehearsal. Only starting over drops a
  // copy.
  claim every pub method except [set_number, set_ref, start_over] {
    @pages.faults == old @pages.faults
  }
  claim every pub method except [set_number, set_ref, start_rehearsal, end_rehearsal] {
    identical(@pages.written_objects, old @pages.written_objects)
  }
  // Only collecting and starting over change which Refs it accepts.
  claim every pub method except [collect, start_over] {
    @shared_stamp == old @shared_stamp and @private_stamp == old @private_stamp
  }
  // It stays sound. The calls that store something say so themselves, as it depends on their Refs.
  claim every pub method except [set_number, set_ref, set_root] {
    if (old self).is_sound() { @has_stayed_sound(old self) }
  }

// True of a Ref to a shared object, or to a private one, until the worker collects or starts over.
internal spec fn Worker.accepts(self, object: Ref?) -> Bool {
  ref = object else return true
  ref.stamp == @shared_stamp or ref.stamp == @private_stamp
}

// All of the worker's memory, by address.
spec fn Worker.words(self) -> [Int] { @pages.words() + @private_words }

internal spec fn Worker.memory(self) -> Memory { Memory { words: @words(), layout: @layout } }

internal spec fn Worker.is_sound(self) -> Bool {
  view = @memory()
  base = @pages.shared.size
  view.is_sound()
    and @roots.are_sound(view, base)
    // What it would go back to is sound too, and has the same shared objects.
    and @origin.is_sound()
    and (every at in 0..base { view.layout[at] == @origin.layout[at] })
    // No object is partly shared, and no shared header has been written.
    and (every at in 0..base { view.layout[at].end() <= base })
    and (every at in 0..base {
      if view.is_start(at) { view.words[at] == @pages.shared[at] }
    })
    // The page table knows exactly which shared words refer to private objects.
    and (every at in 0..base {
      @pages.has_private_ref(at) == (view.is_ref(at) and view.words[at] >= base)
    })
    // A rehearsal has noted only shared objects.
    and if @pages.written_objects is some(noted) {
      every at: Int {
        if noted.has(at) { at < base and view.is_start(at) }
      }
    } else {
      true
    }
}

// False of a Ref that the worker could come to accept although it didn't hand it out for an object.
// Only another heap whose random owner is very near this one's could make one.
internal spec fn Worker.is_genuine(self, object: Ref?) -> Bool {
  ref = object else return true
  if @accepts(ref) {
    @memory().is_start(ref.address)
      and (ref.stamp == @shared_stamp) == (ref.address < @pages.shared.size)
  } else {
    ref.stamp.owner != @private_stamp.owner or ref.stamp.moves < @private_stamp.moves
  }
}

// Two Refs that a worker accepts are equal exactly when they mean the same object, and one that it
// refuses equals none that it accepts.
internal proof fn refs_compare_by_object(worker: Worker, a: Ref, b: Ref) {
  require worker.accepts(a)
  claim worker.accepts(b) or a != b
  claim if worker.accepts(b) and worker.is_genuine(a) and worker.is_genuine(b) {
    (a == b) == (worker.layout[a.address] == worker.layout[b.address])
  }
}

// A Ref to a shared object means that object in each of a snapshot's workers, whatever they've
// done.
internal proof fn shared_refs_serve_all(worker: Worker, other: Worker, ref: Ref) {
  require worker.is_sound(), other.is_sound(), identical(worker.origin, other.origin)
  require worker.accepts(ref), worker.is_genuine(ref), ref.address < worker.pages.shared.size
  claim other.accepts(ref) and other.is_genuine(ref)
  claim other.layout[ref.address] == worker.layout[ref.address]
}

// True if it's sound, its shared objects are where they were, and its Refs are still genuine.
spec fn Worker.has_stayed_sound(self, earlier: Worker) -> Bool {
  @is_sound()
    and (every at in 0..@pages.shared.size { earlier.layout.get(at) == @layout[at] })
    and every ref: Ref {
      if earlier.is_genuine(ref) { @is_genuine(ref) }
    }
}

// True if the worker differs from `earlier` by just this write to one of an object's words.
spec fn Worker.has_written(self, earlier: Worker, object: Ref, offset: Int, word: Int) -> Bool {
  at = object.address + offset
  0 <= at < earlier.words().size
    and @words() == earlier.words().with_item_at(at, word)
    and identical(@roots, earlier.roots)
    and if at < @pages.shared.size {
      @pages.has_copied_for(earlier.pages, object.address, at)
        and @pages.has_noted(earlier.pages, object.address)
    } else {
      identical(@pages, earlier.pages)
    }
}

// True if it's a clone of the image, reads just what that has, and has copied nothing.
internal spec fn Worker.starts_from(self, image: Image) -> Bool {
  identical(@origin, image)
    and @memory() == image.memory()
    and (every name: Text { @roots.get(name) == image.roots.get(name) })
    and @written_start == image.written_start
    and @kind_names == image.kind_names
    and @pages.shift == image.shift
    and @pages.faults.is_empty()
    and (@is_sound() or not image.is_sound())
}

// Each worker of one heap needs a different number. It uses the spare page table if that still has
// the right size.
internal fn Worker.new(
  image: Image,
  number: Size,
  take job: Job? = none,
  take spare: BlankTable? = none,
) -> Worker {
  require number > 0
  claim result.shared_stamp == image.stamp
  claim result.private_stamp.owner == image.stamp.owner + number
  claim result.starts_from(image) and identical(result.job, old job)

  Worker {
    pages: Pages.new(image.words, image.shift, spare),
    shared_stamp: image.stamp,
    layout: image.layout,
    private_stamp: Stamp { owner: image.stamp.owner + u64(number), moves: 0 },
    roots: Roots.new(image.roots),
    written_start: image.written_start,
    kind_names: image.kind_names,
    job,
    origin: proof_only(image),
  }
}

// Makes the worker note which shared objects it writes.
internal fn Worker.start_rehearsal(edit self) {
  claim @pages.written_objects is some(noted) and every at: Int { not noted.has(at) }

  @pages.written_objects = SparseBitSet.new()
}

// Stops noting them, and returns their addresses.
internal fn Worker.end_rehearsal(edit self, heap: Stamp) -> SparseBitSet {
  claim old @pages.written_objects is some(noted) and identical(result, noted)

  if @shared_stamp != heap { panic("a rehearsal's job must not replace its worker") }
  @pages.written_objects.take() else panic("only a rehearsal's worker has its heap's stamp")
}

// Frees all of the worker but its page table, which another worker can then use.
internal fn Worker.into_blank_table(take self) -> BlankTable { (take @pages).into_blank_table() }

// Adds a private object with this many references, all empty, and this many numbers, all 0.
pub fn Worker.allocate(edit self, refs: Int = 0, numbers: Int = 0) -> Ref fails Problem {
  claim succeeds == (0 <= refs <= max_fields and 0 <= numbers <= max_fields)
  claim if succeeds { result.stamp == @private_stamp } else { identical(self, old self) }
  claim (old self).words().is_prefix_of(@words()) and identical(@roots, old @roots)
  claim if succeeds {
    has_added(@words(), (old self).words(), result, refs, numbers)
  }

  claim if succeeds {
    @ref_count(result) == refs and @number_count(result) == numbers
  }

  claim if succeeds and (old self).is_sound() { @is_genuine(result) }

  // Kinds are only for reports, which never name a private object.
  header = Header.checked(0, refs, numbers)
  @layout = proof_only(with_object(@layout, header))
  start = append_object(edit @private_words, header)
  Ref { address: @shared_size() + start, stamp: @private_stamp }
}

pub fn Worker.ref_count(self, object: Ref) -> Size fails Problem {
  claim succeeds == @accepts(object)
  claim if succeeds and @is_sound() and @is_genuine(object) {
    result == @layout[object.address].header.refs
  }

  @header_of(object).refs
}

pub fn Worker.number_count(self, object: Ref) -> Size fails Problem {
  claim succeeds == @accepts(object)
  claim if succeeds and @is_sound() and @is_genuine(object) {
    result == @layout[object.address].header.numbers
  }

  @header_of(object).numbers
}

pub fn Worker.number(self, object: Ref, index: Int) -> Int fails Problem {
  claim succeeds == (@accepts(object) and 0 <= index < @number_count(object))
  claim if succeeds {
    result == @words()[object.address + 1 + @ref_count(object) + index]
  }

  @read(@address_of_field(object, :number(index)))
}

pub fn Worker.set_number(edit self, object: Ref, index: Int, value: Int) fails Problem {
  claim succeeds == (@accepts(object) and 0 <= index < (old self).number_count(object))
  claim if fails { identical(self, old self) }
  claim if succeeds {
    @has_written(old self, object, 1 + (old self).ref_count(object) + index, value)
  }

  // This follows, but it's in a caller's terms, so it doesn't rely on `has_written` being right.
  claim if succeeds { @number(object, index) == value }

  claim if (old self).is_sound() and (old self).is_genuine(object) { @has_stayed_sound(old self) }

  at = @address_of_field(object, :number(index))
  shared_size = @shared_size()
  if at < shared_size {
    @pages.write(object.address, at, value)
  } else {
    @private_words[at - shared_size] = value
  }
}

// Returns none if the field is empty.
pub fn Worker.ref(self, object: Ref, index: Int) -> Ref? fails Problem {
  claim succeeds == (@accepts(object) and 0 <= index < @ref_count(object))
  claim if succeeds {
    (result?.address else no_object) == @words()[object.address + 1 + index]
  }

  claim if succeeds and @is_sound() and @is_genuine(object) {
    @accepts(result) and @is_genuine(result)
  }

  word = @read(@address_of_field(object, :ref(index)))
  if word == no_object { none } else { @ref_to(word) }
}

pub fn Worker.set_ref(edit self, object: Ref, index: Int, target: Ref?) fails Problem {
  claim succeeds
    == (@accepts(object) and 0 <= index < (old self).ref_count(object) and @accepts(target))
  claim if fails { identical(self, old self) }
  claim if succeeds {
    @has_written(old self, object, 1 + index, target?.address else no_object)
  }

  // This follows, but it's in a caller's terms, so it doesn't rely on `has_written` being right.
  claim if succeeds { @ref(object, index)?.address == target?.address }

  claim if (old self).is_sound()
      and (old self).is_genuine(object)
      and (old self).is_genuine(target) {
    @has_stayed_sound(old self)
  }

  at = @address_of_field(object, :ref(index))
  word = if target is some(ref) { @address_of(ref) } else { no_object }
  shared_size = @shared_size()
  if at < shared_size {
    @pages.write_ref(object.address, at, word)
  } else {
    @private_words[at - shared_size] = word
  }
}

pub fn Worker.root(self, name: Str) -> Ref? {
  claim result?.address == @roots.get(name)
  claim if @is_sound() { @accepts(result) and @is_genuine(result) }

  @ref_to(try @roots.get(name))
}

// Changes a root for this worker alone, without copying a page. Passing none removes the root.
pub fn Worker.set_root(edit self, name: Str, target: Ref?) fails Problem {
  claim succeeds == @accepts(target)
  claim if succeeds { @roots.get(name) == target?.address }
  claim every other: Text {
    other == name or @roots.get(other) == (old @roots).get(other)
  }

  claim if fails { identical(self, old self) }
  claim @words() == (old self).words()
  claim if (old self).is_sound() and (old self).is_genuine(target) { @has_stayed_sound(old self) }

  if target is some(ref) { @roots.set(name, @address_of(ref)) } else { @roots.remove(name) }
}

// Frees the private objects that neither a root nor a shared object leads to. It's the only call
// that moves them, so it makes every Ref to a private object stale. Refs to shared objects last.
pub fn Worker.collect(edit self) -> ignorable Collection {
  // It copies no page. Worker's own claims cover that, but it's the spec's first rule, so it
  // mustn't depend on their lists of exceptions.
  claim @pages_copied() == (old self).pages_copied()
  claim every page: Int { @pages.is_copied(page) == (old @pages).is_copied(page) }

  // It retires the stamp of the private references, and not that of the shared ones.
  claim @private_stamp.moves > old @private_stamp.moves and @shared_stamp == old @shared_stamp
  claim @private_stamp.owner == old @private_stamp.owner

  // All that a root or a shared object leads to is kept as it was, and no shared object moves.
  claim if (old self).is_sound() {
    any moves: Moves {
      moves.turns((old self).memory(), @memory())
        and @roots.have_followed(old @roots, moves)
        and every at in 0..@pages.shared.size { moves.of(at) == at }
    }
  }

  bytes_before = @private_bytes()
  spec before = @memory()
  var collector = Collector.new(@shared_size(), @private_words.take(), proof_only(before))
  @roots.keep_private(edit collector)
  @pages.keep_private_refs(edit collector)
  collector.keep_reachable()
  spec made: Moves = collector.moves
  @layout = proof_only(made.new_layout(@layout))
  @private_words = collector.finish()
  @private_stamp.moves += 1

  // The shared words stayed where they were and were mended, so the moves explain all of the
  // memory.
  proof if (old self).is_sound() {
    prove every at in 0..@pages.shared.size {
      made.from[at] == at and made.mended(before, at) == @words()[at]
    }

    prove made.turns(before, @memory())
    prove @roots.have_followed(old @roots, made)
    moving_keeps_sound(before, @memory(), made)
    prove @is_sound()
  }

  Collection {
    pages_scanned: @pages_copied(),
    bytes_kept: @private_bytes(),
    bytes_freed: bytes_before - @private_bytes(),
  }
}

// Undoes all that the worker has done, as if it had just been cloned for the same job, and frees
// its copies and its private objects. Refs to those objects go stale, and Refs to shared objects
// last. In a rehearsal, the objects that it had written still count as written.
pub fn Worker.start_over(edit self) {
  // This is what `fork` claims of a new worker.
  claim if (old self).is_sound() { @starts_from(@origin) }
  claim @private_bytes() == 0 and @pages_copied() == 0

  // It retires the stamp of the private references, and not that of the shared ones.
  claim @private_stamp.moves > old @private_stamp.moves and @shared_stamp == old @shared_stamp
  claim @private_stamp.owner == old @private_stamp.owner

  // It makes no new page table, which would take time by the heap's size.
  claim never allocates

  @pages.drop_copies()
  @roots.drop_changes()
  @private_words = []
  @layout = proof_only(@origin.layout)

  // New objects will reuse the old ones' addresses.
  @private_stamp.moves += 1
}

// How many of the shared pages this worker has its own copy of.
pub fn Worker.pages_copied(self) -> Size { @pages.faults.size }

// The size of the private objects, including any garbage.
pub fn Worker.private_bytes(self) -> Int { @private_words.size * word_bytes }

// Reports on this worker alone. Snapshot.report covers several.
pub fn Worker.report(self) -> Report {
  claim result.workers == 1 and result.page_size == word_bytes << @pages.shift
  claim result.pages == @pages.count() and result.has_jobs == (@job is not none)
  claim result.writes == @copying_writes(0) and result.pages_copied == @pages_copied()
  claim result.pages_shared
    == range_list(0, @pages.count()).count(page => not @pages.is_copied(page))

  Report.of(1, @job is not none, word_bytes << @pages.shift, @pages.count(), @copying_writes(0))
}

internal fn Worker.is_clone_of(self, image: Image) -> Bool { @shared_stamp == image.stamp }

// Returns a write for each copied page, oldest first.
internal fn Worker.copying_writes(self, position: Size) -> List<CopyingWrite> {
  claim result.size == @pages.faults.size
  claim every n, write in result { write.worker == position and @names(write, @pages.faults[n]) }
  claim every write in result { write.page < @pages.count() }
  claim every page: Int { has_page(result, page) == @pages.is_copied(page) }

  @pages.faults.map(fault => {
    header = Header.of_word(@pages.shared[fault.object])
    was_rehearsed = fault.object >= @written_start
    CopyingWrite {
      worker: position,
      page: fault.address >> @pages.shift,
      object: @ref_to(fault.object),
      kind: @kind_names[header.kind],
      field: header.field_at(fault.address - fault.object),
      was_rehearsed,
      job: @job?.name,
      is_for_other_job: was_rehearsed and @job is some(job) and not job.is_writer_of(fault.object),
    }
  })
}

// True if a line of the report has the page, object, kind and field of this write, and this job.
internal spec fn Worker.names(self, write: CopyingWrite, fault: Fault) -> Bool {
  first_word = @pages.shared.get(fault.object) else return false
  if first_word < 0 { return false }
  header = Header.of_word(first_word)
  offset = match write.field {
    :ref(index) if 0 <= index < header.refs => 1 + index
    :number(index) if 0 <= index < header.numbers => 1 + header.refs + index
    :ref(_) | :number(_) => return false
  }

  write.page == fault.address >> @pages.shift
    and write.object == Ref { address: fault.object, stamp: @shared_stamp }
    and @kind_names.get(header.kind) == write.kind
    and fault.object + offset == fault.address
    and write.was_rehearsed == (fault.object >= @written_start)
    and write.job == @job?.name
}

fn Worker.shared_size(self) -> Size { @pages.shared.size }

inline fn Worker.ref_to(self, address: Size) -> Ref {
  // A private object's Ref never gets the stamp that other workers accept.
  claim (result.stamp == @shared_stamp) == (address < @pages.shared.size)

  Ref { address, stamp: if address < @shared_size() { @shared_stamp } else { @private_stamp } }
}

inline fn Worker.address_of(self, object: Ref) -> Size fails Problem {
  is_shared = object.stamp.owner == @shared_stamp.owner
  object.address_under(if is_shared { @shared_stamp } else { @private_stamp })
}

inline fn Worker.header_of(self, object: Ref) -> Header fails Problem {
  address = @address_of(object)

  // A header is never written, so there's no need to look for a copy of its page.
  Header.of_word(
    if address < @shared_size() {
      @pages.shared[address]
    } else {
      @private_words[address - @shared_size()]
    }
  )
}

inline fn Worker.address_of_field(self, object: Ref, field: Field) -> Size fails Problem {
  // It's never a header, or a word of some other object.
  claim if succeeds and @is_sound() and @is_genuine(object) {
    result != object.address and @layout[result].start == object.address
  }

  offset = @header_of(object).offset_of(field)
  object.address + offset
}

inline fn Worker.read(self, at: Size) -> Int {
  claim at < @words().size and result == @words()[at]

  if at < @shared_size() { @pages.read(at) } else { @private_words[at - @shared_size()] }
}
