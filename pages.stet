// One worker's view of the shared memory: a simulated page table, with copy-on-write.

import bitset { BitSet }
import ./collector { Collector }
import ./objects { word_bytes }
import ./sparse_bits { SparseBitSet }

// In bytes, from a cache line up to the largest page that common hardware has.
pub type PageSize = Int where 64 <= it <= 1 << 30 and it.is_power_of_two()

// A page has 2 to this power words.
internal type PageShift = Int where 3 <= it <= 27

internal fn page_shift(size: PageSize) -> PageShift {
  claim word_bytes << result == size

  u64(size / word_bytes).trailing_zeros()
}

// The write that made a worker copy a page, as the addresses of the object and of its field.
internal data Fault { object: Size, address: Size }

// A page table in which every page is shared. Making one takes time by the heap's size, so each
// rehearsal leaves its own for the next.
internal type BlankTable { numbers: List<u32> }
  claim every number in @numbers { number == 0 }

internal type Pages {
  // The memory that all the workers share. It's frozen, so none of them can change it.
  internal readonly shared: Frozen<List<Int>>,
  internal readonly shift: PageShift,
  // For each page, 0 while it's shared, and then the number of its copy, counting from 1.
  table: List<u32>,
  // The copied pages, end to end, and the write that caused each.
  copies: List<Int> = [],
  internal readonly faults: List<Fault> = [],
  // The places in `copies` that refer to a private object. A page may begin in the middle of an
  // object, so its words alone don't say which of them are references.
  private_refs: BitSet = BitSet.new(),
  // In a rehearsal, the addresses of the objects that have been written.
  internal written_objects: SparseBitSet? = none,
}
  claim @table.size == @shared.size.ceil_div(1 << @shift)
  // The copies reach to the end of the newest one.
  claim @copies.size
    == if @faults.last() is some(newest) {
      ((@faults.size - 1) << @shift)
        + min(1 << @shift, @shared.size - ((newest.address >> @shift) << @shift))
    } else {
      0
    }
  // The copies never end in padding, which on a large page could be far more than the whole heap.
  claim @copies.is_empty() or address_at(@copies.size - 1, @faults, @shift) < @shared.size
  // Each copy belongs to one page, which is the page that its write was to.
  claim every page, number in @table {
    number == 0 or (number <= @faults.size and @faults[number - 1].address >> @shift == page)
  }
  // No write is on record unless its page was copied, and no page has two.
  claim every n, fault in @faults {
    fault.address < @shared.size and @table[fault.address >> @shift] == n + 1
  }
  // Each place in `private_refs` is that of a real word.
  claim every place: Int {
    if @private_refs.has(place) {
      0 <= place < @copies.size and address_at(place, @faults, @shift) < @shared.size
    }
  }

// Where a word of a copied page is in `copies`.
spec fn Pages.place_of(self, at: Int) -> Int {
  require 0 <= at < @shared.size

  ((Int(@table[at >> @shift]) - 1) << @shift) + (at & ((1 << @shift) - 1))
}

// Undoes `place_of`.
spec fn address_at(place: Int, faults: [Fault], shift: PageShift) -> Int {
  fault = faults.get(place >> shift) else return 0
  ((fault.address >> shift) << shift) + (place & ((1 << shift) - 1))
}

// True if a collection would treat this word as a reference to a private object.
internal spec fn Pages.has_private_ref(self, at: Int) -> Bool {
  0 <= at < @shared.size and @is_copied(at >> @shift) and @private_refs.has(@place_of(at))
}

// True if a rehearsal has noted just this object since `earlier`. Other workers note nothing.
internal spec fn Pages.has_noted(self, earlier: Pages, object: Int) -> Bool {
  before = earlier.written_objects else return @written_objects is none
  @written_objects is some(after)
    and every at: Int { after.has(at) == (before.has(at) or at == object) }
}

internal fn Pages.new(
  take shared: Frozen<List<Int>>,
  shift: PageShift,
  take spare: BlankTable? = none,
) -> Pages {
  claim result.faults.is_empty() and result.written_objects is none
  claim identical(result.shared, old shared) and result.shift == shift
  claim every at in 0..result.shared.size { not result.has_private_ref(at) }
  claim every at in 0..result.shared.size { result.read(at) == (old shared)[at] }

  count = shared.size.ceil_div(1 << shift)
  if take spare is some(blank) and blank.numbers.size == count {
    return Pages { shared, shift, table: take blank.numbers }
  }

  Pages { shared, shift, table: List.filled(count, u32(0)) }
}

internal fn Pages.into_blank_table(take self) -> BlankTable {
  @drop_copies()
  BlankTable { numbers: take @table }
}

internal fn Pages.count(self) -> Size { @table.size }

internal spec fn Pages.is_copied(self, page: Int) -> Bool { (@table.get(page) else 0) != 0 }

// The shared memory as this worker sees it.
internal spec fn Pages.words(self) -> [Int] {
  opaque

  claim result.size == @shared.size
  claim every at in 0..@shared.size { result[at] == @read(at) }

  range_list(0, @shared.size)
    .map(at => if @is_copied(at >> @shift) { @copies[@place_of(at)] } else { @shared[at] })
}

// True if all that's been copied since `earlier` is what this write calls for: its own page, unless
// that had been copied already.
internal spec fn Pages.has_copied_for(self, earlier: Pages, object: Int, address: Int) -> Bool {
  page = address >> earlier.shift
  is_logged = if earlier.is_copied(page) {
    @faults == earlier.faults
  } else {
    @faults.last() is some(fault)
      and fault.object == object
      and fault.address == address
      and @faults == earlier.faults + [fault]
  }

  is_logged and every other: Int {
    @is_copied(other) == (earlier.is_copied(other) or other == page)
  }
}

internal inline fn Pages.read(self, address: Size) -> Int {
  require address < @shared.size

  if @table[address >> @shift] == 0 { @shared[address] } else { @copies[@place_in_copies(address)] }
}

// Writes a field of an object, after copying the field's page if it's still shared.
internal inline fn Pages.write(edit self, object: Size, address: Size, word: Int) {
  require address < @shared.size
  claim identical(@shared, old @shared) and @shift == old @shift
  claim @read(address) == word
  claim every at in 0..@shared.size { at == address or @read(at) == (old self).read(at) }
  claim @has_copied_for(old self, object, address) and @has_noted(old self, object)
  claim every at in 0..@shared.size { @has_private_ref(at) == (old self).has_private_ref(at) }

  if edit @written_objects is some(written) { written.add(object) }
  if @table[address >> @shift] == 0 { @copy_page(Fault { object, address }) }
  place = @place_in_copies(address)
  @copies[place] = word
}

// The same, for a reference field. This is the collector's write barrier.
internal inline fn Pages.write_ref(edit self, object: Size, address: Size, word: Int) {
  require address < @shared.size
  claim @read(address) == word
  claim every at in 0..@shared.size { at == address or @read(at) == (old self).read(at) }
  claim @has_copied_for(old self, object, address) and @has_noted(old self, object)
  claim every at in 0..@shared.size {
    @has_private_ref(at)
      == if at == address { word >= @shared.size } else { (old self).has_private_ref(at) }
  }

  @write(object, address, word)
  place = @place_in_copies(address)
  if word >= @shared.size { @private_refs.add(place) } else { @private_refs.remove(place) }
}

// Keeps each private object that a shared one refers to. Only a write can have stored such a
// reference, so they're all on pages that have been copied already, and no other page is looked at.
internal fn Pages.keep_private_refs(edit self, edit collector: Collector) {
  claim identical(@shared, old @shared) and @shift == old @shift and @faults == old @faults
  claim identical(@written_objects, old @written_objects)
  claim every page: Int { @is_copied(page) == (old self).is_copied(page) }
  claim every at in 0..@shared.size { @has_private_ref(at) == (old self).has_private_ref(at) }
  claim every at in 0..@shared.size {
    @has_private_ref(at) or @words()[at] == (old self).words()[at]
  }

  claim if (old collector).is_under_way(0) and every at, word in (old self).words() {
    if @has_private_ref(at) { (old collector).before.is_start(word) }
  } {
    collector.is_under_way(0)
      and collector.follows(old collector)
      and every at, word in (old self).words() {
        if @has_private_ref(at) { collector.moves.of(word) == @words()[at] }
      }
  }

  prove every place: Int {
    at = address_at(place, @faults, @shift)
    if @private_refs.has(place) { @has_private_ref(at) and @words()[at] == @copies[place] }
  }

  collector.keep_each(edit @copies, @private_refs)
}

// Shares every page again, and frees the copies. It visits only their entries in the table. What a
// rehearsal has noted stays, since its job did write those objects.
internal fn Pages.drop_copies(edit self) {
  claim identical(@shared, old @shared) and @shift == old @shift and @faults.is_empty()
  claim identical(@written_objects, old @written_objects)
  claim every page: Int { not @is_copied(page) }
  claim every at in 0..@shared.size { @read(at) == @shared[at] and not @has_private_ref(at) }

  for done, fault in @faults {
    invariant every page, number in @table {
      number == if (old @table)[page] <= done { 0 } else { (old @table)[page] }
    }

    @table[fault.address >> @shift] = 0
  }

  // Clearing these would keep their memory.
  @copies = []
  @faults = []
  @private_refs = BitSet.new()
}

fn Pages.copy_page(edit self, fault: Fault) {
  proved require fault.address < @shared.size and not @is_copied(fault.address >> @shift)

  page = fault.address >> @shift
  start = page << @shift
  end = min(start + (1 << @shift), @shared.size)

  // The previous copy is short if it's of the last page, which may be only partly in use.
  @copies.grow_to(@faults.size << @shift, 0)
  @copies.extend(@shared[start..end])
  @faults.push(fault)
  @table[page] = u32(@faults.size)
}

inline fn Pages.place_in_copies(self, address: Size) -> Int {
  ((Int(@table[address >> @shift]) - 1) << @shift) + (address & ((1 << @shift) - 1))
}
