// Gives objects labels that are equal exactly when their writers are.
//
// One job gives an object the label 1 if it writes it, and otherwise 0. The labels from two sets of
// jobs are combined by numbering the pairs that occur. So no object's writers are ever listed, and
// a kind that's declared costs the same however many objects it has.

import ./objects { Header, KindNumber }
import ./rising { is_rising }

internal type Label = u32

const no_writers: Label = 0

type Entry { address: Size, label: Label }

internal type Labels {
  // The objects that these jobs wrote in rehearsal, in the order of loading.
  entries: List<Entry>,
  // Any other object has its kind's label, if one of the jobs declared that.
  kinds: Map<KindNumber, Label>,
}
  claim is_rising(@entries, entry => entry.address)

internal spec fn kind_at(words: [Int], at: Size) -> KindNumber {
  if at < words.size and 0 <= words[at] <= Int.max_value() {
    Header.of_word(words[at]).kind
  } else {
    0
  }
}

spec fn has_entry(entries: [Entry], at: Size) -> Bool {
  any entry in entries { entry.address == at }
}

internal spec fn Labels.of(self, words: [Int], at: Size) -> Label {
  opaque

  claim every entry in @entries { entry.address != at or result == entry.label }
  claim has_entry(@entries, at) or result == @of_kind(kind_at(words, at))

  @entries.first_where(entry => entry.address == at)?.label else @of_kind(kind_at(words, at))
}

// True if just the entries before this position are below the address.
spec fn Labels.splits_at(self, position: Int, address: Int) -> Bool {
  position <= @entries.size
    and every n, entry in @entries { (n < position) == (entry.address < address) }
}

spec fn is_numbering(pairs: Map<(Label, Label), Label>) -> Bool {
  (every _, label in pairs { label < pairs.size }) and every pair, label in pairs {
    every other, other_label in pairs { pair == other or label != other_label }
  }
}

internal fn Labels.of_job(
  rehearsed: [Size],
  declared: [KindNumber],
  words: ProofOnly<List<Int>>,
) -> Labels {
  proved require is_rising(rehearsed, at => at)
  claim every at: Size {
    result.of(words, at) == Int(rehearsed.has(at) or declared.has(kind_at(words, at)))
  }

  var kinds = Map<KindNumber, Label>()
  for kind in declared { kinds[kind] = 1 }
  Labels { entries: rehearsed.map(address => Entry { address, label: 1 }), kinds }
}

internal fn Labels.get(self, words: [Int], address: Size) -> Label {
  claim result == @of(words, address)

  var position: Size = @entries.partition_point(entry => entry.address < address)
  @next(edit position, words, address)
}

// Returns labels that tell two objects apart if either of these does.
internal fn combine(left: Labels, right: Labels, words: [Int]) -> Labels {
  claim every a: Size {
    every b: Size {
      (result.of(words, a) == result.of(words, b))
        == (left.of(words, a) == left.of(words, b) and right.of(words, a) == right.of(words, b))
    }
  }

  var pairs = Map<(Label, Label), Label>(), kinds = Map<KindNumber, Label>()
  pairs[(no_writers, no_writers)] = no_writers
  declared = left.kinds.keys() + right.kinds.keys()
  for done, kind in declared {
    invariant is_numbering(pairs) and pairs.get((no_writers, no_writers)) == no_writers
    invariant every each: KindNumber { kinds.has(each) == declared[..done].has(each) }
    invariant every each, label in kinds {
      pairs.get((left.of_kind(each), right.of_kind(each))) == label
    }

    kinds[kind] = label_pair(edit pairs, left.of_kind(kind), right.of_kind(kind))
  }

  var entries = List<Entry>(), i: Size = 0, j: Size = 0
  while i < left.entries.size or j < right.entries.size {
    invariant is_numbering(pairs) and every kind: KindNumber {
      pairs.get((left.of_kind(kind), right.of_kind(kind))) == (kinds.get(kind) else no_writers)
    }

    invariant left.splits_at(i, next_address(left, i, right, j))
      and right.splits_at(j, next_address(left, i, right, j))
    invariant is_rising(entries, entry => entry.address) and every entry in entries {
      entry.address < next_address(left, i, right, j)
        and pairs.get((left.of(words, entry.address), right.of(words, entry.address)))
          == entry.label
    }

    invariant every n, entry in left.entries { n >= i or has_entry(entries, entry.address) }
    invariant every n, entry in right.entries { n >= j or has_entry(entries, entry.address) }

    address: Size = next_address(left, i, right, j)
    label =
      label_pair(edit pairs, left.next(edit i, words, address), right.next(edit j, words, address))
    entries.push(Entry { address, label })
  }

  both = Labels { entries, kinds }

  // Each object's label is the number of its pair, whether or not it has an entry.
  prove every at: Size {
    pairs.get((left.of(words, at), right.of(words, at))) == both.of(words, at)
  }

  both
}

inline fn label_pair(edit pairs: Map<(Label, Label), Label>, left: Label, right: Label) -> Label {
  proved require is_numbering(pairs)
  claim is_numbering(pairs) and pairs.get((left, right)) == result
  claim every pair, label in old pairs { pairs.get(pair) == label }

  pairs.get_or_insert((left, right), u32(pairs.size))
}

inline fn next_address(left: Labels, i: Size, right: Labels, j: Size) -> Int {
  min(left.address_at(i), right.address_at(j))
}

// Past the last entry, this is above every address.
inline fn Labels.address_at(self, position: Size) -> Int {
  if position < @entries.size { @entries[position].address } else { Int.max_value() }
}

// Returns an object's label, given where its entry would be, and steps over that if it's there.
inline fn Labels.next(self, edit position: Size, words: [Int], address: Size) -> Label {
  proved require @splits_at(position, address)
  claim result == @of(words, address) and @splits_at(position, address + 1)

  if @entries.get(position) is some(entry) and entry.address == address {
    position += 1
    return entry.label
  }

  // Reading the header is likely to miss the cache.
  if @kinds.is_empty() { no_writers } else { @of_kind(Header.of_word(words[address]).kind) }
}

fn Labels.of_kind(self, kind: KindNumber) -> Label { @kinds.get(kind) else no_writers }
