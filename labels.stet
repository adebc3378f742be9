// Gives objects labels that are equal exactly when their writers are.
//
// One job gives an object the label 1 if it writes it, and otherwise 0. The labels from two sets of
// jobs are combined by numbering the pairs that occur. So no object's writers are ever listed, and
// a kind that's declared costs the same however many objects it has.

import ./objects { Header, KindNumber }

internal type Label = u32

const no_writers: Label = 0

type Entry { address: Size, label: Label }

internal type Labels {
  // The objects that these jobs wrote in rehearsal, in the order of loading.
  entries: List<Entry>,
  // Any other object has its kind's label, if one of the jobs declared that.
  kinds: Map<KindNumber, Label>,
}

// The addresses have to be in order.
internal fn Labels.of_job(rehearsed: [Size], declared: [KindNumber]) -> Labels {
  var kinds = Map<KindNumber, Label>()
  for kind in declared { kinds[kind] = 1 }
  Labels { entries: rehearsed.map(address => Entry { address, label: 1 }), kinds }
}

internal fn Labels.get(self, words: [Int], address: Size) -> Label {
  var position: Size = @entries.partition_point(entry => entry.address < address)
  @next(edit position, words, address)
}

// Returns labels that tell two objects apart if either of these does.
internal fn combine(left: Labels, right: Labels, words: [Int]) -> Labels {
  var pairs = Map<(Label, Label), Label>(), kinds = Map<KindNumber, Label>()
  pairs[(no_writers, no_writers)] = no_writers
  for kind in left.kinds.keys() + right.kinds.keys() {
    kinds[kind] = label_pair(edit pairs, left.of_kind(kind), right.of_kind(kind))
  }

  var entries = List<Entry>(), i: Size = 0, j: Size = 0
  while i < left.entries.size or j < right.entries.size {
    address = min(left.address_at(i), right.address_at(j))
    label =
      label_pair(edit pairs, left.next(edit i, words, address), right.next(edit j, words, address))
    entries.push(Entry { address, label })
  }

  Labels { entries, kinds }
}

inline fn label_pair(edit pairs: Map<(Label, Label), Label>, left: Label, right: Label) -> Label {
  pairs.get_or_insert((left, right), u32(pairs.size))
}

// Past the last entry, this is above every address.
inline fn Labels.address_at(self, position: Size) -> Size {
  if position < @entries.size { @entries[position].address } else { Size.largest() }
}

// Returns an object's label, given where its entry would be, and steps over that if it's there.
inline fn Labels.next(self, edit position: Size, words: [Int], address: Size) -> Label {
  if @entries.get(position) is some(entry) and entry.address == address {
    position += 1
    return entry.label
  }

  // Reading the header is likely to miss the cache.
  if @kinds.is_empty() { no_writers } else { @of_kind(Header.of_word(words[address]).kind) }
}

fn Labels.of_kind(self, kind: KindNumber) -> Label { @kinds.get(kind) else no_writers }
