// The heap's words, while it's being loaded and rehearsed.
//
// Loading mostly reads and writes one word at a time, and asking each time whether the words are
// lent would slow it by a fifth. But lent words leave an empty list behind. So if an index is in
// range for that list, which has to be tested anyway, they aren't lent.

import ./lendable { Lendable }

internal type Words { list: Lendable<List<Int>> = Lendable.of([]) }
  claim @list.lent is none or @list.own.is_empty()

internal fn Words.new() -> Words { Words {} }

internal inline fn Words.view(self) -> [Int] { @list.view() }

internal fn Words.lend(edit self) -> Frozen<List<Int>> { @list.lend([]) }

internal inline fn Words.for_editing(edit self) -> edit List<Int> { @list.for_editing() }

// A quicker `reader(@view())`, given the index of any word that the reader needs.
internal inline fn Words.read<R: Owned, E>(self, at: Size, reader: fn([Int]) -> R fails E) -> R
    fails E {
  check_index(@list.own, at) catch OutOfRange(_) { return reader(@view()) }
  reader(@list.own)
}

// A quicker `@for_editing()[at] = word`.
internal inline fn Words.set(edit self, at: Int, word: Int) {
  claim @view() == (old self).view().with_item_at(at, word)

  check_index(@list.own, at) catch OutOfRange(_) {
    @for_editing()[at] = word
    return
  }

  @list.own[at] = word
}

type OutOfRange {}

// This fails, and doesn't return false, so that the compiler keeps the rare path out of hot loops.
inline fn check_index(words: [Int], at: Int) fails OutOfRange {
  if not (0 <= at < words.size) { fail OutOfRange {} }
}
