// A part of the heap, which is edited while loading and frozen for a rehearsal's worker to share.
//
// In an isolated task, both freezing a value and taking it back copy it. So it stays frozen from
// one rehearsal to the next, until it's next edited.

// While the value is lent, `own` is an empty stand-in.
internal type Lendable<T: Copy + Owned> { own: T, lent: Frozen<T>? = none }

internal fn Lendable.of(take value: T) -> Lendable<T> { Lendable { own: value } }

internal inline fn Lendable.view(self) -> read T {
  if @lent is some(frozen) { frozen.value } else { @own }
}

internal fn Lendable.lend(edit self, take empty: T) -> Frozen<T> {
  claim identical(result.value, (old self).view()) and identical(@view(), (old self).view())

  if @lent is some(frozen) { return frozen }
  frozen = Frozen.of(replace(edit @own, empty))
  @lent = frozen
  frozen
}

internal inline fn Lendable.for_editing(edit self) -> edit T {
  if @lent is not none { @take_back() }
  @own
}

fn Lendable.take_back(edit self) {
  if @lent.take() is some(frozen) { @own = frozen.into_owned() }
}

// Loading mostly reads and writes single words. Since the stand-in is empty, the test of a word's
// index also shows that the list isn't lent. A second test would slow loading by a fifth.
internal type Words = Lendable<List<Int>>

internal spec fn has_empty_stand_in(words: Words) -> Bool {
  words.lent is none or words.own.is_empty()
}

// Passes all of the words to `reader`, given the index of any one of them.
internal inline fn read_words<R: Owned, E>(
  words: Words,
  at: Size,
  reader: fn([Int]) -> R fails E,
) -> R fails E {
  proved require has_empty_stand_in(words)

  check_owned(words, at) catch NotOwned(_) { return reader(words.view()) }
  reader(words.own)
}

internal inline fn set_word(edit words: Words, at: Int, word: Int) {
  proved require has_empty_stand_in(words)
  claim words.view() == (old words).view().with_item_at(at, word)

  check_owned(words, at) catch NotOwned(_) {
    words.for_editing()[at] = word
    return
  }

  words.own[at] = word
}

type NotOwned {}

// This fails, and doesn't return false, so that the compiler keeps the rare path out of hot loops.
inline fn check_owned(words: Words, at: Int) fails NotOwned {
  if not (0 <= at < words.own.size) { fail NotOwned {} }
}
