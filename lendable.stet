// A part of the heap, which is edited while loading and frozen for a rehearsal's worker to share.
//
// In an isolated task, both freezing a value and taking it back copy it. So it stays frozen from
// one rehearsal to the next, until it's next edited.

// While the value is lent, `own` is an empty stand-in. Only words.stet looks at these fields.
internal type Lendable<T: Copy + Owned> {
  internal own: T,
  internal readonly lent: Frozen<T>? = none,
}

internal fn Lendable.of(take value: T) -> Lendable<T> { Lendable { own: value } }

internal inline fn Lendable.view(self) -> read T {
  if @lent is some(frozen) { frozen.value } else { @own }
}

// Freezes the value, unless it's already lent, and leaves `empty` in its place.
internal fn Lendable.lend(edit self, take empty: T) -> Frozen<T> {
  claim identical(result.value, (old self).view()) and identical(@view(), (old self).view())

  if @lent is some(frozen) { return frozen }
  frozen = Frozen.of(replace(edit @own, empty))
  @lent = frozen
  frozen
}

// Takes the value back if it's lent.
internal inline fn Lendable.for_editing(edit self) -> edit T {
  if @lent is not none { @take_back() }
  @own
}

fn Lendable.take_back(edit self) {
  if @lent.take() is some(frozen) { @own = frozen.into_owned() }
}
