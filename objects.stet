// How an object is laid out in memory, and how callers refer to one.
//
// Memory is a list of 8-byte words, and an address is an index into it. An object is a header, then
// its references, and then its numbers. A stored reference is the address of its target's header.
// The header holds no mark bit or count, so nothing but a caller's write has to change an object.

internal const word_bytes = 8

// The word in a reference field that refers to nothing. It's below every address.
internal const no_object = -1

// These limits come from the header, which has 11 bits for the kind and 26 for each count.
pub const max_kinds = 1 << 11
pub const max_fields = (1 << 26) - 1

internal type KindNumber = Int where 0 <= it < max_kinds
internal type FieldCount = Int where 0 <= it <= max_fields

// An object's references and its numbers are each counted from 0.
pub type Field = ref(Int) | number(Int)

// Why a call was refused. A call that's refused changes nothing.
pub type Problem =
  | stale_ref
  | foreign_ref
  | foreign_kind
  | foreign_worker
  | no_such_field(Field)
  | bad_field_count(Int)
  | too_many_kinds
  | unknown_job

Problem is Shown {
  fn text(self) -> Text {
    match self {
      :stale_ref => "the object may have moved or been freed since this reference was made; "
        + "if it was kept, get it again from a root"
      :foreign_ref => "the reference belongs to another worker or another heap"
      :foreign_kind => "the kind belongs to another heap"
      :foreign_worker => "the worker wasn't cloned from this snapshot"
      :no_such_field(:ref(index)) => "the object has no reference {index}"
      :no_such_field(:number(index)) => "the object has no number {index}"
      :bad_field_count(count) => "a count of fields must be from 0 to {max_fields}, not {count}"
      :too_many_kinds => "a heap can have at most {max_kinds} kinds"
      :unknown_job => "no job of that name was rehearsed or declared"
    }
  }
}

// Says whose object a Ref means, and how many times that owner had moved or dropped its objects.
internal data Stamp { owner: u64, moves: Int }

// A caller's reference to an object. It doesn't keep the object alive: only a root does.
pub type Ref { internal address: Size, internal stamp: Stamp }

Ref is Equal

// Returns the object's address, unless it was made for another owner or before a move.
internal fn Ref.address_under(self, current: Stamp) -> Size fails Problem {
  claim succeeds == (@stamp == current)
  claim if succeeds { result == @address }

  if @stamp.owner != current.owner { fail :foreign_ref }
  if @stamp.moves != current.moves { fail :stale_ref }
  @address
}

internal data Header { kind: KindNumber, refs: FieldCount, numbers: FieldCount }

internal fn Header.checked(kind: KindNumber, refs: Int, numbers: Int) -> Header fails Problem {
  Header {
    kind,
    refs: FieldCount.of(refs) else fail :bad_field_count(refs),
    numbers: FieldCount.of(numbers) else fail :bad_field_count(numbers),
  }
}

internal fn Header.word(self) -> Int {
  claim result >= 0 and Header.of_word(result) == self

  (@kind << 52) | (@refs << 26) | @numbers
}

internal fn Header.of_word(word: Int) -> Header {
  require word >= 0

  Header { kind: word >> 52, refs: (word >> 26) & max_fields, numbers: word & max_fields }
}

// The object's size in words, including the header.
internal fn Header.size(self) -> Size { 1 + @refs + @numbers }

// Returns how many words the field is past the header.
internal inline fn Header.offset_of(self, field: Field) -> Size fails Problem {
  // A field is inside its object and isn't the header, and no two fields have the same offset.
  claim if succeeds { 1 <= result < @size() and @field_at(result) == field }
  claim every offset in 1..@size() {
    if @field_at(offset) == field { succeeds }
  }

  match field {
    :ref(index) if 0 <= index < @refs => 1 + index
    :number(index) if 0 <= index < @numbers => 1 + @refs + index
    :ref(_) | :number(_) => fail :no_such_field(field)
  }
}

// Returns the field that's this many words past the header.
internal fn Header.field_at(self, offset: Size) -> Field {
  require 1 <= offset < @size()

  if offset <= @refs { :ref(offset - 1) } else { :number(offset - 1 - @refs) }
}

// Adds an object whose references are empty and whose numbers are 0, and returns where it starts.
internal fn append_object(edit words: List<Int>, header: Header) -> Size {
  claim result == old words.size and words.size == result + header.size()
  claim every at, word in words {
    word
      == if at < result {
        (old words)[at]
      } else if at == result {
        header.word()
      } else if at <= result + header.refs {
        no_object
      } else {
        0
      }
  }

  start = words.size
  words.push(header.word())
  words.grow_by(header.refs, no_object)
  words.grow_by(header.numbers, 0)
  start
}
