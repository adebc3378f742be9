import forkheap { Heap, max_fields, max_kinds }

test "a new object is empty, and keeps what's written to it" (value: Int) {
  var heap = Heap.new()
  kind = heap.kind("pair")
  first = heap.allocate(kind, refs: 1, numbers: 2)
  second = heap.allocate(kind)
  expect heap.ref_count(first) == 1 and heap.number_count(first) == 2
  expect heap.ref(first, 0) is none and heap.number(first, 1) == 0

  heap.set_ref(first, 0, second)
  heap.set_number(first, 1, value)
  expect heap.ref(first, 0) == second
  expect heap.number(first, 0) == 0 and heap.number(first, 1) == value
  expect heap.bytes() == 40

  heap.set_ref(first, 0, none)
  expect heap.ref(first, 0) is none
}

test "a root can be set and removed" {
  var heap = Heap.new()
  rates = heap.allocate(heap.kind("table"))
  heap.set_root("rates", rates)
  expect heap.root("rates") == rates and heap.root("accounts") is none
  heap.set_root("rates", none)
  expect heap.root("rates") is none
}

test "a field that the object doesn't have is refused" {
  var heap = Heap.new()
  object = heap.allocate(heap.kind("pair"), refs: 2, numbers: 2)
  index = each(Int.min_value(), -1, 2, Int.max_value())
  expect heap.number(object, index) fails :no_such_field(:number(_))
  expect heap.set_number(object, index, 1) fails :no_such_field(:number(_))
  expect heap.ref(object, index) fails :no_such_field(:ref(_))
  expect heap.set_ref(object, index, object) fails :no_such_field(:ref(_))
}

test "a count that doesn't fit in a header is refused" {
  var heap = Heap.new()
  kind = heap.kind("table")
  count = each(-1, max_fields + 1)
  expect heap.allocate(kind, refs: count) fails :bad_field_count(_)
  expect heap.allocate(kind, numbers: count) fails :bad_field_count(_)
  expect heap.bytes() == 0
}

test "a heap that has all the kinds it can hold still knows its old ones" {
  var heap = Heap.new()
  for n in 0..max_kinds { _ = heap.kind("kind {n}") }
  expect heap.kind("one more") fails :too_many_kinds
  _ = heap.allocate(heap.kind("kind {max_kinds - 1}"))
}

test "another heap's references and kinds are refused" {
  var today = Heap.new(), yesterday = Heap.new()
  old_kind = yesterday.kind("rate")
  old_rate = yesterday.allocate(old_kind, numbers: 1)
  rate = today.allocate(today.kind("rate"), refs: 1, numbers: 1)
  expect today.number(old_rate, 0) fails :foreign_ref
  expect today.set_ref(rate, 0, old_rate) fails :foreign_ref
  expect today.set_root("rate", old_rate) fails :foreign_ref
  expect today.allocate(old_kind) fails :foreign_kind
}
