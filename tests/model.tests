// A plain version of a heap. An object's id is its position, nothing is ever moved or freed, and a
// worker is a complete copy.

pub data Object { refs: List<Int?>, numbers: List<Int> }
pub data Model { objects: List<Object> = [], roots: Map<Text, Int> = Map() }

pub fn Model.allocate(edit self, refs: Size, numbers: Size) -> Int {
  @objects.push(Object { refs: List<Int?>.filled(refs, none), numbers: List.filled(numbers, 0) })
  @objects.size - 1
}

pub fn Model.set_root(edit self, name: Str, target: Int?) {
  if target is some(id) { @roots[name] = id } else { _ = @roots.swap_remove(name) }
}

pub fn Model.bytes_of(self, id: Int) -> Int {
  8 * (1 + @objects[id].refs.size + @objects[id].numbers.size)
}

// Returns, in order, the objects that the roots or the pinned objects lead to.
pub fn Model.reachable(self, pinned: [Int]) -> List<Int> {
  var found = Set<Int>(), pending = @roots.values() + pinned.list()
  while pending.pop() is some(id) {
    if found.has(id) { continue }
    found.add(id)
    pending.append(@objects[id].refs.filter_map(target => target))
  }

  found.keys().sorted()
}

// Returns the byte at which each live object should start: the quiet ones in order, and then, from
// a new page, each group that has the same writers. `writers` leaves out the quiet objects.
pub fn Model.layout(self, writers: Map<Int, Set<Text>>, page_size: Size) -> Map<Int, Int> {
  var starts = Map<Int, Int>(), at = 0
  for id in @reachable([]).filter(id => not writers.has(id)) {
    starts[id] = at
    at += @bytes_of(id)
  }

  while at % page_size != 0 { at += 1 }
  written = @reachable([]).filter(id => writers.has(id))
  for earliest in written {
    if starts.has(earliest) { continue }
    for id in written.filter(id => writers[id] == writers[earliest]) {
      starts[id] = at
      at += @bytes_of(id)
    }
  }

  starts
}
