// What's true while the heap is being marked.

part of marking

// Every reference in a marked object leads to another, or else it's still on the stack or its
// target is in the queue.
spec fn is_closed(sorts: [Sort], heap: Memory, stack: [Unvisited], queued: [Int]) -> Bool {
  every at, target in heap.words {
    if heap.is_ref(at) and is_marked(sorts, at) and target != no_object {
      is_marked(sorts, target) or is_unvisited(stack, at) or queued.has(target)
    }
  }
}

spec fn is_unvisited(stack: [Unvisited], at: Int) -> Bool {
  any fields in stack { fields.at <= at < fields.end }
}

spec fn is_marking(sorts: [Sort], heap: Memory, stack: [Unvisited], queued: [Int]) -> Bool {
  marks_whole_objects(sorts, heap)
    and is_closed(sorts, heap, stack, queued)
    and (every target in queued { heap.is_start(target) })
    and every fields in stack {
      heap.is_ref(fields.at)
        and fields.end == heap.layout[fields.at].start + 1 + heap.layout[fields.at].header.refs
    }
}

// True if some words that were garbage have become quiet, and nothing else has changed.
spec fn has_more_marked(sorts: [Sort], earlier: [Sort]) -> Bool {
  sorts.size == earlier.size and every at, sort in sorts {
    sort == earlier[at] or (sort == :quiet and earlier[at] == :garbage)
  }
}

// A write doesn't keep garbage alive.
spec fn with_write(sort: Sort, was_written: Bool) -> Sort {
  if sort != :garbage and was_written { :written } else { sort }
}

spec fn start_of(layout: [Object], at: Int) -> Int {
  if 0 <= at < layout.size { layout[at].start } else { no_object }
}

// True if the ring buffer holds these targets, oldest first.
spec fn is_ring(ring: [Int; lookahead], removed: Int, added: Int, queued: [Int]) -> Bool {
  removed >= 0
    and queued.size == added - removed
    and queued.size <= lookahead
    and every n, target in queued { ring[(removed + n) % lookahead] == target }
}
