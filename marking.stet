// Marks each object that the roots reach as quiet or written. The rest are garbage.

part proofs/marking

import ./blocks { Block, Sort, is_live, mark_words, prefetch_marks, sorts_of, unmarked_blocks }
import ./jobs { Jobs }
import ./memory { Memory, Object }
import ./objects { Header, no_object }
import ./sparse_bits { SparseBitSet, chunk_size }

// How many cache misses to keep under way at once.
const lookahead = 32

// The reference fields of one object that marking hasn't followed yet.
type Unvisited { at: Size, end: Size }

// All of an object's words are of one sort, and nothing past the last object is marked.
internal spec fn marks_whole_objects(sorts: [Sort], heap: Memory) -> Bool {
  sorts.size >= heap.layout.size and every at, sort in sorts {
    if at < heap.layout.size { sorts.get(heap.layout[at].start) == sort } else { sort == :garbage }
  }
}

internal spec fn is_marked(sorts: [Sort], at: Int) -> Bool {
  0 <= at < sorts.size and sorts[at] != :garbage
}

// True if objects are marked whole, and every reference in a marked one leads to another.
internal spec fn is_fully_marked(sorts: [Sort], heap: Memory) -> Bool {
  is_marking(sorts, heap, [], [])
}

// True if, of the objects that are kept, just those that have a writer are marked as written.
internal spec fn marks_written(sorts: [Sort], heap: Memory, jobs: Jobs) -> Bool {
  heap.layout.size <= sorts.size and every at, object in heap.layout {
    sorts[at] == :garbage or (sorts[at] == :written) == jobs.is_written(object)
  }
}

internal fn mark_objects(
  roots: Map<Text, Size>,
  words: [Int],
  jobs: Jobs,
  layout: ProofOnly<List<Object>>,
) -> List<Block> {
  spec heap = Memory { words, layout }
  claim words.size <= sorts_of(result).size
  claim if heap.is_sound() and heap.has_roots(roots) and jobs.are_sound(heap) {
    is_fully_marked(sorts_of(result), heap)
      and marks_written(sorts_of(result), heap, jobs)
      and every _, root in roots { is_marked(sorts_of(result), root) }
  }

  var blocks = unmarked_blocks(words.size)
  mark_reachable(roots, words, edit blocks, layout)
  jobs.visit_written(words, layout, written => mark_written(written, words, edit blocks, layout))
  blocks
}

// Marking mostly waits for memory. So each target is prefetched and put in a short queue, and only
// looked at when its turn comes, which lets the cache misses overlap.
//
// `simd` keeps this hot loop in a function of its own, with newer processors' bit instructions.
simd fn mark_reachable(
  roots: Map<Text, Size>,
  words: [Int],
  edit blocks: [Block],
  layout: ProofOnly<List<Object>>,
) {
  spec heap = Memory { words, layout }
  spec is_sound = heap.is_sound() and heap.has_roots(roots)
  proved require 64 * blocks.size >= words.size, every sort in sorts_of(blocks) { sort == :garbage }
  claim has_more_marked(sorts_of(blocks), sorts_of(old blocks))
  claim every _, root in roots { is_marked(sorts_of(blocks), root) }
  claim if is_sound { is_marking(sorts_of(blocks), heap, [], []) }

  var stack = List<Unvisited>()
  for _, root in roots {
    invariant every name, each in roots { _rest.has(name) or is_marked(sorts_of(blocks), each) }
    invariant if is_sound { is_marking(sorts_of(blocks), heap, stack, []) }

    mark(root, words, edit blocks, edit stack, layout, proof_only([]))
  }

  var queue = [0; lookahead], added: Size = 0, removed: Size = 0
  spec var queued: [Int] = []
  loop {
    invariant has_more_marked(sorts_of(blocks), sorts_of(old blocks))
    invariant every _, root in roots { is_marked(sorts_of(blocks), root) }
    invariant is_ring(queue, removed, added, queued)
    invariant if is_sound { is_marking(sorts_of(blocks), heap, stack, queued) }

    while added - removed < lookahead and stack.pop() is some(fields) {
      invariant is_ring(queue, removed, added, queued)
      invariant if is_sound { is_marking(sorts_of(blocks), heap, stack, queued) }

      if fields.at + 1 < fields.end { stack.push(Unvisited { ..fields, at: fields.at + 1 }) }
      target = words[fields.at]
      if target == no_object { continue }
      words.prefetch(target)
      prefetch_marks(blocks, target)
      queue[added % lookahead] = target
      added += 1
      spec queued = queued + [target]
    }

    if removed == added { return }
    spec queued = queued[1..]
    mark(queue[removed % lookahead], words, edit blocks, edit stack, layout, proof_only(queued))
    removed += 1
  }
}

inline fn mark(
  address: Size,
  words: [Int],
  edit blocks: [Block],
  edit stack: List<Unvisited>,
  layout: ProofOnly<List<Object>>,
  queued: ProofOnly<List<Int>>,
) {
  spec heap = Memory { words, layout }
  claim has_more_marked(sorts_of(blocks), sorts_of(old blocks))
    and is_marked(sorts_of(blocks), address)
  claim if heap.is_sound()
      and is_marking(sorts_of(old blocks), heap, old stack, [address] + queued) {
    is_marking(sorts_of(blocks), heap, stack, queued)
  }

  if is_live(blocks, address) { return }

  header = Header.of_word(words[address])
  mark_words(edit blocks, address, address + header.size(), are_written: false)
  if header.refs > 0 {
    stack.push(Unvisited { at: address + 1, end: address + 1 + header.refs })
  }
}

fn mark_written(
  written: SparseBitSet,
  words: [Int],
  edit blocks: [Block],
  layout: ProofOnly<List<Object>>,
) {
  spec heap = Memory { words, layout }
  spec sorts = sorts_of(old blocks)
  spec is_sound = heap.is_sound() and marks_whole_objects(sorts, heap) and heap.has_starts(written)
  claim if is_sound {
    every at, sort in sorts_of(blocks) {
      sort == with_write(sorts[at], written.has(start_of(layout, at)))
    }
  }

  for n, chunk in written.chunks {
    invariant if is_sound {
      every at, sort in sorts_of(blocks) {
        start = start_of(layout, at)
        sort == with_write(sorts[at], written.has(start) and not _rest.has(start / chunk_size))
      }
    }

    spec so_far = sorts_of(blocks)
    for offset in chunk.iter() {
      invariant if is_sound { marks_whole_objects(sorts_of(blocks), heap) }
      invariant if is_sound {
        every at, sort in sorts_of(blocks) {
          start = start_of(layout, at)
          is_done = start / chunk_size == n and not _rest.has(start % chunk_size)
          sort == with_write(so_far[at], written.has(start) and is_done)
        }
      }

      address = n * chunk_size + offset
      prove written.has(address) and address / chunk_size == n and address % chunk_size == offset
      mark_one_written(address, words, edit blocks, layout)
    }
  }
}

inline fn mark_one_written(
  address: Size,
  words: [Int],
  edit blocks: [Block],
  layout: ProofOnly<List<Object>>,
) {
  spec heap = Memory { words, layout }
  spec sorts = sorts_of(old blocks)
  claim if heap.is_sound() and marks_whole_objects(sorts, heap) and heap.is_start(address) {
    marks_whole_objects(sorts_of(blocks), heap) and every at, sort in sorts_of(blocks) {
      sort == with_write(sorts[at], start_of(layout, at) == address)
    }
  }

  if not is_live(blocks, address) { return }
  end = address + Header.of_word(words[address]).size()
  mark_words(edit blocks, address, end, are_written: true)
}
