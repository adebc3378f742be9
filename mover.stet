// Carries out a plan. Every new address is known beforehand, so one pass can both move the objects
// and mend their references, and only the written objects are ever held twice.

import ./blocks { Sort, count_before, count_over_run, is_live, is_written }
import ./marking { is_marked }
import ./memory { Memory, Object }
import ./moves { Moves, moving_keeps_sound }
import ./objects { Header, no_object }
import ./plan { Plan, plan_fits }

internal fn move_objects(
  edit words: List<Int>,
  edit roots: Map<Text, Size>,
  plan: Plan,
  edit layout: ProofOnly<List<Object>>,
) {
  spec is_sound = plan.is_sound() and plan.heap.has_roots(old roots) and plan.keeps(old roots)
  proved require plan.heap == Memory { words, layout }
  claim if is_sound {
    Memory { words, layout }.is_sound() and Memory { words, layout }.has_roots(roots)
  }

  claim if is_sound {
    plan.moves().turns(plan.heap, Memory { words, layout })
      and plan.moves().carries(old roots, roots)
  }

  move_words(edit words, plan)
  mend_roots(edit roots, plan)
  layout = proof_only(plan.moves().new_layout(layout))
  proof if is_sound {
    moving_keeps_sound(plan.heap, Memory { words, layout }, plan.moves())
  }
}

// Slides the quiet objects down, and then adds the written ones.
//
// `simd` keeps this hot loop in a function of its own, with newer processors' bit instructions.
simd fn move_words(edit words: List<Int>, plan: Plan) {
  spec heap = plan.heap
  spec sorts = plan.sorts()
  spec moves = plan.moves()
  spec is_sound = plan.is_sound()
  proved require words == heap.words
  claim if is_sound {
    moves.turns(heap, Memory { words, layout: moves.new_layout(heap.layout) })
  }

  proof if is_sound { plan_fits(plan) }

  // The written objects wait here, since their new place may still hold objects that haven't moved.
  var written_words = List<Int>()
  written_words.reserve(plan.written.end - plan.written.start)
  var from = 0, to = 0
  while from < words.size {
    invariant if is_sound {
      (heap.is_start(from) or from == words.size)
        and to == count_before(sorts, :quiet, from)
        and written_words.size == count_before(sorts, :written, from)
    }

    invariant if is_sound {
      every at in from..words.size { words[at] == heap.words[at] }
    }

    invariant if is_sound { has_gathered(words, :quiet, from, sorts, heap, moves) }
    invariant if is_sound {
      has_gathered(written_words, :written, from, sorts, heap, moves)
    }

    header = Header.of_word(words[from])
    size = header.size()
    proof if is_sound {
      count_over_run(sorts, :quiet, from, from + size)
      count_over_run(sorts, :written, from, from + size)
    }

    if is_live(plan.blocks, from) {
      mend_refs(edit words[from + 1..from + 1 + header.refs], plan)
      prove if is_sound {
        every at in from..from + size { moves.mended(heap, at) == words[at] }
      }

      if is_written(plan.blocks, from) {
        written_words.extend(words[from..from + size])
      } else {
        words.copy_items(from, to, size)
        to += size
      }
    }

    from += size
  }

  // The last block may reach past the heap, but has no live words there.
  proof if is_sound and from < sorts.size {
    count_over_run(sorts, :quiet, from, sorts.size)
    count_over_run(sorts, :written, from, sorts.size)
  }

  words.truncate(to)
  words.grow_to(plan.written.start, 0)
  plan.append_written(edit words, written_words)
}

fn mend_roots(edit roots: Map<Text, Size>, plan: Plan) {
  claim if plan.is_sound() and plan.keeps(old roots) { plan.moves().carries(old roots, roots) }

  for _, edit root in roots { root = plan.new_address(root) }
}

inline fn mend_refs(edit refs: [Int], plan: Plan) {
  claim every n, target in old refs {
    if plan.is_sound() and (target == no_object or is_marked(plan.sorts(), target)) {
      plan.moves().of(target) == refs[n]
    }
  }

  for edit target in refs {
    if target != no_object { target = plan.new_address(target) }
  }
}

// True if each word of this sort below `end` is in its place in `space`, and has been mended.
spec fn has_gathered(
  space: [Int],
  sort: Sort,
  end: Int,
  sorts: [Sort],
  heap: Memory,
  moves: Moves,
) -> Bool {
  0 <= end <= sorts.size and every at in 0..end {
    new = count_before(sorts, sort, at)
    if sorts[at] == sort {
      new < count_before(sorts, sort, end)
        and new < space.size
        and moves.mended(heap, at) == space[new]
    }
  }
}
