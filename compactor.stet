// Arranges the heap in place. The quiet objects that the roots reach slide down over the garbage,
// and the written ones follow them, starting on a page of their own and grouped by their writers.
// The quiet ones, and each group, keep the order of loading.

import ./jobs { Jobs }
import ./marking { mark_objects }
import ./memory { Memory, Object }
import ./mover { move_objects }
import ./moves { Moves }
import ./objects { word_bytes }
import ./pages { PageShift }
import ./plan { Plan, plan_separates }
import ./roster { Roster }

// The written objects start at the end of the heap if there are none.
internal data Arrangement { written_start: Size, roster: Roster }

internal fn compact(
  edit words: List<Int>,
  edit roots: Map<Text, Size>,
  take jobs: Jobs,
  shift: PageShift,
  edit layout: ProofOnly<List<Object>>,
) -> Arrangement {
  spec heap = Memory { words: old words, layout: old layout }
  spec is_sound = heap.is_sound() and heap.has_roots(old roots) and (old jobs).are_sound(heap)
  claim if is_sound {
    Memory { words, layout }.is_sound() and Memory { words, layout }.has_roots(roots)
  }

  claim if is_sound {
    any moves: Moves {
      moves.turns(heap, Memory { words, layout })
        and moves.carries(old roots, roots)
        and moves.separates(heap, old jobs, result.written_start, word_bytes << shift)
        and moves.groups(heap, old jobs, result.written_start)
    }
  }

  loaded_size = words.size
  blocks = mark_objects(roots, words, jobs, layout)
  var plan = Plan.new(blocks, shift, proof_only(heap))
  groups = plan.group_by_writers(words, jobs)

  // This frees most of what the jobs hold before moving, which is when memory peaks.
  roster = Roster.new(jobs, groups, words)
  move_objects(edit words, edit roots, plan, edit layout)
  proof if is_sound { plan_separates(plan, old jobs, word_bytes << shift) }

  // Shrinking copies the list, so it's only worth the peak in memory if most of it was garbage.
  if words.size < loaded_size / 2 { words.shrink_to_fit() }
  Arrangement { written_start: plan.written.start, roster }
}
