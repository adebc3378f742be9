// Arranges the heap in place. The quiet objects that the roots reach slide down over the garbage,
// and the written ones follow them, starting on a page of their own and grouped by their writers.
// The quiet ones, and each group, keep the order of loading.
//
// An object's new address is the number of words of its own sort before it, which comes from a
// bitmap and a running count. Where jobs have names, a written object's comes from groups.stet. So
// one pass can both move the objects and mend their references, and only the written objects are
// ever held twice.

part proofs/grouping, proofs/moving

import ./blocks {
  Area, Block, Sort, count_before, count_grows, count_over_run, counted_address, destination,
  destinations_differ, is_live, is_planned, is_written, plan_moves, skip_unwritten, sorts_of,
}
import ./groups { Member, MemberIndex, are_same_members, is_covered, is_laid_out, lay_out }
import ./jobs { Jobs }
import ./marking { is_fully_marked, is_marked, mark_objects, marks_whole_objects, marks_written }
import ./memory { Memory, Object }
import ./moves { Moves, moving_keeps_sound }
import ./objects { Header, no_object, word_bytes }
import ./pages { PageShift }
import ./roster { Roster }
import ./writers { label_by_writers }

// The written objects start at the end of the heap if there are none.
internal data Arrangement { written_start: Size, roster: Roster }

internal fn compact(
  edit words: List<Int>,
  edit roots: Map<Text, Size>,
  take jobs: Jobs,
  shift: PageShift,
  edit layout: ProofOnly<List<Object>>,
) -> Arrangement {
  spec heap = Memory { words: old words, layout: old layout }
  spec is_sound = heap.is_sound() and heap.has_roots(old roots) and (old jobs).are_sound(heap)
  claim if is_sound {
    Memory { words, layout }.is_sound() and Memory { words, layout }.has_roots(roots)
  }

  claim if is_sound {
    any moves: Moves {
      moves.turns(heap, Memory { words, layout })
        and moves.carries(old roots, roots)
        and moves.separates(heap, old jobs, result.written_start, word_bytes << shift)
        and moves.groups(heap, old jobs, result.written_start)
    }
  }

  loaded_size = words.size
  var blocks = mark_objects(roots, words, jobs, layout)
  Area { start: written_start, end } = plan_moves(edit blocks, shift)

  // With no names there's just one group, and the blocks already say where its objects go.
  var members = if jobs.has_names() { list_members(words, blocks, jobs, layout) } else { [] }
  spec listed = members
  groups = lay_out(edit members, written_start)
  proof if is_sound and jobs.has_names() {
    are_still_members(members, listed, sorts_of(blocks), heap)
  }

  grouped = MemberIndex.new(members)
  prove if is_sound {
    is_grouping(grouped.members, sorts_of(blocks), written_start, heap)
  }

  prove if is_sound { have_writers(grouped.members, heap, jobs) }

  // This frees most of what the jobs hold before moving, which is when memory peaks.
  roster = Roster.new(jobs, groups, words)
  move_objects(edit words, blocks, grouped, written_start, end, layout)
  mend_roots(edit roots, blocks, grouped, proof_only(written_start))

  spec planned = planned_moves(sorts_of(blocks), written_start, grouped.members, loaded_size)
  layout = proof_only(planned.new_layout(layout))
  proof if is_sound {
    // The planned moves explain the new memory and the new roots.
    prove planned.turns(heap, Memory { words, layout })
    prove planned.carries(old roots, roots)
    moving_keeps_sound(heap, Memory { words, layout }, planned)
    plan_separates(
      sorts_of(blocks),
      written_start,
      grouped.members,
      heap,
      old jobs,
      word_bytes << shift,
    )
    plan_groups(sorts_of(blocks), written_start, grouped.members, heap, old jobs)
  }

  // Shrinking copies the list, so it's only worth the peak in memory if most of it was garbage.
  if words.size < loaded_size / 2 { words.shrink_to_fit() }
  Arrangement { written_start, roster }
}

// Lists the written objects that are kept, in the order of loading.
fn list_members(
  words: [Int],
  blocks: [Block],
  jobs: Jobs,
  layout: ProofOnly<List<Object>>,
) -> List<Member> {
  spec heap = Memory { words, layout }
  spec sorts = sorts_of(blocks)
  spec is_sound = heap.is_sound() and marks_whole_objects(sorts, heap)
  claim if is_sound {
    are_members(result, sorts, heap, sorts.size)
      and have_writers(result, heap, jobs)
      and result.sum(member => Int(member.size)) == count_before(sorts, :written, sorts.size)
  }

  labels = label_by_writers(jobs, words, layout)
  var members = List<Member>(), at = 0
  while at < words.size {
    invariant if is_sound {
      at <= sorts.size and (at >= words.size or heap.is_start(at) or sorts[at] != :written)
    }

    invariant if is_sound { are_members(members, sorts, heap, at) }
    invariant every member in members { member.label == labels.of(words, member.from) }
    invariant if is_sound {
      members.sum(member => Int(member.size)) == count_before(sorts, :written, at)
    }

    spec before = at
    if is_written(blocks, at) {
      header = Header.of_word(words[at])
      label = labels.get(words, at)
      members.push(Member { from: at, size: u32(header.size()), label })
      at += header.size()
      proof if is_sound { count_over_run(sorts, :written, before, at) }
    } else {
      at = skip_unwritten(blocks, at)
      proof if is_sound { skips_no_member(sorts, heap, before, at) }
    }
  }

  proof if is_sound { skips_no_member(sorts, heap, at, sorts.size) }
  members
}

fn move_objects(
  edit words: List<Int>,
  blocks: [Block],
  grouped: MemberIndex,
  written_start: Size,
  end: Size,
  layout: ProofOnly<List<Object>>,
) {
  spec heap = Memory { words: old words, layout }
  spec sorts = sorts_of(blocks)
  spec moves = planned_moves(sorts, written_start, grouped.members, old words.size)
  spec is_sound = heap.is_sound()
    and is_fully_marked(sorts, heap)
    and is_grouping(grouped.members, sorts, written_start, heap)
  proved require end == written_start + count_before(sorts, :written, sorts.size)
  proved require words.size <= sorts.size, is_planned(blocks, written_start)
  proved require written_start >= count_before(sorts, :quiet, sorts.size)
  claim if is_sound {
    moves.turns(heap, Memory { words, layout: moves.new_layout(layout) })
  }

  proof if is_sound { plan_fits(sorts, written_start, grouped.members, heap) }

  // The written objects wait here, since their new place may still hold objects that haven't moved.
  var written_words = List<Int>()
  written_words.reserve(end - written_start)
  var from = 0, to = 0
  while from < words.size {
    invariant if is_sound {
      (heap.is_start(from) or from == words.size)
        and to == count_before(sorts, :quiet, from)
        and written_words.size == count_before(sorts, :written, from)
    }

    invariant if is_sound {
      every at in from..words.size { words[at] == heap.words[at] }
    }

    invariant if is_sound { has_gathered(words, :quiet, from, sorts, heap, moves) }
    invariant if is_sound {
      has_gathered(written_words, :written, from, sorts, heap, moves)
    }

    header = Header.of_word(words[from])
    size = header.size()
    proof if is_sound {
      count_over_run(sorts, :quiet, from, from + size)
      count_over_run(sorts, :written, from, from + size)
    }

    if is_live(blocks, from) {
      mend_refs(
        edit words[from + 1..from + 1 + header.refs],
        blocks,
        grouped,
        proof_only(written_start),
      )
      prove if is_sound {
        every at in from..from + size { moves.mended(heap, at) == words[at] }
      }

      if is_written(blocks, from) {
        written_words.extend(words[from..from + size])
      } else {
        words.copy_items(from, to, size)
        to += size
      }
    }

    from += size
  }

  // The last block may reach past the heap, but has no live words there.
  proof if is_sound and from < sorts.size {
    count_over_run(sorts, :quiet, from, sorts.size)
    count_over_run(sorts, :written, from, sorts.size)
  }

  words.truncate(to)
  words.grow_to(written_start, 0)
  if grouped.members.is_empty() {
    words.extend(written_words)
  } else {
    words.grow_to(end, 0)
    deal_out(edit words, written_words, grouped.members, blocks, written_start)
    prove every new, word in words {
      if is_sound and new >= written_start {
        moves.from[new] is some(at) and moves.mended(heap, at) == word
      }
    } by {
      if member_to(grouped.members, new) is some(member) {
        count_over_run(sorts, :written, member.from, member.from + member.size)
      }
    }
  }
}

// Copies each member from the words that are waiting, in order, to its place in its group.
fn deal_out(
  edit words: [Int],
  waiting: [Int],
  members: [Member],
  blocks: [Block],
  written_start: Size,
) {
  spec sorts = sorts_of(blocks)
  spec is_sound = are_apart(members, sorts) and is_laid_out(members, written_start, old words.size)
  proved require is_planned(blocks, written_start)
  claim if is_sound {
    has_dealt(words, old words, waiting, members, members.size, sorts, written_start)
  }

  for done, member in members {
    // No two members overlap, so a later one never overwrites an earlier one.
    invariant if is_sound {
      has_dealt(words, old words, waiting, members, done, sorts, written_start)
    }

    at = counted_address(blocks, member.from) - written_start
    words[member.to..member.to + member.size].copy_from(waiting[at..at + member.size])
  }
}

fn mend_roots(
  edit roots: Map<Text, Size>,
  blocks: [Block],
  grouped: MemberIndex,
  written_start: ProofOnly<Int>,
) {
  spec sorts = sorts_of(blocks)
  proved require is_planned(blocks, written_start)
  claim every name, _ in roots { (old roots).has(name) }
  claim if are_apart(grouped.members, sorts)
      and (every _, root in old roots { is_marked(sorts, root) }) {
    every name, root in old roots {
      roots.get(name) == place_of(sorts, written_start, grouped.members, root)
    }
  }

  for _, edit root in roots { root = new_address(blocks, grouped, root) }
}

inline fn mend_refs(
  edit refs: [Int],
  blocks: [Block],
  grouped: MemberIndex,
  written_start: ProofOnly<Int>,
) {
  spec sorts = sorts_of(blocks)
  proved require is_planned(blocks, written_start)
  claim every n, target in old refs {
    if is_marked(sorts, target) and are_apart(grouped.members, sorts) {
      refs[n] == place_of(sorts, written_start, grouped.members, target)
    } else {
      target != no_object or refs[n] == no_object
    }
  }

  // This is the hottest loop, so a heap that names no job doesn't test for that in each pass.
  if grouped.members.is_empty() {
    for edit target in refs {
      if target != no_object { target = counted_address(blocks, target) }
    }
  } else {
    for edit target in refs {
      if target != no_object { target = new_address(blocks, grouped, target) }
    }
  }
}

inline fn new_address(blocks: [Block], grouped: MemberIndex, address: Size) -> Size {
  spec sorts = sorts_of(blocks)
  claim every written_start: Int {
    if is_planned(blocks, written_start)
        and is_marked(sorts, address)
        and are_apart(grouped.members, sorts) {
      result == place_of(sorts, written_start, grouped.members, address)
    }
  }

  if not grouped.members.is_empty() and is_written(blocks, address) {
    grouped.new_address(address)
  } else {
    counted_address(blocks, address)
  }
}
