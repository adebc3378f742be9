// Decides where each object that's kept will go.
//
// A quiet object's new address is the number of quiet words before it, which the blocks give. The
// written ones are counted likewise within their own area, unless they're grouped by their writers.

part proofs/grouping, proofs/placing

import ./blocks {
  Area, Block, Sort, count_before, count_grows, count_over_run, counted_address, destination,
  destinations_differ, is_planned, is_written, plan_moves, skip_unwritten, sorts_of,
}
import ./groups { Group, Member, MemberIndex, are_same_members, is_covered, is_laid_out, lay_out }
import ./jobs { Jobs }
import ./marking { is_fully_marked, is_marked, marks_whole_objects, marks_written }
import ./memory { Memory, Object }
import ./moves { Moves }
import ./objects { Header, word_bytes }
import ./pages { PageShift }
import ./writers { label_by_writers }

// The order of the written objects. Keeping them as loaded is quicker, and needs no list of them.
type Order = as_loaded | by_group(MemberIndex)

internal type Plan {
  internal readonly blocks: List<Block>,
  // Where the written objects go. The quiet ones go below it.
  internal readonly written: Area,
  order: Order = :as_loaded,
  // The heap before anything has moved.
  internal readonly heap: ProofOnly<Memory>,
}
  claim is_planned(@blocks, @written.start) and @heap.words.size <= sorts_of(@blocks).size
  claim @written.start >= count_before(sorts_of(@blocks), :quiet, sorts_of(@blocks).size)
  claim @written.end
    == @written.start + count_before(sorts_of(@blocks), :written, sorts_of(@blocks).size)

internal spec fn Plan.sorts(self) -> [Sort] { sorts_of(@blocks) }

// The objects that are placed one by one, and not by counting.
spec fn Plan.members(self) -> [Member] {
  match @order {
    :as_loaded => []
    :by_group(index) => index.members
  }
}

internal spec fn Plan.moves(self) -> Moves {
  planned_moves(@sorts(), @written.start, @members(), @heap.words.size)
}

internal spec fn Plan.is_sound(self) -> Bool {
  @heap.is_sound()
    and is_fully_marked(@sorts(), @heap)
    and (@order is :as_loaded or is_grouping(@members(), @sorts(), @written.start, @heap))
}

internal spec fn Plan.keeps(self, roots: Map<Text, Size>) -> Bool {
  every _, root in roots { is_marked(@sorts(), root) }
}

// True if the written objects, if there are any, start on a page of their own.
internal spec fn Plan.starts_fresh_page(self, page_size: Int) -> Bool {
  page_size > 0 and every sort in @sorts() {
    sort != :written or (@written.start * word_bytes) % page_size == 0
  }
}

// Plans for the quiet objects and the written ones to each keep the order of loading.
internal fn Plan.new(take blocks: List<Block>, shift: PageShift, heap: ProofOnly<Memory>) -> Plan {
  proved require heap.words.size <= sorts_of(blocks).size
  claim result.sorts() == sorts_of(old blocks)
    and result.heap == heap
    and result.order is :as_loaded
  claim result.starts_fresh_page(word_bytes << shift)

  written = plan_moves(edit blocks, shift)
  Plan { blocks, written, heap }
}

// Puts the written objects that have the same writers side by side, and returns their groups.
internal fn Plan.group_by_writers(edit self, words: [Int], jobs: Jobs) -> List<Group> {
  spec is_sound = (old self).is_sound() and marks_written((old self).sorts(), old @heap, jobs)
  proved require words == @heap.words, @order is :as_loaded
  claim identical(@blocks, old @blocks) and @written == old @written and @heap == old @heap
  claim if is_sound { @is_sound() and @moves().groups(@heap, jobs, @written.start) }

  // With no names they all have the same writer, and no report will ask about it.
  if not jobs.has_names() {
    proof if is_sound { plan_groups(self, jobs) }

    return []
  }

  var members = list_members(words, @blocks, jobs, proof_only(@heap.layout))
  spec listed = members
  groups = lay_out(edit members, @written.start)
  proof if is_sound { are_still_members(members, listed, sorts_of(@blocks), @heap) }
  @order = :by_group(MemberIndex.new(members))
  proof if is_sound { plan_groups(self, jobs) }
  groups
}

// Lists the written objects that are kept, in the order of loading.
fn list_members(
  words: [Int],
  blocks: [Block],
  jobs: Jobs,
  layout: ProofOnly<List<Object>>,
) -> List<Member> {
  spec heap = Memory { words, layout }
  spec sorts = sorts_of(blocks)
  spec is_sound = heap.is_sound() and marks_whole_objects(sorts, heap)
  claim if is_sound {
    are_members(result, sorts, heap, sorts.size)
      and have_writers(result, heap, jobs)
      and result.sum(member => Int(member.size)) == count_before(sorts, :written, sorts.size)
  }

  labels = label_by_writers(jobs, words, layout)
  var members = List<Member>(), at = 0
  while at < words.size {
    invariant if is_sound {
      at <= sorts.size and (at >= words.size or heap.is_start(at) or sorts[at] != :written)
    }

    invariant if is_sound { are_members(members, sorts, heap, at) }
    invariant every member in members { member.label == labels.of(words, member.from) }
    invariant if is_sound {
      members.sum(member => Int(member.size)) == count_before(sorts, :written, at)
    }

    spec before = at
    if is_written(blocks, at) {
      header = Header.of_word(words[at])
      label = labels.get(words, at)
      members.push(Member { from: at, size: u32(header.size()), label })
      at += header.size()
      proof if is_sound { count_over_run(sorts, :written, before, at) }
    } else {
      at = skip_unwritten(blocks, at)
      proof if is_sound { skips_no_member(sorts, heap, before, at) }
    }
  }

  proof if is_sound { skips_no_member(sorts, heap, at, sorts.size) }
  members
}

internal inline fn Plan.new_address(self, address: Size) -> Size {
  claim if @is_sound() and is_marked(@sorts(), address) { @moves().of(address) == result }

  if is_written(@blocks, address) and @order is :by_group(index) {
    index.new_address(address)
  } else {
    counted_address(@blocks, address)
  }
}

// Adds the written objects in their new order, given their words in the order of loading.
internal fn Plan.append_written(self, edit words: List<Int>, waiting: [Int]) {
  spec sorts = @sorts()
  spec is_sound = @is_sound()
    and old words.size == @written.start
    and waiting.size == @written.end - @written.start
  claim if is_sound {
    words.size == @written.end and (old words).is_prefix_of(words)
  }

  claim every new, word in words {
    if is_sound and new >= @written.start {
      @moves().from.get(new) is some(from)
        and from is some(at)
        and 0 <= at < sorts.size
        and sorts[at] == :written
        and waiting.get(count_before(sorts, :written, at)) == word
    }
  }

  match @order {
    :as_loaded => words.extend(waiting)
    :by_group(index) => {
      words.grow_to(@written.end, 0)
      deal_out(edit words, waiting, index.members, @blocks, @written.start)
      prove every new, word in words {
        if is_sound and new >= @written.start {
          member_to(index.members, new) is some(member)
            and waiting.get(count_before(sorts, :written, member.from + new - member.to)) == word
        }
      } by {
        if member_to(index.members, new) is some(member) {
          count_over_run(sorts, :written, member.from, member.from + member.size)
        }
      }
    }
  }
}

// Copies each member from the words that are waiting, in order, to its place in its group.
fn deal_out(
  edit words: [Int],
  waiting: [Int],
  members: [Member],
  blocks: [Block],
  written_start: Size,
) {
  spec sorts = sorts_of(blocks)
  spec is_sound = are_apart(members, sorts) and is_laid_out(members, written_start, old words.size)
  proved require is_planned(blocks, written_start)
  claim if is_sound {
    has_dealt(words, old words, waiting, members, members.size, sorts, written_start)
  }

  for done, member in members {
    // No two members overlap, so a later one never overwrites an earlier one.
    invariant if is_sound {
      has_dealt(words, old words, waiting, members, done, sorts, written_start)
    }

    at = counted_address(blocks, member.from) - written_start
    words[member.to..member.to + member.size].copy_from(waiting[at..at + member.size])
  }
}
