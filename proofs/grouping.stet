// Shows that sending each member to its group moves the written objects whole, and puts those with
// the same writers side by side.

part of plan

// The member that has this word before arranging.
spec fn member_from(members: [Member], at: Int) -> Member? {
  opaque

  claim if result is some(member) {
    members.has(member) and member.from <= at < member.from + member.size
  } else {
    every member in members { not (member.from <= at < member.from + member.size) }
  }

  members.first_where(member => member.from <= at < member.from + member.size)
}

// The member that has this word afterward.
spec fn member_to(members: [Member], new: Int) -> Member? {
  opaque

  claim if result is some(member) {
    members.has(member) and member.covers(new)
  } else {
    not is_covered(members, new)
  }

  members.first_where(member => member.covers(new))
}

// True if the members have only written words, and no two have the same one.
spec fn are_apart(members: [Member], sorts: [Sort]) -> Bool {
  (every member in members { member.size > 0 and member.from + member.size <= sorts.size })
    and (every member in members {
      every at, sort in sorts {
        if member.from <= at < member.from + member.size { sort == :written }
      }
    })
    and every j, later in members {
      every i, earlier in members { i >= j or earlier.from + earlier.size <= later.from }
    }
}

// True if they're just the written objects below `end`.
spec fn are_members(members: [Member], sorts: [Sort], heap: Memory, end: Int) -> Bool {
  are_apart(members, sorts)
    and (every member in members {
      heap.is_start(member.from)
        and member.from + member.size == heap.layout[member.from].end()
        and member.from + member.size <= end
    })
    and every at, sort in sorts {
      if at < end and sort == :written { member_from(members, at) is not none }
    }
}

// True if the written objects are all listed and laid out.
spec fn is_grouping(members: [Member], sorts: [Sort], written_start: Int, heap: Memory) -> Bool {
  are_members(members, sorts, heap, sorts.size)
    and is_laid_out(
      members,
      written_start,
      written_start + count_before(sorts, :written, sorts.size),
    )
}

// True if two members have the same label exactly when the same jobs write them.
spec fn have_writers(members: [Member], heap: Memory, jobs: Jobs) -> Bool {
  (every member in members { member.from < heap.layout.size }) and every a in members {
    every b in members {
      (a.label == b.label) == jobs.have_same_writers(heap.layout[a.from], heap.layout[b.from])
    }
  }
}

// True if the first `count` members have their words from `waiting`, and no quiet word has changed.
spec fn has_dealt(
  words: [Int],
  earlier: [Int],
  waiting: [Int],
  members: [Member],
  count: Int,
  sorts: [Sort],
  written_start: Int,
) -> Bool {
  words.size == earlier.size
    and (every new, word in words { new >= written_start or word == earlier[new] })
    and every i, member in members {
      every new, word in words {
        if i < count and member.covers(new) and member.from <= sorts.size {
          waiting.get(count_before(sorts, :written, member.from) + new - member.to) == word
        }
      }
    }
}

proof fn are_still_members(members: [Member], earlier: [Member], sorts: [Sort], heap: Memory) {
  require are_members(earlier, sorts, heap, sorts.size), are_same_members(members, earlier)
  claim are_members(members, sorts, heap, sorts.size)
}

proof fn skips_no_member(sorts: [Sort], heap: Memory, start: Int, end: Int) {
  require heap.is_sound(), marks_whole_objects(sorts, heap)
  require 0 <= start <= end <= sorts.size, every at in start..end { sorts[at] != :written }
  claim count_before(sorts, :written, end) == count_before(sorts, :written, start)
  claim if start < end < heap.words.size and sorts[end] == :written { heap.is_start(end) }
  decreases end

  if start < end { skips_no_member(sorts, heap, start, end - 1) }
}

internal proof fn plan_fits(plan: Plan) {
  spec sorts = plan.sorts()
  spec written_start = plan.written.start
  spec members = plan.members()
  spec heap = plan.heap

  require plan.is_sound()

  claim plan.moves().fits(heap.layout)

  if plan.order is :as_loaded {
    counted_plan_fits(sorts, written_start, members, heap)
  } else {
    prove every at, sort in sorts {
      if sort != :garbage { has_one_place(sorts, written_start, members, at) }
    } by {
      source_undoes_place(sorts, written_start, members, heap, at)
    }

    prove every new in 0..written_start + count_before(sorts, :written, sorts.size) {
      has_one_source(sorts, written_start, members, new)
    }

    prove every at, object in heap.layout {
      place_of(sorts, written_start, members, at)
        == place_of(sorts, written_start, members, object.start) + at - object.start
    }
  }
}

spec fn has_one_place(sorts: [Sort], written_start: Int, members: [Member], at: Int) -> Bool {
  require 0 <= at < sorts.size

  new = place_of(sorts, written_start, members, at)
  0 <= new < written_start + count_before(sorts, :written, sorts.size)
    and source(sorts, written_start, members, new) == at
}

spec fn has_one_source(sorts: [Sort], written_start: Int, members: [Member], new: Int) -> Bool {
  at = source(sorts, written_start, members, new) else return true
  is_marked(sorts, at) and place_of(sorts, written_start, members, at) == new
}

proof fn source_undoes_place(
  sorts: [Sort],
  written_start: Int,
  members: [Member],
  heap: Memory,
  at: Int,
) {
  require written_start >= count_before(sorts, :quiet, sorts.size)
  require is_grouping(members, sorts, written_start, heap), is_marked(sorts, at)
  claim has_one_place(sorts, written_start, members, at)

  found = nth_word(sorts, sorts[at], count_before(sorts, sorts[at], at), sorts.size)
  if found != at {
    count_grows(sorts, sorts[at], min(found, at), max(found, at))
  }
}

proof fn plan_groups(plan: Plan, jobs: Jobs) {
  spec sorts = plan.sorts()
  spec members = plan.members()
  spec heap = plan.heap

  require plan.is_sound(), marks_written(sorts, heap, jobs), have_writers(members, heap, jobs)
  require if jobs.has_names() { are_members(members, sorts, heap, sorts.size) }

  claim plan.moves().groups(heap, jobs, plan.written.start)

  written_go_above(plan)

  // With no names, every written object has just the unnamed job, so there's nothing more to show.
  if jobs.has_names() {
    prove every at, to in plan.moves().to {
      if to is some(new) and new >= plan.written.start {
        member_from(members, at) is some(member)
          and member.covers(new)
          and heap.layout[member.from] == heap.layout[at]
      }
    }
  }
}
