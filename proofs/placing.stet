// Shows that sending each live word to its destination moves the objects whole.

part of plan

// The address of the word that has `count` words of its sort before it.
spec fn nth_word(sorts: [Sort], sort: Sort, count: Int, end: Int) -> Int {
  require 0 <= end <= sorts.size, 0 <= count < count_before(sorts, sort, end)
  decreases end
  claim 0 <= result < end and sorts[result] == sort and count_before(sorts, sort, result) == count

  if count < count_before(sorts, sort, end - 1) {
    nth_word(sorts, sort, count, end - 1)
  } else {
    end - 1
  }
}

// Where a live word goes in the end. A written one follows its member, if they're listed.
spec fn place_of(sorts: [Sort], written_start: Int, members: [Member], at: Int) -> Int {
  require 0 <= at < sorts.size

  member = member_from(members, at) else return destination(sorts, written_start, at)
  member.to + at - member.from
}

// Undoes `place_of`.
spec fn source(sorts: [Sort], written_start: Int, members: [Member], new: Int) -> Int? {
  if member_to(members, new) is some(member) {
    member.from + new - member.to
  } else if 0 <= new < count_before(sorts, :quiet, sorts.size) {
    nth_word(sorts, :quiet, new, sorts.size)
  } else if 0 <= new - written_start < count_before(sorts, :written, sorts.size) {
    nth_word(sorts, :written, new - written_start, sorts.size)
  } else {
    none
  }
}

spec fn planned_moves(sorts: [Sort], written_start: Int, members: [Member], size: Int) -> Moves {
  opaque

  require 0 <= size <= sorts.size, written_start >= 0
  claim result.to.size == size
  claim result.from.size == written_start + count_before(sorts, :written, sorts.size)
  claim every at, to in result.to {
    if sorts[at] == :garbage {
      to is none
    } else {
      to == place_of(sorts, written_start, members, at)
    }
  }

  claim every new, from in result.from { from == source(sorts, written_start, members, new) }

  new_size = written_start + count_before(sorts, :written, sorts.size)
  Moves {
    to: range_list(0, size).map(at => if sorts[at] == :garbage {
      none
    } else {
      some(place_of(sorts, written_start, members, at))
    }),
    from: range_list(0, new_size).map(new => source(sorts, written_start, members, new)),
  }
}

proof fn counted_plan_fits(sorts: [Sort], written_start: Int, members: [Member], heap: Memory) {
  require members.is_empty()
  require heap.is_sound(), marks_whole_objects(sorts, heap)
  require written_start >= count_before(sorts, :quiet, sorts.size)
  claim planned_moves(sorts, written_start, members, heap.words.size).fits(heap.layout)

  destinations_differ(sorts, written_start)
  prove every at, sort in sorts {
    if sort != :garbage {
      source(sorts, written_start, members, destination(sorts, written_start, at)) == at
    }
  } by {
    count_grows(sorts, sort, at, sorts.size)
  }

  prove every at, object in heap.layout {
    destination(sorts, written_start, at)
      == destination(sorts, written_start, object.start) + at - object.start
  }
}

internal proof fn plan_separates(plan: Plan, jobs: Jobs, page_size: Int) {
  require plan.is_sound(), marks_written(plan.sorts(), plan.heap, jobs)
  require page_size > 0, plan.starts_fresh_page(page_size)
  claim plan.moves().separates(plan.heap, jobs, plan.written.start, page_size)

  written_go_above(plan)
}

// The written words go to their own area, and no others do.
proof fn written_go_above(plan: Plan) {
  require plan.is_sound()
  claim every at, to in plan.moves().to {
    if to is some(new) {
      (new >= plan.written.start) == (plan.sorts()[at] == :written)
    }
  } by {
    if plan.sorts()[at] == :quiet { count_grows(plan.sorts(), :quiet, at, plan.sorts().size) }
  }
}
