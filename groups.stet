// Decides where the written objects go, so that those with the same writers lie side by side.

import ./job_sets { JobSet }

// A written object that's kept, with its address before and after arranging. Sizes are in words.
internal data Member { from: Size, to: Size = 0, size: u32, writers: JobSet }

// The stretch of the arranged heap whose objects have just these writers.
internal data Group { writers: JobSet, start: Size = 0, size: Size = 0 }

// Fills in where each member goes, and returns the groups, which lie end to end from `start`. They
// come in the order of their first members, and each keeps its members' order.
internal fn lay_out(edit members: [Member], start: Size) -> List<Group> {
  var groups = List<Group>(), positions = Map<JobSet, Size>()
  for edit member in members {
    position: Size = positions.get_or_insert(member.writers, groups.size)
    if position == groups.size { groups.push(Group { writers: member.writers }) }

    // Until every group's size is known, this counts from the start of the member's own.
    member.to = groups[position].size
    groups[position].size += member.size
  }

  var end = start
  for edit group in groups {
    group.start = end
    end += group.size
  }

  for edit member in members { member.to += groups[positions[member.writers]].start }
  groups
}

// Finds a member by its old address, in a time that doesn't grow with the heap.
internal type MemberIndex {
  internal readonly members: List<Member>,
  // For each 64 words of the heap, the position of the first member that starts in or after them.
  firsts: List<Size>,
}

// The members have to be in the order of loading.
internal fn MemberIndex.new(take members: List<Member>) -> MemberIndex {
  var firsts = List<Size>()
  for position, member in members { firsts.grow_to(member.from / 64 + 1, position) }
  MemberIndex { members, firsts }
}

internal fn MemberIndex.new_address(self, address: Size) -> Size {
  var position = @firsts[address / 64]
  while @members[position].from != address { position += 1 }
  @members[position].to
}
