// Decides where the written objects go, so that those with the same writers lie side by side.

part proofs/laying_out

import ./labels { Label }

// A written object that's kept, with its address before and after arranging. Sizes are in words.
internal data Member { from: Size, to: Size = 0, size: u32, label: Label }

// The stretch of the arranged heap whose objects have this label, and so the same writers. `first`
// is where the earliest of them was loaded.
internal data Group { label: Label, first: Size, start: Size = 0, size: Size = 0 }

internal spec fn Member.covers(self, new: Int) -> Bool { @to <= new < @to + @size }

// True if the members fill start..end without overlapping, and any that's between two with the
// same label has that label too.
internal spec fn is_laid_out(members: [Member], start: Int, end: Int) -> Bool {
  (every member in members { start <= member.to and member.to + member.size <= end })
    and (every new in start..end { is_covered(members, new) })
    and (every j, later in members {
      every i, earlier in members {
        i >= j
          or earlier.to + earlier.size <= later.to
          or (earlier.label != later.label and later.to + later.size <= earlier.to)
      }
    })
    and every a in members {
      every b in members {
        every c in members {
          if a.label == c.label and a.to < b.to + b.size and b.to < c.to + c.size {
            b.label == a.label
          }
        }
      }
    }
}

internal spec fn is_covered(members: [Member], new: Int) -> Bool {
  any member in members { member.covers(new) }
}

// True if nothing has changed but where the members go.
internal spec fn are_same_members(members: [Member], earlier: [Member]) -> Bool {
  members.size == earlier.size and every i, member in members {
    member.from == earlier[i].from
      and member.size == earlier[i].size
      and member.label == earlier[i].label
  }
}

// Fills in where each member goes, and returns the groups, which lie end to end from `start`. They
// come in the order of their first members, and each keeps its members' order.
internal fn lay_out(edit members: [Member], start: Size) -> List<Group> {
  claim are_same_members(members, old members)
  claim is_laid_out(members, start, start + (old members).sum(member => Int(member.size)))

  var groups = List<Group>(), positions = Map<Label, Size>()
  fill_groups(edit members, edit groups, edit positions)
  spec filled = members
  line_up(edit groups, start)
  spec end = start + (old members).sum(member => Int(member.size))
  for done, edit member in members {
    invariant are_same_members(members, filled)
    invariant every i, each in members {
      each.to == filled[i].to + if i < done { groups[positions[each.label]].start } else { 0 }
    }

    member.to += groups[positions[member.label]].start
  }

  prove every group in groups {
    every new in group.start..group.start + group.size { is_covered(members, new) }
  } by {
    prove is_filled(filled, filled.size, group.label, new - group.start)
  }

  prove every new in start..end { is_covered(members, new) }

  groups
}

// Puts each member at the end of its group. For now, `to` counts from the group's start.
fn fill_groups(edit members: [Member], edit groups: List<Group>, edit positions: Map<Label, Size>) {
  proved require groups.is_empty(), positions.is_empty()
  claim are_same_members(members, old members)
    and has_filled(members, members.size, groups, positions)
  claim groups.sum(group => group.size) == (old members).sum(member => Int(member.size))

  for done, edit member in members {
    invariant are_same_members(members, old members)
      and has_filled(members, done, groups, positions)
    invariant groups.sum(group => group.size) == (old members)[..done].sum(each => Int(each.size))

    position: Size = positions.get_or_insert(member.label, groups.size)
    if position == groups.size {
      groups.push(Group { label: member.label, first: member.from })
    }

    member.to = groups[position].size
    groups[position].size += member.size
  }
}

// Starts each group where the one before it ends.
fn line_up(edit groups: [Group], start: Size) {
  claim has_lined_up(
    groups,
    old groups,
    groups.size,
    start,
    start + (old groups).sum(group => group.size),
  )

  var end = start
  for done, edit group in groups {
    invariant end == start + (old groups)[..done].sum(each => each.size)

    // The groups so far fill start..end.
    invariant has_lined_up(groups, old groups, done, start, end)

    group.start = end
    end += group.size
  }
}

// Finds a member by its old address, in a time that doesn't grow with the heap.
internal type MemberIndex {
  internal readonly members: List<Member>,
  // For each 64 words of the heap, the position of the first member that starts in or after them.
  firsts: List<Size>,
}

// The members have to be in the order of loading.
internal fn MemberIndex.new(take members: List<Member>) -> MemberIndex {
  claim result.members == old members

  var firsts = List<Size>()
  for position, member in members { firsts.grow_to(member.from / 64 + 1, position) }
  MemberIndex { members, firsts }
}

internal fn MemberIndex.new_address(self, address: Size) -> Size {
  claim any member in @members { member.from == address and member.to == result }

  var position = @firsts[address / 64]
  while @members[position].from != address { position += 1 }
  @members[position].to
}
