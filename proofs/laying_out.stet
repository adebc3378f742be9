// What's true while the groups are being filled and lined up.

part of groups

spec fn is_filled(members: [Member], count: Int, label: Label, offset: Int) -> Bool {
  any i, member in members {
    i < count and member.label == label and member.covers(offset)
  }
}

spec fn is_in_group(groups: [Group], count: Int, new: Int) -> Bool {
  any n, group in groups { n < count and group.start <= new < group.start + group.size }
}

// True if the first `count` members fill their groups, in order.
spec fn has_filled(
  members: [Member],
  count: Int,
  groups: [Group],
  positions: Map<Label, Size>,
) -> Bool {
  (every label, n in positions { n < groups.size and groups[n].label == label })
    and (every n, group in groups { positions.get(group.label) == n })
    and (every i, member in members {
      i >= count
        or (positions.get(member.label) is some(n) and member.to + member.size <= groups[n].size)
    })
    and (every j, later in members {
      every i, earlier in members {
        if i < j < count and earlier.label == later.label { earlier.to + earlier.size <= later.to }
      }
    })
    and every group in groups {
      every offset in 0..group.size { is_filled(members, count, group.label, offset) }
    }
}

spec fn has_lined_up(groups: [Group], earlier: [Group], count: Int, start: Int, end: Int) -> Bool {
  groups.size == earlier.size
    and start <= end
    and (every n, group in groups {
      group.label == earlier[n].label and group.size == earlier[n].size
    })
    and (every n, group in groups {
      n >= count or (start <= group.start and group.start + group.size <= end)
    })
    and (every n, later in groups {
      every m, group in groups {
        if m < n < count { group.start + group.size <= later.start }
      }
    })
    and every new in start..end { is_in_group(groups, count, new) }
}
