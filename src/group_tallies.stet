// Counts the trees that have each group, where each of a block's members stands for one group. A
// tree may have several members for the same group, and still counts once.
import ./roster { Member }
import ./tallies { Tallies }

pub const no_tree = Int.max_value()

// A member's group, and whether the latest tree has the member.
pub data Standing { group: u32, is_present: Bool = false }

pub type GroupTallies {
  pub readonly members: List<Standing>,
  pub readonly tallies: Tallies,        // By group.
  pub readonly first_trees: List<Int>,  // By group, the first tree that has it, or else `no_tree`.
  holders: List<Int>,                   // By group, how many of its members are present.
  turnover: List<u32> = [],             // The groups that have come or gone, until they're tallied.
}
  claim every member in @members { member.group < @holders.size }
  claim every group, count in @holders { count == holder_count(@members, group) }
  claim every group: u32 {
    ((@holders.get(group) else 0) > 0)
      == (@tallies.has(group) != (@turnover.count_of(group) % 2 == 1))
  }

spec fn holder_count(members: [Standing], group: Int) -> Int {
  members.count(member => member.is_present and member.group == group)
}

// `group_of` has each member's group.
pub fn GroupTallies.new(group_of: [u32], group_count: Size) -> GroupTallies {
  require group_of.all(group => group < group_count)
  claim result.members == group_of.map(group => Standing { group, is_present: false })
  claim every group: u32 { result.tallies.trees_with(group) == 0 }

  var tallies = Tallies.new()
  tallies.admit(group_count)
  GroupTallies {
    members: group_of.map(group => Standing { group }),
    tallies,
    first_trees: List.filled(group_count, no_tree),
    holders: List.filled(group_count, 0),
  }
}

// Adds the tree that differs from the latest in these members.
pub fn GroupTallies.add_tree(edit self, turnover: [Member]) {
  claim @tallies.tree_count == old @tallies.tree_count + 1
  claim is_turned_over(@members, old @members, turnover)

  // A count goes up by just one if the new tree has any of the group's members, or else stays.
  claim every group: u32 {
    @tallies.trees_with(group)
      == (old @tallies).trees_with(group)
        + Int(any member in @members { member.is_present and member.group == group })
  }

  for member in turnover { @flip(member) }

  for group in @turnover {
    @first_trees[group] = min(@first_trees[group], @tallies.tree_count)
  }

  @tallies.add_tree(@turnover)
  @turnover.clear()
}

spec fn is_turned_over(now: [Standing], before: [Standing], turnover: [Member]) -> Bool {
  now.size == before.size and every member: Member {
    member >= now.size
      or (now[member].group == before[member].group
        and (now[member].is_present != before[member].is_present)
          == (turnover.count_of(member) % 2 == 1))
  }
}

inline fn GroupTallies.flip(edit self, member: Member) {
  claim identical(@tallies, old @tallies) and member < old @members.size
  claim @members == (old @members).with_item_at(member, Standing {
    group: old @members[member].group,
    is_present: not old @members[member].is_present,
  })

  Standing { group, is_present: was_present } = copy @members[member]
  was_held = @holders[group] > 0
  @members[member].is_present = not was_present
  @holders[group] += if was_present { -1 } else { 1 }
  if was_held != (@holders[group] > 0) { @turnover.push(group) }
}
