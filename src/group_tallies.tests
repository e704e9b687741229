test "a group is counted once in each tree that has any of its members" (
  trees: List<[Bool; 6]>,
  drawn: [u8; 6],
) {
  group_of = drawn.map(number => u32(number % 4))
  members = [u32(0), 1, 2, 3, 4, 5]
  var groups = GroupTallies.new(group_of, 4), last = [false; 6]
  for tree in trees {
    groups.add_tree(members.filter(member => tree[member] != last[member]))
    last = tree
  }

  for group in 0..4 {
    has_group = trees.map(tree => members.any(member => tree[member] and group_of[member] == group))
    expect groups.tallies.counts()[group] == has_group.count(has => has)
    expect groups.first_trees[group] == (has_group.find(true) else no_tree)
  }
}
