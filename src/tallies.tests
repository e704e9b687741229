test "the counts are those of looking in every tree" (trees: List<[Bool; 4]>) {
  var tallies = Tallies.new(), last = [false; 4]
  tallies.admit(4)
  for tree in trees {
    tallies.add_tree([u32(0), 1, 2, 3].filter(clade => tree[clade] != last[clade]))
    last = tree
  }

  expect tallies.counts() == List.filled_by(4, clade => trees.count(tree => tree[clade]))
}
