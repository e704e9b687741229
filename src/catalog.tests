fn Catalog.group(edit self, names: [Str]) -> CladeId {
  parts = names.map(name => @leaf(name))
  @join(parts)
}

test "a group is stored once, whatever its children are" {
  var catalog = Catalog.new()
  flat = catalog.group(["c", "a", "b"])
  (ab, c) = (catalog.group(["b", "a"]), catalog.leaf("c"))
  expect catalog.join([ab, c]) == flat
  expect catalog.clades.size == 5 and catalog.clades[flat].size == 3
  expect catalog.names(flat) == ["a".bytes, "b".bytes, "c".bytes]
  expect catalog.name_ranks() == [2, 0, 1, 0, 0]
}

test "a species can't be in a group twice" {
  var catalog = Catalog.new()
  (ab, bc) = (catalog.group(["a", "b"]), catalog.group(["b", "c"]))
  expect catalog.join([ab, bc]) fails RepeatedSpecies { name: ['b'] }
}

test "merging matches groups by their names, and adds up their counts" {
  var ours = Catalog.new(), theirs = Catalog.new()
  our_ab = ours.group(["a", "b"])
  (their_bc, their_ab) = (theirs.group(["c", "b"]), theirs.group(["b", "a"]))
  ours.tally(our_ab, 2)
  theirs.tally(their_ab, 3)
  theirs.tally(their_bc, 4)

  ids = ours.merge(theirs)
  expect ids[their_ab] == our_ab and ours.clades[our_ab].tree_count == 5
  expect ours.names(ids[their_bc]) == ["b".bytes, "c".bytes]
  expect ours.clades[ids[their_bc]].tree_count == 4 and ours.clades.size == 5
}
