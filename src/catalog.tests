import ./helpers { names_in }

fn Catalog.group(edit self, names: [Str]) -> CladeId {
  parts = names.map(name => @leaf(name))
  @join(parts)
}

test "a group is stored once, whatever its children are" {
  var catalog = Catalog.new()
  flat = catalog.group(["c", "a", "b"])
  (ab, c) = (catalog.group(["b", "a"]), catalog.leaf("c"))
  expect catalog.join([ab, c]) == flat
  expect catalog.clades.size == 5 and catalog.clades[flat].size == 3
  expect names_in(catalog, flat) == ["a".bytes, "b".bytes, "c".bytes]
  expect List.filled_by(5, id => catalog.first_name(u32(id))[0]) == "cabaa".bytes
}

test "a species can't be in a group twice" {
  var catalog = Catalog.new()
  (ab, bc) = (catalog.group(["a", "b"]), catalog.group(["b", "c"]))
  expect catalog.join([ab, bc]) fails RepeatedSpecies { name: ['b'] }
}

test "merging matches groups by their names, and adds up their counts" {
  var ours = Catalog.new(), theirs = Listing { tree_counts: [4, 4, 4, 3, 3] }, unions = Memo.new()
  our_ab = ours.group(["a", "b"])
  ours.tally(our_ab, 2)
  for name in ["c", "b"] { theirs.add_leaf(name) }
  theirs.add_union([0, 1])
  theirs.add_leaf("a")
  theirs.add_union([1, 3])
  (their_bc, their_ab) = (2, 4)

  ids = ours.add_listing(theirs, edit unions)
  expect ids[their_ab] == our_ab and ours.clades[our_ab].tree_count == 5
  expect names_in(ours, ids[their_bc]) == ["b".bytes, "c".bytes]
  expect ours.clades[ids[their_bc]].tree_count == 4 and ours.clades.size == 5
}
