fn Outline.become(edit self, clades: [CladeId], catalog: Catalog) {
  turnover = clades.filter(id => not @clades.has(id)) + @clades.filter(id => not clades.has(id))
  _ = @turn_over(turnover, catalog)
}

test "of all the exchanges in a tree of four species, just those that leave a tree succeed" {
  var catalog = Catalog.new()
  leaves = ["a", "b", "c", "d", "e"].map(name => catalog.leaf(name))
  for set in List.filled_by(32, set => set).sorted_by(set => set.count_ones())[6..] {
    _ = catalog.join(leaves.filter(leaf => (set >> leaf) & 1 == 1))
  }

  (ab, cd, root) = (catalog.join([0, 1]), catalog.join([2, 3]), catalog.join(leaves[..4]))
  for first in 5..root {
    for second in first + 1..root {
      (ours, theirs) = (catalog.sets.row(u32(first))[0], catalog.sets.row(u32(second))[0])
      is_tree = ours | theirs < 16 and (ours & theirs == 0 or ours & theirs == ours)
      var outline = Outline.new(catalog)
      outline.become([0, 1, 2, 3, ab, cd, root], catalog)
      wanted = [0, 1, 2, 3, u32(first), u32(second), root]
      if is_tree {
        outline.become(wanted, catalog)
      } else {
        expect outline.become(wanted, catalog) fails Damaged {}
      }
    }
  }
}

test "clades that don't form a tree are refused" {
  var catalog = Catalog.new()
  (a, b, c) = (catalog.leaf("a"), catalog.leaf("b"), catalog.leaf("c"))
  (ab, ac, abc) = (catalog.join([a, b]), catalog.join([a, c]), catalog.join([a, b, c]))
  wrong: List<List<CladeId>> = [
    [a, b, c, ab, ac, abc],
    [a, b, abc],
    [a, b, c, ab],
    [a, c, ab],
    [a, b, c, ab, ac],
    [],
  ]
  for clades in wrong {
    var outline = Outline.new(catalog)
    expect outline.become([a, b, c, ab, abc], catalog) succeeds
    expect outline.become([a, b, c, ac, abc], catalog) succeeds
    expect outline.become(clades, catalog) fails Damaged {}
  }
}
