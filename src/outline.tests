test "clades that don't form a tree are refused" {
  var catalog = Catalog.new()
  (a, b, c) = (catalog.leaf("a"), catalog.leaf("b"), catalog.leaf("c"))
  (ab, ac, abc) = (catalog.join([a, b]), catalog.join([a, c]), catalog.join([a, b, c]))
  wrong: List<List<CladeId>> = [[a, b, c, ab, ac, abc], [a, b, abc], [a, b, c, ab], [a, c, ab], []]
  for clades in wrong {
    var outline = Outline.new(catalog)
    expect outline.arrange([a, b, c, ab, abc], catalog) succeeds
    expect outline.arrange([a, b, c, ac, abc], catalog) succeeds
    expect outline.arrange(clades, catalog) fails Damaged {}
  }
}
