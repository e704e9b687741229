test "the table agrees with a plain map" (trees: List<Set<u16>>) {
  var table = Table.new(), model = Map<List<u32>, Size>()
  for batch in (trees + trees.first_items(3)).chunks(4) {
    var shapes = Shapes.new()
    for tree in batch {
      var clades = IdSet.new()
      for id in tree { clades.flip(id) }
      shapes.push(edit clades)
      model.get_or_insert(tree.map(id => u32(id)).sorted(), 0) += 1
    }

    table.add(shapes)
  }

  found = table.take_shapes()
  expect found.counts == model.values()
  for shape in 0..model.size {
    var set = IdSet.new(), ids = List<u32>()
    found.flip_ids(shape, edit set)
    set.list_into(edit ids)
    expect ids == model.key_at(shape)
  }
}
