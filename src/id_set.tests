test "a set of ids agrees with a plain set" (rounds: List<List<u16>>, starts_full: Bool) {
  var ids = IdSet.new(), model = Set<u32>(), listed = List<u32>()
  filling = List.filled_by(if starts_full { 200 } else { 0 }, id => u16(id))
  for flips in [filling] + rounds + rounds {
    for id in flips {
      ids.flip(id)
      if not model.add(id) { model.swap_remove(id) }
    }

    ids.list_into(edit listed)
    expect listed == model.keys().sorted()
  }
}
