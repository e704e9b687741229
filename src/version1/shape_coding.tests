import ./writer { ShapeEncoder }

type SmallId = u32 where it < 11

fn encode(trees: [List<CladeId>]) -> List<u8> {
  var encoder = ShapeEncoder.new(11)
  for clades in trees { encoder.put(clades) }
  encoder.finish()
}

fn Decoder.next(edit self) -> List<CladeId> {
  @advance()
  @latest()
}

test "decoding undoes encoding" (sets: List<Set<SmallId>>) {
  trees = sets.map(set => set.map(id => u32(id)))
  bytes = encode(trees)
  var decoder = Decoder.new(bytes, 11)
  for clades in trees { expect decoder.next() == clades.sorted() }
  expect decoder.finish() succeeds
}

test "shapes that take turns cost a fraction of a bit each" {
  turn: List<List<CladeId>> = [[0, 1, 2, 3], [0, 4, 5, 6], [0, 7, 8, 9]]
  expect encode(turn.repeat(1000)).size < 50
}

test "adding a clade that the reference already has is refused" {
  var encoder = ShapeEncoder.new(1)
  encoder.put([0])
  encoder.coder.number(edit encoder.model.age, 0)
  encoder.coder.bit(edit encoder.model.any_dropped, false)
  encoder.coder.bit(edit encoder.model.any_added[0], true)
  bytes = encoder.finish()

  var decoder = Decoder.new(bytes, 1)
  expect decoder.next() == [0]
  expect decoder.next() fails Damaged {}
}
