import ../helpers { Query, answer, open, pack }
import ../model
import ../samples
import ./writer

test "a file of version 1 gives its trees, and the same tables as a new one" (seed: Int, size: u8) {
  trees = samples.sample(seed, 1 + Int(size) % 70, 12)
  early = open(writer.pack([trees[..3], trees[3..9], trees[9..]].map(part => model.text_of(part))))
  expect answer(:unpack, early) == model.standard_text_of(trees)

  late = open(pack(model.text_of(trees), 1 << 20))
  for query in [Query.clades, Query.shapes] { expect answer(query, early) == answer(query, late) }
}
