import ../model
import ../tree_reader { read_sample }

test "a block's trees come back, from a catalog that has other clades too" (seed: Int, size: u8) {
  trees = model.sample(seed, 1 + Int(size) % 70, 12)
  (earlier, ours, later) = (trees[..3], trees[3..9], trees[9..])
  sample = read_sample(model.text_of(ours))

  var catalog = Catalog.new()
  _ = catalog.merge(read_sample(model.text_of(earlier)).catalog)
  ids = catalog.merge(sample.catalog)
  bytes = encode(sample.trees, ids, catalog)
  _ = catalog.merge(read_sample(model.text_of(later)).catalog)

  sorted = catalog_coding.decode(catalog_coding.encode(catalog), trees.size)
  var input = cursor.new(bytes)
  var page = Page {}
  (members, shapes, lengths) =
    (input.length_prefixed(), input.length_prefixed(), input.length_prefixed())
  Block { tree_count: ours.size, members, shapes, lengths }.unpack(sorted, edit page)
  expect page.text().utf8_lossy() == model.standard_text_of(ours)
  expect input.is_at_end()
}
