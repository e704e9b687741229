import ./model as plain
import ./tree_reader { read_sample }

fn listing(catalog: Catalog) -> List<Text> {
  List.filled_by(catalog.clades.size, id => "{catalog.names(u32(id))} {catalog.clades[id]}")
}

test "decoding undoes encoding" (seed: Int, extra_species: u8) {
  trees = plain.sample(seed, 1 + Int(extra_species) % 80, 5)
  original = read_sample(plain.text_of(trees)).catalog
  expect listing(decode(encode(original), 5)) == listing(original)
}

test "a clade can't be in more trees than there are" {
  bytes = encode(read_sample("(a:1,b:1);(b:2,a:2);").catalog)
  expect decode(bytes, 2).clades.size == 3
  expect decode(bytes, 1) fails Damaged {}
}
