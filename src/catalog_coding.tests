import ./helpers { names_in, read_sample }
import ./model as plain

fn rows(catalog: Catalog) -> List<(Int, Text)> {
  List.filled_by(catalog.clades.size, id => {
    names = names_in(catalog, u32(id)).map(name => name.utf8_lossy())
    (Int(catalog.clades[id].size), "{names.join(" ")} {catalog.clades[id].tree_count}")
  })
}

test "decoding undoes encoding, and sorts species by name and the rest by size" (
  seed: Int,
  extra_species: u8,
) {
  trees = plain.sample(seed, 1 + Int(extra_species) % 80, 5)
  original = read_sample(plain.text_of(trees)).catalog
  expect rows(decode(encode(original), 5).catalog)
    == rows(original).sorted_by(((size, row)) => (size, if size == 1 { row[..] } else { "" }))
}

test "a clade can't be in more trees than there are" {
  bytes = encode(read_sample("(a:1,b:1);(b:2,a:2);").catalog)
  expect decode(bytes, 2).catalog.clades.size == 3
  expect decode(bytes, 1) fails Damaged {}
}
