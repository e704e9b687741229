import ./helpers { names_in, read_sample }
import ./model as plain
import ./samples

fn rows(catalog: Catalog) -> List<(Int, Text)> {
  List.filled_by(catalog.clades.size, id => {
    names = names_in(catalog, u32(id)).map(name => name.utf8_lossy())
    (Int(catalog.clades[id].size), "{names.join(" ")} {catalog.clades[id].tree_count}")
  })
}

test "decoding undoes encoding, and sorts species by name and the rest by size" (
  seed: Int,
  extra_species: u8,
) {
  trees = samples.sample(seed, 1 + Int(extra_species) % 80, 5)
  original = read_sample(plain.text_of(trees)).catalog
  expect rows(decode(encode(original), 5).catalog)
    == rows(original).sorted_by(((size, row)) => (size, if size == 1 { row[..] } else { "" }))
}

test "a clade can't be in more trees than there are" {
  bytes = encode(read_sample("(a:1,b:1);(b:2,a:2);").catalog)
  expect decode(bytes, 2).catalog.clades.size == 3
  expect decode(bytes, 1) fails Damaged {}
}

// Codes these species, and then these unions of earlier clades, whether or not they make sense.
fn forge(names: [Str], unions: [List<Int>]) -> List<u8> {
  var coder = Encoder.new(), model = Model {}
  coder.number(edit model.clade_count, u64(names.size + unions.size))
  for name in names {
    coder.number(edit model.part_count, 0)
    put_name(edit coder, edit model, name)
    coder.number(edit model.tree_count, 1)
  }

  for parts in unions {
    coder.number(edit model.part_count, u64(parts.size))
    for i, part in parts {
      coder.number(
        edit model.part_gap[min(i, 1)],
        u64(if i == 0 { part } else { part - parts[i - 1] - 1 }),
      )
    }

    coder.number(edit model.tree_count, 1)
  }

  coder.finish()
}

test "a catalog that has a clade twice, or a species twice in a clade, is refused" {
  names = ["a", "b", "c"]
  expect decode(forge(names, [[0, 1], [2, 3]]), 1).catalog.clades.size == 5
  expect decode(forge(["a", "b", "a"], []), 1) fails Damaged {}
  expect decode(forge(names, [[0, 1], [2, 3], [0, 1, 2]]), 1) fails Damaged {}
  expect decode(forge(names, [[0, 1], [1, 3]]), 1) fails Damaged {}
}
