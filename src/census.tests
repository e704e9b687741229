import ./catalog_coding
import ./helpers { Query, answer, open }
import ./version1/writer

const first = "((a:1,b:1):1,c:2);\n((a:1,b:1):1,c:3);\n(a:1,(b:1,c:1):2);\n"
const second = "(a:1,(b:1,c:1):2);\n(a:5,d:1);\n((a:1,b:1):1,c:4);\n"

// Returns the file with a good checksum, but with one count moved by `error`.
fn miscounted(file: [u8], wrong: Int, error: Int) -> List<u8> {
  packed = open(file)
  (ids, given) = (packed.sorted.ids, packed.sorted.catalog)
  var catalog = Catalog.new()
  for listed, id in ids {
    parts = given.parts(id).map(part => u32(ids.find(part) else panic("every clade is listed")))
    _ = if parts.is_empty() { catalog.leaf(given.first_name(id)) } else { catalog.join(parts) }
    catalog.tally(
      u32(listed),
      given.clades[id].tree_count + if listed == wrong { error } else { 0 },
    )
  }

  last = packed.blocks[packed.blocks.size - 1].rows
  helpers.sealed(concat([file[..=last.at + last.size], catalog_coding.encode(catalog)]))
}

fn ask(query: Query, file: [u8]) -> Text { answer(query, open(file)) }

test "a count that's off by one is refused by each command that reads the trees" {
  file = if each(1, 2) == 1 {
    writer.pack([first, second])
  } else {
    helpers.pack(first + second, first.size - 1)
  }

  query = each(Query.unpack, Query.shapes)
  expect open(file).blocks.size == 2 and miscounted(file, 0, 0) == file
  expect ask(query, file) succeeds
  for wrong in 0..open(file).sorted.ids.size {
    expect ask(query, miscounted(file, wrong, -1)) fails Damaged {}
    expect ask(query, miscounted(file, wrong, 1)) fails Damaged {}
  }
}

test "counts have their trees' fingerprint, until one is moved to another clade" {
  trees: List<List<CladeId>> = [[0, 1, 3], [1, 0, 4, 5], [5, 3]]
  positions = [4, 3, u32.max_value(), 2, 1, 0]
  var total = u32(0), counts: List<Size> = [2, 1, 2, 2, 2]
  for tree in trees { total = total +% fingerprint_of(tree) }
  expect fingerprint_of_counts(positions, counts) == total

  (from, to) = (each(0..5), each(0..5))
  counts[from] -= 1
  counts[to] += 1
  expect (fingerprint_of_counts(positions, counts) == total) == (from == to)
}
