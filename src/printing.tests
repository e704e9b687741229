import ./catalog_coding
import ./helpers { read_sample }
import ./model
import ./samples

fn reprint(text: Str) -> Text {
  sample = read_sample(text)
  sorted = catalog_coding.decode(catalog_coding.encode(sample.catalog), sample.trees.size)
  var printer = Printer.new(sorted.catalog), page = Page {}
  for tree in sample.trees {
    ids = tree.clades.map(id => sorted.ids[id])
    printer.set_shape(ids.sorted())
    printer.set_lengths((outline, edit lengths) => {
      for i, length in tree.lengths { lengths[outline.node(ids[i])] = length }
    })

    printer.print(tree.lengths.size == ids.size, edit page)
  }

  page.text().utf8_lossy()
}

test reprint {
  "(b:1,(c:2,a:3):4);"             => "((a:3,c:2):4,b:1);\n"
  "(c:1,B:+02,a:-3):9; x;"         => "(B:2,a:-3,c:1):9;\nx;\n"
  "('it''s':1,'a b':2,'plain':3);" => "('a b':2,'it''s':1,plain:3);\n"
}

test "trees are printed as the model prints them" (seed: Int, extra_species: u8) {
  trees = samples.sample(seed, 1 + Int(extra_species), 4)
  expect reprint(model.text_of(trees)) == model.standard_text_of(trees)
}

test "the binary trees of a search are printed as the model prints them" (
  seed: Int,
  size: u8,
  search: samples.Search,
) {
  trees = samples.search_sample(seed, 2 + Int(size) % 40, 12, search)
  expect reprint(model.text_of(trees)) == model.standard_text_of(trees)
}

test "names and runs of parentheses that are too long for one store" {
  size = each(14..35)
  text = "(a:1,"
    + "(".repeat(size)
    + "b".repeat(size)
    + List.filled_by(size, i => ":2,c{i}:3)").join("")
    + ":4);\n"
  expect reprint(text + text) == text + text
}

// Returns a ladder whose middle species comes after this many parentheses.
fn ladder_around(spelling: Str, opened: Size, length: Int) -> Text {
  rungs = List.filled_by(opened, i => ",z{i + 10}:3):4").join("")
  "(A:1,{"(".repeat(opened)}{spelling}:{length}{rungs});\n"
}

test "a name of any size is printed whole, after any run of parentheses and with any length" {
  name = "Microcebus_murinus_Kirindy_0123456789".repeat(2)[..each(1..=70)].repeat(1)
  spelling = each(name, "'{name} '")
  var text = "{spelling};\n({spelling}:1,z:2);\n"
  for opened in 0..=18 {
    for length in [5, 12_345_678, 123_456_789] { text += ladder_around(spelling, opened, length) }
  }

  expect reprint(text) == text
}
