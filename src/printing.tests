import ./model
import ./tree_reader { read_sample }

fn reprint(text: Str) -> Text {
  sample = read_sample(text)
  printer = Printer.new(sample.catalog)
  var output = List<u8>()
  for tree in sample.trees {
    printer.print(printer.outline(tree.clades), tree.lengths, edit output)
  }

  output.into_text_lossy()
}

test reprint {
  "(b:1,(c:2,a:3):4);"             => "((a:3,c:2):4,b:1);\n"
  "(c:1,B:+02,a:-3):9; x;"         => "(B:2,a:-3,c:1):9;\nx;\n"
  "('it''s':1,'a b':2,'plain':3);" => "('a b':2,'it''s':1,plain:3);\n"
}

test "trees are printed as the model prints them" (seed: Int, extra_species: u8) {
  trees = model.sample(seed, 1 + Int(extra_species), 4)
  expect reprint(model.text_of(trees)) == model.standard_text_of(trees)
}

test "clades that don't form a tree are refused" {
  var catalog = Catalog.new()
  (a, b, c) = (catalog.leaf("a"), catalog.leaf("b"), catalog.leaf("c"))
  (ab, ac, abc) = (catalog.join([a, b]), catalog.join([a, c]), catalog.join([a, b, c]))
  printer = Printer.new(catalog)
  expect printer.outline([a, b, c, ab, abc]) succeeds
  expect printer.outline([a, b, c, ab, ac, abc]) fails NotATree {}
  expect printer.outline([a, b, abc]) fails NotATree {}
  expect printer.outline([a, b, c, ab]) fails NotATree {}
  expect printer.outline([]) fails NotATree {}
}
