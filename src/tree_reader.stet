// Reads one tree after another, with the scanner where it can, and otherwise with the parser.
import ./catalog { Catalog, CladeId, Tree }
import ./newick { Parser, SyntaxError }
import ./scanner { Scanner }

pub type TreeReader {
  pub readonly catalog: Catalog,
  scanner: Scanner,
  parser: Parser,
  was_scanned: Bool = false,
}

pub fn TreeReader.new() -> TreeReader {
  TreeReader { catalog: Catalog.new(), scanner: Scanner.new(), parser: Parser.new() }
}

// Reads the tree that starts the text and returns its size, if the scanner can.
pub fn TreeReader.scan(edit self, text: [u8]) -> Size? {
  @was_scanned = true
  @scanner.read(text, edit @catalog)
}

// Reads the first tree, and returns where it ends, or none if there are only blanks and comments.
pub fn TreeReader.parse(edit self, text: [u8]) -> Size? fails SyntaxError {
  @was_scanned = false
  @parser.read(text, edit @catalog)
}

pub fn TreeReader.tree(self) -> Tree {
  if @was_scanned { @scanner.tree() } else { @parser.tree() }
}

pub fn TreeReader.take_annotation_count(edit self) -> Int {
  replace(edit @parser.annotation_count, 0)
}

pub data Sample { catalog: Catalog, trees: List<KeptTree>, annotation_count: Int }
pub data KeptTree { clades: List<CladeId>, lengths: List<Int> }

pub fn read_sample(text: [u8]) -> Sample fails SyntaxError {
  if newick.is_nexus(text) { fail SyntaxError { offset: 0, problem: :nexus } }

  var reader = TreeReader.new(), trees = List<KeptTree>(), at: Size = 0
  loop {
    at = text.skip(at, newick.blanks)
    size = (reader.scan(text[at..]) else reader.parse(text[at..])) catch e {
      fail SyntaxError { ..e, offset: at + e.offset }
    }

    at += size else break
    trees.push(KeptTree { clades: reader.tree().clades, lengths: reader.tree().lengths })
  }

  for tree in trees {
    for id in tree.clades { reader.catalog.tally(id, 1) }
  }

  Sample { annotation_count: reader.take_annotation_count(), catalog: reader.catalog, trees }
}
