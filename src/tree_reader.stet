// Reads one tree after another, with the scanner where it can, and otherwise with the parser.
import ./catalog { Catalog, Tree }
import ./newick { Parser, SyntaxError }
import ./scanner { Scanner }

pub type TreeReader {
  pub readonly catalog: Catalog,
  scanner: Scanner,
  parser: Parser,
  was_scanned: Bool = false,
}

pub fn TreeReader.new() -> TreeReader {
  TreeReader { catalog: Catalog.new(), scanner: Scanner.new(), parser: Parser.new() }
}

// Reads the tree that starts the text and returns its size, if the scanner can.
pub fn TreeReader.scan(edit self, text: [u8]) -> Size? {
  @was_scanned = true
  @scanner.read(text, edit @catalog)
}

// Reads the first tree, and returns where it ends, or none if there are only blanks and comments.
pub fn TreeReader.parse(edit self, text: [u8]) -> Size? fails SyntaxError {
  @was_scanned = false
  @parser.read(text, edit @catalog)
}

pub fn TreeReader.tree(self) -> Tree {
  if @was_scanned { @scanner.tree() } else { @parser.tree() }
}

pub fn TreeReader.take_annotation_count(edit self) -> Int {
  replace(edit @parser.annotation_count, 0)
}
