// Reads one tree after another, with the scanner where it can, and otherwise with the parser.
import ./catalog { Catalog, Tree }
import ./decimals { Places }
import ./newick { Parser, SyntaxError }
import ./nexus { Next, Stage }
import ./scanner { Scanner }

pub type TreeReader {
  pub readonly catalog: Catalog,
  scanner: Scanner,
  parser: Parser,
  was_scanned: Bool = false,
}

pub fn TreeReader.new(places: Places? = none) -> TreeReader {
  TreeReader { catalog: Catalog.new(), scanner: Scanner.new(), parser: Parser.new(places) }
}

// Reads the tree that starts the text and returns its size, if the scanner can. It only reads
// Newick, with integers.
pub fn TreeReader.scan(edit self, text: [u8], stage: Stage) -> Size? {
  if stage is not :newick or @parser.places is not none { return none }
  @was_scanned = true
  @scanner.read(text, edit @catalog)
}

// Reads whatever comes first, and returns where it ends.
pub fn TreeReader.parse(edit self, text: [u8], edit stage: Stage) -> (Next, Size)
    fails SyntaxError {
  @was_scanned = false
  stage.read(text, edit @parser, edit @catalog)
}

pub fn TreeReader.tree(self) -> Tree {
  if @was_scanned { @scanner.tree() } else { @parser.tree() }
}

pub fn TreeReader.take_annotation_count(edit self) -> Int {
  replace(edit @parser.annotation_count, 0)
}

pub fn TreeReader.take_rounded_count(edit self) -> Int { replace(edit @parser.rounded_count, 0) }
