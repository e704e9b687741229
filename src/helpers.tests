import crc
import ./archive
import ./bitsets
import ./block { RunKind }
import ./block_decoder { Run }
import ./block_encoder { Encoded, Encoder }
import ./catalog { Catalog, CladeId }
import ./decimals { Places }
import ./files { Output }
import ./frequencies
import ./newick { Parser, SyntaxError }
import ./nexus { Stage }
import ./packing
import ./run_choice { RunSize }
import ./shape_counts
import ./tree_reader { TreeReader }
import ./unpacking

// Packs a text in memory. A small `block_size` makes many blocks out of a few trees.
pub fn pack(
  text: [u8],
  block_size: Size,
  read_size: Size = 50,
  places: Places? = none,
) -> List<u8> {
  pack_with(text, packing.Options {
    places,
    block: max(block_size, 1),
    read: read_size,
    run: short_run,
  })
}

pub fn pack_with(text: [u8], options: packing.Options) -> List<u8> {
  var printed = Printed {}
  with Stdout = edit printed {
    packing.pack(:seekable(:memory(text)), options, Output {}, _ => {})
  }

  printed.bytes
}

pub const short_run = RunSize { trees: 5, nodes: 1 }

pub fn encode_block(text: [u8], full_run: RunSize = short_run) -> Encoded {
  var reader = TreeReader.new(), encoder = Encoder.new(full_run), at = 0
  var stage = Stage.newick
  while reader.parse(text[at..], edit stage) is (:tree, size) {
    encoder.put(reader.tree(), reader.catalog)
    at += size
  }

  encoder.finish()
}

// Collects what's printed, on any core.
pub locked type Printed { pub bytes: List<u8> = [] }

pub Printed is Stdout {
  fn write(edit self, data: [u8]) { @bytes.extend(data) }

  fn flush(self) -> Stdout.flush { :done }

  fn write_unbuffered(edit self, data: [u8], _more_ms: Int) -> Stdout.write_unbuffered {
    @bytes.extend(data)
    :done
  }
}

// Puts a good checksum on the end of a made-up file.
pub fn sealed(contents: [u8]) -> List<u8> { concat([contents, crc.crc32(0, contents).le_bytes()]) }

pub fn open(file: [u8]) -> archive.Archive { archive.open(:memory(file)) }

// Lists the kinds of run in the first block.
pub fn run_kinds(packed: archive.Archive) -> List<RunKind> {
  var decoder = packed.decoder(packed.blocks[0]), run = Run {}, kinds = List<RunKind>()
  while decoder.next(edit run) { kinds.push(run.kind) }
  kinds
}

pub type Query = unpack | clades | shapes

// Only `clades` leaves species out.
pub fn answer(query: Query, packed: archive.Archive, without: [Text] = []) -> Text {
  var printed = Printed {}
  with Stdout = edit printed {
    match query {
      :unpack => unpacking.unpack(packed, Output {})
      :clades => frequencies.write_clades(packed, without.map(name => name.bytes.list()), Output {})
      :shapes => shape_counts.write(packed, Output {})
    }
  }

  printed.bytes.utf8_lossy()
}

pub data Sample { catalog: Catalog, trees: List<KeptTree>, annotation_count: Int }
pub data KeptTree { clades: List<CladeId>, lengths: List<Int> }

// Reads the first Newick tree, and returns where it ends, or none if there's only filler.
pub fn parse(edit parser: Parser, text: [u8], edit catalog: Catalog) -> Size? fails SyntaxError {
  var stage = Stage.newick
  if stage.read(text, edit parser, edit catalog) is (:tree, size) { size } else { none }
}

// Reads all the trees with the plain parser, and counts their clades.
pub fn read_sample(text: [u8]) -> Sample fails SyntaxError {
  var parser = Parser.new(), catalog = Catalog.new(), trees = List<KeptTree>(), at = 0
  loop {
    size = parse(edit parser, text[at..], edit catalog) catch e {
      fail SyntaxError { ..e, offset: at + e.offset }
    }

    at += size else break
    for id in parser.tree().clades { catalog.tally(id, 1) }
    trees.push(KeptTree { clades: parser.tree().clades, lengths: parser.tree().lengths })
  }

  Sample { catalog, trees, annotation_count: parser.annotation_count }
}

// Returns the names of a clade's species, in order.
pub fn names_in(catalog: Catalog, id: CladeId) -> List<[u8]> {
  members(catalog.sets.row(id)).map(species => catalog.name(species)).sorted()
}

// Returns a bitset's members in rising order.
pub fn members(row: [u64]) -> List<Size> {
  var found = List<Size>()
  for column, word in row { bitsets.each_bit(word, bit => found.push(64 * column + bit)) }
  found
}
