import ./archive
import ./block_encoder { Encoded, Encoder, RunSize }
import ./files { Output }
import ./frequencies
import ./shape_counts
import ./unpacking
import ./pieces
import ./tree_reader { TreeReader }

// Packs a text in memory. A small `piece_size` makes many blocks out of a few trees.
pub fn pack(text: [u8], piece_size: Size, batch_size: Size = 3) -> List<u8> {
  var splitter = pieces.Splitter.new(piece_size), unread: List<u8>? = text.list()
  var all = List<pieces.Piece>(), packer = archive.Packer.new(), file = List<u8>()
  while splitter.next(() => unread.take()) is some(piece) { all.push(piece) }
  for batch in all.chunks(batch_size) { file.append(packer.add(batch)) }
  file + packer.finish()
}

pub const short_run = RunSize { trees: 5, nodes: 1 }

pub fn encode_block(text: [u8], full_run: RunSize = short_run) -> Encoded {
  var reader = TreeReader.new(), encoder = Encoder.new(full_run), at = 0
  while reader.parse(text[at..]) is some(size) {
    encoder.put(reader.tree(), reader.catalog)
    at += size
  }

  encoder.finish()
}

// Collects what's printed, on any core.
pub locked type Printed { pub bytes: List<u8> = [] }

pub Printed is Stdout {
  fn write(edit self, data: [u8]) { @bytes.extend(data) }

  fn flush(self) -> Stdout.flush { :done }

  fn write_unbuffered(edit self, data: [u8], _more_ms: Int) -> Stdout.write_unbuffered {
    @bytes.extend(data)
    :done
  }
}

pub fn open(file: [u8]) -> archive.Archive { archive.open(:memory(file)) }

pub type Query = unpack | clades | shapes

pub fn answer(query: Query, packed: archive.Archive) -> Text {
  var printed = Printed {}
  with Stdout = edit printed {
    match query {
      :unpack => unpacking.unpack(packed, Output {})
      :clades => frequencies.write_clades(packed, Output {})
      :shapes => shape_counts.write(packed, Output {})
    }
  }

  printed.bytes.utf8_lossy()
}
