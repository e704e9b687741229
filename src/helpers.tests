import ./archive
import ./block_encoder { Encoded, Encoder, RunSize }
import ./files { Output }
import ./frequencies
import ./shape_counts
import ./unpacking
import ./packing
import ./tree_reader { TreeReader }

// Packs a text in memory. A small `block_size` makes many blocks out of a few trees.
pub fn pack(text: [u8], block_size: Size, read_size: Size = 50) -> List<u8> {
  pack_with(text, packing.Sizes { block: max(block_size, 1), read: read_size, run: short_run })
}

pub fn pack_with(text: [u8], sizes: packing.Sizes) -> List<u8> {
  var printed = Printed {}
  with Stdout = edit printed {
    packing.pack_file(:memory(text), sizes, Output {}, _ => {})
  }

  printed.bytes
}

pub const short_run = RunSize { trees: 5, nodes: 1 }

pub fn encode_block(text: [u8], full_run: RunSize = short_run) -> Encoded {
  var reader = TreeReader.new(), encoder = Encoder.new(full_run), at = 0
  while reader.parse(text[at..]) is some(size) {
    encoder.put(reader.tree(), reader.catalog)
    at += size
  }

  encoder.finish()
}

// Collects what's printed, on any core.
pub locked type Printed { pub bytes: List<u8> = [] }

pub Printed is Stdout {
  fn write(edit self, data: [u8]) { @bytes.extend(data) }

  fn flush(self) -> Stdout.flush { :done }

  fn write_unbuffered(edit self, data: [u8], _more_ms: Int) -> Stdout.write_unbuffered {
    @bytes.extend(data)
    :done
  }
}

pub fn open(file: [u8]) -> archive.Archive { archive.open(:memory(file)) }

pub type Query = unpack | clades | shapes

pub fn answer(query: Query, packed: archive.Archive) -> Text {
  var printed = Printed {}
  with Stdout = edit printed {
    match query {
      :unpack => unpacking.unpack(packed, Output {})
      :clades => frequencies.write_clades(packed, Output {})
      :shapes => shape_counts.write(packed, Output {})
    }
  }

  printed.bytes.utf8_lossy()
}
