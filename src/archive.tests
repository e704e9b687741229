import random
import ./block_packer { BadTree }
import ./groups { NoSuchSpecies }
import ./helpers { answer, pack }
import ./model
import ./packing { NoTrees, Options }
import ./pieces { Position }
import ./samples
import ./version1/writer

fn unpack(file: [u8]) -> Text { answer(:unpack, open(:memory(file))) }

test "every tree comes back, in the standard order" (seed: Int, size: u8, piece_size: u16) {
  trees = samples.sample(seed, 1 + Int(size) % 70, 10)
  expect unpack(pack(model.text_of(trees), piece_size)) == model.standard_text_of(trees)
}

test "a block of more trees than the window holds" {
  trees = samples.sample(each(1, 2, 3), 9, 300)
  expect unpack(pack(model.text_of(trees), 1 << 20)) == model.standard_text_of(trees)
}

test "a sample must have a tree" {
  expect pack(each("", "\n", "[none]"), 10) fails NoTrees { end: none }
}

test "neither the order of children nor the size of the reads changes a byte" (
  seed: Int,
  piece_size: u16,
) {
  var rng = random.new(seed)
  trees = samples.sample(seed, 12, 15)
  shuffled = samples.shuffled(trees, edit rng)
  expect pack(model.text_of(trees), piece_size, 1)
    == pack(model.text_of(shuffled), piece_size, 4000)
}

test "the first bad tree is reported by its place in the whole input" {
  expect pack("a;\nb;\nc; (d:1,e);\n(f;", each(1, 5, 100)) fails BadTree {
    position: Position { line: 3, column: 10 },
    problem: :expected_length,
  }
}

// In blocks of 60 bytes, this makes several, and uses every part of the format.
const small_sample = """
  ((ab:10,ac:20):5,(d:7,'e f':8):9);
  ((ab:10,d:6):4,(ac:25,'e f':-8):9):3;
  ((ab:11,ac:20):5,(d:7,'e f':8):9);
  (ab:1000000,d:7,g:0);
  ((ab:12,ac:20):5,(d:7,'e f':8):9);
  ((ab:1,d:1):2,g:3);
  ((ab:1,d:1):2,g:3);
  ((ab:1,d:1):2,g:3);
  ((ab:4,d:4):5,g:9);
  (ab:8,(d:2,g:2):6);

  """

test "a file that's cut short or has any bit flipped is refused before a tree is decoded" {
  file = pack(small_sample, 60)
  expect unpack(file) == small_sample
  for at in 0..file.size {
    expect helpers.open(file[..at]) fails
    for bit in 0..8 {
      var damaged = copy file
      damaged[at] ^= u8(1) << bit
      expect helpers.open(damaged) fails
    }
  }
}

test "other files and other versions are told apart from damage" {
  expect helpers.open("(a:1,b:1);") fails WrongFormat.not_packed
  expect helpers.open("TPAK9 and so on") fails WrongFormat.unknown_version('9')
  expect helpers.open(pack("a;", 1).repeat(2)) fails Damaged {}
}

const version1_trees: [u8] = embed "../test/golden/version1.nwk"
const version1_file: [u8] = embed "../test/golden/version1.tpak"

// A round trip would still pass if the encoder and the decoder changed together, while people's old
// files stopped opening. A change that fails here needs a new format version.
test "a file that version 1 wrote still gives its trees" {
  expect unpack(version1_file).bytes == version1_trees
  expect writer.pack([version1_trees.utf8_lossy()]) == version1_file
}

// Leaves out the version and the checksum.
fn body(file: [u8]) -> [u8] { file[seal.header_size..file.size - seal.checksum_size] }

const version2_trees: [u8] = embed "../test/golden/version2.nwk"
const version2_file: [u8] = embed "../test/golden/version2.tpak"

test "a file that version 2 wrote still gives its trees" {
  expect unpack(version2_file).bytes == version2_trees
  expect body(helpers.pack_with(version2_trees, Options {})) == body(version2_file)
}

const version3_trees: [u8] = embed "../test/golden/version3.nwk"
const version3_file: [u8] = embed "../test/golden/version3.tpak"

test "a file that version 3 wrote still gives its trees" {
  expect unpack(version3_file).bytes == version3_trees
  expect body(helpers.pack_with(version3_trees, Options { places: 3 })) == body(version3_file)
}

const version4_trees: [u8] = embed "../test/golden/version4.nwk"
const version4_file: [u8] = embed "../test/golden/version4.tpak"
const version5_file: [u8] = embed "../test/golden/version5.tpak"

test "files that versions 4 and 5 wrote, with irregular ages, still give their trees" {
  expect unpack(version4_file).bytes == version4_trees
  expect unpack(version5_file).bytes == version4_trees
  expect helpers.run_kinds(helpers.open(version4_file)).has(:irregular_ages)
  expect helpers.pack_with(version4_trees, Options {}) == version4_file
  expect helpers.pack_with(version4_trees, Options { places: 0 }) == version5_file
}

const version1_empty: [u8] = embed "../test/golden/version1_empty.tpak"
const version2_empty: [u8] = embed "../test/golden/version2_empty.tpak"

test "a file of no trees that version 1 or 2 wrote still opens" {
  file = each(version1_empty, version2_empty)
  expect unpack(file) == ""
  expect answer(:clades, helpers.open(file)) == "trees\tfrequency\tclade\n"
  expect answer(:shapes, helpers.open(file)) == "trees\tfrequency\tshape\n"
  expect answer(:clades, helpers.open(file), without: ["a"]) fails NoSuchSpecies { .. }
}

// Flips these bits of one byte, and mends the checksum.
fn forgery(file: [u8], at: Int, bits: Int) -> List<u8> {
  var contents = copy file[..file.size - seal.checksum_size]
  contents[at] ^= u8(bits)
  helpers.sealed(contents)
}

test "a forged file with over 18 places is refused" {
  places = version3_file[seal.header_size]
  expect helpers.open(forgery(version3_file, seal.header_size, places ^ 19)) fails Damaged {}
}

// Tries each change at each byte. No command may panic, and any trees that come out have to come
// back when they're packed again, in blocks of this size.
fn expect_forgeries_are_harmless(file: [u8], changes: [Int], block_size: Size) {
  for at in seal.header_size..file.size - seal.checksum_size {
    for bits in changes {
      packed = helpers.open(forgery(file, at, bits)) catch Damaged {} { continue }
      _ = answer(:clades, packed) catch Damaged {} { "" }
      _ = answer(:clades, packed, without: ["d"]) catch Damaged {} | NoSuchSpecies { .. } { "" }
      _ = answer(:shapes, packed) catch Damaged {} { "" }
      text = answer(:unpack, packed) catch Damaged {} { continue }
      expect unpack(pack(text, block_size, places: packed.places)) == text
      if packed.places == 0 { expect unpack(pack(text, block_size)) == text }
    }
  }
}

const single_bits = [1, 2, 4, 8, 16, 32, 64, 128]

test "a forged file with a good checksum is refused, or else gives well-formed trees" {
  file = pack(small_sample, 60, places: each(none, 2))
  expect_forgeries_are_harmless(file, List.filled_by(37, i => 1 + 7 * i), 60)
}

test "a forged run of rough ages is refused, or else gives well-formed trees" {
  text = List
    .filled_by(6, i => "((a:{100 * i},b:{100 * i + i % 3}):{50 + i},d:{101 * i + 49});")
    .join("")
  file = pack(text + "(a:90,(b:8,d:9):81);", 1000, places: 0)
  expect_forgeries_are_harmless(file, single_bits, 1000)
}

test "a forged run of irregular ages is refused, or else gives well-formed trees" {
  text = [1, 2, 3, 4, 4, 5, 5]
    .map(i => "((a:{1000 * i},b:{1000 * i + i % 2}):{50 + i},d:{1001 * i + 50});")
    .join("")
  file = helpers.pack_with(text + "(a:90,(b:8,d:9):81);", Options {})
  expect helpers.run_kinds(helpers.open(file)).has(:irregular_ages)
  expect_forgeries_are_harmless(file, single_bits, 1000)
}
