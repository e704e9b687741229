import random
import ./helpers
import ./model
import ./samples

// A scanner and a parser that share a catalog, so that they give the same ids.
type Pair { scanner: Scanner, catalog: Catalog }

fn Pair.new() -> Pair { Pair { scanner: Scanner.new(), catalog: Catalog.new() } }

// Returns whether the scanner read the text, having checked that the parser then reads the same.
fn Pair.scans(edit self, text: [u8]) -> Bool {
  padded = concat([text, "1:,(x)".repeat(30)])
  before =
    (@scanner.clades[..@scanner.node_count].list(), @scanner.lengths[..@scanner.node_count].list())
  scanned = @scanner.read(padded, edit @catalog)
  var parser = newick.Parser.new()
  parsed = helpers.parse(edit parser, padded, edit @catalog) catch _ { none }
  if scanned is none { return false }

  (ours, theirs) = (@scanner.tree(), parser.tree())
  expect scanned == parsed
  expect ours.clades == theirs.clades
    and ours.lengths == theirs.lengths
    and ours.forks == theirs.forks
  if ours.revision is some(revision) {
    expect Set.of(revision.nodes).size == revision.nodes.size
    expect before.0.all(clade => ours.clades.has(clade) or revision.replaced.has(clade))
    for node, length in ours.lengths {
      if revision.nodes.has(u32(node)) { continue }
      expect (ours.clades[node], length) == (before.0[node], before.1[node])
      expect not revision.replaced.has(ours.clades[node])
    }
  }

  true
}

test "the trees of a search are all scanned, once the first has named the species" (
  seed: Int,
  size: u8,
  search: samples.Search,
) {
  var pair = Pair.new()
  for i, tree in samples.search_sample(seed, 2 + Int(size) % 80, 8, search) {
    expect pair.scans(model.text_of([tree])) == (i > 0)
  }
}

test "lengths of any size or sign, long names and deep ladders are scanned" {
  var pair = Pair.new()
  text = each(
    "(a:123456789,(b:-5,c:+007):12345678):9223372036854775807;".repeat(1),
    "({"x".repeat(31)}:1,({"x".repeat(32)}:2,{"x".repeat(200)}:3):4);",
    "(z:0," + "(".repeat(12) + "a:1" + List.filled_by(12, i => ",s{i}:1):2").join("") + ");",
  )

  expect not pair.scans(text)
  expect pair.scans(text) and pair.scans(text)
}

test "many names that differ only where the hash doesn't look" {
  names = List.filled_by(40, i => "Genus_sp{i + 100}_with_a_long_tail_xx")
  text = "(".repeat(40) + "a:1" + names.map(name => ",{name}:1):2").join("") + ";"
  var pair = Pair.new()
  expect not pair.scans(text)
  expect pair.scans(text) and pair.scans(text)
}

test "a tree with a few bytes changed is declined, or read as the parser reads it" (seed: Int) {
  symbols = "(((),,::;ab10-[]' \n".bytes
  original = "((a:1,(b:22,c:3):12345678):5,((d:6,ab:7):8,(e:9,f:10):11):12);"
  var rng = random.new(seed), pair = Pair.new()
  for _ in 0..200 {
    pair.scanner.whole_reads = 0
    _ = pair.scans(original)
    var text = copy original.bytes
    for _ in 0..=rng.below(3) {
      (at, symbol) = (rng.below(text.size), symbols[rng.below(symbols.size)])
      match rng.below(4) {
        0 => text[at] = symbol
        1 => text.insert(at, symbol)
        2 => text.remove(at)
        else => text.swap(at, rng.below(text.size))
      }
    }

    _ = pair.scans(text)
  }
}

test "only a digit is read as a digit" {
  var pair = Pair.new()
  _ = pair.scans("(a:1,b:1);")
  for byte in 0..256 {
    expect pair.scans(concat(["(a:1", [u8(byte)], "2,b:1);"])) == u8(byte).is_digit()
  }
}

test "a tree with a few new lengths and one new subtree is read as a revision" {
  var pair = Pair.new()
  for _ in 0..2 { _ = pair.scans("(a:1,(((b:2,c:3):4,d:5):6,e:7):8);") }
  expect pair.scans("(a:100,((b:2,(c:3,d:5):4):6,e:77):8);")
  expect pair.scanner.is_revised and pair.scanner.changed.sorted() == [0, 1, 2, 3, 4, 5, 6]
}

fn in_quotes(name: [u8]) -> List<u8> { concat(["'", name.replace("'", "''"), "'"]) }

// Has the catalog learn a name, and then puts its bytes in a tree without quotes, at each leaf.
fn expect_no_false_name(name: [u8]) {
  var pair = Pair.new()
  _ = pair.scans(concat(["(", in_quotes(name), ":1,(x:2,y:3):4);"]))
  for (before, after) in [("(", ":1,(x:2,y:3):4);"), ("(x:1,(", ":2,y:3):4);"), ("(x:1,", ":2);")] {
    // The first is read whole, and the last is compared with the tree before it.
    for leaf in [name, "a".bytes, "a".bytes, name] { _ = pair.scans(concat([before, leaf, after])) }
  }
}

test "text that spells a quoted name is read as the parser reads it, whatever byte it has" {
  byte = [u8(each(32..256))]
  if byte == [127] { return }
  expect_no_false_name(byte)
  for size in [1, 40] {
    word = "a".repeat(size)
    expect_no_false_name(concat([byte, word]))
    expect_no_false_name(concat([word, byte]))
    expect_no_false_name(concat([word, byte, word]))
  }
}

test "a name with quotes, comments, marks or whole branches in it is read as the parser reads it" {
  bits = ["", " ", "'", "[x]", "[&U]", "(", ")", ",", ":1", ";"]
  (before, after) = (bits[each(0..bits.size)], bits[each(0..bits.size)])
  expect_no_false_name("{before}a{after}")
  expect_no_false_name("a{before}{after}a")
}
