// Prints trees in Newick format, one to a line.
//
// Each node is printed by the same three wide stores, which are for the comma and parentheses
// before it, its label and its length. Each store overwrites what the last one had too much.
import hint
import cpu/simd512
import ./catalog { Catalog, CladeId }
import ./id_set { IdSet }
import ./newick
import ./outline { Outline }
import ./page { Page }
import ./range_coder { Damaged }

const max_lead = 16
const max_label = 32
const max_digits = 8

// The most that a node adds to its label: two parentheses, a comma, a colon, a sign and 19 digits.
const max_node_size = 24
const store_margin = 64

pub type Printer {
  pub readonly catalog: read Catalog,
  pub readonly outline: Outline,
  leaves: List<CladeId> = [],  // The species that the labels are for.
  labels: List<Label> = [],    // One for each leaf, and then one for all the ancestors.
  labels_size: Size = 0,
  digits: List<u64> = [],  // Each node's length as text, if that fits.
  digit_counts: List<u32> = [],  // This is over `max_digits` if it doesn't.
  ends: List<Int> = [],  // Where each node's text ends in the last line, if that began at `origin`.
  origin: Size = 0,
  line_start: Size = 0,
  scratch: List<u8> = [],
  differences: IdSet = IdSet.new(),  // Scratch space too.
}

// The text has the label and a colon, if they fit. The size is without the colon.
type Label { text: [u8; max_label], size: Size }

fn Label.of(spelling: [u8]) -> Label {
  var text = [u8(':'); max_label]
  if spelling.size < max_label { text[..spelling.size].copy_from(spelling) }
  Label { text, size: spelling.size }
}

// The catalog has to be a sorted one.
pub fn Printer.new(catalog: read Catalog) -> Printer {
  Printer { catalog, outline: Outline.new(catalog) }
}

// Appends a name as Newick spells it.
pub fn spell(name: [u8], edit text: List<u8>) {
  if name.find_in(newick.delimiters) is none { return text.extend(name) }
  text.append(concat(["'", name.replace("'", "''"), "'"]))
}

// Changes the shape to be printed, which starts with no clades. It drops each of these distinct
// clades that the shape has, and adds the others.
pub fn Printer.turn_over(edit self, turnover: [CladeId]) fails Damaged {
  if @outline.turn_over(turnover, @catalog) { @update_labels() }
}

// Sets the shape to be printed. A clade that's listed twice is left out.
pub fn Printer.set_shape(edit self, clades: [CladeId]) fails Damaged {
  var turnover = List<CladeId>()
  @differences.clear()
  for clade in @outline.clades { @differences.flip(clade) }
  for clade in clades { @differences.flip(clade) }
  @differences.list_into(edit turnover)
  @turn_over(turnover)
}

fn Printer.update_labels(edit self) {
  leaves = @outline.clades[..@outline.leaf_count]
  if leaves == @leaves { return }

  @leaves = leaves
  @labels.clear()
  for leaf in leaves {
    @scratch.clear()
    spell(@catalog.name(leaf), edit @scratch)
    @labels.push(Label.of(@scratch))
  }

  @labels.push(Label.of(")"))
  @labels_size = @labels.sum(label => label.size)
}

// The lengths are by the outline's nodes. If the root has none, they're one fewer.
pub simd fn Printer.print(edit self, lengths: [Int], edit page: Page) {
  @digits.grow_to(@outline.clades.size, 0)
  @digit_counts.grow_to(@outline.clades.size, 0)
  @ends.grow_to(@outline.clades.size, 0)
  (@origin, @line_start) = (page.size, page.size)
  to_digits(lengths, edit @digits[..lengths.size], edit @digit_counts[..lengths.size])
  @print_line(lengths, true, edit page)
}

// Prints the page's last line again. It has to be the last that was printed with lengths.
pub fn Printer.repeat(edit self, edit page: Page) {
  page.repeat_from(replace(edit @line_start, page.size))
}

// Changes a length in that line.
pub simd fn Printer.revise(edit self, node: Size, length: Int, edit page: Page) {
  simd512.enable()
  old_end = @ends[node]
  end = @line_start + old_end - @origin
  var start = end - 1
  while page.bytes[start - 1] != ':' { start -= 1 }

  @scratch.clear()
  @scratch.extend_number(length, 10)
  page.replace(start, end, @scratch)
  growth = start + @scratch.size - end
  if growth == 0 { return }
  for edit later in @ends[..@outline.clades.size] {
    later = later +% if later >= old_end { growth } else { 0 }
  }
}

pub simd fn Printer.print_shape(edit self, edit page: Page) { @print_line([], false, edit page) }

inline fn Printer.print_line(edit self, lengths: [Int], has_lengths: Bool, edit page: Page) {
  root = @outline.clades.size - 1
  page.make_room(@labels_size + @outline.clades.size * max_node_size + store_margin)
  var node = 0
  loop {
    @print_any_node(node, lengths.get(node), edit page)
    if has_lengths { @ends[node] = page.size }
    if node == root { break }
    node = @print_small_nodes(@outline.nexts[node], has_lengths, edit page)
  }

  page.add(";\n")
}

// Prints nodes until it comes to the root, or one that's too large for the stores, and returns
// that.
inline fn Printer.print_small_nodes(
  edit self,
  start: u32,
  has_lengths: Bool,
  edit page: Page,
) -> u32 {
  nexts = @outline.nexts[..@outline.nexts.size - 1]
  leads = @outline.leads[..nexts.size]
  digits = @digits[..if has_lengths { nexts.size } else { 0 }]
  digit_counts = @digit_counts[..digits.size]
  edit ends = @ends[..digits.size]
  leaf_count = @outline.leaf_count
  labels = @labels[..leaf_count + 1]
  edit bytes = page.bytes[..]
  var node = start, at = page.size
  while node < nexts.size {
    lead = leads[node]
    label = labels[min(Int(node), leaf_count)]
    label_size = label.size
    digit_count = if has_lengths { digit_counts[node] } else { 0 }
    if lead > max_lead or label_size >= max_label or digit_count > max_digits { break }

    edit room = bytes[at..at + store_margin]
    room[..max_lead].copy_from(",(((((((((((((((")
    room[lead..lead + max_label].copy_from(label.text)
    if has_lengths { room.store_le64(lead + label_size + 1, digits[node]) }
    at += lead + label_size + Int(has_lengths) + digit_count
    if has_lengths { ends[node] = at }
    node = nexts[node]
  }

  page.size = at
  node
}

fn Printer.print_any_node(edit self, node: Int, length: Int?, edit page: Page) {
  hint.no_inline()
  edit text = @scratch
  text.clear()
  if @leaves.get(node) is some(leaf) {
    if node > 0 { text.push(',') }
    text.grow_by(@outline.leads[node] - 1, '(')
    spell(@catalog.name(leaf), edit text)
  } else {
    text.push(')')
  }

  if length is some(given) {
    text.push(':')
    text.extend_number(given, 10)
  }

  page.add(text)
}

// Splits each length into two numbers of four digits, those into four of two, and those into eight.
simd fn to_digits(lengths: [Int], edit digits: [u64], edit counts: [u32]) {
  require digits.size == lengths.size, counts.size == lengths.size

  simd512.enable()
  for i, length in lengths {
    fits = u64.wrap(length) < 100_000_000
    whole = u64.wrap(length) & 0xffff_ffff
    high = (whole * 109_951_163) >> 40
    word = u64(four_digits(u32(high))) | (u64(four_digits(u32.wrap(whole -% high * 10_000))) << 32)
    marked = word | (1 << 56)  // The last digit is printed even if it's 0.
    zero_bits = ((marked -% 1) & ~marked).count_ones() & 56
    digits[i] = (word | 0x3030_3030_3030_3030) >> zero_bits
    counts[i] = if fits { u32(max_digits - zero_bits / 8) } else { max_digits + 1 }
  }
}

// The first digit goes in the lowest byte. The products and shifts divide by 100, and then by 10.
inline fn four_digits(number: u32) -> u32 {
  hundreds = (number *% 5243) >> 19
  pairs = (number <<% 16) -% hundreds *% ((100 << 16) - 1)
  tens = ((pairs *% 103) >> 10) & 0x000f_000f
  (pairs <<% 8) -% tens *% ((10 << 8) - 1)
}
