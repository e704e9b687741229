// Prints trees in Newick format, one to a line.
//
// Each node is printed by the same three wide stores, which are for the comma and parentheses
// before it, its label and its length. Each store overwrites what the last one had too much. A
// length with a decimal point is printed the plain way.
import ./catalog { Catalog, CladeId }
import ./decimals { Places }
import ./digits { Digits, max_digits }
import ./format { Damaged }
import ./id_set { IdSet }
import ./newick
import ./outline { Outline }
import ./page { Page }

const max_lead = 16
const max_label = 32

// The most that a node adds to its label: two parentheses, a comma, a colon, a sign and 19 digits.
const max_node_size = 24
const store_margin = 64

pub type Printer {
  pub readonly catalog: read Catalog,
  pub readonly outline: Outline,
  places: Places,
  leaves: List<CladeId> = [],  // The species that the labels are for.
  labels: List<Label> = [],    // One for each leaf, and then one for all the ancestors.
  labels_size: Size = 0,
  lengths: List<Int> = [],  // By node.
  digits: Digits = Digits {},
  ends: List<Int> = [],  // Where each node's text ends in the last line, if that began at `origin`.
  origin: Size = 0,
  line_start: Size = 0,
  scratch: List<u8> = [],
  differences: IdSet = IdSet.new(),  // Scratch space too.
}

// The text has the label and a colon, if they fit. The size is without the colon.
type Label { text: [u8; max_label], size: Size }

fn Label.of(spelling: [u8]) -> Label {
  var text = [u8(':'); max_label]
  if spelling.size < max_label { text[..spelling.size].copy_from(spelling) }
  Label { text, size: spelling.size }
}

// The catalog has to be a sorted one.
pub fn Printer.new(catalog: read Catalog, places: Places = 0) -> Printer {
  Printer { catalog, outline: Outline.new(catalog), places }
}

// Appends a name as Newick spells it.
pub fn spell(name: [u8], edit text: List<u8>) {
  if name.find_in(newick.delimiters) is none { return text.extend(name) }
  text.append(concat(["'", name.replace("'", "''"), "'"]))
}

// Changes the shape to be printed, which starts with no clades. It drops each of these distinct
// clades that the shape has, and adds the others. Returns whether the clades that stay have lost
// their lengths.
pub fn Printer.turn_over(edit self, turnover: [CladeId]) -> ignorable Bool fails Damaged {
  is_rearranged = @outline.turn_over(turnover, @catalog)
  if is_rearranged {
    @update_labels()
    @lengths.truncate(@outline.clades.size)
    @lengths.grow_to(@outline.clades.size, 0)
  }

  is_rearranged
}

// Sets the shape to be printed. A clade that's listed twice is left out.
pub fn Printer.set_shape(edit self, clades: [CladeId]) fails Damaged {
  var turnover = List<CladeId>()
  @differences.clear()
  for clade in @outline.clades { @differences.flip(clade) }
  for clade in clades { @differences.flip(clade) }
  @differences.list_into(edit turnover)
  @turn_over(turnover)
}

fn Printer.update_labels(edit self) {
  leaves = @outline.clades[..@outline.leaf_count]
  if leaves == @leaves { return }

  @leaves = leaves
  @labels.clear()
  for leaf in leaves {
    @scratch.clear()
    spell(@catalog.name(leaf), edit @scratch)
    @labels.push(Label.of(@scratch))
  }

  @labels.push(Label.of(")"))
  @labels_size = @labels.sum(label => label.size)
}

// Has `fill` give the length of each of the outline's nodes.
pub inline fn Printer.set_lengths<E>(edit self, fill: fn(Outline, edit [Int]) fails E) fails E {
  fill(@outline, edit @lengths)
  @digits.set_all(@lengths)
}

// Changes one of them, and leaves its text in `scratch`.
pub fn Printer.set_length(edit self, node: Size, length: Int) {
  @scratch.clear()
  decimals.print(length, @places, edit @scratch)
  @lengths[node] = length
  @digits.set(node, length, @scratch)
}

pub simd fn Printer.print_shape(edit self, edit page: Page) {
  @print_line(:shape, false, edit page)
}

pub simd fn Printer.print(edit self, has_root_length: Bool, edit page: Page) {
  @print_line(:tree, has_root_length, edit page)
}

// Prints a line that can be repeated and revised.
pub simd fn Printer.print_draft(edit self, has_root_length: Bool, edit page: Page) {
  @ends.grow_to(@lengths.size, 0)
  (@origin, @line_start) = (page.size, page.size)
  @print_line(:draft, has_root_length, edit page)
}

// Prints the page's last line again. It has to be the latest draft, or a copy of that.
pub fn Printer.repeat(edit self, edit page: Page) {
  page.repeat_from(replace(edit @line_start, page.size))
}

// Changes a length in that line.
pub simd fn Printer.revise(edit self, node: Size, length: Int, edit page: Page) {
  old_end = @ends[node]
  end = @line_start + old_end - @origin
  var start = end - @digits.counts[node]
  if @digits.counts[node] > max_digits or @places > 0 {
    @scratch.clear()
    decimals.print(@lengths[node], @places, edit @scratch)
    start = end - @scratch.size
  }

  @set_length(node, length)
  page.replace(start, end, @scratch)
  growth = start + @scratch.size - end
  if growth == 0 { return }
  for edit later in @ends[..@outline.clades.size] {
    later = later +% if later >= old_end { growth } else { 0 }
  }
}

type Line = shape | tree | draft

inline fn Printer.print_line(edit self, line: Line, has_root_length: Bool, edit page: Page) {
  root = @outline.clades.size - 1
  page.make_room(@labels_size + @outline.clades.size * max_node_size + store_margin)
  var node = 0
  loop {
    has_length = if node == root { has_root_length } else { line is not :shape }
    @print_any_node(node, if has_length { @lengths[node] } else { none }, edit page)
    if line is :draft { @ends[node] = page.size }
    if node == root { break }
    node = @outline.nexts[node]
    if @places == 0 { node = @print_small_nodes(u32(node), line, edit page) }
  }

  page.add(";\n")
}

// Prints nodes until it comes to the root, or one that's too large for the stores, and returns
// that.
inline fn Printer.print_small_nodes(edit self, start: u32, line: Line, edit page: Page) -> u32 {
  nexts = @outline.nexts[..@outline.nexts.size - 1]
  leads = @outline.leads[..nexts.size]
  has_lengths = line is not :shape
  words = @digits.words[..if has_lengths { nexts.size } else { 0 }]
  digit_counts = @digits.counts[..words.size]
  edit ends = @ends[..if line is :draft { nexts.size } else { 0 }]
  leaf_count = @outline.leaf_count
  labels = @labels[..leaf_count + 1]
  edit bytes = page.bytes[..]
  var node = start, at = page.size
  while node < nexts.size {
    lead = leads[node]
    label = labels[min(Int(node), leaf_count)]
    label_size = label.size
    digit_count = if has_lengths { digit_counts[node] } else { 0 }
    if lead > max_lead or label_size >= max_label or digit_count > max_digits { break }

    edit room = bytes[at..at + store_margin]
    room[..max_lead].copy_from(",(((((((((((((((")
    room[lead..lead + max_label].copy_from(label.text)
    if has_lengths { room.store_le64(lead + label_size + 1, words[node]) }
    at += lead + label_size + Int(has_lengths) + digit_count
    if line is :draft { ends[node] = at }
    node = nexts[node]
  }

  page.size = at
  node
}

fn Printer.print_any_node(edit self, node: Int, length: Int?, edit page: Page) {
  edit text = @scratch
  text.clear()
  if @leaves.get(node) is some(leaf) {
    if node > 0 { text.push(',') }
    text.grow_by(@outline.leads[node] - 1, '(')
    spell(@catalog.name(leaf), edit text)
  } else {
    text.push(')')
  }

  if length is some(given) {
    text.push(':')
    decimals.print(given, @places, edit text)
  }

  page.add(text)
}
