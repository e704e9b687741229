// Rebuilds a tree from its set of clades, and prints it in Newick format.
//
// Children are printed in the standard order, which is by the first of their species' names.
import ./catalog { Catalog, CladeId }
import ./newick

// Two of the clades cross, or they leave a gap, or they don't have one root.
pub data NotATree {}

// What printing needs to know about a catalog, worked out once.
pub type Printer {
  pub readonly catalog: read Catalog,
  ranks: List<u32>,
  labels: List<List<u8>>,  // Each species' name, in quotes if it needs them.
}

// The clades of a tree, linked in the order that their text ends. The numbers here are positions in
// the tree's list of clades.
pub type Outline { nodes: List<Node> }

type Node {
  species: u32?,  // This is none for an ancestor.
  first_leaf: u32,
  next: u32 = 0,           // The root has no next node.
  opened_groups: u32 = 0,  // How many parentheses open just before this leaf.
  has_next_sibling: Bool = false,
}

pub fn Printer.new(catalog: read Catalog) -> Printer {
  labels = List.filled_by(catalog.species_count(), species => label(catalog.name(species)))
  Printer { catalog, ranks: catalog.name_ranks(), labels }
}

// Returns a name as Newick spells it.
pub fn label(name: [u8]) -> List<u8> {
  if name.find_in(newick.delimiters) is none { return name }
  concat(["'", name.replace("'", "''"), "'"])
}

// Works out how distinct clades nest. Each has to come after the clades inside it.
pub fn Printer.outline(self, clades: [CladeId]) -> Outline fails NotATree {
  var nodes = List<Node>(), children = List<u32>(), uncovered = List<u64>()
  nodes.reserve(clades.size)

  // The subtrees that have no parent yet, each under its lowest species.
  var orphans = List<u32?>.filled(@catalog.species_count(), none), orphan_count = 0
  for position, id in clades {
    clade = @catalog.clades[id]
    if clade.size == 1 {
      nodes.push(Node { species: clade.lowest_species, first_leaf: u32(position) })
    } else {
      uncovered.clear()
      uncovered.extend(@catalog.sets.row(id))
      @find_children(clades, edit uncovered, edit orphans, edit children)
      children.sort_by(child => @ranks[clades[child]])
      add_parent(edit nodes, children)
      orphan_count -= children.size
    }

    orphans[clade.lowest_species] = u32(position)
    orphan_count += 1
  }

  if orphan_count != 1 { fail NotATree {} }
  Outline { nodes }
}

// Takes orphans until they cover a set of species. The lowest species that's still uncovered has to
// be the lowest of the next child.
fn Printer.find_children(
  self,
  clades: [CladeId],
  edit uncovered: [u64],
  edit orphans: [u32?],
  edit children: List<u32>,
) {
  children.clear()
  for column in 0..uncovered.size {
    while uncovered[column] != 0 {
      species = 64 * column + uncovered[column].trailing_zeros()
      child = orphans[species].take() else fail NotATree {}
      for i, word in @catalog.sets.row(clades[child]) {
        if word & ~uncovered[i] != 0 { fail NotATree {} }
        uncovered[i] ^= word
      }

      children.push(child)
    }
  }
}

fn add_parent(edit nodes: List<Node>, children: [u32]) {
  for i in 1..children.size {
    nodes[children[i - 1]].next = nodes[children[i]].first_leaf
    nodes[children[i - 1]].has_next_sibling = true
  }

  first_leaf = nodes[children[0]].first_leaf
  nodes[first_leaf].opened_groups += 1
  nodes[children[children.size - 1]].next = u32(nodes.size)
  nodes.push(Node { species: none, first_leaf })
}

// Appends one line. A clade whose position is past the end of `lengths` gets no length.
pub fn Printer.print(self, outline: Outline, lengths: [Int], edit output: List<u8>) {
  root = outline.nodes.size - 1
  var position = outline.nodes[root].first_leaf
  loop {
    node = outline.nodes[position]
    if node.species is some(species) {
      for _ in 0..node.opened_groups { output.push('(') }
      output.extend(@labels[species])
    } else {
      output.push(')')
    }

    if lengths.get(position) is some(length) {
      output.push(':')
      output.extend_number(length, 10)
    }

    if position == root { break }
    if node.has_next_sibling { output.push(',') }
    position = node.next
  }

  output.extend(";\n")
}
