// A slow, plain model of trees for the tests. It calls none of the program's code.
import random

// An ancestor's name is empty.
pub data Node { name: Text, length: Int?, children: List<Node> }

pub fn Node.species(self) -> List<Text> {
  if @children.is_empty() { [@name] } else { @children.flat_map(child => child.species()).sorted() }
}

pub fn Node.groups(self) -> List<List<Text>> {
  @children.flat_map(child => child.groups()) + [@species()]
}

pub fn Node.in_standard_order(self) -> Node {
  children = @children.map(child => child.in_standard_order()).sorted_by(child => child.species())
  Node { ..self, children }
}

pub fn Node.without_lengths(self) -> Node {
  Node { name: @name, length: none, children: @children.map(child => child.without_lengths()) }
}

pub fn Node.shuffled(self, edit rng: random.Rng) -> Node {
  var children = @children.map(child => child.shuffled(edit rng))
  rng.shuffle(edit children)
  Node { ..self, children }
}

fn Node.newick(self) -> Text {
  inside = @children.map(child => child.newick()).join(",")
  body = if @children.is_empty() { @name } else { "({inside})" }
  if @length is some(length) { "{body}:{length}" } else { body }
}

pub fn text_of(trees: [Node]) -> Text { trees.map(tree => "{tree.newick()};\n").join("") }

pub fn standard_text_of(trees: [Node]) -> Text {
  text_of(trees.map(tree => tree.in_standard_order()))
}

// Returns a sample in which each tree is a changed copy of some earlier one, with its children in a
// random order. Species come and go, and an ancestor may have any number of children.
pub fn sample(seed: Int, species_count: Int, tree_count: Int) -> List<Node> {
  var rng = random.new(seed), trees = List<Node>()
  for number in 0..tree_count {
    var tree = rng.choice(trees) else random_tree(edit rng, species_count)
    for _ in 0..rng.below(4) { tree.change(edit rng, "new{number}_{rng.next()}") }
    tree.length = if rng.chance(0.2) { random_length(edit rng) } else { none }
    trees.push(tree.shuffled(edit rng))
  }

  trees
}

fn random_tree(edit rng: random.Rng, species_count: Int) -> Node {
  var roots = List.filled_by(species_count, i => random_leaf(edit rng, "s{i}"))
  while roots.size > 1 {
    rng.shuffle(edit roots)
    children = roots.split_off(max(0, roots.size - 2 - rng.below(2)))
    roots.push(Node { name: "", length: random_length(edit rng), children })
  }

  roots[0]
}

fn random_leaf(edit rng: random.Rng, name: Str) -> Node {
  Node { name, length: random_length(edit rng), children: [] }
}

fn random_length(edit rng: random.Rng) -> Int {
  match rng.below(30) {
    0 => Int.min_value()
    1 => Int.max_value()
    2 => 0
    else => rng.below(5000) - 100
  }
}

fn Node.change(edit self, edit rng: random.Rng, unused_name: Str) {
  if @children.is_empty() { return }
  chosen = rng.below(@children.size)
  match rng.below(10) {
    0 => @children.push(random_leaf(edit rng, unused_name))
    1 if @children.size > 2 => @children.remove(chosen)
    2 | 3 if @children.size > 2 => {
      children = @children.split_off(@children.size - 2)
      @children.push(Node { name: "", length: random_length(edit rng), children })
    }
    2 | 3 if not @children[chosen].children.is_empty() => {
      dissolved = @children.remove(chosen)
      @children.append(dissolved.children)
    }
    else => {
      @children[chosen].length = random_length(edit rng)
      @children[chosen].change(edit rng, unused_name)
    }
  }
}
