// Makes up samples of the model's trees for the tests. It calls none of the program's code.
import random
import ./model { Node, spelled }

// Puts the children of each tree's ancestors in a random order.
pub fn shuffled(trees: [Node], edit rng: random.Rng) -> List<Node> {
  trees.map(tree => tree.shuffled(edit rng))
}

fn Node.shuffled(self, edit rng: random.Rng) -> Node {
  var children = @children.map(child => child.shuffled(edit rng))
  rng.shuffle(edit children)
  Node { ..self, children }
}

// Returns a sample in which each tree is a changed copy of some earlier one, with its children in a
// random order. Species come and go, and an ancestor may have any number of children.
pub fn sample(seed: Int, species_count: Int, tree_count: Int) -> List<Node> {
  var rng = random.new(seed), trees = List<Node>()
  for number in 0..tree_count {
    var tree = rng.choice(trees) else random_tree(edit rng, species_count)
    for _ in 0..rng.below(4) { tree.change(edit rng, "new{number}_{rng.next()}") }
    tree.length = if rng.chance(0.2) { random_length(edit rng) } else { none }
    trees.push(tree.shuffled(edit rng))
  }

  trees
}

fn random_tree(edit rng: random.Rng, species_count: Int) -> Node {
  var roots = List.filled_by(species_count, i => random_leaf(edit rng, "s{i}"))
  while roots.size > 1 {
    rng.shuffle(edit roots)
    children = roots.split_off(max(0, roots.size - 2 - rng.below(2)))
    roots.push(Node { name: "", length: random_length(edit rng), children })
  }

  roots[0]
}

fn random_leaf(edit rng: random.Rng, name: Str) -> Node {
  Node { name, length: random_length(edit rng), children: [] }
}

fn random_length(edit rng: random.Rng) -> Int {
  match rng.below(30) {
    0 => Int.min_value()
    1 => Int.max_value()
    2 => 0
    else => rng.below(5000) - 100
  }
}

fn Node.change(edit self, edit rng: random.Rng, unused_name: Str) {
  if @children.is_empty() { return }
  chosen = rng.below(@children.size)
  match rng.below(10) {
    0 => @children.push(random_leaf(edit rng, unused_name))
    1 if @children.size > 2 => @children.remove(chosen)
    2 | 3 if @children.size > 2 => {
      children = @children.split_off(@children.size - 2)
      @children.push(Node { name: "", length: random_length(edit rng), children })
    }
    2 | 3 if not @children[chosen].children.is_empty() => {
      dissolved = @children.remove(chosen)
      @children.append(dissolved.children)
    }
    else => {
      @children[chosen].length = random_length(edit rng)
      @children[chosen].change(edit rng, unused_name)
    }
  }
}

// Gives the species names that are easily confused. Each is a small change to an earlier one.
pub fn with_confusing_names(trees: [Node], seed: Int) -> List<Node> {
  var rng = random.new(seed), names = Map<Text, Text>()
  var taken = Set.of(["a".repeat(1 + rng.below(70)), "b".repeat(28 + rng.below(6))])
  for species in trees.flat_map(tree => tree.species()) {
    while not names.has(species) {
      name = name_like(taken.keys()[rng.below(taken.size)], edit rng)
      if name != "" and taken.add(name) { names[species] = name }
    }
  }

  trees.map(tree => tree.renamed(names))
}

fn name_like(name: Str, edit rng: random.Rng) -> Text {
  symbols = if rng.chance(0.9) { "ab09_é" } else { " ()[]':;," }
  var chars = name.char_list()
  symbol = symbols.char_list()[rng.below(symbols.char_count())]
  match rng.below(4) {
    0 => chars.push(symbol)
    1 => chars.insert(0, symbol)
    2 => chars[rng.below(chars.size)] = symbol
    else => chars.truncate(chars.size - 1)
  }

  chars.map(char => "{char}").join("")
}

fn Node.renamed(self, names: Map<Text, Text>) -> Node {
  if @children.is_empty() { return Node { ..self, name: names[@name] } }
  Node { ..self, children: @children.map(child => child.renamed(names)) }
}

// How a search over binary trees goes from one to the next.
pub data Search { is_dated: Bool, renews: Renewal, shuffles: Bool }

// Which lengths are new in each tree.
pub type Renewal = one | every_one | sometimes_all

pub fn search_sample(seed: Int, species_count: Int, tree_count: Int, search: Search) -> List<Node> {
  var rng = random.new(seed)
  var roots = List.filled_by(species_count, i => Node {
    name: "{"Lemur_".repeat(i % 5)}{i}",
    length: 7,
    children: [],
  })

  while roots.size > 1 {
    rng.shuffle(edit roots)
    children = roots.split_off(roots.size - 2)
    roots.push(Node { name: "", length: 500, children })
  }

  var tree = Node { ..roots[0], length: if rng.chance(0.3) { 0 } else { none } }
  List.filled_by(tree_count, _ => {
    for _ in 0..rng.below(3) { tree.swap_neighbors(edit rng) }
    if search.renews == :every_one or (search.renews == :sometimes_all and rng.chance(0.7)) {
      lengths: Lengths = if search.is_dated and rng.chance(0.97) { :exact } else { :unrelated }
      _ = tree.date(edit rng, lengths, (oldest, edit drawn) => oldest + drawn.below(1_000_000))
    } else {
      tree.renew_one(edit rng)
    }

    if search.shuffles { tree.shuffled(edit rng) } else { copy tree }
  })
}

// Somewhere below, swaps a grandchild with its parent's sibling.
fn Node.swap_neighbors(edit self, edit rng: random.Rng) {
  (child, grandchild) = (rng.below(2), rng.below(2))
  if @children[child].children.is_empty() { return }
  if rng.chance(0.6) { return @children[child].swap_neighbors(edit rng) }
  sibling = copy @children[1 - child]
  @children[1 - child] = replace(edit @children[child].children[grandchild], sibling)
}

fn Node.renew_one(edit self, edit rng: random.Rng) {
  if not @children.is_empty() and rng.chance(0.8) {
    return @children[rng.below(2)].renew_one(edit rng)
  }

  if @length is not none { @length = rng.below(10.pow(1 + rng.below(8))) }
}

// How a branch's length follows from the ages at its ends.
type Lengths = exact | rounded_from_tenths | unrelated

// Gives each ancestor an age, after its children, and each branch below it a length. `age_over` is
// told the age of the oldest child, and a tip's is 0. Returns this node's age.
fn Node.date(
  edit self,
  edit rng: random.Rng,
  lengths: Lengths,
  age_over: fn(Int, edit random.Rng) -> Int,
) -> Int {
  ages = List.filled_by(@children.size, i => @children[i].date(edit rng, lengths, age_over))
  age = age_over(ages.max() else return 0, edit rng)
  for i, edit child in @children {
    child.length = match lengths {
      :exact => age - ages[i]
      :rounded_from_tenths => (age - ages[i] + 5) / 10
      :unrelated => rng.below(20_000)
    }
  }

  age
}

// Returns trees whose tips are level, and whose lengths are all new and about this long.
pub fn dated_sample(seed: Int, species_count: Int, tree_count: Int, length: Int) -> List<Node> {
  var rng = random.new(seed)
  search = Search { is_dated: false, renews: :one, shuffles: true }
  var trees = search_sample(seed, species_count, tree_count, search)
  for edit tree in trees {
    _ = tree.date(edit rng, :exact, (oldest, edit drawn) => oldest + drawn.below(2 * length))
  }

  trees
}

// How a search's ages go from one tree to the next.
pub data Dating {
  spread: Int,         // About how far a new age is from the last.
  drifts: Bool,        // Whether it's drawn around the last, and not around the first.
  is_rounded: Bool,    // Whether ages have fractions, so that rounded lengths leave tips unlevel.
  percent: Int = 100,  // Each age's chance of being new.
}

// Returns dated trees of one shape.
pub fn redated_sample(
  seed: Int,
  species_count: Int,
  tree_count: Int,
  dating: Dating,
) -> List<Node> {
  var rng = random.new(seed)
  var tree = copy dated_sample(seed, species_count, 1, 1)[0]

  // These count tenths, and are in the order that the ancestors end.
  first_ages = List.filled_by(species_count - 1, i => 1000 * dating.spread * (i + 1))
  var ages = copy first_ages
  List.filled_by(tree_count, _ => {
    for i, edit age in ages {
      if rng.below(100) >= dating.percent { continue }
      step = 10 * (rng.below(2 * dating.spread) - dating.spread)
      fraction = if dating.is_rounded { rng.below(10) } else { 0 }
      age = (if dating.drifts { age } else { first_ages[i] }) + step + fraction
    }

    var unused = ages.reversed()
    _ = tree.date(edit rng, :rounded_from_tenths, (_, edit _) => {
      unused.pop() else panic("each ancestor has an age")
    })

    copy tree
  })
}

pub fn raise_a_length(edit node: Node, edit rng: random.Rng) {
  edit child = node.children[rng.below(node.children.size)]
  if not child.children.is_empty() and rng.chance(0.7) {
    return raise_a_length(edit child, edit rng)
  }

  child.length = child.length.map(length => length + 1)
}

// Moves each length by up to this much.
pub fn jittered(node: Node, edit rng: random.Rng, most: Int) -> Node {
  children = node.children.map(child => jittered(child, edit rng, most))
  Node {
    name: node.name,
    length: node.length.map(length => length +% (rng.below(2 * most + 1) - most)),
    children,
  }
}

// Blocks that look as if they ended early, or had trees.
const other_blocks: List<Text> = [
  "",
  "begin taxa; taxlabels a 'it''s; end;' end; end;",
  "BEGIN notes; text 'one;\n[two;\nend; begin tree; tree t = z;' [';\nend;]; tree t = z; END;",
]

// Writes the trees in NEXUS. Its table is in any order, and has a name that no tree uses. The keys
// are numbers, or else the names of other species.
pub fn nexus_of(trees: [Node], places: Int, edit rng: random.Rng) -> Text {
  var names = Set.of(trees.flat_map(tree => tree.species()) + ["unused"]).keys()
  rng.shuffle(edit names)
  var keys = if rng.chance(0.3) { copy names } else { List.filled_by(names.size, i => "{i}") }
  rng.shuffle(edit keys)

  has_table = rng.chance(0.8)
  var words: List<Text> = ["#NEXUS", other_blocks[rng.below(3)], "Begin", "trees", ";"]
  var tips = Map<Text, Text>()
  for i, name in names {
    is_keyed = has_table and (keys.has(name) or rng.chance(0.9))
    tips[name] = if is_keyed { keys[i] } else { name }
    if has_table {
      words += [if i == 0 { "Translate" } else { "," }, spelled(keys[i]), spelled(name)]
    }
  }

  if has_table { words.push(";") }
  for tree in trees {
    label = if rng.chance(0.8) { "STATE_0" } else { "'; ='" }
    words += ["tree", label, "=", tree.renamed(tips).newick(places), ";"]
  }

  if rng.chance(0.7) { words += ["End", ";", other_blocks[rng.below(3)]] }
  fillers = [" ", " ", "\r\n", "[&R]", "[;\ntree t = z;\nit's]"]
  words.map(word => word + fillers[rng.below(fillers.size)]).join("")
}
