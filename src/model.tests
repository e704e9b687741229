// A slow, plain model of trees for the tests. It calls none of the program's code.

// An ancestor's name is empty.
pub data Node { name: Text, length: Int?, children: List<Node> }

pub fn Node.species(self) -> List<Text> {
  if @children.is_empty() { [@name] } else { @children.flat_map(child => child.species()).sorted() }
}

pub fn Node.groups(self) -> List<List<Text>> {
  @children.flat_map(child => child.groups()) + [@species()]
}

pub fn Node.in_standard_order(self) -> Node {
  children = @children.map(child => child.in_standard_order()).sorted_by(child => child.species())
  Node { ..self, children }
}

pub fn Node.without_lengths(self) -> Node {
  Node { name: @name, length: none, children: @children.map(child => child.without_lengths()) }
}

pub fn spelled(name: Str) -> Text {
  needs_quotes = name.bytes.any(byte => " ()[]':;,".has(byte))
  if needs_quotes { "'{name.replace("'", "''")}'" } else { name }
}

pub fn Node.newick(self, places: Int) -> Text {
  inside = @children.map(child => child.newick(places)).join(",")
  body = if @children.is_empty() { spelled(@name) } else { "({inside})" }
  if @length is some(length) { "{body}:{decimal(length, places)}" } else { body }
}

// A length counts units of its last place.
fn decimal(length: Int, places: Int) -> Text {
  if places == 0 { return "{length}" }
  unit = 10.pow(places)
  "{if length < 0 { "-" } else { "" }}{(length / unit).abs()}.{(length % unit).abs().zero_pad(places)}"
}

pub fn text_of(trees: [Node], places: Int = 0) -> Text {
  trees.map(tree => "{tree.newick(places)};\n").join("")
}

pub fn standard_text_of(trees: [Node], places: Int = 0) -> Text {
  text_of(trees.map(tree => tree.in_standard_order()), places)
}
