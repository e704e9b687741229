// Inputs that are made of a few parts, and a plain model of whether they're packed or refused.

// What an input is made of, and what each part comes back as.
pub table Part    | text: Str                         | unpacked: Str {
  blanks          | " \t"                             | ""
  line_break      | "\r\n"                            | ""
  empty_comment   | "[]"                              | ""
  tree_in_comment | "[;\n(c:1,d:2);]"                 | ""
  rooted_mark     | "[&R]"                            | ""
  upper_mark      | "[&U]"                            | ""
  lower_mark      | "[&u]"                            | ""
  near_marks      | "[&U ][ &U][&Un][U][&][x[&U]"     | ""
  upper_weight    | "[&W 0.99]"                       | ""
  lower_weight    | "[&w\t1/3]"                       | ""
  weights_of_one  | "[&W 1][&w\n 1.00 ][&W 1.]"       | ""
  near_weights    | "[&W][&W2][&Width 2][ &W 2][W 2]" | ""
  lone_species    | "a;"                              | "a;\n"
  tree            | "(a:1,b:2);"                      | "(a:1,b:2);\n"
  marks_in_tree   | "([&U]a:1,b[&u]:[&W 2]2)[&U];"    | "(a:1,b:2);\n"
  mark_as_name    | "'[&U]';"                         | "'[&U]';\n"
}

pub data Input { has_byte_order_mark: Bool, parts: Parts }
type Parts = List<Part> where it.size <= 10

pub fn Input.text(self) -> Text {
  start = if @has_byte_order_mark { "\u{feff}" } else { "" }
  start + joined(@parts)
}

fn joined(parts: [Part]) -> Text { parts.map(part => part.text).join("") }

pub type Verdict =
  | trees(Text)
  | no_trees
  | unrooted(line: Int, column: Int)
  | weighted(line: Int, column: Int)

// Says what packing and unpacking the input should come to.
pub fn Input.verdict(self) -> Verdict {
  last_tree = @parts.find_last_where(part => part.unpacked != "") else return :no_trees
  bad_marks: List<Part> = [:upper_mark, :lower_mark, :upper_weight, :lower_weight]
  if @parts[..last_tree].find_where(part => bad_marks.has(part)) is some(mark) {
    before = joined(@parts[..mark])
    lines = before.split('\n').list()
    (line, column) = (lines.size, lines[lines.size - 1].size + 1)
    if @parts[mark] is :upper_weight | :lower_weight { return :weighted(line, column) }
    return :unrooted(line, column)
  }

  :trees(@parts.map(part => part.unpacked).join(""))
}
