import ./helpers { names_in, read_sample }

// Lists each tree's groups with their lengths, as in "a=1 b=2 a+b".
fn groups(text: Str) -> List<Text> {
  sample = read_sample(text)
  sample.trees.map(
    tree => List
      .filled_by(tree.clades.size, i => {
        group = names_in(sample.catalog, tree.clades[i]).map(name => name.utf8_lossy()).join("+")
        if tree.lengths.get(i) is some(length) { "{group}={length}" } else { group }
      })
      .join(" ")
  )
}

test "a tree is read as its groups and their lengths" {
  expect groups("((b:1,a:2):3,c:4);") == ["b=1 a=2 a+b=3 c=4 a+b+c"]
  expect groups("(a:0,b:-2,c:+007):5;x;y:1;") == ["a=0 b=-2 c=7 a+b+c=5", "x", "y=1"]
  expect groups("('Coquerel''s; (sifaka)':1,é:2);")
    == ["Coquerel's; (sifaka)=1 é=2 Coquerel's; (sifaka)+é"]
  expect groups("") == [] and groups(" \r\n") == []
}

test "blanks, comments and labels are passed over, and the last two are counted" {
  text = "[&R] ( (a [it's;] : [x] 1 ,\r\n b:2) 95 :3,\tc:4)'the root' ;\n[end]"
  expect groups(text) == ["a=1 b=2 a+b=3 c=4 a+b+c"]
  expect read_sample(text).annotation_count == 6
}

fn refusal(text: Str) -> (Int, Problem)? {
  _ = read_sample(text) catch e { return (e.offset, e.problem) }
  none
}

test refusal {
  "a;[x] [&u][&U](a,b);"   => (6, :unrooted)
  "(a:1,);"                => (5, :expected_name)
  "('':1,b:1);"            => (1, :expected_name)
  "a;;"                    => (2, :expected_name)
  "(a,b);"                 => (2, :expected_length)
  "((a:1,b:1),c:1);"       => (10, :expected_length)
  "(a:1.5,b:1);"           => (3, :needs_places)
  "(a:1e3,b:1);"           => (3, :needs_places)
  "(a:1.5x,b:1);"          => (3, :bad_length)
  "(a:,b:1);"              => (3, :bad_length)
  "a:9223372036854775808;" => (2, :bad_length)
  "(a:1,b:1;"              => (8, :expected_sibling)
  "(a:1,b:1)"              => (9, :expected_semicolon)
  "(a:1,b:1));"            => (9, :expected_semicolon)
  "((a:1):1,b:1);"         => (5, :only_child)
  "((a:1,b:1):1,a:1);"     => (16, :repeated_species(['a']))
  "('a:1,b:1);\n'"         => (1, :unclosed_quote)
  "'a"                     => (0, :unclosed_quote)
  "a;[x"                   => (2, :unclosed_comment)
}

test "of all short weights, only those that spell 1 plainly are ordinary comments" {
  symbols = ["", "0", "1", ".", " ", "e"]
  value = "{each(symbols)}{each(symbols)}{each(symbols)}{each(symbols)}"
  is_one = ["1", "1.", "1.0", "1.00"].has(value.trim())
  expect refusal("a;[&W {value}]b;")?.0 == if is_one { none } else { 2 }
}

test "the quick reading of a length agrees with a plain one, whatever byte follows the digits" {
  digits = each("90817263", "00000000", "99999999")
  for size in 0..=8 {
    for follower in 0..256 {
      text = concat([digits[..size], [u8(follower)], ",1234567"])
      end = text.find_in(ascii_set(",)")) else panic("there's a comma")
      plain = if end < 8 { text[..end].parse_digits(10) } else { none }
      expect short_length(text) == plain.map(length => (length, Size(end)))
    }
  }
}
