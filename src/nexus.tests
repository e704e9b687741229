import ./newick { Problem }

// Lists the species of each tree, in the order that they're written.
fn species(text: Str) -> List<Text> fails SyntaxError {
  var stage = Stage.opening, parser = Parser.new(), catalog = Catalog.new()
  var found = List<Text>(), at = 0
  loop {
    (next, size) = stage.read(text.bytes[at..], edit parser, edit catalog) catch e {
      fail SyntaxError { ..e, offset: at + e.offset }
    }

    if next is :nothing { return found }
    if next is :tree {
      tips = parser.tree().clades.filter(clade => catalog.clades[clade].size == 1)
      found.push(tips.map(tip => catalog.first_name(tip).utf8_lossy()).join(" "))
    }

    at += size
  }
}

test "only a first word of #NEXUS makes an input NEXUS" {
  start = each("#NEXUS ", "#nexus\r\n", "#Nexus[x]", " [;\n] #NEXUS\t", "{" ".repeat(200)}#NEXUS\n")
  expect species("{start}begin trees;tree t=a;") == ["a"] and species("#NEXUS") == []
  expect species("#NEXUS;#NEXUS;") == ["#NEXUS", "#NEXUS"] and species("#NEXUS2 ;") == ["#NEXUS2"]
  expect species("#NEXUS:1;") == ["#NEXUS"] and species("'#NEXUS' ;") == ["#NEXUS"]
}

test "a key stands for its name, and is looked up once" {
  trees = "tree a=(1:1,2:1);tree b=('1':1,'it''s':1);tree c=(3:1,(01:1,a=b:1):1);"
  expect species("#NEXUS begin trees;translate 1 2,2 1,3'it''s','01' x,a=b 3;{trees}")
    == ["2 1", "2 it's", "it's x 3"]
  expect species("#NEXUS begin trees;{trees}") == ["1 2", "1 it's", "3 01 a=b"]
}

test "blanks and comments may come between any words, and keywords are in any case" {
  words = "#NEXUS Begin x ; y ; END ; BEGIN Trees ; TransLate 1 a , 2 b ; TREE 'l;=' = 2 ; eNd ;"
  expect species(words.replace(" ", each(" ", "\r\n\t", "[';]", " [][end;] "))) == ["b"]
}

test "other blocks are passed over, minding quotes and comments" {
  body = each(
    "",
    ";;",
    "taxlabels a end; end x; ending; 'end';",
    "x 'a''; end;' [; end;] '[' ['];",
    "x 'two\n; end; lines';",
    "translate 1 b; tree t = [&U] b;",
    "endblock x; endblocks; 'endblock';",
    "begintrees; begin tree; begin, trees; begin; trees; b;",
  )

  other = "begin notes;{body}end;"
  expect species("#NEXUS {other} begin trees; tree t = 1; end; {other}") == ["1"]
}

test "endblock ends any block" {
  end = each("endblock;", "ENDBLOCK [x] ;")
  expect species("#NEXUS begin a; {end} begin trees; tree t=1; {end} begin b; {end}") == ["1"]
}

test "a file may stop after any whole command" {
  commands = ["begin a;", "b c;", "end;", "begin trees;", "translate 1 x;", "tree t=1;", "end;"]
  for count in 0..commands.size {
    whole = "#NEXUS {commands[..count].join("")}"
    expect species("{whole} [&U]\n").size == Int(count > 5)
    for size in 1..commands[count].size { expect species(whole + commands[count][..size]) fails }
  }
}

// Returns the text from where the mistake is.
fn refusal(commands: Str) -> (Text, Problem)? {
  text = "#NEXUS {commands.replace("…", "begin trees;")}"
  _ = species(text) catch e { return (text[e.offset..], e.problem) }
  none
}

test "a block that's passed over can't hold the start of a trees block, anywhere" {
  hidden = each("begin trees", "BEGIN\r\n\t tReEs")
  (before, after) = each(
    ("begin a;", ";tree t=a;end;"),
    ("begin a;b 'xbe", "x';end;"),
    ("begin a;[", "]end;"),
    ("begin a;end[", "];"),
    ("begin[", "]a;end;"),
    ("begin a;b;[", "]"),
    ("begin a;b [", ";end;"),
    ("begin a;b '", ";end;"),
    ("begin a;b ", ""),
  )

  expect refusal(before + hidden + after) == (hidden + after, :hidden_trees_block)
}

test "a weight counts in just the places where [&U] does" {
  words =
    "begin a ; end ; begin trees ; translate 1 x ; tree t = 1 ; tree u = 1 : 2 ; end ;".words()
      .list()
  at = each(0..=words.size)
  (before, after) = (words[..at].join(" "), words[at..].join(" "))
  expect refusal("{before}[&W 2]{after}")?.0
    == refusal("{before}[&U]{after}").map(_ => "[&W 2]{after}")
}

test "a comment between blocks may say 'begin trees', and a block's name may start with 'trees'" {
  expect refusal("[…]begin a;end;[…]…[…]tree t=a;end;[…]begin trees2;end;[…]") is none
}

test refusal {
  "(a:1,b:1);"                       => ("(a:1,b:1);", :outside_blocks)
  "…end;tree t=a;"                   => ("tree t=a;", :outside_blocks)
  "…end;;"                           => (";", :outside_blocks)
  "begin;"                           => (";", :expected("the name of a block"))
  "begin a b;"                       => ("b;", :expected("';' after the name of the block"))
  "begin a;b 'c;end;"                => ("'c;end;", :endless_quote)
  "begin a;b [c;end;"                => ("[c;end;", :unclosed_comment)
  "…end;begin a;end;begin 'TREES';"  => ("begin 'TREES';", :second_trees_block)
  "…title x;"                        => ("title x;", :wrong_command)
  "…utree t=a;"                      => ("utree t=a;", :wrong_command)
  "…;"                               => (";", :wrong_command)
  "…tree t=a;translate 1 a;"         => ("translate 1 a;", :wrong_command)
  "…translate 1 a;translate 2 b;"    => ("translate 2 b;", :wrong_command)
  "…end trees;"                      => ("trees;", :expected("';' after 'end'"))
  "…translate;"                      => (";", :expected("a key"))
  "…translate 1 a,;"                 => (";", :expected("a key"))
  "…translate 1 '';"                 => ("'';", :expected("the name of a species"))
  "…translate 1 a 2 b;"              => ("2 b;", :expected("',' or ';'"))
  "…translate 1 a,'1' b;"            => ("'1' b;", :repeated_key(['1']))
  "…translate 1 a,2 'a';"            => ("'a';", :repeated_name(['a']))
  "…translate 1 a;tree t=01;"        => ("01;", :not_in_table(['0', '1']))
  "…translate 1 a;tree t=(1:1,a:1);" => (");", :repeated_species(['a']))
  "…tree =a;"                        => ("=a;", :expected("the tree's label"))
  "…tree * t=a;"                     => ("t=a;", :expected("'=' after the tree's label"))
  "…tree t=;"                        => (";", :expected_name)
  "…[&U]tree[&u]t=a;"                => ("[&U]tree[&u]t=a;", :unrooted)
  "…tree[&u]t=a;"                    => ("[&u]t=a;", :unrooted)
  "…tree t[&U]=a;"                   => ("[&U]=a;", :unrooted)
  "…tree t=[&R][&U]a;"               => ("[&U]a;", :unrooted)
  "[&U]…[&U]translate 1[&U]a;tree'[&U]'=1[&U];[&U]end;" => none
}

table Content | text: Str {
  command     | "set a=1;"
  half        | "set a"
  apostrophe  | "set a=\"Bob's\";"
  opening     | "["
  closing     | "]"
}

table Ending | text: Str {
  end        | "end;"
  endblock   | "EndBlock ;"
  unfinished | "end "
  missing    | ""
}

type Block = trees(Ending) | other(List<Content>, Ending)
type Blocks = List<Block> where it.size <= 5

fn Block.text(self) -> Text {
  match self {
    :trees(ending) => "begin trees; tree t=a; {ending.text}\n"
    :other(contents, ending) =>
      "begin notes; {contents.map(content => content.text).join(" ")} {ending.text}\n"
  }
}

fn Block.is_sound(self) -> Bool {
  match self {
    :trees(:end | :endblock) => true
    :other(contents, :end | :endblock) => contents.all(content => content is :command)
    else => false
  }
}

test "every tree of a file is read or the file is refused, and a sound one is read" (
  blocks: Blocks,
) {
  tree_count = blocks.count(block => block is :trees(_))
  found = species("#NEXUS {blocks.map(block => block.text()).join("")}") catch _ {
    expect tree_count > 1 or not blocks.all(block => block.is_sound())
    return
  }

  expect found.size == tree_count
}
