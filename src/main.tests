// These tests run the real main on a simulated machine.
import sim
import tasks
import server/scenarios {
  CommandResult, check_all_or_nothing, check_concurrent, read_file, read_file_bytes, run_command,
  write_file,
}
import ./helpers
import ./verdicts

const trees = "(c:4,(b:2,a:1):3);\n((a:1,b:2):3,c:5);\n(a:1,(c:2,b:2):7);\n"
const standard_trees = "((a:1,b:2):3,c:4);\n((a:1,b:2):3,c:5);\n(a:1,(b:2,c:2):7);\n"

// The machine starts with the trees in `in`, and packed in `packed`.
fn with_tool(scene: fn()) {
  scenarios.run(main, autostart: false, files: [("in", trees), ("other", "(x:1,y:2);")], () => {
    expect run_command("pack in -o packed").exit_code == 0
    scene()
  })
}

fn refusal(exit_code: u8, message: Str) -> CommandResult {
  CommandResult { exit_code, stderr: "treepack: {message}\n" }
}

const not_packed = "the output file isn't a packed file, so pack won't replace it"
const is_packed = "the output file is a packed file, so it won't be replaced with text"

fn packed_bytes() -> List<u8> { read_file_bytes("packed") else panic("with_tool made it") }

test "packed trees are printed or saved in the standard order" with scenarios {
  with_tool(() => {
    expect run_command("unpack packed") == CommandResult { stdout: standard_trees }
    expect run_command("unpack packed -o out") == CommandResult {}
    expect read_file("out") == standard_trees
  })
}

test "species whose names are easily confused come back as themselves" with scenarios {
  given = """
    (Indri:1,(Lemur_9:2,Lemur_93:3):4);
    (Indri:5,Lemur_93:6);
    (Indri:7,Lemur_9:8);
    (Avahi:1,(Microcebus_murinus_Kirindy_00017:2,Varecia:3):4);
    (' Indri':1,Lemur:2);
    ( Indri:3,Lemur:4);

    """

  with_tool(() => {
    write_file("names", given)
    expect run_command("pack names -o packed").exit_code == 0
    expect run_command("unpack packed").stdout == given.replace("( Indri", "(Indri")
  })
}

const mixed = "\u{feff}(b:2,'it''s':-3,Z:+007)95:0;\r\n"
  + "((Z:1,b:9223372036854775807)inner:4,'it''s':5);\r\n"
  + "[lone] b;\r\n"
  + "('it''s':6,(b:1,Z:1):-9223372036854775808);\r\n"

test "a sample with every oddity of Newick gives its trees, shapes and clades" with scenarios {
  with_tool(() => {
    write_file("mixed", mixed)
    outcome = run_command("pack mixed -o packed")
    expect outcome.exit_code == 0 and outcome.stdout == ""
    expect outcome.stderr.ends_with("\ncomments and labels of ancestors left out: 3\n")
    expect run_command("unpack packed").stdout.lines() == [
      "(Z:7,b:2,'it''s':-3):0;",
      "((Z:1,b:9223372036854775807):4,'it''s':5);",
      "b;",
      "((Z:1,b:1):-9223372036854775808,'it''s':6);",
    ]

    expect run_command("shapes packed").stdout.lines() == [
      "trees\tfrequency\tshape",
      "2\t0.500000\t((Z,b),'it''s');",
      "1\t0.250000\t(Z,b,'it''s');",
      "1\t0.250000\tb;",
    ]

    expect run_command("clades packed --without Z")
      == clade_table(["4\t1.000000\tb", "3\t0.750000\tb,'it''s'", "3\t0.750000\t'it''s'"])
  })
}

test "pack says what it stored, and what it left out" with scenarios {
  with_tool(() => {
    outcome = run_command("pack -o packed", input: "[&R] (b:1,a:2)root;")
    expect outcome == CommandResult {
      stderr: "1 tree, 2 species, 3 clades: 19 -> {packed_bytes().size} bytes\n"
        + "comments and labels of ancestors left out: 2\n",
    }
  })
}

test "decimal lengths are rounded, and the packed file remembers the places" with scenarios {
  given = "(b:-4E-3,a:1.005):2;\n".repeat(617)
  (places, tree, last_line) = each(
    (0, "(a:1,b:0):2;\n", "lengths rounded: 1,234"),
    (2, "(a:1.01,b:0.00):2.00;\n", "lengths rounded: 1,234"),
    (3, "(a:1.005,b:-0.004):2.000;\n", ""),
  )

  with_tool(() => {
    outcome = run_command("pack --places {places} -o packed", input: given)
    expect outcome.exit_code == 0 and outcome.stderr.lines()[1..].join("") == last_line
    expect run_command("unpack packed") == CommandResult { stdout: tree.repeat(617) }
    expect run_command("shapes packed").stdout.lines()[1] == "617\t1.000000\t(a,b);"
  })
}

test "only pack takes places, and only from 0 to 18" with scenarios {
  with_tool(() => {
    for places in ["19", "-1", "1.5", "two", ""] {
      expect run_command("pack in -o new --places {places}").exit_code == 2
    }

    for command in ["unpack", "clades", "shapes"] {
      expect run_command("{command} packed -o new --places 2").exit_code == 2
    }

    expect read_file_bytes("new") is none
  })
}

const beast_file = """
  #NEXUS

  Begin taxa;
  \tDimensions ntax=4;
  \t\tTaxlabels Sifaka 'Aye-aye; end;' Indri Varecia [; end;]
  \t\t\t;
  End;
  Begin trees;
  \tTranslate
  \t\t   1 Sifaka,
  \t\t   2 'Aye aye',
  \t\t   3 Indri,
  \t\t  10 Varecia
  ;
  tree STATE_0 [&lnP=-5.1,joint=-5.1] = [&R] ((1:[&rate=0.9]20.145,3:[&rate=1.1]20.145):34.855,2:55.0);
  tree STATE_1000 = (2[&rate=1.0]:5.5E1,(Indri:1.005,1:1.00499999999999999999999):5.3995e+01):0.0;
  TREE STATE_2000=((3:-0.125,2:-4E-3):.5,1:7.):1e-99999999999999999999;
  End;
  begin figtree; set layout.zoom=0; end;

  """

test "a file from BEAST is packed as it comes" with scenarios {
  with_tool(() => {
    write_file("beast.trees", beast_file)
    outcome = run_command("pack --places 2 beast.trees -o packed")
    expect outcome == CommandResult {
      stderr: "3 trees, 3 species, 6 clades: {beast_file.size} -> {packed_bytes().size} bytes\n"
        + "comments and labels of ancestors left out: 6\nlengths rounded: 9\n",
    }

    expect run_command("unpack packed").stdout.lines() == [
      "('Aye aye':55.00,(Indri:20.15,Sifaka:20.15):34.86);",
      "('Aye aye':55.00,(Indri:1.01,Sifaka:1.00):54.00):0.00;",
      "(('Aye aye':0.00,Indri:-0.13):0.50,Sifaka:7.00):0.00;",
    ]

    bad = "#nexus\nbegin trees;\ntranslate 1 Indri, 2 Sifaka;\n"
      + "tree a = (1:1,2:1);\ntree b = (01:1,2:1);\nend;\n"
    expect run_command("pack -o packed", input: bad)
      == refusal(1, "line 5, column 11: this tip is not in the table: 01")
    expect run_command("clades packed").stdout.lines() == [
      "trees\tfrequency\tclade",
      "3\t1.000000\t'Aye aye',Indri,Sifaka",
      "3\t1.000000\t'Aye aye'",
      "3\t1.000000\tIndri",
      "3\t1.000000\tSifaka",
      "2\t0.666667\tIndri,Sifaka",
      "1\t0.333333\t'Aye aye',Indri",
    ]
  })
}

test "so is one from a run of MrBayes that was stopped" with scenarios {
  given = """
    #NEXUS
    [ID: 9409050143]
    [Param: tree]
    begin trees;
       translate
           1 2,
           2 Lemur_catta,
           3 1;
       tree gen.0[&B IgrBrlens] = [&R] (3:2.000000e-02,(2:1.234567e-11,1:9.223372036854775807):1.000000e-01);
       tree gen.500 = [&R] (1:-9.2233720368547758084,Lemur_catta:5e-19);

    """

  with_tool(() => {
    outcome = run_command("pack --places 18 -o packed", input: given)
    expect outcome.exit_code == 0 and outcome.stderr.ends_with("\nlengths rounded: 2\n")
    expect run_command("unpack packed").stdout.lines() == [
      "(1:0.020000000000000000,(2:9.223372036854775807,Lemur_catta:0.000000000012345670)"
        + ":0.100000000000000000);",
      "(2:-9.223372036854775808,Lemur_catta:0.000000000000000001);",
    ]
  })
}

test "a NEXUS file with an unrooted tree, or with none, is refused" with scenarios {
  with_tool(() => {
    given = "#NEXUS\nbegin trees;\ntree a = [&R] (A:0.1,B:0.1);\n"
      + "tree b [&U] = (A:0.1,B:0.1,C:0.1);\nend;\n"
    expect run_command("pack --places 6 -o never", input: given)
      == refusal(1, "line 4, column 8: {unrooted}")
    expect run_command("pack -o never", input: "#NEXUS\nbegin trees;\nend;")
      == refusal(1, "line 3, column 5: the input has no trees")
    expect read_file_bytes("never") is none
  })
}

test "a second trees block is refused, whatever comes before it" with scenarios {
  figtree = "begin figtree; set a=\"Bob's\"; end;\n"
  (between, after, place) = each(
    ("begin notes; endblock;\n", "", "line 4, column 1:"),
    ("begin notes;\n", "", "line 4, column 1:"),
    ("{figtree}  ", figtree, "line 4, column 3:"),
  )

  given = "#NEXUS\nbegin trees; tree a=(A:1,B:1); end;\n"
    + "{between}Begin  TREES; tree b=(A:2,C:2); end;\n{after}"

  with_tool(() => {
    outcome = run_command("pack -o never", input: given)
    expect outcome.exit_code == 1 and outcome.stderr.starts_with("treepack: {place}")
    expect read_file_bytes("never") is none
  })
}

test "clades lists each group with its count" with scenarios {
  with_tool(() => {
    expect run_command("clades packed").stdout.lines() == [
      "trees\tfrequency\tclade",
      "3\t1.000000\ta,b,c",
      "3\t1.000000\ta",
      "3\t1.000000\tb",
      "3\t1.000000\tc",
      "2\t0.666667\ta,b",
      "1\t0.333333\tb,c",
    ]

    _ = run_command("pack -o packed", input: "'a,b';")
    expect run_command("clades packed").stdout == "trees\tfrequency\tclade\n1\t1.000000\t'a,b'\n"
  })
}

const wandering = """
  ('Aye aye':9,Indri:9,(Avahi:4,Lemur:4,Megaladapis:4):5);
  ('Aye aye':9,Lemur:9,(Avahi:4,Indri:4,Megaladapis:4):5);
  ('Aye aye':9,Megaladapis:9,Lemur:9,(Avahi:4,Indri:4):5);
  (Indri:9,(Avahi:4,Lemur:4):5);

  """

fn clade_table(rows: [Str]) -> CommandResult {
  CommandResult { stdout: "trees\tfrequency\tclade\n" + rows.map(row => "{row}\n").join("") }
}

test "clades leaves out the species that it's told to, and the file stays as it is" with scenarios {
  with_tool(() => {
    expect run_command("pack -o packed", input: wandering).exit_code == 0
    before = packed_bytes()
    expect run_command("clades packed --without Megaladapis") == clade_table([
      "4\t1.000000\tAvahi",
      "4\t1.000000\tIndri",
      "4\t1.000000\tLemur",
      "3\t0.750000\tAvahi,'Aye aye',Indri,Lemur",
      "3\t0.750000\t'Aye aye'",
      "2\t0.500000\tAvahi,Lemur",
      "2\t0.500000\tAvahi,Indri",
      "1\t0.250000\tAvahi,Indri,Lemur",
    ])

    twice = "--without 'Aye aye' --without Megaladapis --without 'Aye aye'"
    expect run_command("clades packed {twice}") == clade_table([
      "4\t1.000000\tAvahi,Indri,Lemur",
      "4\t1.000000\tAvahi",
      "4\t1.000000\tIndri",
      "4\t1.000000\tLemur",
      "2\t0.500000\tAvahi,Lemur",
      "2\t0.500000\tAvahi,Indri",
    ])

    everyone = "{twice} --without Avahi --without Indri --without Lemur"
    expect run_command("clades packed {everyone}") == clade_table([])
    expect packed_bytes() == before
    expect run_command("clades packed") == clade_table([
      "4\t1.000000\tAvahi",
      "4\t1.000000\tIndri",
      "4\t1.000000\tLemur",
      "3\t0.750000\tAvahi,'Aye aye',Indri,Lemur,Megaladapis",
      "3\t0.750000\t'Aye aye'",
      "3\t0.750000\tMegaladapis",
      "1\t0.250000\tAvahi,Lemur,Megaladapis",
      "1\t0.250000\tAvahi,Indri,Megaladapis",
      "1\t0.250000\tAvahi,Indri,Lemur",
      "1\t0.250000\tAvahi,Indri",
      "1\t0.250000\tAvahi,Lemur",
    ])
  })
}

test "a tree counts once for a group, and in the total even if nothing is left of it"
    with scenarios {
  with_tool(() => {
    given = "(((a:1,b:1):1,-x:1):1,c:1);\n((a:1,-x:1):1,(b:1,c:1):1);\n-x;\n(a:1,b:1);\n"
    expect run_command("pack -o packed", input: given).exit_code == 0
    expect run_command("clades --without -x packed") == clade_table([
      "3\t0.750000\ta",
      "3\t0.750000\tb",
      "2\t0.500000\ta,b,c",
      "2\t0.500000\ta,b",
      "2\t0.500000\tc",
      "1\t0.250000\tb,c",
    ])
  })
}

test "a name that no tree has is refused, and nothing is written" with scenarios {
  name = each("megaladapis", "Megaladapi", "Aye_aye", "'Aye aye'", "Avahi,Indri", "")
  with_tool(() => {
    expect run_command("pack -o packed", input: wandering).exit_code == 0
    for output in ["in", "new", "-"] {
      expect run_command("clades packed -o {output} --without Lemur --without \"{name}\"")
        == refusal(2, "no tree has this species: {name}")
    }

    expect read_file("in") == trees and read_file_bytes("new") is none
  })
}

test "only clades leaves species out, and never writes to its input" with scenarios {
  with_tool(() => {
    for command in ["pack in", "unpack packed", "shapes packed", "clades packed -o packed"] {
      outcome = run_command("{command} --without a")
      expect outcome.exit_code == 2 and outcome.stdout == ""
    }

    expect run_command("unpack packed").stdout == standard_trees
  })
}

test "shapes counts trees together if they differ only in child order and lengths" with scenarios {
  with_tool(() => {
    expect run_command("shapes packed").stdout.lines()
      == ["trees\tfrequency\tshape", "2\t0.666667\t((a,b),c);", "1\t0.333333\t(a,(b,c));"]
  })
}

test "a frequency that ends in exactly a half is rounded up" with scenarios {
  halves = "[&R](C:1,([&U]A:1,B:1):1);\n"
    + "((A:1,B:1):1,C:1);\n".repeat(636)
    + "((A:1,C:1):1,B:1);\n".repeat(3)
    + "[&U]\n"

  with_tool(() => {
    expect run_command("pack -o packed", input: halves).exit_code == 0
    expect run_command("clades packed").stdout.lines() == [
      "trees\tfrequency\tclade",
      "640\t1.000000\tA,B,C",
      "640\t1.000000\tA",
      "640\t1.000000\tB",
      "640\t1.000000\tC",
      "637\t0.995313\tA,B",
      "3\t0.004688\tA,C",
    ]

    expect run_command("shapes packed").stdout.lines()
      == ["trees\tfrequency\tshape", "637\t0.995313\t((A,B),C);", "3\t0.004688\t((A,C),B);"]
  })
}

test "a refusal says why, and leaves the output file as it was" with scenarios {
  with_tool(() => {
    write_file("short", packed_bytes()[..30])
    expect run_command("pack -o packed", input: "a;\n(a:0.5,b:1);") == refusal(
      1,
      "line 2, column 4: a branch length must be an integer, unless pack is given --places",
    )
    expect run_command("pack -o packed", input: "a:9223372036854775808;")
      == refusal(1, "line 1, column 3: a branch length must be an integer that fits in 64 bits")
    expect run_command("pack --places 18 -o packed", input: "(a:1,b: 10);") == refusal(
      1,
      "line 1, column 9: this branch length doesn't fit in 64 bits with so many places",
    )
    expect run_command("pack --places 2 -o packed", input: "(a:1,b:NaN);") == refusal(
      1,
      "line 1, column 8: a branch length must be a decimal number, such as 0.25 or 2.5E-4",
    )
    expect run_command("pack -o packed", input: "(a:1,b:1);\n((a:1):1,b:1);\n")
      == refusal(1, "line 2, column 6: an ancestor must have at least two children")
    expect run_command("pack -o packed", input: "((a:1,b:1):1,'a':1);\n")
      == refusal(1, "line 1, column 19: the group that ends here has a twice")
    expect run_command("clades", input: "TPAK\u{4} and then no checksum")
      == refusal(1, "the packed file is damaged or incomplete")
    expect run_command("unpack packed -o ./packed")
      == refusal(2, "the output would replace the input")
    expect run_command("unpack short -o in")
      == refusal(1, "the packed file is damaged or incomplete")
    expect run_command("unpack other -o in") == refusal(1, "this isn't a file of packed trees")
    expect run_command("unpack -o in", input: "TPAK9....")
      == refusal(1, "can't read format version 57")
    expect run_command("pack missing -o packed")
      == refusal(2, "\"missing\": no such file or folder")
    expect run_command("pack in -o ./in") == refusal(2, "the output would replace the input")
    expect read_file("in") == trees and run_command("unpack packed").stdout == standard_trees
  })
}

test "my original isn't replaced by its packed trees, nor a packed file by a table" with scenarios {
  with_tool(() => {
    write_file("run.trees", "(A:1.4,B:1.4);\n")
    expect run_command("pack --places 0 -o run.trees", input: "(A:1.4,B:1.4);\n")
      == refusal(2, not_packed)
    expect read_file("run.trees") == "(A:1.4,B:1.4);\n"

    write_file("copy", packed_bytes())
    expect run_command("clades copy -o packed") == refusal(2, is_packed)
    expect run_command("unpack packed").stdout == standard_trees
  })
}

test "-o replaces a file only with one of its own kind, unless it's empty" (rest: List<u8>)
    with scenarios {
  with_tool(() => {
    for start in ["", "T", "TPA", "tpak", " TPAK", "TPAK"] {
      for had in [start.bytes.list(), concat([start, rest])] { expect_kind_is_kept(had) }
    }
  })
}

fn expect_kind_is_kept(had: [u8]) {
  for command in ["pack in", "unpack packed", "clades packed", "shapes packed"] {
    _ = run_command("{command} -o '{command}'")
    wanted = read_file_bytes(command) else panic("the command makes a new file")
    write_file("out", had)
    outcome = run_command("{command} -o out")
    if had.is_empty() or had.starts_with("TPAK") == wanted.starts_with("TPAK") {
      expect outcome.exit_code == 0 and read_file_bytes("out") == wanted
    } else {
      expect outcome == refusal(2, if had.starts_with("TPAK") { is_packed } else { not_packed })
      expect read_file_bytes("out") == had
    }
  }
}

test "that refusal comes first, whatever the input is" with scenarios {
  given = each("", "(a:1,b);", "[&U]a;", "TPAK")
  with_tool(() => {
    expect run_command("pack -o in", input: given) == refusal(2, not_packed)
    for command in ["unpack", "clades", "clades --without z", "shapes"] {
      expect run_command("{command} -o packed", input: given) == refusal(2, is_packed)
    }
  })
}

test "an empty input doesn't replace a packed file" with scenarios {
  with_tool(() => {
    expect run_command("pack -o packed", input: "") == refusal(1, "the input has no trees")
    expect run_command("unpack packed").stdout == standard_trees
  })
}

const unrooted = "this tree is marked as unrooted, and only rooted trees can be packed"

test "a tree that's marked as unrooted is refused" with scenarios {
  with_tool(() => {
    second_is_marked = "[&R](A:1,B:1);\n[run 2] [&U] (C:1,D:1,(A:1,B:1):1);\n"
    expect run_command("pack -o packed", input: second_is_marked)
      == refusal(1, "line 2, column 9: {unrooted}")
    expect run_command("unpack packed").stdout == standard_trees
    expect run_command("pack", input: "[&u](A:1,B:1,(C:1,D:1):1);\n")
      == refusal(1, "line 1, column 1: {unrooted}")
  })
}

const weighted = "this tree has a weight other than 1, and weighted trees can't be counted"

test "a tree with a weight is refused, at the first bad mark" with scenarios {
  with_tool(() => {
    expect run_command("pack -o never", input: "[&W 0.99](A:1,B:1);\n[&W 0.01](A:1,C:1);\n")
      == refusal(1, "line 1, column 1: {weighted}")
    expect run_command(
      "pack -o never",
      input: "[&W 1.00](A:1,B:1);\n[&R] [&w 1/3] [&U] (A:1,C:1);\n",
    ) == refusal(1, "line 2, column 6: {weighted}")
    expect read_file_bytes("never") is none
  })
}

const warning = "every root has three or more children: are these trees unrooted?"

test "trees that may be unrooted are packed, with a warning that no comment changes"
    with scenarios {
  given = """
    #NEXUS
    [begin trees; an old draft; end;]
    begin taxa; taxlabels A B C D; EndBlock;
    begin trees;
    tree a = [&W 1] [&R] (A:1,B:1,(C:1,D:1):1);
    tree b [&w  1.000 ] = [&Width 2] [&R] (D:2,[&W 0.5]C:1,(B:1,A:1):1);
    endblock;

    """

  with_tool(() => {
    outcome = run_command("pack -o packed", input: given)
    expect outcome.exit_code == 0 and outcome.stderr.ends_with("left out: 7\n{warning}\n")
    expect run_command("unpack packed").stdout == "(A:1,B:1,(C:1,D:1):1);\n((A:1,B:1):1,C:1,D:2);\n"
  })
}

table Root     | text: Str                              | child_count: Int {
  lone         | "a;"                                   | 0
  pair         | "(a:1,b:2);"                           | 2
  over_three   | "((a:1,b:1,c:1):1,(d:1,e:1,f:1):1):1;" | 2
  three        | "(a:1,b:1,c:1);"                       | 3
  three_groups | "[&R]((a:1,b:1):1,c:1,(d:1,e:1):1):1;" | 3
  four         | "(a:1,b:1,c:1,d:1);"                   | 4
}

type Roots = List<Root> where 1 <= it.size <= 5

test "pack warns just when every root has three or more children" (roots: Roots) with scenarios {
  with_tool(() => {
    outcome = run_command("pack -o packed", input: roots.map(root => root.text).join("\n"))
    expect outcome.exit_code == 0
    expect outcome.stderr.contains(warning) == roots.all(root => root.child_count >= 3)
  })
}

// The input is named, and then piped. A refusal has to leave every kind of output alone.
fn expect_verdict(input: verdicts.Input) {
  write_file("given", input.text())
  for (command, piped) in [("pack given", ""), ("pack", input.text())] {
    message = match input.verdict() {
      :trees(expected) => {
        expect run_command("{command} -o out", input: piped).exit_code == 0
        expect run_command("unpack out") == CommandResult { stdout: expected }
        continue
      }
      :no_trees => "the input has no trees"
      :unrooted(line, column) => "line {line}, column {column}: {unrooted}"
      :weighted(line, column) => "line {line}, column {column}: {weighted}"
    }

    before = packed_bytes()
    for output in ["packed", "new", "-"] {
      expect run_command("{command} -o {output}", input: piped) == refusal(1, message)
    }

    expect packed_bytes() == before and read_file_bytes("new") is none
  }
}

test "an input's trees come back, or else it's refused and nothing is written" (
  input: verdicts.Input,
) with scenarios {
  with_tool(() => expect_verdict(input))
}

test "so it is with every input of one part or none" with scenarios {
  parts = [each(verdicts.Part.all)][..each(0, 1)].list()
  input = verdicts.Input { has_byte_order_mark: each(false, true), parts }
  with_tool(() => expect_verdict(input))
}

test "packed bytes aren't sent to a terminal, and an unknown command is refused" with scenarios {
  with_tool(() => {
    expect run_command("pack in", has_terminal: true)
      == refusal(2, "packed trees aren't text, so name a file with -o")
    expect run_command("squeeze in").exit_code == 2
  })
}

test "whatever fails, the output is the old file or the new one" with scenarios {
  with_tool(() => check_all_or_nothing("pack other -o packed", reads: ["unpack packed"]))
}

table Concurrent | arguments: Str {
  pack_first     | "pack in -o packed"
  pack_other     | "pack other -o packed"
  unpack         | "unpack packed"
}

test "two commands at once act as if one ran after the other" (
  first: Concurrent,
  second: Concurrent,
) with scenarios {
  with_tool(() => check_concurrent(first.arguments, second.arguments, busy: []))
}

type Write = overwrite | spoil | cut | append

// Returns a file that the command can read, and what the write makes of it. Its trees have a long
// name, so that the packed file is about as large as the text.
fn before_and_after(command: Str, name_size: Size, write: Write) -> (List<u8>, List<u8>) {
  samples = ["a", "b"].map(letter => {
    text = "({letter}:1,z:1);({letter.repeat(name_size)}:1,z:1);"
    if command == "pack" { text.into_bytes() } else { helpers.pack(text, 1 << 20, 4000) }
  })

  before = samples[0]
  after = match write {
    :overwrite => samples[1] + if command == "pack" { "y;".bytes.list() } else { [] }
    :spoil => List.filled(before.size, u8('('))
    :cut => before[..before.size / 2].list()
    :append => before + "y;".bytes.list()
  }

  (before, after)
}

fn start_with(input: [u8], old_output: Str) {
  write_file("busy", input)
  write_file("out", old_output)
  _ = tasks.sleep(1s)  // So a later write gives the input a later time.
}

// Runs a command from `busy` into `out`, and returns how it ended and what it left there.
fn outcome_of(command: Str) -> (CommandResult, List<u8>?) {
  (run_command("{command} busy -o out"), read_file_bytes("out"))
}

test "whenever the input is written to, a command answers for one version of it, or says so"
    with scenarios {
  command = each("pack", "unpack", "clades", "clades --without z", "shapes")
  (before, after) = before_and_after(command, each(10, 5000), each(Write.all))
  old_output = if command == "pack" { "TPAK old" } else { "old" }
  scenarios.run(main, autostart: false, () => {
    var right = [after, before].map(input => {
      start_with(input, old_output)
      outcome_of(command)
    })

    right.push((refusal(2, "\"busy\": it has changed since it was read"), old_output.bytes.list()))
    for operation in 1..Int.max_value() {
      start_with(before, old_output)
      (outcome, written) = sim.pause_at_file_operation(
        operation,
        1m,
        () => outcome_of(command),
        _ => write_file("busy", after),
      )

      expect right.has(outcome)
      if written is none { break }
    }
  })
}
