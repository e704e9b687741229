// These tests run the real main on a simulated machine, and so do those in commands/, which use the
// helpers here.
import server/scenarios { CommandResult, read_file, read_file_bytes, run_command, write_file }

pub const trees = "(c:4,(b:2,a:1):3);\n((a:1,b:2):3,c:5);\n(a:1,(c:2,b:2):7);\n"
pub const standard_trees = "((a:1,b:2):3,c:4);\n((a:1,b:2):3,c:5);\n(a:1,(b:2,c:2):7);\n"

// The machine starts with no files.
pub fn with_machine(scene: fn()) { scenarios.run(main, autostart: false, scene) }

// The machine starts with the trees in `in`, and packed in `packed`.
pub fn with_tool(scene: fn()) {
  scenarios.run(main, autostart: false, files: [("in", trees), ("other", "(x:1,y:2);")], () => {
    expect run_command("pack in -o packed").exit_code == 0
    scene()
  })
}

pub fn refusal(exit_code: u8, message: Str) -> CommandResult {
  CommandResult { exit_code, stderr: "treepack: {message}\n" }
}

pub const unrooted = "this tree is marked as unrooted, and only rooted trees can be packed"

pub fn clade_table(rows: [Str]) -> CommandResult {
  CommandResult { stdout: "trees\tfrequency\tclade\n" + rows.map(row => "{row}\n").join("") }
}

pub fn packed_bytes() -> List<u8> { read_file_bytes("packed") else panic("with_tool made it") }

test "packed trees are printed or saved in the standard order" with scenarios {
  with_tool(() => {
    expect run_command("unpack packed") == CommandResult { stdout: standard_trees }
    expect run_command("unpack packed -o out") == CommandResult {}
    expect read_file("out") == standard_trees
  })
}

test "species whose names are easily confused come back as themselves" with scenarios {
  given = """
    (Indri:1,(Lemur_9:2,Lemur_93:3):4);
    (Indri:5,Lemur_93:6);
    (Indri:7,Lemur_9:8);
    (Avahi:1,(Microcebus_murinus_Kirindy_00017:2,Varecia:3):4);
    (' Indri':1,Lemur:2);
    ( Indri:3,Lemur:4);

    """

  with_tool(() => {
    write_file("names", given)
    expect run_command("pack names -o packed").exit_code == 0
    expect run_command("unpack packed").stdout == given.replace("( Indri", "(Indri")
  })
}

const mixed = "\u{feff}(b:2,'it''s':-3,Z:+007)95:0;\r\n"
  + "((Z:1,b:9223372036854775807)inner:4,'it''s':5);\r\n"
  + "[lone] b;\r\n"
  + "('it''s':6,(b:1,Z:1):-9223372036854775808);\r\n"

test "a sample with every oddity of Newick gives its trees, shapes and clades" with scenarios {
  with_tool(() => {
    write_file("mixed", mixed)
    outcome = run_command("pack mixed -o packed")
    expect outcome.exit_code == 0 and outcome.stdout == ""
    expect outcome.stderr.ends_with("\ncomments and labels of ancestors left out: 3\n")
    expect run_command("unpack packed").stdout.lines() == [
      "(Z:7,b:2,'it''s':-3):0;",
      "((Z:1,b:9223372036854775807):4,'it''s':5);",
      "b;",
      "((Z:1,b:1):-9223372036854775808,'it''s':6);",
    ]

    expect run_command("shapes packed").stdout.lines() == [
      "trees\tfrequency\tshape",
      "2\t0.500000\t((Z,b),'it''s');",
      "1\t0.250000\t(Z,b,'it''s');",
      "1\t0.250000\tb;",
    ]

    expect run_command("clades packed --without Z")
      == clade_table(["4\t1.000000\tb", "3\t0.750000\tb,'it''s'", "3\t0.750000\t'it''s'"])
  })
}

test "pack says what it stored, and what it left out" with scenarios {
  with_tool(() => {
    outcome = run_command("pack -o packed", input: "[&R] (b:1,a:2)root;")
    expect outcome == CommandResult {
      stderr: "1 tree, 2 species, 3 clades: 19 -> {packed_bytes().size} bytes\n"
        + "comments and labels of ancestors left out: 2\n",
    }
  })
}

test "decimal lengths are rounded, and the packed file remembers the places" with scenarios {
  given = "(b:-4E-3,a:1.005):2;\n".repeat(617)
  (places, tree, last_line) = each(
    (0, "(a:1,b:0):2;\n", "lengths rounded: 1,234"),
    (2, "(a:1.01,b:0.00):2.00;\n", "lengths rounded: 1,234"),
    (3, "(a:1.005,b:-0.004):2.000;\n", ""),
  )

  with_tool(() => {
    outcome = run_command("pack --places {places} -o packed", input: given)
    expect outcome.exit_code == 0 and outcome.stderr.lines()[1..].join("") == last_line
    expect run_command("unpack packed") == CommandResult { stdout: tree.repeat(617) }
    expect run_command("shapes packed").stdout.lines()[1] == "617\t1.000000\t(a,b);"
  })
}

test "clades lists each group with its count" with scenarios {
  with_tool(() => {
    expect run_command("clades packed").stdout.lines() == [
      "trees\tfrequency\tclade",
      "3\t1.000000\ta,b,c",
      "3\t1.000000\ta",
      "3\t1.000000\tb",
      "3\t1.000000\tc",
      "2\t0.666667\ta,b",
      "1\t0.333333\tb,c",
    ]

    _ = run_command("pack -o packed", input: "'a,b';")
    expect run_command("clades packed").stdout == "trees\tfrequency\tclade\n1\t1.000000\t'a,b'\n"
  })
}

test "shapes counts trees together if they differ only in child order and lengths" with scenarios {
  with_tool(() => {
    expect run_command("shapes packed").stdout.lines()
      == ["trees\tfrequency\tshape", "2\t0.666667\t((a,b),c);", "1\t0.333333\t(a,(b,c));"]
  })
}

test "a frequency that ends in exactly a half is rounded up" with scenarios {
  halves = "[&R](C:1,([&U]A:1,B:1):1);\n"
    + "((A:1,B:1):1,C:1);\n".repeat(636)
    + "((A:1,C:1):1,B:1);\n".repeat(3)
    + "[&U]\n"

  with_tool(() => {
    expect run_command("pack -o packed", input: halves).exit_code == 0
    expect run_command("clades packed").stdout.lines() == [
      "trees\tfrequency\tclade",
      "640\t1.000000\tA,B,C",
      "640\t1.000000\tA",
      "640\t1.000000\tB",
      "640\t1.000000\tC",
      "637\t0.995313\tA,B",
      "3\t0.004688\tA,C",
    ]

    expect run_command("shapes packed").stdout.lines()
      == ["trees\tfrequency\tshape", "637\t0.995313\t((A,B),C);", "3\t0.004688\t((A,C),B);"]
  })
}

const warning = "every root has three or more children: are these trees unrooted?"

test "trees that may be unrooted are packed, with a warning that no comment changes"
    with scenarios {
  given = """
    #NEXUS
    [begin trees; an old draft; end;]
    begin taxa; taxlabels A B C D; EndBlock;
    begin trees;
    tree a = [&W 1] [&R] (A:1,B:1,(C:1,D:1):1);
    tree b [&w  1.000 ] = [&Width 2] [&R] (D:2,[&W 0.5]C:1,(B:1,A:1):1);
    endblock;

    """

  with_tool(() => {
    outcome = run_command("pack -o packed", input: given)
    expect outcome.exit_code == 0 and outcome.stderr.ends_with("left out: 7\n{warning}\n")
    expect run_command("unpack packed").stdout == "(A:1,B:1,(C:1,D:1):1);\n((A:1,B:1):1,C:1,D:2);\n"
  })
}

table Root     | text: Str                              | child_count: Int {
  lone         | "a;"                                   | 0
  pair         | "(a:1,b:2);"                           | 2
  over_three   | "((a:1,b:1,c:1):1,(d:1,e:1,f:1):1):1;" | 2
  three        | "(a:1,b:1,c:1);"                       | 3
  three_groups | "[&R]((a:1,b:1):1,c:1,(d:1,e:1):1):1;" | 3
  four         | "(a:1,b:1,c:1,d:1);"                   | 4
}

type Roots = List<Root> where 1 <= it.size <= 5

test "pack warns just when every root has three or more children" (roots: Roots) with scenarios {
  with_tool(() => {
    outcome = run_command("pack -o packed", input: roots.map(root => root.text).join("\n"))
    expect outcome.exit_code == 0
    expect outcome.stderr.contains(warning) == roots.all(root => root.child_count >= 3)
  })
}
