// Packing NEXUS files, and refusing them.
import server/scenarios { CommandResult, read_file_bytes, run_command, write_file }
import ../main { packed_bytes, refusal, unrooted, with_tool }

const beast_file = """
  #NEXUS

  Begin taxa;
  \tDimensions ntax=4;
  \t\tTaxlabels Sifaka 'Aye-aye; end;' Indri Varecia [; end;]
  \t\t\t;
  End;
  Begin trees;
  \tTranslate
  \t\t   1 Sifaka,
  \t\t   2 'Aye aye',
  \t\t   3 Indri,
  \t\t  10 Varecia
  ;
  tree STATE_0 [&lnP=-5.1,joint=-5.1] = [&R] ((1:[&rate=0.9]20.145,3:[&rate=1.1]20.145):34.855,2:55.0);
  tree STATE_1000 = (2[&rate=1.0]:5.5E1,(Indri:1.005,1:1.00499999999999999999999):5.3995e+01):0.0;
  TREE STATE_2000=((3:-0.125,2:-4E-3):.5,1:7.):1e-99999999999999999999;
  End;
  begin figtree; set layout.zoom=0; end;

  """

test "a file from BEAST is packed as it comes" with scenarios {
  with_tool(() => {
    write_file("beast.trees", beast_file)
    outcome = run_command("pack --places 2 beast.trees -o packed")
    expect outcome == CommandResult {
      stderr: "3 trees, 3 species, 6 clades: {beast_file.size} -> {packed_bytes().size} bytes\n"
        + "comments and labels of ancestors left out: 6\nlengths rounded: 9\n",
    }

    expect run_command("unpack packed").stdout.lines() == [
      "('Aye aye':55.00,(Indri:20.15,Sifaka:20.15):34.86);",
      "('Aye aye':55.00,(Indri:1.01,Sifaka:1.00):54.00):0.00;",
      "(('Aye aye':0.00,Indri:-0.13):0.50,Sifaka:7.00):0.00;",
    ]

    bad = "#nexus\nbegin trees;\ntranslate 1 Indri, 2 Sifaka;\n"
      + "tree a = (1:1,2:1);\ntree b = (01:1,2:1);\nend;\n"
    expect run_command("pack -o packed", input: bad)
      == refusal(1, "line 5, column 11: this tip is not in the table: 01")
    expect run_command("clades packed").stdout.lines() == [
      "trees\tfrequency\tclade",
      "3\t1.000000\t'Aye aye',Indri,Sifaka",
      "3\t1.000000\t'Aye aye'",
      "3\t1.000000\tIndri",
      "3\t1.000000\tSifaka",
      "2\t0.666667\tIndri,Sifaka",
      "1\t0.333333\t'Aye aye',Indri",
    ]
  })
}

test "a file from a run of MrBayes that was stopped is packed as it comes" with scenarios {
  given = """
    #NEXUS
    [ID: 9409050143]
    [Param: tree]
    begin trees;
       translate
           1 2,
           2 Lemur_catta,
           3 1;
       tree gen.0[&B IgrBrlens] = [&R] (3:2.000000e-02,(2:1.234567e-11,1:9.223372036854775807):1.000000e-01);
       tree gen.500 = [&R] (1:-9.2233720368547758084,Lemur_catta:5e-19);

    """

  with_tool(() => {
    outcome = run_command("pack --places 18 -o packed", input: given)
    expect outcome.exit_code == 0 and outcome.stderr.ends_with("\nlengths rounded: 2\n")
    expect run_command("unpack packed").stdout.lines() == [
      "(1:0.020000000000000000,(2:9.223372036854775807,Lemur_catta:0.000000000012345670)"
        + ":0.100000000000000000);",
      "(2:-9.223372036854775808,Lemur_catta:0.000000000000000001);",
    ]
  })
}

test "a NEXUS file with an unrooted tree, or with none, is refused" with scenarios {
  with_tool(() => {
    given = "#NEXUS\nbegin trees;\ntree a = [&R] (A:0.1,B:0.1);\n"
      + "tree b [&U] = (A:0.1,B:0.1,C:0.1);\nend;\n"
    expect run_command("pack --places 6 -o never", input: given)
      == refusal(1, "line 4, column 8: {unrooted}")
    expect run_command("pack -o never", input: "#NEXUS\nbegin trees;\nend;")
      == refusal(1, "line 3, column 5: the input has no trees")
    expect read_file_bytes("never") is none
  })
}

test "a second trees block is refused, whatever comes before it" with scenarios {
  figtree = "begin figtree; set a=\"Bob's\"; end;\n"
  (between, after, place) = each(
    ("begin notes; endblock;\n", "", "line 4, column 1:"),
    ("begin notes;\n", "", "line 4, column 1:"),
    ("{figtree}  ", figtree, "line 4, column 3:"),
  )

  given = "#NEXUS\nbegin trees; tree a=(A:1,B:1); end;\n"
    + "{between}Begin  TREES; tree b=(A:2,C:2); end;\n{after}"

  with_tool(() => {
    outcome = run_command("pack -o never", input: given)
    expect outcome.exit_code == 1 and outcome.stderr.starts_with("treepack: {place}")
    expect read_file_bytes("never") is none
  })
}
