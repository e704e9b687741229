// Leaving species out of the clades.
import server/scenarios { read_file, read_file_bytes, run_command }
import ../main { clade_table, packed_bytes, refusal, standard_trees, trees, with_tool }

const wandering = """
  ('Aye aye':9,Indri:9,(Avahi:4,Lemur:4,Megaladapis:4):5);
  ('Aye aye':9,Lemur:9,(Avahi:4,Indri:4,Megaladapis:4):5);
  ('Aye aye':9,Megaladapis:9,Lemur:9,(Avahi:4,Indri:4):5);
  (Indri:9,(Avahi:4,Lemur:4):5);

  """

test "clades leaves out the species that it's told to, and the file stays as it is" with scenarios {
  with_tool(() => {
    expect run_command("pack -o packed", input: wandering).exit_code == 0
    before = packed_bytes()
    expect run_command("clades packed --without Megaladapis") == clade_table([
      "4\t1.000000\tAvahi",
      "4\t1.000000\tIndri",
      "4\t1.000000\tLemur",
      "3\t0.750000\tAvahi,'Aye aye',Indri,Lemur",
      "3\t0.750000\t'Aye aye'",
      "2\t0.500000\tAvahi,Lemur",
      "2\t0.500000\tAvahi,Indri",
      "1\t0.250000\tAvahi,Indri,Lemur",
    ])

    twice = "--without 'Aye aye' --without Megaladapis --without 'Aye aye'"
    expect run_command("clades packed {twice}") == clade_table([
      "4\t1.000000\tAvahi,Indri,Lemur",
      "4\t1.000000\tAvahi",
      "4\t1.000000\tIndri",
      "4\t1.000000\tLemur",
      "2\t0.500000\tAvahi,Lemur",
      "2\t0.500000\tAvahi,Indri",
    ])

    everyone = "{twice} --without Avahi --without Indri --without Lemur"
    expect run_command("clades packed {everyone}") == clade_table([])
    expect packed_bytes() == before
    expect run_command("clades packed") == clade_table([
      "4\t1.000000\tAvahi",
      "4\t1.000000\tIndri",
      "4\t1.000000\tLemur",
      "3\t0.750000\tAvahi,'Aye aye',Indri,Lemur,Megaladapis",
      "3\t0.750000\t'Aye aye'",
      "3\t0.750000\tMegaladapis",
      "1\t0.250000\tAvahi,Lemur,Megaladapis",
      "1\t0.250000\tAvahi,Indri,Megaladapis",
      "1\t0.250000\tAvahi,Indri,Lemur",
      "1\t0.250000\tAvahi,Indri",
      "1\t0.250000\tAvahi,Lemur",
    ])
  })
}

test "a tree counts once for a group, and in the total even if nothing is left of it"
    with scenarios {
  with_tool(() => {
    given = "(((a:1,b:1):1,-x:1):1,c:1);\n((a:1,-x:1):1,(b:1,c:1):1);\n-x;\n(a:1,b:1);\n"
    expect run_command("pack -o packed", input: given).exit_code == 0
    expect run_command("clades --without -x packed") == clade_table([
      "3\t0.750000\ta",
      "3\t0.750000\tb",
      "2\t0.500000\ta,b,c",
      "2\t0.500000\ta,b",
      "2\t0.500000\tc",
      "1\t0.250000\tb,c",
    ])
  })
}

test "a name that no tree has is refused, and nothing is written" with scenarios {
  name = each("megaladapis", "Megaladapi", "Aye_aye", "'Aye aye'", "Avahi,Indri", "")
  with_tool(() => {
    expect run_command("pack -o packed", input: wandering).exit_code == 0
    for output in ["in", "new", "-"] {
      expect run_command("clades packed -o {output} --without Lemur --without \"{name}\"")
        == refusal(2, "no tree has this species: {name}")
    }

    expect read_file("in") == trees and read_file_bytes("new") is none
  })
}

test "only clades leaves species out, and never writes to its input" with scenarios {
  with_tool(() => {
    for command in ["pack in", "unpack packed", "shapes packed", "clades packed -o packed"] {
      outcome = run_command("{command} --without a")
      expect outcome.exit_code == 2 and outcome.stdout == ""
    }

    expect run_command("unpack packed").stdout == standard_trees
  })
}
