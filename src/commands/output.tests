// What a command may write to, and what it may replace.
import server/scenarios {
  check_all_or_nothing, read_file, read_file_bytes, run_command, write_file,
}
import ../main { packed_bytes, refusal, standard_trees, with_tool }

const not_packed = "the output file isn't a packed file, so pack won't replace it"
const is_packed = "the output file is a packed file, so it won't be replaced with text"

test "my original isn't replaced by its packed trees, nor a packed file by a table" with scenarios {
  with_tool(() => {
    write_file("run.trees", "(A:1.4,B:1.4);\n")
    expect run_command("pack --places 0 -o run.trees", input: "(A:1.4,B:1.4);\n")
      == refusal(2, not_packed)
    expect read_file("run.trees") == "(A:1.4,B:1.4);\n"

    write_file("copy", packed_bytes())
    expect run_command("clades copy -o packed") == refusal(2, is_packed)
    expect run_command("unpack packed").stdout == standard_trees
  })
}

test "-o replaces a file only with one of its own kind, unless it's empty" (rest: List<u8>)
    with scenarios {
  with_tool(() => {
    for start in ["", "T", "TPA", "tpak", " TPAK", "TPAK"] {
      for had in [start.bytes.list(), concat([start, rest])] { expect_kind_is_kept(had) }
    }
  })
}

fn expect_kind_is_kept(had: [u8]) {
  for command in ["pack in", "unpack packed", "clades packed", "shapes packed"] {
    _ = run_command("{command} -o '{command}'")
    wanted = read_file_bytes(command) else panic("the command makes a new file")
    write_file("out", had)
    outcome = run_command("{command} -o out")
    if had.is_empty() or had.starts_with("TPAK") == wanted.starts_with("TPAK") {
      expect outcome.exit_code == 0 and read_file_bytes("out") == wanted
    } else {
      expect outcome == refusal(2, if had.starts_with("TPAK") { is_packed } else { not_packed })
      expect read_file_bytes("out") == had
    }
  }
}

test "an output of the other kind is refused first, whatever the input is" with scenarios {
  given = each("", "(a:1,b);", "[&U]a;", "TPAK")
  with_tool(() => {
    expect run_command("pack -o in", input: given) == refusal(2, not_packed)
    for command in ["unpack", "clades", "clades --without z", "shapes"] {
      expect run_command("{command} -o packed", input: given) == refusal(2, is_packed)
    }
  })
}

test "packed bytes aren't sent to a terminal" with scenarios {
  with_tool(() => {
    expect run_command("pack in", has_terminal: true)
      == refusal(2, "packed trees aren't text, so name a file with -o")
  })
}

test "whatever fails, the output is the old file or the new one" with scenarios {
  with_tool(() => check_all_or_nothing("pack other -o packed", reads: ["unpack packed"]))
}
