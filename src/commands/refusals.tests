// Bad trees, bad packed files and wrong command lines.
import server/scenarios { CommandResult, read_file, read_file_bytes, run_command, write_file }
import ../main { packed_bytes, refusal, standard_trees, trees, unrooted, with_tool }
import ../verdicts

test "a refusal says why, and leaves the output file as it was" with scenarios {
  with_tool(() => {
    write_file("short", packed_bytes()[..30])
    expect run_command("pack -o packed", input: "a;\n(a:0.5,b:1);") == refusal(
      1,
      "line 2, column 4: a branch length must be an integer, unless pack is given --places",
    )
    expect run_command("pack -o packed", input: "a:9223372036854775808;")
      == refusal(1, "line 1, column 3: a branch length must be an integer that fits in 64 bits")
    expect run_command("pack --places 18 -o packed", input: "(a:1,b: 10);") == refusal(
      1,
      "line 1, column 9: this branch length doesn't fit in 64 bits with so many places",
    )
    expect run_command("pack --places 2 -o packed", input: "(a:1,b:NaN);") == refusal(
      1,
      "line 1, column 8: a branch length must be a decimal number, such as 0.25 or 2.5E-4",
    )
    expect run_command("pack -o packed", input: "(a:1,b:1);\n((a:1):1,b:1);\n")
      == refusal(1, "line 2, column 6: an ancestor must have at least two children")
    expect run_command("pack -o packed", input: "((a:1,b:1):1,'a':1);\n")
      == refusal(1, "line 1, column 19: the group that ends here has a twice")
    expect run_command("clades", input: "TPAK\u{4} and then no checksum")
      == refusal(1, "the packed file is damaged or incomplete")
    expect run_command("unpack packed -o ./packed")
      == refusal(2, "the output would replace the input")
    expect run_command("unpack short -o in")
      == refusal(1, "the packed file is damaged or incomplete")
    expect run_command("unpack other -o in") == refusal(1, "this isn't a file of packed trees")
    expect run_command("unpack -o in", input: "TPAK9....")
      == refusal(1, "can't read format version 57")
    expect run_command("pack missing -o packed")
      == refusal(2, "\"missing\": no such file or folder")
    expect run_command("pack in -o ./in") == refusal(2, "the output would replace the input")
    expect read_file("in") == trees and run_command("unpack packed").stdout == standard_trees
  })
}

test "an empty input doesn't replace a packed file" with scenarios {
  with_tool(() => {
    expect run_command("pack -o packed", input: "") == refusal(1, "the input has no trees")
    expect run_command("unpack packed").stdout == standard_trees
  })
}

test "a tree that's marked as unrooted is refused" with scenarios {
  with_tool(() => {
    second_is_marked = "[&R](A:1,B:1);\n[run 2] [&U] (C:1,D:1,(A:1,B:1):1);\n"
    expect run_command("pack -o packed", input: second_is_marked)
      == refusal(1, "line 2, column 9: {unrooted}")
    expect run_command("unpack packed").stdout == standard_trees
    expect run_command("pack", input: "[&u](A:1,B:1,(C:1,D:1):1);\n")
      == refusal(1, "line 1, column 1: {unrooted}")
  })
}

const weighted = "this tree has a weight other than 1, and weighted trees can't be counted"

test "a tree with a weight is refused, at the first bad mark" with scenarios {
  with_tool(() => {
    expect run_command("pack -o never", input: "[&W 0.99](A:1,B:1);\n[&W 0.01](A:1,C:1);\n")
      == refusal(1, "line 1, column 1: {weighted}")
    expect run_command(
      "pack -o never",
      input: "[&W 1.00](A:1,B:1);\n[&R] [&w 1/3] [&U] (A:1,C:1);\n",
    ) == refusal(1, "line 2, column 6: {weighted}")
    expect read_file_bytes("never") is none
  })
}

// The input is named, and then piped. A refusal has to leave every kind of output alone.
fn expect_verdict(input: verdicts.Input) {
  write_file("given", input.text())
  for (command, piped) in [("pack given", ""), ("pack", input.text())] {
    message = match input.verdict() {
      :trees(expected) => {
        expect run_command("{command} -o out", input: piped).exit_code == 0
        expect run_command("unpack out") == CommandResult { stdout: expected }
        continue
      }
      :no_trees => "the input has no trees"
      :unrooted(line, column) => "line {line}, column {column}: {unrooted}"
      :weighted(line, column) => "line {line}, column {column}: {weighted}"
    }

    before = packed_bytes()
    for output in ["packed", "new", "-"] {
      expect run_command("{command} -o {output}", input: piped) == refusal(1, message)
    }

    expect packed_bytes() == before and read_file_bytes("new") is none
  }
}

test "an input's trees come back, or else it's refused and nothing is written" (
  input: verdicts.Input,
) with scenarios {
  with_tool(() => expect_verdict(input))
}

test "every input of one part or none comes back, or is refused with nothing written"
    with scenarios {
  parts = [each(verdicts.Part.all)][..each(0, 1)].list()
  input = verdicts.Input { has_byte_order_mark: each(false, true), parts }
  with_tool(() => expect_verdict(input))
}

test "only pack takes places, and only from 0 to 18" with scenarios {
  with_tool(() => {
    for places in ["19", "-1", "1.5", "two", ""] {
      expect run_command("pack in -o new --places {places}").exit_code == 2
    }

    for command in ["unpack", "clades", "shapes"] {
      expect run_command("{command} packed -o new --places 2").exit_code == 2
    }

    expect read_file_bytes("new") is none
  })
}

test "an unknown command is refused" with scenarios {
  with_tool(() => { expect run_command("squeeze in").exit_code == 2 })
}
