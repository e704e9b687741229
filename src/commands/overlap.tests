// Commands that overlap with each other, or with a write to their input.
import sim
import tasks
import server/scenarios {
  CommandResult, check_concurrent, read_file_bytes, run_command, write_file,
}
import ../helpers
import ../main { refusal, with_machine, with_tool }

table Concurrent | arguments: Str {
  pack_first     | "pack in -o packed"
  pack_other     | "pack other -o packed"
  unpack         | "unpack packed"
}

test "two commands at once act as if one ran after the other" (
  first: Concurrent,
  second: Concurrent,
) with scenarios {
  with_tool(() => check_concurrent(first.arguments, second.arguments, busy: []))
}

type Write = overwrite | spoil | cut | append

// Returns a file that the command can read, and what the write makes of it. Its trees have a long
// name, so that the packed file is about as large as the text.
fn before_and_after(command: Str, name_size: Size, write: Write) -> (List<u8>, List<u8>) {
  samples = ["a", "b"].map(letter => {
    text = "({letter}:1,z:1);({letter.repeat(name_size)}:1,z:1);"
    if command == "pack" { text.into_bytes() } else { helpers.pack(text, 1 << 20, 4000) }
  })

  before = samples[0]
  after = match write {
    :overwrite => samples[1] + if command == "pack" { "y;".bytes.list() } else { [] }
    :spoil => List.filled(before.size, u8('('))
    :cut => before[..before.size / 2].list()
    :append => before + "y;".bytes.list()
  }

  (before, after)
}

fn start_with(input: [u8], old_output: Str) {
  write_file("busy", input)
  write_file("out", old_output)
  _ = tasks.sleep(1s)  // So a later write gives the input a later time.
}

// Runs a command from `busy` into `out`, and returns how it ended and what it left there.
fn outcome_of(command: Str) -> (CommandResult, List<u8>?) {
  (run_command("{command} busy -o out"), read_file_bytes("out"))
}

test "whenever the input is written to, a command answers for one version of it, or says so"
    with scenarios {
  command = each("pack", "unpack", "clades", "clades --without z", "shapes")
  (before, after) = before_and_after(command, each(10, 5000), each(Write.all))
  old_output = if command == "pack" { "TPAK old" } else { "old" }
  with_machine(() => {
    var right = [after, before].map(input => {
      start_with(input, old_output)
      outcome_of(command)
    })

    right.push((refusal(2, "\"busy\": it has changed since it was read"), old_output.bytes.list()))
    for operation in 1..Int.max_value() {
      start_with(before, old_output)
      (outcome, written) = sim.pause_at_file_operation(
        operation,
        1m,
        () => outcome_of(command),
        _ => write_file("busy", after),
      )

      expect right.has(outcome)
      if written is none { break }
    }
  })
}
