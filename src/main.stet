// The command line and the messages.
import cli
import io
import system
import ./archive { Archive }
import ./block_packer { BadTree }
import ./decimals { Places }
import ./files { Kind, OtherKind, Output, SameFile }
import ./format { Damaged }
import ./frequencies
import ./groups { NoSuchSpecies }
import ./packing { NoTrees, Options, Totals }
import ./pieces { Position }
import ./seal { WrongFormat }
import ./shape_counts
import ./unpacking

// Packs large samples of rooted trees, in Newick or NEXUS format.
type Command =
  | pack(Pack)      // compress trees
  | unpack(Files)   // give the trees back, with their children in the standard order
  | clades(Clades)  // count the packed trees that have each clade
  | shapes(Files)   // count the packed trees that have each shape

data Files {
  input: cli.FileOrDash?,   // the file to read (standard input if left out)
  output: cli.FileOrDash?,  // the file to write (standard output if left out)
}

data Pack {
  input: cli.FileOrDash?,   // the file to read (standard input if left out)
  output: cli.FileOrDash?,  // the file to write (standard output if left out)
  places: Places?,          // take decimal lengths, and round them to N places
}

data Clades {
  input: cli.FileOrDash?,      // the file to read (standard input if left out)
  output: cli.FileOrDash?,     // the file to write (standard output if left out)
  without: List<cli.AnyText>,  // take this species out of every clade
}

Command is cli.Cli

Pack is cli.Cli {
  input as "FILE", output as "-o --output FILE", places as "--places N"
}

Clades is cli.Cli {
  input as "FILE", output as "-o --output FILE", without as "--without NAME"
}

Files is cli.Cli { input as "FILE", output as "-o --output FILE" }

data BinaryToTerminal {}

fn main() -> u8 {
  command = cli.read<Command>("treepack") catch e { return cli.report(e) }
  run(command) catch e {
    return match e {
      BadTree(bad) => refuse_input(bad.position, bad.problem.message())
      NoTrees(empty) => refuse_input(empty.end, "the input has no trees")
      WrongFormat(:not_packed) => report(1, "this isn't a file of packed trees")
      WrongFormat(:unknown_version(version)) => report(1, "can't read format version {version}")
      Damaged(_) => report(1, "the packed file is damaged or incomplete")
      NoSuchSpecies(unknown) =>
        report(2, "no tree has this species: {system.decode_file_name(unknown.name)}")
      SameFile(_) => report(2, "the output would replace the input")
      OtherKind { found: :text } =>
        report(2, "the output file isn't a packed file, so pack won't replace it")
      OtherKind { found: :packed } =>
        report(2, "the output file is a packed file, so it won't be replaced with text")
      BinaryToTerminal(_) => report(2, "packed trees aren't text, so name a file with -o")
      io.Error(error) => report(2, "{error}")
      NoAnswer(_) => report(2, "interrupted")
    }
  }

  0
}

fn run(command: Command) {
  // Nothing is printed or saved from a packed file until its checksum has passed.
  claim before unpacking.unpack(_, _) { archive.open returned _ }
  claim before frequencies.write_clades(_, _, _) { archive.open returned _ }
  claim before shape_counts.write(_, _) { archive.open returned _ }

  match command {
    :pack(given) => pack(Files { input: given.input, output: given.output }, given.places)
    :unpack(names) => unpacking.unpack(names.open_packed(), names.destination())
    :clades(given) => {
      names = Files { input: given.input, output: given.output }
      without = given.without.map(name => system.raw_name_bytes(name.text()))
      frequencies.write_clades(names.open_packed(), without, names.destination())
    }
    :shapes(names) => shape_counts.write(names.open_packed(), names.destination())
  }
}

fn Files.destination(self, kind: Kind = :text) -> Output { Output { path: @output?.path(), kind } }

fn Files.open_packed(self) -> Archive {
  archive.open(files.open(@input?.path(), @destination()).into_source())
}

fn pack(names: Files, places: Places?) {
  output = names.destination(:packed)
  input = files.open(names.input?.path(), output)
  if output.is_terminal() { fail BinaryToTerminal {} }
  packing.pack(input, Options { places }, output, totals => io.print_error(summary(totals)))
}

fn summary(totals: Totals) -> Text {
  found = totals.findings
  trees = found.tree_count.with_noun("tree", "trees")
  clades = totals.clade_count.with_noun("clade", "clades")
  sizes = "{found.text_size.with_commas()} -> {totals.packed_size.with_commas()} bytes"
  var text = "{trees}, {totals.species_count.with_commas()} species, {clades}: {sizes}"
  if found.annotation_count > 0 {
    text += "\ncomments and labels of ancestors left out: {found.annotation_count.with_commas()}"
  }

  if found.rounded_count > 0 {
    text += "\nlengths rounded: {found.rounded_count.with_commas()}"
  }

  if found.looks_unrooted {
    text += "\nevery root has three or more children: are these trees unrooted?"
  }

  text
}

fn refuse_input(position: Position?, message: Str) -> u8 {
  at = position else return report(1, message)
  report(1, "line {at.line}, column {at.column}: {message}")
}

fn report(exit_code: u8, message: Str) -> u8 {
  io.report(exit_code, "treepack: {system.unquoted_line(message)}")
}
