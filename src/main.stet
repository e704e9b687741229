// The command line, files and messages. No other module reaches the outside world.
import cli
import cores
import io
import system
import ./archive { Archive, BadTree, Packer, WrongFormat }
import ./frequencies
import ./pieces { Piece, Splitter }
import ./range_coder { Damaged }

// How much text goes into a block. Larger blocks pack a little tighter, and take more memory.
const block_text_size = 16 << 20

// Packs large samples of rooted trees, in Newick format with integer branch lengths.
type Command =
  | pack(Files)    // compress trees
  | unpack(Files)  // give the trees back, with their children in the standard order
  | clades(Files)  // count the packed trees that have each clade
  | shapes(Files)  // count the packed trees that have each shape

data Files {
  input: cli.FileOrDash?,   // the file to read (standard input if left out)
  output: cli.FileOrDash?,  // the file to write (standard output if left out)
}

Command is cli.Cli
Files is cli.Cli { input as "FILE", output as "-o --output FILE" }

type Misuse = output_is_input | binary_to_terminal

fn main() -> u8 {
  command = cli.read<Command>("treepack") catch e { return cli.report(e) }
  run(command) catch e {
    return match e {
      BadTree(bad) =>
        report(1, "line {bad.position.line}, column {bad.position.column}: {bad.problem.message()}")
      WrongFormat(:not_packed) => report(1, "this isn't a file of packed trees")
      WrongFormat(:unknown_version(version)) => report(1, "can't read format version {version}")
      Damaged(_) => report(1, "the packed file is damaged or incomplete")
      Misuse(:output_is_input) => report(2, "the output would replace the input")
      Misuse(:binary_to_terminal) => report(2, "packed trees aren't text, so name a file with -o")
      io.Error(error) => report(2, "{error}")
    }
  }

  0
}

fn run(command: Command) {
  match command {
    :pack(files) => pack(files.input?.path(), files.output_path())
    :unpack(files) => query(files, (packed, write) => packed.unpack(cores.count(), write))
    :clades(files) => query(files, (packed, write) => frequencies.write_clades(packed, write))
    :shapes(files) => query(files, (packed, write) => frequencies.write_shapes(packed, write))
  }
}

fn Files.output_path(self) -> Path? {
  output = try @output?.path()
  if @is_input(output) { fail Misuse.output_is_input }
  output
}

// Standard input counts too, if it was redirected from a file.
fn Files.is_input(self, path: Path) -> Bool {
  existing = io.stat(path) else return false
  input = if @input?.path() is some(named) { io.stat(named) } else { io.open_stdin()?.stat() }
  input is some(found) and found.is_same_file(existing)
}

fn pack(input: Path?, output: Path?) {
  if output is none and Terminal.is_terminal(:output) { fail Misuse.binary_to_terminal }

  var reader = io.reader_or_stdin(input)
  var splitter = Splitter.new(block_text_size), packer = Packer.new()
  io.save_or_print(output, write => {
    var batch = List<Piece>()
    while splitter.next(() => reader.next()) is some(piece) {
      batch.push(piece)
      if batch.size >= cores.count() { write(packer.add(batch.take())) }
    }

    write(packer.add(batch))
    write(packer.finish())
  })

  io.print_error(summary(packer))
}

// Opens a packed file, and saves or prints what `answer` writes about it.
fn query<E>(files: Files, answer: fn(Archive, fn([u8]) fails io.Error) fails E) {
  output = files.output_path()
  file = io.reader_or_stdin(files.input?.path()).read_all()
  packed = archive.open(file)
  io.save_or_print(output, write => answer(packed, write))
}

fn summary(packer: Packer) -> Text {
  trees = packer.tree_count.with_noun("tree", "trees")
  species = packer.catalog.species_count().with_commas()
  clades = packer.catalog.clades.size.with_noun("clade", "clades")
  sizes = "{packer.text_size.with_commas()} -> {packer.packed_size.with_commas()} bytes"
  var text = "{trees}, {species} species, {clades}: {sizes}"
  if packer.annotation_count > 0 {
    text += "\ncomments and labels of ancestors left out: {packer.annotation_count.with_commas()}"
  }

  text
}

fn report(exit_code: u8, message: Str) -> u8 {
  io.report(exit_code, "treepack: {system.unquoted_line(message)}")
}
