// The input and the output. No other module reaches a file.
import file_details
import io
import ./seal

// A file of this size or less is simply read whole, as one in /proc has to be.
const small_file_size = 4096

pub type Input = seekable(Source) | stream(io.Reader)

// The output would replace the input.
pub data SameFile {}

// The output would replace a file of the other kind.
pub data OtherKind { found: Kind }

// Any file counts as packed if it starts as one does.
pub type Kind = packed | text

// Opens a file, or else standard input, which counts as a file if it was redirected from one. An
// output that mustn't be written is refused here, before any work is done.
pub fn open(path: Path?, output: Output) -> Input fails SameFile | OtherKind | io.Error {
  input = open_input(path, output)
  output.refuse_if_other_kind()
  input
}

fn open_input(path: Path?, output: Output) -> Input {
  named = path else {
    if io.open_stdin() is some(file) { return input_of(file, output) }
    output.refuse_if_same(stat_of_stream("/dev/stdin"))
    return :stream(io.stdin())
  }

  stat = io.stat(named)
  if stat?.kind == :file { return input_of(io.open(named), output) }
  output.refuse_if_same(stat)
  :stream(io.reader(named))
}

fn input_of(take file: io.File, output: Output) -> Input {
  stat = file.stat()
  output.refuse_if_same(stat)
  if stat.kind is not :file { return :stream(file.into_reader()) }
  if stat.size > small_file_size { return :seekable(:file(file, stat)) }

  bytes = file.read_all()
  check_unchanged(file, stat)
  :seekable(:memory(bytes))
}

pub fn Input.into_source(take self) -> Source fails io.Error {
  match take self {
    :seekable(source) => source
    :stream(reader) => :memory(reader.read_all())
  }
}

// Appends the next bytes to the text. Returns false at the end of the input.
pub fn read_more(edit reader: io.Reader, edit text: List<u8>) -> Bool fails io.Error {
  if reader.fill(1) == 0 { return false }
  text.extend(reader.buffered())
  reader.skip(reader.buffered().size)
  true
}

// An input that any core can read, at any offset.
pub type Source = file(io.File, io.Stat) | memory(List<u8>)

pub fn Source.size(self) -> Size {
  match self {
    :file(_, opened) => opened.size
    :memory(bytes) => bytes.size
  }
}

// Whether the source's size, and all that has been read from it, agree with these bytes.
pub spec fn Source.holds(self, contents: [u8]) -> Bool {
  match self {
    :file(file, opened) => opened.size == contents.size and io.holds(file.name, contents)
    :memory(bytes) => bytes == contents
  }
}

// The range has to be inside the source. Fails if the file has been written to since it was opened,
// so that no caller ever sees parts of two versions.
pub fn Source.read(self, at: Size, edit into: [u8]) fails io.Error {
  claim every contents: List<u8> {
    if succeeds and @holds(contents) and at <= contents.size {
      at + into.size <= contents.size and into == contents[at..at + into.size]
    }
  }

  match self {
    :file(file, opened) => {
      count = file.read_at(at, edit into)
      check_unchanged(file, opened)
      if count < into.size { fail file.error(:changed) }
    }
    :memory(bytes) => into.copy_from(bytes[at..at + into.size])
  }
}

fn check_unchanged(file: io.File, opened: io.Stat) fails io.Error {
  if file.stat() != opened { fail file.error(:changed) }
}

// Returns `count` bytes, or as many as there are.
pub fn Source.bytes(self, at: Size, count: Size) -> List<u8> fails io.Error {
  claim every contents: List<u8> {
    if succeeds and @holds(contents) {
      at <= contents.size and result == contents[at..min(at + count, contents.size)]
    }
  }

  var bytes = List.filled(min(count, @size() - at), u8(0))
  @read(at, edit bytes)
  bytes
}

// A file that's replaced whole or not at all, or else standard output.
pub data Output { path: Path? = none, kind: Kind = :text }

pub fn Output.save<E>(self, fill: fn(fn([u8]) fails io.Error) fails E | io.Error)
    fails E | OtherKind | io.Error {
  io.save_or_print(@path, write => {
    fill(write)
    @refuse_if_other_kind()  // The file may have been filled since the command began.
  })
}

fn Output.refuse_if_other_kind(self) fails OtherKind | io.Error {
  path = @path else return
  stat = io.stat(path) else return
  if stat.kind is not :file or stat.size == 0 or is_link_to_stream(path, stat) { return }
  start = io.open(path).read_exact(0, seal.magic.size) else []
  found: Kind = if start == seal.magic { :packed } else { :text }
  if found != @kind { fail OtherKind { found } }
}

// A link such as /dev/stdout is written as a stream, even if that was redirected to a file.
fn is_link_to_stream(path: Path, target: io.Stat) -> Bool {
  file_details.metadata(path, false)?.kind == :link
    and [stat_of_stream("/dev/stdout"), stat_of_stream("/dev/stderr")].any(
      stream => stream is some(stat) and stat.is_same_file(target)
    )
}

// Whether this is standard output, by any name, and that's a terminal.
pub fn Output.is_terminal(self) -> Bool fails io.Error {
  if not Terminal.is_terminal(:output) { return false }
  path = @path else return true
  io.is_same_file(path, "/dev/stdout")
}

fn Output.stat(self) -> io.Stat? {
  if @path is some(path) { io.stat(path) } else { stat_of_stream("/dev/stdout") }
}

fn Output.refuse_if_same(self, input: io.Stat?) {
  source = input else return

  // What's written to a terminal or a socket doesn't touch what's read from it.
  if source.kind is :char_device | :socket { return }
  if @stat() is some(target) and target.is_same_file(source) { fail SameFile {} }
}

// A standard stream can still be used where the system won't say what it is.
fn stat_of_stream(name: Path) -> io.Stat? {
  io.stat(name) catch _ { none }
}
