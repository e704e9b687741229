// The input and the output. No other module reaches a file.
import io

// A file of this size or less is simply read in order, as one in /proc has to be.
const small_file_size = 4096

pub type Input = seekable(Source) | stream(io.Reader)

// The output would replace the input.
pub data SameFile {}

// Opens a file, or else standard input, which counts as a file if it was redirected from one.
pub fn open(path: Path?, output: Output) -> Input fails SameFile | io.Error {
  named = path else {
    file = io.open_stdin() else return :stream(io.stdin())
    return input_of(file, output)
  }

  stat = io.stat(named)
  if stat?.kind == :file { return input_of(io.open(named), output) }
  if stat is some(found) { output.refuse_if_same(found) }
  :stream(io.reader(named))
}

fn input_of(take file: io.File, output: Output) -> Input {
  stat = file.stat()
  output.refuse_if_same(stat)
  if stat.kind is :file and stat.size > small_file_size {
    :seekable(:file(file, stat))
  } else {
    :stream(file.into_reader())
  }
}

pub fn Input.into_source(take self) -> Source fails io.Error {
  match take self {
    :seekable(source) => source
    :stream(reader) => :memory(reader.read_all())
  }
}

// Appends the next bytes to the text. Returns false at the end of the input.
pub fn read_more(edit reader: io.Reader, edit text: List<u8>) -> Bool fails io.Error {
  if reader.fill(1) == 0 { return false }
  text.extend(reader.buffered())
  reader.skip(reader.buffered().size)
  true
}

// An input that any core can read, at any offset.
pub type Source = file(io.File, io.Stat) | memory(List<u8>)

pub fn Source.size(self) -> Size {
  match self {
    :file(_, opened) => opened.size
    :memory(bytes) => bytes.size
  }
}

// Whether the source's size, and all that has been read from it, agree with these bytes.
pub spec fn Source.holds(self, contents: [u8]) -> Bool {
  match self {
    :file(file, opened) => opened.size == contents.size and io.holds(file.name, contents)
    :memory(bytes) => bytes == contents
  }
}

// The range has to be inside the source.
pub fn Source.read(self, at: Size, edit into: [u8]) fails io.Error {
  claim every contents: List<u8> {
    if succeeds and @holds(contents) and at <= contents.size {
      at + into.size <= contents.size and into == contents[at..at + into.size]
    }
  }

  match self {
    :file(file, _) => if file.read_at(at, edit into) < into.size { fail file.error(:busy) }
    :memory(bytes) => into.copy_from(bytes[at..at + into.size])
  }
}

// A packed file is read again after its checksum has been checked, so that only counts if nobody
// has written to the file since it was opened.
pub fn Source.check_unchanged(self) fails io.Error {
  if self is :file(file, opened) and file.stat() != opened { fail file.error(:changed) }
}

// Returns `count` bytes, or as many as there are.
pub fn Source.bytes(self, at: Size, count: Size) -> List<u8> fails io.Error {
  claim every contents: List<u8> {
    if succeeds and @holds(contents) {
      at <= contents.size and result == contents[at..min(at + count, contents.size)]
    }
  }

  var bytes = List.filled(min(count, @size() - at), u8(0))
  @read(at, edit bytes)
  bytes
}

// A file that's replaced whole or not at all, or else standard output.
pub data Output { path: Path? = none }

pub fn Output.save<E>(self, fill: fn(fn([u8]) fails io.Error) fails E | io.Error)
    fails E | io.Error {
  io.save_or_print(@path, fill)
}

fn Output.refuse_if_same(self, input: io.Stat) {
  if @path is some(path) and io.stat(path) is some(existing) and existing.is_same_file(input) {
    fail SameFile {}
  }
}
