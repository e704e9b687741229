// Packs a sample on all cores.
//
// A block ends with the first command (see nexus) that reaches the next multiple of the block size
// in the input. So the packed bytes don't depend on the number of cores, or on whether the input is
// a pipe.
import io
import ./archive { Writer }
import ./block_packer { BadTree, BlockPacker, Findings, PackedBlock }
import ./conveyor
import ./decimals { Places }
import ./files { Input, Output, Source }
import ./nexus { Stage }
import ./pieces { Position, Splitter }
import ./run_choice { RunSize }

pub data Options {
  places: Places? = none,  // Without this, lengths have to be integers.

  // A tree's reference is in its own block, so larger blocks pack a little tighter.
  block: Size = 16 << 20,
  read: Size = 128 << 10,

  // Longer runs pack a little tighter, and take more memory to unpack.
  run: RunSize = RunSize { trees: 32, nodes: 40_000 },
}

pub data Totals { findings: Findings, species_count: Int, clade_count: Int, packed_size: Int }

pub data NoTrees {
  end: Position? = none,  // Where the input ends, if it's NEXUS.
}

// One block's packing. Its offsets count from the start of the file, or else of the tray's piece.
data Job {
  from: Size = 0,           // The block before it ends with the first command that reaches this.
  limit: Size = 0,          // This one ends with the first that reaches this.
  start: Size? = none,      // Where it was taken to start, if it has been packed.
  stage: Stage = :opening,  // The stage that it was taken to start at.
  block: PackedBlock = PackedBlock {},
}

data Tray {
  job: Job = Job {},
  piece: List<u8> = [],  // The block's text, if the input has to be read in order.
}

locked port Trays = conveyor.Belt<Tray>

// Cuts the input into jobs. A file's are just offsets, since any core can read it.
type Cutter = file(size: Size, usual_stage: Stage) | stream(io.Reader, Splitter)

// A reader can't be shared, so the driver takes the cutter from here.
locked port Handover = Held { take_cutter }

type Held { cutter: Cutter? }

fn Held.take_cutter(edit self) -> Cutter? { @cutter.take() }

// Calls `report` once the output is complete.
pub fn pack(take input: Input, options: Options, output: Output, report: concurrent fn(Totals)) {
  (cutter, file): (Cutter, Source?) = match take input {
    :seekable(source) => (:file(source.size(), guess_stage(source, options)), source)
    :stream(reader) => (:stream(reader, Splitter.new(options.block)), none)
  }

  with Trays = conveyor.new<Tray>(), Handover = Held { cutter } {
    conveyor.with_workers(
      Trays,
      file?.size().ceil_div(options.block) else Int.max_value(),
      () => options.new_packer(),
      (edit packer, edit tray) => tray.with_text(file, (text, edit job) => {
        try_to_pack(text, options, edit packer, edit job)
      }),
      () => report(drive(file, options, output)),
    )
  }
}

// Hands the jobs out, and writes their blocks in order.
fn drive(file: Source?, options: Options, output: Output) -> Totals {
  var cutter = Handover.take_cutter() else panic("there is one driver")
  var progress = Progress.new(options)
  output.save(write => {
    conveyor.run(
      Trays,
      Tray {},
      if file is none { 0 } else { 1 },  // A spare tray for a stream would hold a block of text.
      (number, edit tray) => cutter.load(number, options, edit tray),
      (edit tray) => tray.with_text(file, (text, edit job) => {
        progress.add(text, options, edit job, write)
      }),
    )

    progress.finish(write)
  })

  progress.totals()
}

// Puts the job of this number on the tray. Returns false if the input has ended.
fn Cutter.load(edit self, number: Size, options: Options, edit tray: Tray) -> Bool {
  edit job = tray.job
  match edit self {
    :file(size, usual_stage) => {
      job.stage = if number == 0 { :opening } else { usual_stage }
      (job.from, job.limit) = (number * options.block, (number + 1) * options.block)
      job.from < size
    }
    :stream(reader, splitter) => {
      job.stage = splitter.stage
      has_piece =
        splitter.next(edit tray.piece, (edit text) => files.read_more(edit reader, edit text))
      (job.from, job.limit) = (0, tray.piece.size)
      has_piece
    }
  }
}

// Passes on the job with its text, which is the file if there is one, and otherwise the piece.
fn Tray.with_text<E>(edit self, file: Source?, work: fn(Source, edit Job) fails E) fails E {
  if file is some(whole) { return work(whole, edit @job) }

  piece = Source.memory(@piece.take())
  work(piece, edit @job)
  if take piece is :memory(text) { @piece = text }
}

fn Options.new_packer(self) -> BlockPacker { BlockPacker.new(@read, @run, @places) }

// Returns the stage of the file's trees, which nearly every block starts at.
fn guess_stage(file: Source, options: Options) -> Stage {
  var splitter = Splitter.new(options.read), piece = List<u8>(), at = 0
  while splitter.stage is not :newick | :trees(_) {
    has_piece = splitter.next(edit piece, (edit text) => {
      more = file.bytes(at, options.read)
      text.extend(more)
      at += more.size
      more.size > 0
    })

    if not has_piece { break }
  }

  splitter.stage
}

// Returns where the first tree to reach this offset ends. That's a guess, since a comment might
// have opened on an earlier line, and it's none if the tree seems to be longer than a block.
fn guess_start(file: Source, offset: Size, stage: Stage, options: Options) -> Size? {
  if offset == 0 { return 0 }

  look_back = min(offset - 1, options.read / 8)
  var context = pieces.context_after(file.bytes(offset - 1 - look_back, look_back), stage)
  for at in offset - 1..min(offset + options.block, file.size()) by 4096 {
    if pieces.find_end(file.bytes(at, 4096), stage, edit context) is some(size) { return at + size }
  }

  none
}

// A bad tree is left for the driver to find again, since it may only come of a wrong guess.
fn try_to_pack(text: Source, options: Options, edit packer: BlockPacker, edit job: Job) {
  job.start = guess_start(text, job.from, job.stage, options)
  start = job.start else return
  if start >= job.limit { return }

  packer.pack(text, start, job.limit, job.stage, edit job.block) catch BadTree(_) {
    job.start = none
    packer = options.new_packer()
  }
}

type Progress {
  writer: Writer,
  end: Size = 0,  // The last block's.
  position: Position = Position {},
  stage: Stage = :opening,
  findings: Findings = Findings {},
}

fn Progress.new(options: Options) -> Progress { Progress { writer: Writer.new(options.places) } }

// Writes the job's block, after packing it again if it doesn't begin at the place or the stage that
// has been reached.
fn Progress.add(
  edit self,
  text: Source,
  options: Options,
  edit job: Job,
  write: fn([u8]) fails io.Error,
) {
  start = if job.from == 0 { 0 } else { @end }
  if start >= min(job.limit, text.size()) { return }  // The last block ran right past this one.

  if job.start != start or job.stage != @stage {
    var packer = options.new_packer()
    packer.pack(text, start, job.limit, @stage, edit job.block) catch BadTree(bad) {
      fail BadTree { ..bad, position: @position.then(bad.position) }
    }
  }

  @writer.add(job.block.encoded, write)
  @end = job.block.end
  @position = @position.then(job.block.end_position)
  @stage = job.block.end_stage
  @findings.add(job.block.findings)
}

fn Progress.finish(edit self, write: fn([u8]) fails io.Error) {
  // The writer holds its header back until the first tree, so nothing has been written.
  if @findings.tree_count == 0 {
    fail NoTrees { end: if @stage is :opening | :newick { none } else { @position } }
  }

  @writer.finish(write)
}

fn Progress.totals(self) -> Totals {
  Totals {
    findings: @findings,
    species_count: @writer.catalog.species_count(),
    clade_count: @writer.catalog.clades.size,
    packed_size: @writer.size,
  }
}
