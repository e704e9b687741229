// Packs a sample on all cores.
//
// A block ends with the first command (see nexus) that reaches the next multiple of the block size
// in the input. So the packed bytes don't depend on the number of cores, or on whether the input is
// a pipe.
import io
import ./archive { Writer }
import ./block_packer { BadTree, BlockPacker, Findings, PackedBlock }
import ./conveyor
import ./decimals { Places }
import ./files { Input, Output, Source }
import ./nexus { Stage }
import ./pieces { Position, Splitter }
import ./run_choice { RunSize }

pub data Options {
  places: Places? = none,  // Without this, lengths have to be integers.

  // A tree's reference is in its own block, so larger blocks pack a little tighter.
  block: Size = 16 << 20,
  read: Size = 128 << 10,

  // Longer runs pack a little tighter, and take more memory to unpack.
  run: RunSize = RunSize { trees: 32, nodes: 40_000 },
}

pub data Totals { findings: Findings, species_count: Int, clade_count: Int, packed_size: Int }

pub data NoTrees {
  end: Position? = none,  // Where the input ends, if it's NEXUS.
}

data Tray {
  number: Size = 0,
  piece: List<u8> = [],     // The block's text, if the input has to be read in order.
  start: Size? = none,      // Where the block starts in the file or the piece, if it was packed.
  stage: Stage = :opening,  // The stage that it was taken to start at.
  block: PackedBlock = PackedBlock {},
}

locked port Trays = conveyor.Belt<Tray>

// A reader can't be shared, so the driver takes it from here.
locked port Handover = Held { take_reader }

type Held { reader: io.Reader? }

fn Held.take_reader(edit self) -> io.Reader? { @reader.take() }

// Calls `report` once the output is complete.
pub fn pack(take input: Input, options: Options, output: Output, report: concurrent fn(Totals)) {
  match take input {
    :seekable(file) => pack_file(file, options, output, report)
    :stream(reader) => with Handover = Held { reader } { pack_stream(options, output, report) }
  }
}

pub fn pack_file(file: Source, options: Options, output: Output, report: concurrent fn(Totals)) {
  block_count = file.size().ceil_div(options.block)
  usual_stage = guess_stage(file, options)
  with Trays = conveyor.new<Tray>() {
    conveyor.with_workers(
      Trays,
      block_count,
      () => options.new_packer(),
      (edit packer, edit tray) => {
        tray.stage = if tray.number == 0 { :opening } else { usual_stage }
        tray.start = guess_start(file, tray.number * options.block, tray.stage, options)
        try_to_pack(file, (tray.number + 1) * options.block, options, edit packer, edit tray)
      },
      () => {
        var progress = Progress.new(options), offset: Size = 0
        output.save(write => {
          conveyor.run(
            Trays,
            Tray {},
            1,
            (number, edit tray) => {
              tray.number = number
              number < block_count
            },
            (edit tray) => {
              limit = (tray.number + 1) * options.block

              // The last block ran right past this one.
              if offset >= min(limit, file.size()) { return }
              progress.add(file, offset, limit, options, edit tray, write)
              offset = tray.block.end
            },
          )

          progress.finish(write)
        })

        report(progress.totals())
      },
    )
  }
}

fn pack_stream(options: Options, output: Output, report: concurrent fn(Totals)) {
  with Trays = conveyor.new<Tray>() {
    conveyor.with_workers(
      Trays,
      Int.max_value(),
      () => options.new_packer(),
      (edit packer, edit tray) => {
        tray.start = 0
        piece = Source.memory(tray.piece.take())
        try_to_pack(piece, piece.size(), options, edit packer, edit tray)
        if take piece is :memory(text) { tray.piece = text }
      },
      () => {
        var progress = Progress.new(options), splitter = Splitter.new(options.block)
        var reader = Handover.take_reader() else panic("there is one driver")
        output.save(write => {
          conveyor.run(
            Trays,
            Tray {},
            0,
            (number, edit tray) => {
              tray.number = number
              tray.stage = splitter.stage
              splitter.next(edit tray.piece, (edit text) => files.read_more(edit reader, edit text))
            },
            (edit tray) => {
              piece = Source.memory(tray.piece.take())
              progress.add(piece, 0, piece.size(), options, edit tray, write)
              if take piece is :memory(text) { tray.piece = text }
            },
          )

          progress.finish(write)
        })

        report(progress.totals())
      },
    )
  }
}

fn Options.new_packer(self) -> BlockPacker { BlockPacker.new(@read, @run, @places) }

// Returns the stage of the file's trees, which nearly every block starts at.
fn guess_stage(file: Source, options: Options) -> Stage {
  var splitter = Splitter.new(options.read), piece = List<u8>(), at = 0
  while splitter.stage is not :newick | :trees(_) {
    has_piece = splitter.next(edit piece, (edit text) => {
      more = file.bytes(at, options.read)
      text.extend(more)
      at += more.size
      more.size > 0
    })

    if not has_piece { break }
  }

  splitter.stage
}

// Returns where the first tree to reach this offset ends. That's a guess, since a comment might
// have opened on an earlier line, and it's none if the tree seems to be longer than a block.
fn guess_start(file: Source, offset: Size, stage: Stage, options: Options) -> Size? {
  if offset == 0 { return 0 }

  look_back = min(offset - 1, options.read / 8)
  var context = pieces.context_after(file.bytes(offset - 1 - look_back, look_back), stage)
  for at in offset - 1..min(offset + options.block, file.size()) by 4096 {
    if pieces.find_end(file.bytes(at, 4096), stage, edit context) is some(size) { return at + size }
  }

  none
}

// A bad tree is left for the driver to find again, since it may only come of a wrong guess.
fn try_to_pack(
  source: Source,
  limit: Size,
  options: Options,
  edit packer: BlockPacker,
  edit tray: Tray,
) {
  start = tray.start else return
  if start >= limit { return }

  packer.pack(source, start, limit, tray.stage, edit tray.block) catch BadTree(_) {
    tray.start = none
    packer = options.new_packer()
  }
}

type Progress {
  writer: Writer,
  position: Position = Position {},
  stage: Stage = :opening,
  findings: Findings = Findings {},
}

fn Progress.new(options: Options) -> Progress { Progress { writer: Writer.new(options.places) } }

// Writes the tray's block, after packing it again if it doesn't begin at `start`, or at the stage
// that has been reached.
fn Progress.add(
  edit self,
  source: Source,
  start: Size,
  limit: Size,
  options: Options,
  edit tray: Tray,
  write: fn([u8]) fails io.Error,
) {
  if tray.start != start or tray.stage != @stage {
    var packer = options.new_packer()
    packer.pack(source, start, limit, @stage, edit tray.block) catch BadTree(bad) {
      fail BadTree { ..bad, position: @position.then(bad.position) }
    }
  }

  @writer.add(tray.block.encoded, write)
  @position = @position.then(tray.block.end_position)
  @stage = tray.block.end_stage
  @findings.add(tray.block.findings)
}

fn Progress.finish(edit self, write: fn([u8]) fails io.Error) {
  // The writer holds its header back until the first tree, so nothing has been written.
  if @findings.tree_count == 0 {
    fail NoTrees { end: if @stage is :opening | :newick { none } else { @position } }
  }

  @writer.finish(write)
}

fn Progress.totals(self) -> Totals {
  Totals {
    findings: @findings,
    species_count: @writer.catalog.species_count(),
    clade_count: @writer.catalog.clades.size,
    packed_size: @writer.size,
  }
}
