// Prints a packed file's trees, on all cores.
import ./archive { Archive, Extent, Span }
import ./block_decoder { Decoder, Run }
import ./census { BlockCounts, Census }
import ./conveyor
import ./files { Output }
import ./page { Page }
import ./run_printing { RunPrinter }

// A tray has one run, whose rows are at this span, or else a whole block of version 1.
type Job = run(Span) | version1_block(Extent)

data Tray {
  job: Job? = none,
  run: Run = Run {},
  page: Page = Page {},
  counts: BlockCounts = [],  // This is empty unless the tray has the end of a block.
}

locked port Trays = conveyor.Belt<Tray>

pub fn unpack(packed: Archive, output: Output) {
  with Trays = conveyor.new<Tray>() {
    conveyor.with_workers(
      Trays,
      packed.tree_count,
      () => RunPrinter.new(packed.sorted.catalog, packed.places),
      (edit printer, edit tray) => print(packed, edit printer, edit tray),
      () => output.save(write => {
        var progress = Progress {}, census = Census.new(packed.sorted.catalog)
        conveyor.run(
          Trays,
          Tray {},
          2,
          (_, edit tray) => progress.load(packed, edit tray),
          (edit tray) => {
            census.add(tray.counts)
            write(tray.page.text())
          },
        )

        census.check(packed.sorted.catalog)
      }),
    )
  }
}

type Progress { next_block: Size = 0, decoder: Decoder? = none }

fn Progress.load(edit self, packed: Archive, edit tray: Tray) -> Bool {
  if not packed.version.has_runs {
    tray.job = :version1_block(@take_block(packed) else return false)
    return true
  }

  while not (edit @decoder is some(decoder) and decoder.next(edit tray.run)) {
    @decoder = packed.decoder(@take_block(packed) else return false)
  }

  rows = packed.blocks[@next_block - 1].rows
  tray.job = :run(Span { at: rows.at + tray.run.rows_at, size: tray.run.half_sizes.sum() })
  tray.counts = if @decoder is some(decoder) and decoder.trees_left == 0 {
    decoder.counts()
  } else {
    []
  }

  true
}

fn Progress.take_block(edit self, packed: Archive) -> Extent? {
  extent = try packed.blocks.get(@next_block)
  @next_block += 1
  extent
}

fn print(packed: Archive, edit printer: RunPrinter, edit tray: Tray) {
  job = tray.job else panic("the tray was loaded")
  tray.page.clear()
  match job {
    :run(rows) => printer.print(tray.run, packed.bytes(rows), edit tray.page)
    :version1_block(extent) =>
      tray.counts = packed.version1_block(extent).unpack(packed.sorted, edit tray.page)
  }
}
