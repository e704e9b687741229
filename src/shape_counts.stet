// Lists every shape of a packed sample, as a tree without lengths. The commonest come first, and
// then those that appeared first. Both the counting and the printing are spread over the cores.
import ./archive { Archive, Extent }
import ./catalog { CladeId }
import ./census { BlockCounts, Census }
import ./conveyor
import ./files { Output }
import ./format { Damaged }
import ./frequencies { RowStart }
import ./id_set { IdSet }
import ./page { Page }
import ./printing { Printer }
import ./roster { Member }
import ./shape_keys { Shapes, Table }

// A page has shapes of about this many species in all.
const species_per_page = 20_000

pub fn write(packed: Archive, output: Output) {
  split = Split.of(packed)
  shapes = count_all(packed, split)
  print_all(packed, split, shapes, output)
}

// The clades that every tree has, and the others, which are what a shape's key has.
type Split {
  fixed: List<CladeId> = [],
  varying: List<CladeId> = [],
  key_ids: List<u32> = [],  // By clade, its position in `varying`, or else `not_in_key`.
}

const not_in_key = u32.max_value()

fn Split.of(packed: Archive) -> Split {
  var split = Split {}
  for id, clade in packed.sorted.catalog.clades {
    is_fixed = clade.tree_count == packed.tree_count
    split.key_ids.push(if is_fixed { not_in_key } else { u32(split.varying.size) })
    if is_fixed { split.fixed.push(u32(id)) } else { split.varying.push(u32(id)) }
  }

  split
}

data CountTray { block: Size = 0, shapes: Shapes = Shapes.new(), counts: BlockCounts = [] }

locked port CountTrays = conveyor.Belt<CountTray>

// The driver fills the table, and it's taken from here afterward.
locked port Counted = Table { add, take_shapes }

fn count_all(packed: Archive, split: Split) -> Shapes {
  with CountTrays = conveyor.new<CountTray>(), Counted = Table.new() {
    conveyor.with_workers(
      CountTrays,
      packed.blocks.size,
      () => (),
      (edit _, edit tray) => {
        tray.counts = list_block(packed, packed.blocks[tray.block], split, edit tray.shapes)
      },
      () => {
        var census = Census.new(packed.sorted.catalog)
        conveyor.run(
          CountTrays,
          CountTray {},
          2,
          (number, edit tray) => {
            tray.block = number
            number < packed.blocks.size
          },
          (edit tray) => {
            Counted.add(tray.shapes)
            census.add(tray.counts)
          },
        )

        census.check(packed.sorted.catalog)
      },
    )

    Counted.take_shapes()
  }
}

// Follows a block's shapes from one tree to the next.
type Tracker { varying: IdSet, fixed: IdSet, fixed_count: Size = 0 }

// Adds the tree that differs from the last in these members. `clades` has each member's clade.
inline fn Tracker.add(
  edit self,
  turnover: [Member],
  clades: [CladeId],
  split: Split,
  edit shapes: Shapes,
) {
  if turnover.is_empty() and not shapes.counts.is_empty() { return shapes.repeat() }

  var has_fixed = false
  for member in turnover {
    clade = clades[member]
    id = split.key_ids[clade]
    if id == not_in_key {
      @fixed.flip(clade)
      has_fixed = true
    } else {
      @varying.flip(id)
    }
  }

  if has_fixed { @fixed_count = @fixed.count() }
  if @fixed_count != split.fixed.size { fail Damaged {} }  // The catalog's counts are wrong.
  shapes.push(edit @varying)
}

simd fn list_block(
  packed: Archive,
  extent: Extent,
  split: Split,
  edit shapes: Shapes,
) -> BlockCounts {
  shapes.clear()
  var tracker = Tracker { varying: IdSet.new(), fixed: IdSet.new() }
  clades = packed.members(extent)
  packed.each_turnover(
    extent,
    clades,
    turnover => tracker.add(turnover, clades, split, edit shapes),
  )
}

data PageTray { number: Size = 0, page: Page = Page {} }

locked port PageTrays = conveyor.Belt<PageTray>

fn print_all(packed: Archive, split: Split, shapes: Shapes, output: Output) {
  catalog = packed.sorted.catalog
  order = commonest_first(shapes.counts)
  page_size = species_per_page.ceil_div(max(catalog.species_count(), 1))
  page_count = order.size.ceil_div(page_size)
  with PageTrays = conveyor.new<PageTray>() {
    conveyor.with_workers(
      PageTrays,
      page_count,
      () => RowPrinter.new(packed),
      (edit printer, edit tray) => {
        tray.page.clear()
        for shape in order.chunk_up_to(tray.number, page_size) {
          printer.print(shapes, shape, split, edit tray.page)
        }
      },
      () => output.save(add => {
        add("trees\tfrequency\tshape\n")
        conveyor.run(
          PageTrays,
          PageTray {},
          2,
          (number, edit tray) => {
            tray.number = number
            number < page_count
          },
          (edit tray) => add(tray.page.text()),
        )
      }),
    )
  }
}

// Most shapes are often in just one tree, and those needn't be sorted.
fn commonest_first(counts: [Size]) -> List<u32> {
  var order = List<u32>()
  order.reserve_exact(counts.size)
  for shape, count in counts {
    if count > 1 { order.push(u32(shape)) }
  }

  order.sort_by_int(shape => -counts[shape])
  for shape, count in counts {
    if count == 1 { order.push(u32(shape)) }
  }

  order
}

type RowPrinter {
  printer: Printer,
  row_start: RowStart,
  last_shape: u32? = none,
  differences: IdSet = IdSet.new(),
  turnover: List<CladeId> = [],
}

fn RowPrinter.new(packed: read Archive) -> RowPrinter {
  RowPrinter {
    printer: Printer.new(packed.sorted.catalog),
    row_start: RowStart.new(packed.tree_count),
  }
}

fn RowPrinter.print(edit self, shapes: Shapes, shape: u32, split: Split, edit page: Page) {
  last_shape = replace(edit @last_shape, shape)
  @differences.clear()
  shapes.flip_ids(shape, edit @differences)
  if last_shape is some(last) { shapes.flip_ids(last, edit @differences) }
  @differences.list_into(edit @turnover)
  for edit id in @turnover { id = split.varying[id] }
  if last_shape is none { @turnover.extend(split.fixed) }

  @printer.turn_over(@turnover)
  page.add(@row_start.of(shapes.counts[shape]))
  @printer.print_shape(edit page)
}
