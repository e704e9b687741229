// Rebuilds the trees of a run, and prints them.
import ./bit_stream { Reader }
import ./block { root_length_place }
import ./block_decoder { Run, Step }
import ./catalog { Catalog, CladeId }
import ./page { Page }
import ./printing { Printer }
import ./range_coder { Damaged }
import ./roster { Member }
import ./rows { Rows }

// A line is copied from the last and revised, if no more than this many lengths have changed.
const max_revisions = 8

// One of these can print runs from any blocks, in any order.
pub type RunPrinter {
  printer: Printer,
  turnover: List<CladeId> = [],
  slots: List<u32>,  // By clade, where its value is in the row or in `edited`.
  rows: Rows = Rows.new(),
  edited: List<Int> = [],   // Each member's length, in a run of edits.
  ages: List<Int> = [],     // By node.
  lengths: List<Int> = [],  // By node.
}

pub fn RunPrinter.new(catalog: read Catalog) -> RunPrinter {
  RunPrinter { printer: Printer.new(catalog), slots: List.filled(catalog.clades.size, u32(0)) }
}

// `halves` has the run's part of its block's rows.
pub fn RunPrinter.print(edit self, run: Run, halves: [u8], edit page: Page) fails Damaged {
  if run.kind is :edits {
    @print_edits(run, edit page)
  } else {
    @print_rows(run, halves, edit page)
  }
}

fn RunPrinter.print_edits(edit self, run: Run, edit page: Page) fails Damaged {
  @edited.grow_to(run.clades.size, 0)
  var last = Step {}
  for tree, step in run.steps {
    turnover = run.turnovers[last.turnover_end..step.turnover_end]
    edits = run.edits[last.edits_end..step.edits_end]
    for (member, length) in edits {
      @edited[member] = length
      @slots[run.clades[member]] = member
    }

    is_reshaped = tree == 0 or not turnover.is_empty()
    if is_reshaped or step.has_root_length != last.has_root_length or edits.size > max_revisions {
      if is_reshaped { @change_shape(run, tree, turnover) }
      gather(@edited, @slots, @printer.outline.clades, edit @lengths)
      @print_tree(step, edit page)
    } else {
      @printer.repeat(edit page)
      for (member, length) in edits {
        node = @printer.outline.node(run.clades[member])
        if node < @lengths.size - 1 or step.has_root_length {
          @printer.revise(node, length, edit page)
        }
      }
    }

    last = step
  }
}

fn RunPrinter.print_rows(edit self, run: Run, halves: [u8], edit page: Page) fails Damaged {
  clades = run.clades[..]
  species_count = @printer.catalog.species_count()
  placed = if run.kind is :ages {
    block.with_ages(run.start, member => clades[member] >= species_count)
  } else {
    copy run.start
  }

  @rows.admit(clades.size)
  @rows.restart(placed, run.first_noise)
  for place, member in placed { @slots[clades[member]] = u32(place) }

  var first = Reader.new(halves[..run.half_sizes[0]])
  var second = Reader.new(halves[run.half_sizes[0]..])
  var last = Step {}
  for tree, step in run.steps {
    turnover = run.turnovers[last.turnover_end..step.turnover_end]
    if run.kind is :ages and turnover.any(member => clades[member] < species_count) {
      fail Damaged {}
    }

    if tree == 0 or not turnover.is_empty() { @change_shape(run, tree, turnover) }
    @rows.turn_over(turnover, (move, place, member) => if move is :enter {
      @slots[clades[member]] = place
    })

    @rows.read(edit first, edit second)
    if run.kind is :ages {
      @find_lengths_from_ages()
    } else {
      gather(@rows.values, @slots, @printer.outline.clades, edit @lengths)
    }

    @print_tree(step, edit page)
    last = step
  }

  first.finish()
  second.finish()
}

fn RunPrinter.change_shape(edit self, run: Run, tree: Size, turnover: [Member]) fails Damaged {
  clades = run.clades[..]
  if tree == 0 {
    @printer.set_shape((run.start + turnover).map(member => clades[member]))
  } else {
    @turnover.grow_to(turnover.size, 0)
    for i, member in turnover { @turnover[i] = clades[member] }
    @printer.turn_over(@turnover[..turnover.size])
  }

  @lengths.truncate(@printer.outline.clades.size)
  @lengths.grow_to(@printer.outline.clades.size, 0)
}

fn gather(values: [Int], slots: [u32], clades: [CladeId], edit found: [Int]) {
  require found.size == clades.size

  for i, clade in clades { found[i] = values[slots[clade]] }
}

// The differences wrap if the encoder's sums did.
fn RunPrinter.find_lengths_from_ages(edit self) {
  parents = @printer.outline.parents[..]
  (leaf_count, root) = (@printer.outline.leaf_count, parents.size - 1)
  @ages.grow_to(parents.size, 0)
  edit ages = @ages[..parents.size]
  edit lengths = @lengths[..parents.size]
  ages[..leaf_count].fill(0)
  gather(@rows.values, @slots, @printer.outline.clades[leaf_count..], edit ages[leaf_count..])
  for node in 0..root { lengths[node] = ages[parents[node]] -% ages[node] }
  lengths[root] = @rows.values[root_length_place]
}

fn RunPrinter.print_tree(edit self, step: Step, edit page: Page) {
  @printer.print(@lengths[..@lengths.size - Int(not step.has_root_length)], edit page)
}
