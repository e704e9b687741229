// Rebuilds the trees of a run, and prints them.
import ./ages
import ./bit_stream { Reader, Scale }
import ./block { root_length_place }
import ./block_decoder { Run, Step }
import ./catalog { Catalog, CladeId }
import ./decimals { Places }
import ./format { Damaged }
import ./outline { Outline }
import ./page { Page }
import ./printing { Printer }
import ./roster { Member }
import ./rows { Rows }
import ./slacks

// A line is copied from the last and revised, if no more than this many lengths have changed.
const max_revisions = 8

// One of these can print runs from any blocks, in any order.
pub type RunPrinter {
  printer: Printer,
  turnover: List<CladeId> = [],
  slots: List<u32>,  // By clade, where its value is in the row or in `edited`.
  rows: Rows = Rows.new(),
  edited: List<Int> = [],  // Each member's length, in a run of edits.
  ages: List<Int> = [],    // By node.
  slack_row: List<Int> = [],
  siblings: List<Int?> = [],
}

pub fn RunPrinter.new(catalog: read Catalog, places: Places) -> RunPrinter {
  RunPrinter {
    printer: Printer.new(catalog, places),
    slots: List.filled(catalog.clades.size, u32(0)),
  }
}

// `halves` has the run's part of its block's rows.
pub fn RunPrinter.print(edit self, run: Run, halves: [u8], edit page: Page) fails Damaged {
  require halves.size == run.half_sizes[0] + run.half_sizes[1]

  if run.kind is :edits {
    @print_edits(run, edit page)
  } else {
    @print_rows(run, halves, edit page)
  }
}

fn RunPrinter.print_edits(edit self, run: Run, edit page: Page) fails Damaged {
  @edited.grow_to(run.clades.size, 0)
  var last = Step {}
  for tree, step in run.steps {
    turnover = run.turnovers[last.turnover_end..step.turnover_end]
    edits = run.edits[last.edits_end..step.edits_end]
    for (member, length) in edits {
      @edited[member] = length
      @slots[run.clades[member]] = member
    }

    is_reshaped = tree == 0 or not turnover.is_empty()
    has_lost_lengths = is_reshaped and @change_shape(run, tree, turnover)
    if has_lost_lengths or edits.size > max_revisions {
      @printer.set_lengths(
        (outline, edit lengths) => gather(@edited, @slots, outline.clades, edit lengths)
      )
      @printer.print_draft(step.has_root_length, edit page)
    } else if is_reshaped or step.has_root_length != last.has_root_length {
      for (member, length) in edits {
        @printer.set_length(@printer.outline.node(run.clades[member]), length)
      }

      @printer.print_draft(step.has_root_length, edit page)
    } else {
      @printer.repeat(edit page)
      for (member, length) in edits {
        node = @printer.outline.node(run.clades[member])
        if node == @printer.outline.clades.size - 1 and not step.has_root_length { fail Damaged {} }
        @printer.revise(node, length, edit page)
      }
    }

    last = step
  }
}

fn RunPrinter.print_rows(edit self, run: Run, halves: [u8], edit page: Page) fails Damaged {
  clades = run.clades[..]
  catalog = @printer.catalog
  species_count = catalog.species_count()
  placed = if run.kind.has_ages() {
    block.with_ages(run.start, member => clades[member] >= species_count)
  } else {
    copy run.start
  }

  @rows.admit(clades.size)
  @rows.restart(placed, run.first_noise)
  for place, member in placed { @slots[clades[member]] = u32(place) }

  var first = Reader.new(halves[..run.half_sizes[0]])
  var second = Reader.new(halves[run.half_sizes[0]..])
  var last = Step {}, slack_scale = Scale {}
  for tree, step in run.steps {
    turnover = run.turnovers[last.turnover_end..step.turnover_end]
    if run.kind.has_ages() and turnover.any(member => clades[member] < species_count) {
      fail Damaged {}
    }

    if tree == 0 or not turnover.is_empty() { @change_shape(run, tree, turnover) }
    @rows.turn_over(turnover, (move, place, member) => if move is :enter {
      @slots[clades[member]] = place
    })

    if run.kind is :irregular_ages {
      @rows.read_held(edit first, edit second)
    } else {
      @rows.read(edit first, edit second)
    }

    @printer.set_lengths((outline, edit lengths) => {
      if not run.kind.has_ages() {
        return gather(@rows.values, @slots, outline.clades, edit lengths)
      }

      lengths_from_ages(@rows.values, @slots, outline, edit @ages, edit lengths)
      if run.kind.has_slacks() {
        @slack_row.grow_to(@rows.roster.members.size, 0)
        edit row = @slack_row[..@rows.roster.members.size]
        if row.is_empty() { fail Damaged {} }
        slacks.read(edit first, edit slack_scale, edit row[root_length_place + 1..])
        slacks.restore(clade => row[@slots[clade]], outline, catalog, edit @siblings, edit lengths)
      }
    })

    @printer.print(step.has_root_length, edit page)
    last = step
  }

  first.finish()
  second.finish()
}

// Returns whether the clades that stay have lost their lengths.
fn RunPrinter.change_shape(edit self, run: Run, tree: Size, turnover: [Member]) -> ignorable Bool
    fails Damaged {
  clades = run.clades[..]
  if tree == 0 {
    @printer.set_shape((run.start + turnover).map(member => clades[member]))
    return true
  }

  @turnover.grow_to(turnover.size, 0)
  for i, member in turnover { @turnover[i] = clades[member] }
  @printer.turn_over(@turnover[..turnover.size])
}

fn gather(values: [Int], slots: [u32], clades: [CladeId], edit found: [Int]) {
  require found.size == clades.size

  for i, clade in clades { found[i] = values[slots[clade]] }
}

fn lengths_from_ages(
  row: [Int],
  slots: [u32],
  outline: Outline,
  edit scratch: List<Int>,
  edit lengths: [Int],
) {
  (leaf_count, root) = (outline.leaf_count, lengths.size - 1)
  scratch.grow_to(lengths.size, 0)
  edit by_node = scratch[..lengths.size]
  gather(row, slots, outline.clades[leaf_count..], edit by_node[leaf_count..])
  ages.to_lengths(by_node, outline.parents, leaf_count, edit lengths[..root])
  lengths[root] = row[root_length_place]
}
