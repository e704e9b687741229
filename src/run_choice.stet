// Chooses each run's kind (see block). A reader can follow any choice, so this only affects sizes.
//
// A block starts with edits. Before each tree is coded, its run may give way, for the first of
// these reasons that holds. The new run may then give way too, before it has a tree.
//
//   from     when                                                  to
//   edits    the run is full                                       edits
//            several trees in a row have mostly new lengths        the dated kind
//            edits have been wasteful, and the tree is dated       the dated kind
//   lengths  the run is full                                       the dated kind
//            most lengths are those of the last row                edits
//   ages     the run is full                                       the dated kind
//            a long stretch of rows has been calm                  edits
//            the tree's species aren't those of the last           lengths
//            holding steady ages would have saved bits             irregular ages
//            the tips are unlevel                                  lengths
//            the tips are nearly level, and the run has no slacks  irregular ages
//
// "Ages" there is all three kinds. The *dated kind* is ages, or rough ages if lengths are rounded.
// Once a block has had irregular ages it's likely to again, so they become its dated kind.
import ./block { RunKind }
import ./catalog { CladeId, Tree }
import ./row_values { Tips }
import ./rows { Steadiness }

// It's costly to switch, so each return to edits makes one of the two waits this many times longer.
const backoff = 4

// One new age changes three lengths, so a dated sample's edits can take far more bits than rows
// would, though most of its lengths are old. These three count bits for each node of a tree.
const row_bits = 2         // The most that a row takes, where few ages change.
const max_tree_waste = 4   // No one tree counts for more than this.
const max_edit_waste = 16  // This is multiplied by the patience.

// A row is *calm* if all its values are steady (see rows), but for one in this many.
const calm_odds = 16

// One repeated tree is no reason to go back to edits, but this many calm rows are.
const first_calm_needed = 16

// In bits. An age that's steady by chance wastes less than this.
const max_row_waste = 64

// A run is full once it has at least this many trees, and this many nodes.
pub data RunSize { trees: Size, nodes: Size }

pub type Chooser {
  pub readonly kind: RunKind = :edits,
  run: RunSize = RunSize { trees: 0, nodes: 0 },
  full_run: RunSize,
  dated_kind: RunKind,
  root: CladeId = 0,  // The latest tree's.

  // For leaving edits.
  renewed_trees: Int = 0,  // How many in a row have had mostly new lengths.
  patience: Int = 1,       // How many of those are let pass.
  edit_waste: Int = 0,     // The bits that rows would lately have saved.

  // For leaving ages.
  calm_rows: Int = 0,  // How many in a row have been calm.
  calm_needed: Int = first_calm_needed,
  row_waste: Int = 0,  // The bits that holding steady ages would lately have saved.
}

pub fn Chooser.new(full_run: RunSize, is_rounded: Bool) -> Chooser {
  Chooser { full_run, dated_kind: if is_rounded { :rough_ages } else { :ages } }
}

pub fn Chooser.is_run_empty(self) -> Bool { @run.trees == 0 }

// Returns the next run's kind, if this one is full.
pub fn Chooser.after_full_run(self) -> RunKind? {
  if @run.trees < @full_run.trees or @run.nodes < @full_run.nodes { return none }
  if @kind is :edits { :edits } else { @dated_kind }
}

// Each `reconsider` weighs the next tree, and returns the kind that its run gives way to, if any.
// `is_dated` has to look at the whole tree, so it's seldom called.
pub inline fn Chooser.reconsider_edits(
  edit self,
  node_count: Size,
  changed_count: Size,
  is_dated: fn() -> Bool,
) -> RunKind? {
  @renewed_trees = if 2 * changed_count > node_count { @renewed_trees + 1 } else { 0 }
  if @renewed_trees > @patience { return @dated_kind }
  if @edit_waste > max_edit_waste * node_count * @patience {
    @edit_waste = 0
    if is_dated() { return @dated_kind }
  }

  none
}

pub fn Chooser.reconsider_lengths(edit self, row: [Int], last_row: [Int]) -> RunKind? {
  if @is_run_empty() or 2 * count_equal(row, last_row) <= row.size { return none }
  @patience *= backoff
  @renewed_trees = 0
  :edits
}

pub fn Chooser.reconsider_ages(edit self, tree: Tree, tips: Tips) -> RunKind? {
  if @calm_rows >= @calm_needed {
    @calm_needed *= backoff
    (@calm_rows, @renewed_trees, @edit_waste) = (0, 0, 0)
    return :edits
  }

  if tree.clades.last() != @root { return :lengths }
  if @kind is not :irregular_ages and @row_waste > max_row_waste { return :irregular_ages }
  match tips {
    :level => none
    :nearly_level => if @kind.has_slacks() { none } else { :irregular_ages }
    :unlevel => :lengths
  }
}

pub fn Chooser.start_run(edit self, kind: RunKind) {
  if kind is :irregular_ages { @dated_kind = kind }
  @kind = kind
  @run = RunSize { trees: 0, nodes: 0 }
}

// Each `note` is told of something that has been coded.
pub fn Chooser.note_tree(edit self, tree: Tree) {
  @root = tree.clades[tree.clades.size - 1]
  @run = RunSize { trees: @run.trees + 1, nodes: @run.nodes + tree.clades.size }
}

pub fn Chooser.note_edits(edit self, node_count: Size, bits: Int) {
  waste = min(bits - row_bits * node_count, max_tree_waste * node_count)
  @edit_waste = max(@edit_waste + waste, 0)
}

pub fn Chooser.note_ages(edit self, row_size: Size, steady: Steadiness) {
  is_calm = calm_odds * (row_size - steady.count) <= row_size
  @calm_rows = if is_calm { @calm_rows + 1 } else { 0 }

  // Each row would also take a bit to say that it holds none.
  @row_waste = max(@row_waste + steady.saving - 1, 0)
}

simd fn count_equal(first: [Int], second: [Int]) -> Size {
  require first.size == second.size

  var count = 0
  for i, value in first { count += Int(value == second[i]) }
  count
}
