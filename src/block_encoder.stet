// Codes trees as a block, one at a time. See block for the format.
import masks
import ./bit_stream { Scale, Writer, max_noise }
import ./bitsets { each_bit }
import ./block { Model, RunKind, root_length_place }
import ./catalog { Catalog, CladeId, Listing, Tree }
import ./census
import ./members { Members }
import ./prediction { History, to_code }
import ./roster { Member, Roster, no_place }
import ./row_values { RowValues, Tips }
import ./rows { Rows, Steadiness }
import ./slacks

// A run ends once it has at least this many trees, and this many nodes.
pub data RunSize { trees: Size, nodes: Size }

// All of a block but its members' ids, which only the whole file's catalog can give.
pub data Encoded {
  tree_count: Size = 0,
  members: Listing = Listing {},
  script: List<u8> = [],
  rows: List<u8> = [],
}

pub type Encoder {
  full_run: RunSize,
  dated_kind: RunKind,  // The kind of run that's tried first, where most lengths are new.
  model: Model = Model {},
  members: Members = Members.new(),
  rows: Rows = Rows.new(),
  script: Writer = Writer.new(),
  first_half: Writer = Writer.new(),
  second_half: Writer = Writer.new(),
  finished_rows: List<u8>,
  slack_scale: Scale = Scale {},
  root: CladeId = 0,     // The latest tree's.
  fingerprint: u32 = 0,  // Of all the trees as they were given, to check the counts by.

  kind: RunKind = :edits,
  run: RunSize = RunSize { trees: 0, nodes: 0 },

  // Edits give way to rows after this many trees in a row whose lengths were mostly new. It's
  // costly to switch, so this grows each time that rows of lengths turn out to be a mistake.
  patience: Int = 1,
  renewed_trees: Int = 0,

  // One new age changes three lengths, so a dated sample also leaves edits once they've lately
  // taken many more bits than rows would. This adds up the excess.
  edit_waste: Int = 0,

  // Rows of ages give way to edits after a stretch in which nearly every age was steady. One
  // repeated tree is no reason to switch, and the stretch that's needed grows with each switch.
  calm_rows: Int = 0,
  calm_needed: Int = 16,

  row_waste: Int = 0,  // The bits that holding steady ages would lately have saved.

  // These are scratch space, for the tree that's being coded.
  turnover: List<Member> = [],
  edited: List<Member> = [],
  edited_places: List<u32> = [],
  value_of: List<Int> = [],  // By member.
  found: RowValues,
  row: List<Int> = [],
  placeless: List<u32> = [],  // The positions of the values whose members have no place yet.
  is_kept: List<u8> = [],     // By place.
}

// The rows are written in the spare list, so that its room is used again.
pub fn Encoder.new(
  full_run: RunSize,
  is_rounded: Bool = false,
  take spare: List<u8> = [],
) -> Encoder {
  spare.clear()
  spare.reserve_exact(3 << 19)  // That's usually enough, and growing would leave copies behind.
  Encoder {
    full_run,
    dated_kind: if is_rounded { :rough_ages } else { :ages },
    finished_rows: spare,
    found: RowValues.new(is_rounded),
  }
}

// The bytes depend only on the trees' groups and lengths, and not on their catalog's ids.
pub fn Encoder.put(edit self, tree: Tree, catalog: Catalog) {
  @members.cover(catalog)
  if @run.trees >= @full_run.trees and @run.nodes >= @full_run.nodes {
    @switch_to(if @kind is :edits { :edits } else { @dated_kind })
  }

  while (if @kind is :edits { @try_edits(tree, catalog) } else { @try_row(tree, catalog) })
      is some(better) {
    @switch_to(better)
  }

  @root = tree.clades[tree.clades.size - 1]
  @fingerprint = @fingerprint +% census.fingerprint_of(tree.clades)
  @run = RunSize { trees: @run.trees + 1, nodes: @run.nodes + tree.clades.size }
}

pub fn Encoder.finish(take self) -> Encoded {
  @switch_to(:edits)

  // The counts come of the changes that were coded, so a slip in finding those stops the command.
  counts = @model.tallies.counts()
  if census.fingerprint_of_counts(@members.by_clade, counts) != @fingerprint {
    panic("the coded trees don't have the clades that were read")
  }

  Encoded {
    tree_count: @model.tallies.tree_count,
    members: @members.finish(counts),
    script: @script.written(),
    rows: @finished_rows,
  }
}

pub fn encode_members(ids: [CladeId]) -> List<u8> {
  var writer = Writer.new(), scale = Scale {}, expected = 0
  writer.rice(u64(ids.size), 0)
  for id in ids {
    writer.number(edit scale, to_code(id, expected))
    expected = id + 1
  }

  writer.written()
}

// Ends the run, if it has any trees.
fn Encoder.switch_to(edit self, kind: RunKind) {
  if @run.trees > 0 {
    @script.bit(true)
    @script.bit(true)
    if @kind is not :edits {
      for half in [@first_half.written(), @second_half.written()] {
        @script.number(edit @model.scales.half_size, u64(half.size))
        @finished_rows.extend(half)
      }

      @first_half.clear()
      @second_half.clear()
    }
  }

  // A sample that has been irregular once is likely to be so again.
  if kind is :irregular_ages { @dated_kind = kind }
  @kind = kind
  @run = RunSize { trees: 0, nodes: 0 }
}

// Codes the tree, or else returns a kind of run that suits it better.
fn Encoder.try_edits(edit self, tree: Tree, catalog: Catalog) -> RunKind? {
  if @run.trees == 0 { @model.roster.restart(@latest_members()) }
  while not @find_edits(tree) { @admit_new(tree, catalog) }

  size = tree.clades.size
  is_renewed = 2 * (@edited.size + @turnover.size) > size
  @renewed_trees = if is_renewed { @renewed_trees + 1 } else { 0 }
  if @renewed_trees > @patience { return @dated_kind }
  if @edit_waste > 16 * size * @patience {
    @edit_waste = 0
    if @found.find_usual_ages(tree, catalog) { return @dated_kind }
  }

  if @model.roster.members.size + @turnover.size > size { @find_dropped(tree) }
  if @run.trees == 0 { @script.rice(u64(Int(@kind)), 1) }
  start = @script.written().size
  @put_edits(@put_shape(tree))

  // Where few ages change, a row takes under two bits for each node. No one tree counts for much.
  bits = 8 * (@script.written().size - start)
  @edit_waste = max(@edit_waste + min(bits - 2 * size, 4 * size), 0)
  none
}

// Lists the members that have come in `turnover`, and those whose lengths have changed in `edited`.
// Returns false if a clade isn't a member yet.
fn Encoder.find_edits(edit self, tree: Tree) -> Bool {
  @turnover.clear()
  @edited.clear()
  if @run.trees > 0 and tree.revision is some(revision) {
    return revision.nodes.all(node => @find_edit(tree.clades[node], tree.length_or_zero(node)))
  }

  for node, clade in tree.clades {
    if not @find_edit(clade, tree.length_or_zero(node)) { return false }
  }

  true
}

inline fn Encoder.find_edit(edit self, clade: CladeId, length: Int) -> Bool {
  member = @members.by_clade[clade]
  place = @model.roster.places.get(member) else return false
  if place == no_place or @model.histories[member].last != length {
    if place == no_place { @turnover.push(member) } else { @edited.push(member) }
    @value_of[member] = length
  }

  true
}

// Adds the members that have gone to `turnover`.
fn Encoder.find_dropped(edit self, tree: Tree) {
  (places, by_clade) = (@model.roster.places[..], @members.by_clade[..])
  spare_place = u32(@model.roster.members.size)
  clear_marks(edit @is_kept, @model.roster)
  if @run.trees > 0 and tree.revision is some(revision) {
    @is_kept.fill(1)
    for clade in revision.replaced { @is_kept[places[by_clade[clade]]] = 0 }
    for node in revision.nodes {
      @is_kept[min(places[by_clade[tree.clades[node]]], spare_place)] = 1
    }
  } else {
    for clade in tree.clades { @is_kept[min(places[by_clade[clade]], spare_place)] = 1 }
  }

  add_unmarked(@is_kept, @model.roster, edit @turnover)
}

fn Encoder.put_edits(edit self, has_news: Bool) {
  if has_news {
    @model.roster.turn_over(@model.turnover, (_, _, _) => {})
  }

  for i in 0..@model.turnover.size {
    member = @model.turnover[i]
    if @model.roster.places[member] == no_place { continue }
    history = @model.histories[member]
    is_repeat = history.seen > 0 and history.last == @value_of[member]
    if history.seen > 0 { @script.bit(is_repeat) }
    if not is_repeat { @put_length(member) }
  }

  @edited_places.clear()
  for member in @edited { @edited_places.push(@model.roster.places[member]) }
  if @edited_places.size > 1 { @edited_places.sort() }
  @script.number(
    edit @model.scales.edit_count[Int(has_news)],
    u64(block.edit_count_code(@edited_places.size, has_news)),
  )
  @script.set(@edited_places, @model.roster.members.size)
  for i in 0..@edited_places.size { @put_length(@model.roster.members[@edited_places[i]]) }
}

fn Encoder.put_length(edit self, member: Member) {
  length = @value_of[member]
  edit history = @model.histories[member]
  if history.seen == 0 {
    @script.number(edit @model.scales.first_length, to_code(length, 0))
    history = History.starting_at(length)
  } else {
    predicted = history.prediction()
    @script.rice(to_code(length, predicted), block.noise_of(history))
    history.learn(length, predicted)
  }
}

// Codes the tree, or else returns a kind of run that suits it better.
fn Encoder.try_row(edit self, tree: Tree, catalog: Catalog) -> RunKind? {
  if @kind is :lengths {
    @found.find_lengths(tree)
  } else {
    tips = @found.find_ages(tree, catalog, @kind.has_slacks())
    if @better_than_ages(tree, tips) is some(better) { return better }
  }

  if @run.trees == 0 { @restart_rows() }
  while not @fill_row(tree) { @admit_new(tree, catalog) }

  size = @rows.roster.members.size
  if @kind is :lengths
      and @run.trees > 0
      and 2 * count_equal(@row[..size], @rows.values[..size]) > size {
    @patience *= 4
    @renewed_trees = 0
    return :edits
  }

  if @run.trees == 0 {
    @script.rice(u64(Int(@kind)), 1)
    @script.rice(u64(@rows.first_noise), 5)
  }

  add_unmarked(@is_kept, @rows.roster, edit @turnover)
  _ = @put_shape(tree)
  @row.grow_to(size + @turnover.size, 0)
  @rows.turn_over(@model.turnover, (move, place, member) => match move {
    :leave => @value_of[member] = @row[place]
    :enter => @row[place] = @value_of[member]
  })

  @put_row()
  none
}

fn Encoder.better_than_ages(edit self, tree: Tree, tips: Tips) -> RunKind? {
  if @calm_rows >= @calm_needed {
    @calm_needed *= 4
    (@calm_rows, @renewed_trees, @edit_waste) = (0, 0, 0)
    return :edits
  }

  if tree.clades.last() != @root { return :lengths }

  // An age that's steady by chance wastes less than this.
  if @kind is not :irregular_ages and @row_waste > 64 { return :irregular_ages }
  match tips {
    :level => none
    :nearly_level => if @kind.has_slacks() { none } else { :irregular_ages }
    :unlevel => :lengths
  }
}

fn Encoder.put_row(edit self) {
  row = @row[..@rows.roster.members.size]
  var steady = Steadiness {}
  if @kind.has_ages() and @run.trees > 0 {
    steady = @rows.steadiness(row)
    @calm_rows = if 16 * steady.count >= 15 * row.size { @calm_rows + 1 } else { 0 }

    // Each row would also take a bit to say that it holds none.
    @row_waste = max(@row_waste + steady.saving - 1, 0)
  }

  if @kind is :irregular_ages {
    @rows.put_held(row, steady.saving > 0, edit @first_half, edit @second_half)
  } else {
    @rows.put(row, edit @first_half, edit @second_half)
  }

  if @kind.has_slacks() { @put_slacks() }
}

fn Encoder.put_slacks(edit self) {
  edit row = @row[..@rows.roster.members.size]
  for i, slack in @found.slacks {
    row[@rows.roster.places[@members.by_clade[@found.ancestors[i]]]] = slack
  }

  slacks.put(row[root_length_place + 1..], edit @slack_scale, edit @first_half)
}

fn Encoder.restart_rows(edit self) {
  latest = @latest_members()
  placed = if @kind.has_ages() {
    block.with_ages(latest, member => @members.is_ancestor(member))
  } else {
    latest
  }

  usual_width =
    @found.values.sum(value => to_code(value, 0).bit_width()) / max(@found.values.size, 1)
  @rows.restart(placed, min(usual_width, max_noise))
  @slack_scale = Scale {}
}

// Puts each of `values` in its clade's place, and marks that. Members that have no place go in
// `turnover`. Returns false if a clade isn't a member yet.
fn Encoder.fill_row(edit self, tree: Tree) -> Bool {
  clades = (if @kind.has_ages() { @found.ancestors[..] } else { tree.clades })[..@found.values.size]
  spare_place = u32(@rows.roster.members.size)
  clear_marks(edit @is_kept, @rows.roster)
  @row.grow_to(spare_place + 1, 0)
  @placeless.grow_to(clades.size, 0)
  edit row = @row[..=spare_place]
  edit is_kept = @is_kept[..=spare_place]
  edit placeless = @placeless[..clades.size]
  var placeless_count = 0
  for i, clade in clades {
    place = @rows.roster.places.get(@members.by_clade[clade]) else return false
    row[min(place, spare_place)] = @found.values[i]
    is_kept[min(place, spare_place)] = 1
    placeless[placeless_count] = u32.wrap(i)
    placeless_count += Int(place == no_place)
  }

  if @kind.has_ages() {
    row[root_length_place] = tree.length_or_zero(tree.clades.size - 1)
    is_kept[root_length_place] = 1
  }

  @turnover.clear()
  for i in placeless[..placeless_count] {
    member = @members.by_clade[clades[i]]
    @turnover.push(member)
    @value_of[member] = @found.values[i]
  }

  true
}

simd fn count_equal(first: [Int], second: [Int]) -> Size {
  require first.size == second.size

  var count = 0
  for i, value in first { count += Int(value == second[i]) }
  count
}

// Makes a mark for each place, and enough more to test them 64 at a time.
fn clear_marks(edit marks: List<u8>, roster: Roster) {
  marks.clear()
  marks.grow_to(roster.members.size, 0)
  marks.grow_by(64, 1)
}

simd fn add_unmarked(marks: [u8], roster: Roster, edit members: List<Member>) {
  for base in 0..roster.members.size by 64 {
    chunk = marks[base..base + 64]
    each_bit(masks.bitmask_x64(k => chunk[k] == 0), bit => members.push(roster.members[base + bit]))
  }
}

// Codes the shape that `turnover` leads to. Returns whether there was any news.
fn Encoder.put_shape(edit self, tree: Tree) -> Bool {
  edit model = @model
  has_root_length = tree.lengths.size == tree.clades.size
  has_news = not @turnover.is_empty() or has_root_length != model.has_root_length
  @script.bit(has_news)
  if not has_news {
    model.repeat_shape()
    return false
  }

  @script.bit(false)
  @script.bit(has_root_length)
  model.has_root_length = has_root_length
  model.references.describe(@turnover, edit model.change)
  new_count = @members.take_new_count()
  returning = model.change.unseated[..model.change.unseated.size - new_count]
  @script.number(edit model.scales.age, u64(model.change.age))
  @script.number(edit model.scales.seat_count, u64(model.change.seats.size))
  @script.set(model.change.seats, model.references.seated.size)
  @script.number(edit model.scales.unseated_count, u64(returning.size))
  @script.set(returning, model.member_count() - new_count)
  @script.number(edit model.scales.new_member_count, u64(new_count))

  model.apply_change()
  true
}

fn Encoder.admit_new(edit self, tree: Tree, catalog: Catalog) {
  count = @members.add_new(tree, catalog)
  @model.admit(count)
  @rows.admit(count)
  @value_of.grow_to(count, 0)
}

fn Encoder.latest_members(edit self) -> List<Member> {
  var members = List<Member>()
  @model.present.list_into(edit members)
  members
}
