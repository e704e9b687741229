// Codes trees as a block, one at a time. See block for the format, and run_choice for how each
// run's kind is chosen.
import masks
import ./bit_stream { Scale, Writer, max_noise }
import ./bitsets { each_bit }
import ./block { Model, RunKind, root_length_place }
import ./catalog { Catalog, CladeId, Listing, Tree }
import ./census
import ./members { Members }
import ./prediction { History, to_code }
import ./roster { Member, Roster, no_place }
import ./row_values { RowValues }
import ./rows { Rows, Steadiness }
import ./run_choice { Chooser, RunSize }
import ./slacks

// All of a block but its members' ids, which only the whole file's catalog can give.
pub data Encoded {
  tree_count: Size = 0,
  members: Listing = Listing {},
  script: List<u8> = [],
  rows: List<u8> = [],
}

pub type Encoder {
  chooser: Chooser,
  model: Model = Model {},
  members: Members = Members.new(),
  script: Writer = Writer.new(),
  fingerprint: u32 = 0,  // Of all the trees as they were given, to check the counts by.

  rows: Rows = Rows.new(),
  slack_scale: Scale = Scale {},
  first_half: Writer = Writer.new(),
  second_half: Writer = Writer.new(),
  finished_rows: List<u8>,

  // These are scratch space, for the tree that's being coded.
  turnover: List<Member> = [],
  value_of: List<Int> = [],  // By member.
  is_kept: List<u8> = [],    // By place.
  edited: List<Member> = [],
  edited_places: List<u32> = [],
  found: RowValues,
  row: List<Int> = [],
  placeless: List<u32> = [],  // The positions of the values whose members have no place yet.
}

// The rows are written in the spare list, so that its room is used again.
pub fn Encoder.new(
  full_run: RunSize,
  is_rounded: Bool = false,
  take spare: List<u8> = [],
) -> Encoder {
  spare.clear()
  spare.reserve_exact(3 << 19)  // That's usually enough, and growing would leave copies behind.
  Encoder {
    chooser: Chooser.new(full_run, is_rounded),
    finished_rows: spare,
    found: RowValues.new(is_rounded),
  }
}

// The bytes depend only on the trees' groups and lengths, and not on their catalog's ids.
pub fn Encoder.put(edit self, tree: Tree, catalog: Catalog) {
  @members.cover(catalog)
  if @chooser.after_full_run() is some(next) { @switch_to(next) }
  while @prepare(tree, catalog) is some(better) { @switch_to(better) }

  if @chooser.kind is :edits { @put_as_edits(tree) } else { @put_as_row(tree) }
  @chooser.note_tree(tree)
  @fingerprint = @fingerprint +% census.fingerprint_of(tree.clades)
}

pub fn Encoder.finish(take self) -> Encoded {
  @end_run()

  // The counts come of the changes that were coded, so a slip in finding those stops the command.
  counts = @model.tallies.counts()
  if census.fingerprint_of_counts(@members.by_clade, counts) != @fingerprint {
    panic("the coded trees don't have the clades that were read")
  }

  Encoded {
    tree_count: @model.tallies.tree_count,
    members: @members.finish(counts),
    script: @script.written(),
    rows: @finished_rows,
  }
}

pub fn encode_members(ids: [CladeId]) -> List<u8> {
  var writer = Writer.new(), scale = Scale {}, expected = 0
  writer.rice(u64(ids.size), 0)
  for id in ids {
    writer.number(edit scale, to_code(id, expected))
    expected = id + 1
  }

  writer.written()
}

fn Encoder.switch_to(edit self, kind: RunKind) {
  @end_run()
  @chooser.start_run(kind)
}

fn Encoder.end_run(edit self) {
  if @chooser.is_run_empty() { return }
  @script.bit(true)
  @script.bit(true)
  if @chooser.kind is :edits { return }

  for half in [@first_half.written(), @second_half.written()] {
    @script.number(edit @model.scales.half_size, u64(half.size))
    @finished_rows.extend(half)
  }

  @first_half.clear()
  @second_half.clear()
}

// Lays the tree out in the scratch space as its run needs it, and writes nothing. Returns another
// kind of run, if the chooser would rather have that.
inline fn Encoder.prepare(edit self, tree: Tree, catalog: Catalog) -> RunKind? {
  match @chooser.kind {
    :edits => {
      @prepare_edits(tree, catalog)
      edit found = @found
      @chooser.reconsider_edits(
        tree.clades.size,
        @edited.size + @turnover.size,
        () => found.find_usual_ages(tree, catalog),
      )
    }
    :lengths => {
      @found.find_lengths(tree)
      @prepare_row(tree, catalog)
      size = @rows.roster.members.size
      @chooser.reconsider_lengths(@row[..size], @rows.values[..size])
    }
    :ages | :rough_ages | :irregular_ages => {
      tips = @found.find_ages(tree, catalog, @chooser.kind.has_slacks())
      better = @chooser.reconsider_ages(tree, tips)
      if better is none { @prepare_row(tree, catalog) }
      better
    }
  }
}

fn Encoder.prepare_edits(edit self, tree: Tree, catalog: Catalog) {
  if @chooser.is_run_empty() { @model.roster.restart(@latest_members()) }
  while not @find_edits(tree) { @admit_new(tree, catalog) }
}

inline fn Encoder.put_as_edits(edit self, tree: Tree) {
  if @model.roster.members.size + @turnover.size > tree.clades.size { @find_dropped(tree) }
  if @chooser.is_run_empty() { @script.rice(u64(Int(@chooser.kind)), 1) }
  start = @script.written().size
  @put_edits(@put_shape(tree))
  @chooser.note_edits(tree.clades.size, 8 * (@script.written().size - start))
}

// Lists the members that have come in `turnover`, and those whose lengths have changed in `edited`.
// Returns false if a clade isn't a member yet.
fn Encoder.find_edits(edit self, tree: Tree) -> Bool {
  @turnover.clear()
  @edited.clear()
  if not @chooser.is_run_empty() and tree.revision is some(revision) {
    return revision.nodes.all(node => @find_edit(tree.clades[node], tree.length_or_zero(node)))
  }

  for node, clade in tree.clades {
    if not @find_edit(clade, tree.length_or_zero(node)) { return false }
  }

  true
}

inline fn Encoder.find_edit(edit self, clade: CladeId, length: Int) -> Bool {
  member = @members.by_clade[clade]
  place = @model.roster.places.get(member) else return false
  if place == no_place or @model.histories[member].last != length {
    if place == no_place { @turnover.push(member) } else { @edited.push(member) }
    @value_of[member] = length
  }

  true
}

// Adds the members that have gone to `turnover`.
fn Encoder.find_dropped(edit self, tree: Tree) {
  (places, by_clade) = (@model.roster.places[..], @members.by_clade[..])
  spare_place = u32(@model.roster.members.size)
  clear_marks(edit @is_kept, @model.roster)
  if not @chooser.is_run_empty() and tree.revision is some(revision) {
    @is_kept.fill(1)
    for clade in revision.replaced { @is_kept[places[by_clade[clade]]] = 0 }
    for node in revision.nodes {
      @is_kept[min(places[by_clade[tree.clades[node]]], spare_place)] = 1
    }
  } else {
    for clade in tree.clades { @is_kept[min(places[by_clade[clade]], spare_place)] = 1 }
  }

  add_unmarked(@is_kept, @model.roster, edit @turnover)
}

fn Encoder.put_edits(edit self, has_news: Bool) {
  if has_news {
    @model.roster.turn_over(@model.turnover, (_, _, _) => {})
  }

  for i in 0..@model.turnover.size {
    member = @model.turnover[i]
    if @model.roster.places[member] == no_place { continue }
    history = @model.histories[member]
    is_repeat = history.seen > 0 and history.last == @value_of[member]
    if history.seen > 0 { @script.bit(is_repeat) }
    if not is_repeat { @put_length(member) }
  }

  @edited_places.clear()
  for member in @edited { @edited_places.push(@model.roster.places[member]) }
  if @edited_places.size > 1 { @edited_places.sort() }
  @script.number(
    edit @model.scales.edit_count[Int(has_news)],
    u64(block.edit_count_code(@edited_places.size, has_news)),
  )
  @script.set(@edited_places, @model.roster.members.size)
  for i in 0..@edited_places.size { @put_length(@model.roster.members[@edited_places[i]]) }
}

fn Encoder.put_length(edit self, member: Member) {
  length = @value_of[member]
  edit history = @model.histories[member]
  if history.seen == 0 {
    @script.number(edit @model.scales.first_length, to_code(length, 0))
    history = History.starting_at(length)
  } else {
    predicted = history.prediction()
    @script.rice(to_code(length, predicted), block.noise_of(history))
    history.learn(length, predicted)
  }
}

inline fn Encoder.prepare_row(edit self, tree: Tree, catalog: Catalog) {
  if @chooser.is_run_empty() { @restart_rows() }
  while not @fill_row(tree) { @admit_new(tree, catalog) }
}

inline fn Encoder.put_as_row(edit self, tree: Tree) {
  if @chooser.is_run_empty() {
    @script.rice(u64(Int(@chooser.kind)), 1)
    @script.rice(u64(@rows.first_noise), 5)
  }

  add_unmarked(@is_kept, @rows.roster, edit @turnover)
  _ = @put_shape(tree)
  @row.grow_to(@rows.roster.members.size + @turnover.size, 0)
  @rows.turn_over(@model.turnover, (move, place, member) => match move {
    :leave => @value_of[member] = @row[place]
    :enter => @row[place] = @value_of[member]
  })

  @put_row()
}

fn Encoder.put_row(edit self) {
  row = @row[..@rows.roster.members.size]
  var steady = Steadiness {}
  if @chooser.kind.has_ages() and not @chooser.is_run_empty() {
    steady = @rows.steadiness(row)
    @chooser.note_ages(row.size, steady)
  }

  if @chooser.kind is :irregular_ages {
    @rows.put_held(row, steady.saving > 0, edit @first_half, edit @second_half)
  } else {
    @rows.put(row, edit @first_half, edit @second_half)
  }

  if @chooser.kind.has_slacks() { @put_slacks() }
}

fn Encoder.put_slacks(edit self) {
  edit row = @row[..@rows.roster.members.size]
  for i, slack in @found.slacks {
    row[@rows.roster.places[@members.by_clade[@found.ancestors[i]]]] = slack
  }

  slacks.put(row[root_length_place + 1..], edit @slack_scale, edit @first_half)
}

fn Encoder.restart_rows(edit self) {
  latest = @latest_members()
  placed = if @chooser.kind.has_ages() {
    block.with_ages(latest, member => @members.is_ancestor(member))
  } else {
    latest
  }

  usual_width =
    @found.values.sum(value => to_code(value, 0).bit_width()) / max(@found.values.size, 1)
  @rows.restart(placed, min(usual_width, max_noise))
  @slack_scale = Scale {}
}

// Puts each of `values` in its clade's place, and marks that. Members that have no place go in
// `turnover`. Returns false if a clade isn't a member yet.
fn Encoder.fill_row(edit self, tree: Tree) -> Bool {
  values = @found.values[..]
  clades =
    (if @chooser.kind.has_ages() { @found.ancestors[..] } else { tree.clades })[..values.size]
  spare_place = u32(@rows.roster.members.size)
  clear_marks(edit @is_kept, @rows.roster)
  @row.grow_to(spare_place + 1, 0)
  @placeless.grow_to(clades.size, 0)
  edit row = @row[..=spare_place]
  edit is_kept = @is_kept[..=spare_place]
  edit placeless = @placeless[..clades.size]
  var placeless_count = 0
  for i, clade in clades {
    place = @rows.roster.places.get(@members.by_clade[clade]) else return false
    row[min(place, spare_place)] = values[i]
    is_kept[min(place, spare_place)] = 1
    placeless[placeless_count] = u32.wrap(i)
    placeless_count += Int(place == no_place)
  }

  if @chooser.kind.has_ages() {
    row[root_length_place] = tree.length_or_zero(tree.clades.size - 1)
    is_kept[root_length_place] = 1
  }

  @turnover.clear()
  for i in placeless[..placeless_count] {
    member = @members.by_clade[clades[i]]
    @turnover.push(member)
    @value_of[member] = values[i]
  }

  true
}

// Makes a mark for each place, and enough more to test them 64 at a time.
fn clear_marks(edit marks: List<u8>, roster: Roster) {
  marks.clear()
  marks.grow_to(roster.members.size, 0)
  marks.grow_by(64, 1)
}

simd fn add_unmarked(marks: [u8], roster: Roster, edit members: List<Member>) {
  for base in 0..roster.members.size by 64 {
    chunk = marks[base..base + 64]
    each_bit(masks.bitmask_x64(k => chunk[k] == 0), bit => members.push(roster.members[base + bit]))
  }
}

// Codes the shape that `turnover` leads to. Returns whether there was any news.
fn Encoder.put_shape(edit self, tree: Tree) -> Bool {
  edit model = @model
  has_root_length = tree.lengths.size == tree.clades.size
  has_news = not @turnover.is_empty() or has_root_length != model.has_root_length
  @script.bit(has_news)
  if not has_news {
    model.repeat_shape()
    return false
  }

  @script.bit(false)
  @script.bit(has_root_length)
  model.has_root_length = has_root_length
  model.references.describe(@turnover, edit model.change)
  new_count = @members.take_new_count()
  returning = model.change.unseated[..model.change.unseated.size - new_count]
  @script.number(edit model.scales.age, u64(model.change.age))
  @script.number(edit model.scales.seat_count, u64(model.change.seats.size))
  @script.set(model.change.seats, model.references.seated.size)
  @script.number(edit model.scales.unseated_count, u64(returning.size))
  @script.set(returning, model.member_count() - new_count)
  @script.number(edit model.scales.new_member_count, u64(new_count))

  model.apply_change()
  true
}

fn Encoder.admit_new(edit self, tree: Tree, catalog: Catalog) {
  count = @members.add_new(tree, catalog)
  @model.admit(count)
  @rows.admit(count)
  @value_of.grow_to(count, 0)
}

fn Encoder.latest_members(edit self) -> List<Member> {
  var members = List<Member>()
  @model.present.list_into(edit members)
  members
}
