// Reads a block's script, and cuts it into runs that can be rebuilt side by side.
import ./bit_stream { Noise, Reader, Scale }
import ./block { Model, RunKind }
import ./catalog { CladeId }
import ./catalog_coding { SortedCatalog }
import ./census { BlockCounts }
import ./format { Damaged }
import ./id_set { IdSet }
import ./prediction { History, from_code }
import ./references
import ./roster { Member, no_place }

// With its rows, this is all that it takes to rebuild a run's trees.
pub data Run {
  kind: RunKind = :edits,
  clades: Frozen<List<CladeId>> = Frozen.of(List<CladeId>()),  // Each member's id when sorted.
  start: List<Member> = [],  // The members of the tree before the run, in rising order.
  steps: List<Step> = [],  // One for each tree.
  turnovers: List<Member> = [],
  edits: List<(Member, Int)> = [],  // The first tree's give the length of every member that it has.
  first_noise: Noise = 0,
  rows_at: Size = 0,  // Where the run's two halves are in the block's rows.
  half_sizes: [Size; 2] = [0, 0],
}

// Says where a tree's part of each of the run's lists ends.
pub data Step { turnover_end: Size = 0, edits_end: Size = 0, has_root_length: Bool = false }

pub type Decoder {
  model: Model = Model {},
  script: Reader,
  clades: Frozen<List<CladeId>>,
  pub readonly trees_left: Size,
  rows_at: Size = 0,
  rows_size: Size,
  places: List<u32> = [],  // Scratch space.
}

pub fn Decoder.new(
  tree_count: Size,
  take members: List<CladeId>,
  take script: List<u8>,
  rows_size: Size,
) -> Decoder {
  clades = Frozen.of(members)
  Decoder { script: Reader.new(script), clades, trees_left: tree_count, rows_size }
}

// Returns each member's id in the sorted catalog.
pub fn decode_members(take bytes: List<u8>, sorted: SortedCatalog) -> List<CladeId> fails Damaged {
  var reader = Reader.new(bytes), scale = Scale {}, expected = 0, clades = List<CladeId>()
  count = reader.rice(0)
  while clades.size < count {
    id = from_code(reader.number(edit scale), expected)
    clades.push(sorted.ids.get(id) else fail Damaged {})
    expected = id + 1
  }

  reader.finish()
  var distinct = IdSet.new()
  for clade in clades { distinct.flip(clade) }
  if distinct.count() != clades.size { fail Damaged {} }
  clades
}

// Replaces the run with the next one. Returns false at the end of the block.
pub fn Decoder.next(edit self, edit run: Run) -> Bool fails Damaged {
  if @trees_left == 0 {
    @script.finish()
    if @rows_at != @rows_size { fail Damaged {} }
    return false
  }

  @start_run(edit run)
  while @read_tree(edit run) {}
  @end_run(edit run)
  true
}

// Counts the trees that have been read.
pub fn Decoder.counts(self) -> BlockCounts {
  counts = @model.tallies.counts()
  List.filled_by(counts.size, member => (@clades[member], counts[member]))
}

// Adds a tree to the run. Returns false if the run has ended.
inline fn Decoder.read_tree(edit self, edit run: Run) -> Bool fails Damaged {
  has_news = @script.bit()
  if has_news and @script.bit() { return false }
  @trees_left = Size.of(@trees_left - 1) else fail Damaged {}
  if has_news { @read_news() } else { @model.repeat_shape() }
  run.turnovers.extend(@model.turnover)
  if run.kind is :edits { @read_edits(has_news, edit run.edits) }
  run.steps.push(Step {
    turnover_end: run.turnovers.size,
    edits_end: run.edits.size,
    has_root_length: @model.has_root_length,
  })

  true
}

fn Decoder.end_run(edit self, edit run: Run) fails Damaged {
  run.rows_at = @rows_at
  for edit size in run.half_sizes {
    size = if run.kind is :edits {
      0
    } else {
      @script.number_below(edit @model.scales.half_size, @rows_size - @rows_at + 1)
    }

    @rows_at += size
  }
}

fn Decoder.start_run(edit self, edit run: Run) fails Damaged {
  run.kind = RunKind.all.get(Int.wrap(@script.rice(1))) else fail Damaged {}
  run.clades = @clades
  @model.present.list_into(edit run.start)
  run.steps.clear()
  run.turnovers.clear()
  run.edits.clear()
  if run.kind is :edits {
    @model.roster.restart(run.start)
    for member in run.start { run.edits.push((member, @model.histories[member].last)) }
  } else {
    run.first_noise = Noise.of(Int.wrap(@script.rice(5))) else fail Damaged {}
  }
}

fn Decoder.read_news(edit self) fails Damaged {
  edit model = @model
  model.has_root_length = @script.bit()
  model.change.age = @script.number_below(edit model.scales.age, references.capacity)
  (seat_limit, known) = (model.references.seated.size, model.member_count())
  seat_count = @script.number_below(edit model.scales.seat_count, seat_limit + 1)
  @script.set(seat_count, seat_limit, edit model.change.seats)
  unseated_count = @script.number_below(edit model.scales.unseated_count, known + 1)
  @script.set(unseated_count, known, edit model.change.unseated)
  if model.change.unseated.any(member => model.references.seat(member) is not none) {
    fail Damaged {}
  }

  new_count = @script.number_below(edit model.scales.new_member_count, @clades.size - known + 1)
  for member in known..known + new_count { model.change.unseated.push(u32(member)) }
  if new_count > 0 { model.admit(known + new_count) }
  model.apply_change()
}

fn Decoder.read_edits(edit self, has_news: Bool, edit edits: List<(Member, Int)>) fails Damaged {
  if has_news {
    @model.roster.turn_over(@model.turnover, (_, _, _) => {})
  }

  for i in 0..@model.turnover.size {
    member = @model.turnover[i]
    if @model.roster.places[member] == no_place { continue }
    is_repeat = @model.histories[member].seen > 0 and @script.bit()
    edits.push(
      (member, if is_repeat { @model.histories[member].last } else { @read_length(member) })
    )
  }

  limit = @model.roster.members.size
  code = @script.number_below(edit @model.scales.edit_count[Int(has_news)], limit + 1)
  @script.set(block.edit_count_code(code, has_news), limit, edit @places)
  for i in 0..@places.size {
    member = @model.roster.members[@places[i]]
    edits.push((member, @read_length(member)))
  }
}

fn Decoder.read_length(edit self, member: Member) -> Int fails Damaged {
  edit history = @model.histories[member]
  if history.seen == 0 {
    history = History.starting_at(from_code(@script.number(edit @model.scales.first_length), 0))
  } else {
    predicted = history.prediction()
    history.learn(from_code(@script.rice(block.noise_of(history)), predicted), predicted)
  }

  history.last
}
