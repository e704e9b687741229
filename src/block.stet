// A block has trees that can be coded and decoded by themselves, given the catalog. Its clades are
// its *members*. They're numbered as they first appear, and within a tree by size and first name.
//
// The trees come in *runs*, which differ in how their lengths are coded. A block has three streams:
//
//   members  how many there are, and each one's id in the catalog, as a step from the last
//   script   each run's kind, and then for each tree, its shape and any edits
//   rows     for each run of rows, its two halves (see rows). In a run of rough or irregular
//            ages, each row is followed in the first half by its ancestors' slacks, by place (see
//            slacks)
//
// The script is quick to read, and has to be read in order. After that, each run can be rebuilt by
// itself. In the script, a run of rows also begins with its first noise, and ends with the sizes of
// its halves. Each tree is:
//
//   bit      whether there's news. If not, it has the last tree's shape, and only its edits follow
//   bit      whether the news is that the run has ended, and there's no tree
//   bit      whether the root has a length. If not, that's coded as 0
//   number   the age of the reference (see references)
//   set      the seats whose clades are dropped or added
//   set      the other members that are dropped or added
//   number   how many new members are added
//
// A tree's edits are the length of each clade that the last tree didn't have, the set of other
// places whose lengths have changed (see roster), and those lengths.
import ./bit_stream { Noise, Scale, max_noise }
import ./id_set { IdSet }
import ./prediction { History }
import ./references { Change, References }
import ./roster { Member, Roster }
import ./tallies { Tallies }

pub type RunKind =
  | edits  // Most clades have the length that they last had, so the script lists the others.
  | lengths  // Each tree is a row, of every clade's length.
  | ages  // The trees have the same species, all at the present. A row has each ancestor's age.
  | rough_ages  // The same, but the tips are only nearly level. It's only used with places.
  | irregular_ages  // Like rough ages, but a row may hold some from the last. It came in version 4.

pub fn RunKind.has_ages(self) -> Bool { self is :ages or @has_slacks() }

pub fn RunKind.has_slacks(self) -> Bool { self is :rough_ages | :irregular_ages }

// A row of ages has the root's length too, in a place that's held by one of the species.
pub const root_length_place = 0

// What the encoder and the decoder of a script both know.
pub data Model {
  references: References = References.new(),
  present: IdSet = IdSet.new(),  // The members that the latest tree has.
  change: Change = Change {},
  turnover: List<Member> = [],  // Those that only one of the latest two trees has.
  tallies: Tallies = Tallies.new(),
  has_root_length: Bool = false,
  roster: Roster = Roster.new(),  // This is only kept up in a run of edits.
  histories: List<History> = [],  // By member. Only edits add to them.
  scales: Scales = Scales {},
}

pub data Scales {
  age: Scale = Scale {},
  seat_count: Scale = Scale {},
  unseated_count: Scale = Scale {},
  new_member_count: Scale = Scale {},
  edit_count: [Scale; 2] = [Scale {}; 2],  // By whether there's news.
  first_length: Scale = Scale {},
  half_size: Scale = Scale {},
}

pub fn Model.member_count(self) -> Size { @histories.size }

pub fn Model.admit(edit self, member_count: Size) {
  @histories.grow_to(member_count, History.new())
  @roster.admit(member_count)
  @tallies.admit(member_count)
}

// Makes the tree that `change` describes the latest.
pub fn Model.apply_change(edit self) {
  @references.apply(@change, edit @turnover)
  for member in @turnover { @present.flip(member) }
  @tallies.add_tree(@turnover)
}

pub fn Model.repeat_shape(edit self) {
  @references.repeat()
  @turnover.clear()
  @tallies.add_tree([])
}

// Returns the members that have places as a run of ages starts, given those of the tree before it
// in rising order. The first of those is a species.
pub fn with_ages(members: [Member], is_ancestor: fn(Member) -> Bool) -> List<Member> {
  members.filter(member => member == members[root_length_place] or is_ancestor(member))
}

pub fn noise_of(history: History) -> Noise { min(history.noise_bits(), max_noise) }

// One edit is commoner than none in a tree with no news, so there those two counts trade codes.
pub fn edit_count_code(count: Size, has_news: Bool) -> Size {
  if count < 2 and not has_news { 1 - count } else { count }
}
