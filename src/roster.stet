// Gives each clade of the latest tree a *place*, which it keeps for as long as the trees have it.
// So lengths can be coded in the order of the places, whatever the order of children was.
//
// A clade is known here by its number in a block, and is called a member (see block).

pub type Member = u32

pub const no_place = u32.max_value()

pub type Move = leave | enter

pub type Roster {
  pub readonly members: List<Member> = [],  // By place.
  pub readonly places: List<u32> = [],      // By member.
  joining: List<Member> = [],               // Scratch space.
  vacated: List<u32> = [],                  // Scratch space.
}

pub fn Roster.new() -> Roster { Roster {} }

// Allows for the members below this number.
pub fn Roster.admit(edit self, member_count: Size) { @places.grow_to(member_count, no_place) }

pub fn Roster.restart(edit self, members: [Member]) {
  for member in @members { @places[member] = no_place }
  @members.clear()
  @members.extend(members)
  for place, member in members { @places[member] = u32(place) }
}

// Removes those of the distinct members that are there, and adds the others. `on_move` is
// told of each place that a member gives up or takes, which may be one past the last.
pub inline fn Roster.turn_over(edit self, turnover: [Member], on_move: fn(Move, u32, Member)) {
  @joining.grow_to(turnover.size, 0)
  @vacated.grow_to(turnover.size, 0)
  var joining_count = 0
  for i, member in turnover {
    place = @places[member]
    @joining[joining_count] = member
    @vacated[i - joining_count] = place
    joining_count += Int(place == no_place)
  }

  vacated_count = turnover.size - joining_count
  for place in @vacated[..vacated_count] {
    on_move(:leave, place, @members[place])
    @places[@members[place]] = no_place
  }

  for i, member in @joining[..joining_count] {
    if i >= vacated_count { @members.push(member) }
    place = if i < vacated_count { @vacated[i] } else { u32(@members.size - 1) }
    @members[place] = member
    @places[member] = place
    on_move(:enter, place, member)
  }

  // Any places that are still empty are filled from the end.
  if vacated_count <= joining_count { return }
  @vacated[joining_count..vacated_count].sort()
  for place in reverse @vacated[joining_count..vacated_count] {
    @members.swap_remove(place)
    moved = @members.get(place) else continue
    on_move(:leave, u32(@members.size), moved)
    @places[moved] = place
    on_move(:enter, place, moved)
  }
}
