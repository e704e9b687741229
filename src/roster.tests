test "each member has one place, and the moves say which" (turnovers: List<Set<u8>>) {
  var roster = Roster.new(), model = Set<Member>(), followed = Map<u32, Member>()
  roster.admit(16)
  for drawn in turnovers {
    turnover = Set.of(drawn.map(id => u32(id % 16))).keys()
    for member in turnover {
      if not model.add(member) { model.swap_remove(member) }
    }

    roster.turn_over(turnover, (move, place, member) => match move {
      :leave => expect followed.swap_remove(place) == member
      :enter => {
        expect not followed.has(place)
        followed[place] = member
      }
    })

    expect roster.members.sorted() == model.keys().sorted() and followed.size == model.size
    for place, member in roster.members {
      expect roster.places[member] == place and followed.get(u32(place)) == member
    }
  }
}
