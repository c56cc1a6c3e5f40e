// Everyone who visits a raid has one of its places, for good. Nothing here runs: `State.rules` has
// it proved of every route, including those that are added later.
part of state

// Each party fits its raid, and has everyone who has ever visited that.
spec fn State.seats_all_raiders(self) -> Bool {
  every key: (Text, Text) {
    if @parties.row(key) is some(party) {
      @raids.row(key) is some(raid)
        and party.members.size <= raid.scale.places
        and every member: Text {
          if raid.fight.has_raider(member) { party.members.has(member) }
        }
    }
  }
}

// It's true of a new server, and of one whose data is from before there were parties.
pub proof fn seats_all_at_first(state: State) {
  require every key: (Text, Text) { state.parties.row(key) is none }
  claim state.seats_all_raiders()
}

// So no more different people ever visit a raid than it has places.
pub proof fn is_never_overrun(state: State, key: (Text, Text), raid: Raid) {
  require state.seats_all_raiders() and state.parties.row(key) is not none
  require state.raids.row(key) is some(row) and identical(row, raid)
  claim raid.fight.raiders().size <= raid.scale.places

  if state.parties.row(key) is some(party) {
    pigeonhole(raid.fight.raiders(), raider => raider, party.members)
  }
}
