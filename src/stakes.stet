// Nobody wins loot from the same giant twice. Nothing here runs: `State.rules` has it proved of
// every route, including those that are added later.
part of state

// A change never lets someone win from two raids on one giant, unless they already could. So only
// those who could when this rule arrived ever do.
spec fn State.doubles_no_stake(self, before: State) -> Bool {
  every member: Text {
    every one: (Text, Text) {
      every other: (Text, Text) {
        if one != other and @could_pay_twice(member, one, other) {
          before.could_pay_twice(member, one, other)
        }
      }
    }
  }
}

// Each raid is judged at the time that the other has reached, so this doesn't rest on the clock.
spec fn State.could_pay_twice(self, member: Str, one: (Text, Text), other: (Text, Text)) -> Bool {
  @raids.row(one) is some(first)
    and @raids.row(other) is some(second)
    and first.giant_id == second.giant_id
    and first.has_stake(member, second.fight.week.now)
    and second.has_stake(member, first.fight.week.now)
}

// The member has won a piece here, or has visited and the giant has neither fallen nor escaped.
spec fn Raid.has_stake(self, member: Str, now: Moment) -> Bool {
  (any share in @shares { share.member == member and not share.pieces.is_empty() })
    or (@fight.has_raider(member) and not @fight.has_fallen() and @fight.week.lasts_past(now))
}
