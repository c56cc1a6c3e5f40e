// Nobody wins loot from the same giant twice, and no raid begins that only its giant's winners
// could visit. Nothing here runs: `State.rules` has it proved of every route, including those that
// are added later. A name that ends in `_spec` states what its namesake in bonds.stet has to
// return, and mustn't share code with it.
part of state

// A change never lets someone win from two raids on one giant, unless they already could. So only
// those who could when this rule arrived ever do.
spec fn State.doubles_no_stake(self, before: State) -> Bool {
  every member: Text {
    every one: (Text, Text) {
      every other: (Text, Text) {
        if one != other and @could_pay_twice(member, one, other) {
          before.could_pay_twice(member, one, other)
        }
      }
    }
  }
}

// Each new raid's guild has a member who could still win from its giant.
spec fn State.starts_no_futile_raid(self, before: State) -> Bool {
  every key: (Text, Text) {
    if before.raids.row(key) is none and @raids.row(key) is some(raid) {
      before.guilds.row(key.0) is some(guild)
        and any member in guild.members { not before.has_won_spec(member, raid.giant_id) }
    }
  }
}

spec fn State.has_won_spec(self, member: Str, giant_id: Str) -> Bool {
  any key: (Text, Text) {
    @raids.row(key) is some(raid) and raid.giant_id == giant_id and raid.is_won_by_spec(member)
  }
}

// Each raid is judged at the time that the other has reached, so this doesn't rest on the clock.
spec fn State.could_pay_twice(self, member: Str, one: (Text, Text), other: (Text, Text)) -> Bool {
  @raids.row(one) is some(first)
    and @raids.row(other) is some(second)
    and first.giant_id == second.giant_id
    and first.has_stake(member, second.fight.week.now)
    and second.has_stake(member, first.fight.week.now)
}

// The member has won a piece here, or has visited and the giant has neither fallen nor escaped.
spec fn Raid.has_stake(self, member: Str, now: Moment) -> Bool {
  @is_won_by_spec(member)
    or (@fight.has_raider(member) and not @fight.has_fallen() and @fight.week.lasts_past(now))
}

spec fn Raid.is_won_by_spec(self, member: Str) -> Bool {
  any share in @shares { share.member == member and not share.pieces.is_empty() }
}

spec fn State.is_bound_spec(self, member: Str, giant_id: Str, now: Moment) -> Bool {
  any key: (Text, Text) {
    @raids.row(key) is some(raid) and raid.giant_id == giant_id and raid.has_stake(member, now)
  }
}

spec fn State.is_bound_elsewhere(self, raid: Raid, member: Str, now: Moment) -> Bool {
  not raid.fight.has_raider(member) and @is_bound_spec(member, raid.giant_id, now)
}

// A raid that binds one of this one's raiders has been saved since this one's seventh night. Only
// a clock that's been set back can then find this one underway.
spec fn State.is_left_behind_spec(self, raid: Raid) -> Bool {
  any raider: Text {
    raid.fight.has_raider(raider) and any key: (Text, Text) {
      @raids.row(key) is some(other)
        and other.giant_id == raid.giant_id
        and other.binds(raider)
        and other.fight.week.now >= raid.fight.week.last_night()
    }
  }
}

// As of when the raid was saved.
spec fn Raid.binds(self, member: Str) -> Bool {
  @is_won_by_spec(member) or (@fight.has_raider(member) and @fight.status() == :underway)
}

proof fn visit_doubles_no_stake(
  before: State,
  after: State,
  key: (Text, Text),
  was: Raid,
  raid: Raid,
  visitor: Str,
  now: Moment,
) {
  require before.raids.row(key) is some(row) and identical(row, was)
  require after.raids.row(key) is some(saved) and identical(saved, raid)
  require after.raids.differs_only_at(before.raids, key)
  require raid.giant_id == was.giant_id and raid.fight.week.now == max(was.fight.week.now, now)
  require not before.is_left_behind_spec(was) and not before.is_bound_elsewhere(was, visitor, now)
  require not was.fight.has_fallen() and was.fight.week.nights.size < 7
  require every member: Text {
    if raid.binds(member) {
      was.is_won_by_spec(member) or was.fight.has_raider(member) or member == visitor
    }
  }

  claim after.doubles_no_stake(before)
}
