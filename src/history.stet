// All the ways in which a saved raid can change. Nothing here runs: `State.rules` has it proved of
// every route, including those that are added later.
part of state

// A raid is never removed. It begins afresh, and after that only time and visits change it.
spec fn State.raids_follow(self, before: State, user_id: Str, now: Moment) -> Bool {
  every key: (Text, Text) {
    match (before.raids.row(key), @raids.row(key)) {
      (none, none) => true
      (some(_), none) => false
      (none, some(raid)) => {
        @guilds.row(key.0) is some(guild) and @is_fresh(guild, raid, now) and @fits_party(key, raid)
      }
      (some(was), some(raid)) => {
        identical(raid, was) or raid.has_waited_since(was, now) or any id: Text {
          before.visits.row((key.0, key.1, id)) is none
            and @visits.row((key.0, key.1, id)) is some(visit)
            and visit.member == user_id
            and @is_played(visit, was, raid, now)
        }
      }
    }
  }
}

// Whatever the rules of a visit say, no opening is altered, and none that's gone comes back.
spec fn State.revives_no_opening(self, before: State) -> Bool {
  every key: (Text, Text) {
    if before.raids.row(key) is some(was) and @raids.row(key) is some(raid) {
      raid.fight.board.follows(was.fight.board)
    }
  }
}

// Each new entry in a raid's history is a visit that really changed that raid.
spec fn State.visits_follow(self, before: State, now: Moment) -> Bool {
  every key: (Text, Text, Text) {
    @visits.row(key) == before.visits.row(key)
      or (@visits.row(key) is some(visit)
        and before.raids.row((key.0, key.1)) is some(was)
        and @raids.row((key.0, key.1)) is some(raid)
        and @is_played(visit, was, raid, now))
  }
}

// One change adds at most one entry to a raid's history, so no visit is listed twice.
spec fn State.repeats_no_visit(self, before: State) -> Bool {
  every key: (Text, Text, Text) {
    every other_id: Text {
      other = (key.0, key.1, other_id)
      other_id == key.2
        or @visits.row(key) == before.visits.row(key)
        or @visits.row(other) == before.visits.row(other)
    }
  }
}

spec fn State.is_fresh(self, guild: Guild, raid: Raid, now: Moment) -> Bool {
  @giants.row(raid.giant_id) is some(design)
    and if Week(now, guild.night_hour) returns week {
      if Fight(design.parts, week, raid.scale) returns fight { identical(raid.fight, fight) }
    }
    and raid.started_at == now
    and raid.shares.is_empty()
}

// A new raid has as many places as its party has members, or as its giant is made for if that's
// more. A giant that's made for no number doesn't grow.
spec fn State.fits_party(self, key: (Text, Text), raid: Raid) -> Bool {
  design = @giants.row(raid.giant_id) else return false
  made_for = design.made_for else return raid.scale.places == raid.scale.made_for
  @parties.row(key) is some(party)
    and raid.scale.made_for == made_for
    and raid.scale.places == max(party.members.size, made_for)
}

spec fn Raid.has_waited_since(self, was: Raid, now: Moment) -> Bool {
  if was.fight.as_of(now) returns fight { identical(self, Raid { ..was, fight }) }
}

spec fn State.is_played(self, visit: Visit, was: Raid, raid: Raid, now: Moment) -> Bool {
  @has_due_shares(was, raid, visit.member)
    and any actions: Actions { visit.took(was, raid, actions, now) }
}

// Making this visit, with these actions and at this time, turns `was` into `raid`.
spec fn Visit.took(self, was: Raid, raid: Raid, actions: Actions, now: Moment) -> Bool {
  (if was.fight.as_of(now) returns arrival {
    raid.fight.is_after_visit(arrival, @member, actions, @events)
  })
    and identical(raid, Raid { ..was, fight: raid.fight, shares: raid.shares })
    and @day == raid.fight.week.nights.size + 1
    and @at == raid.fight.week.now
}

// A fallen giant's shares are its own grown loot, divided by the credit after the last blow, with
// the visitor who struck that as its feller.
spec fn State.has_due_shares(self, was: Raid, raid: Raid, visitor: Str) -> Bool {
  if not raid.fight.has_fallen() { return raid.shares == was.shares }
  @giants.row(raid.giant_id) is some(design)
    and not raid.fight.credits.is_empty()
    and if raid.scale.loot(design.loot) returns lots {
      if loot.pieces_of(lots) returns pieces {
        if loot.divide(pieces, raid.fight.credits, visitor) returns shares { raid.shares == shares }
      }
    }
}
