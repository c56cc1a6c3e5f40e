// Making a visit, and reading a raid's history of them.
part of state

// Fails with a Refusal if the game doesn't allow it, or the visitor has no place or is bound to
// another raid. The visit that fells the giant also awards its loot.
pub fn State.visit(
  edit self,
  edit tx: Tx,
  viewer: Viewer,
  raid_id: Str,
  actions: Actions,
) -> Visit {
  // What's saved for a fallen giant is its own grown loot, divided by the credit after the last
  // blow, with this visitor as its feller.
  claim if succeeds
      and @raids.row((viewer.guild_id, raid_id)) is some(saved)
      and saved.fight.has_fallen() {
    @giants.row(saved.giant_id) is some(felled)
      and saved.shares == loot.divide(
        loot.pieces_of(saved.scale.loot(felled.loot)),
        saved.fight.credits,
        viewer.id,
      )
  }

  // The raid and the visit that are saved are the game's result, at the time of the request.
  spec key = (viewer.guild_id, raid_id)
  claim if succeeds {
    (old @raids).row(key) is some(was)
      and @raids.row(key) is some(saved)
      and result.member == viewer.id
      and result.took(was, saved, actions, tx.now)
      and @has_due_shares(was, saved, viewer.id)
      and @raids.differs_only_at(old @raids, key)
      and any id: Text {
        (old @visits).row((viewer.guild_id, raid_id, id)) is none
          and @visits.row((viewer.guild_id, raid_id, id)) == result
          and @visits.differs_only_at(old @visits, (viewer.guild_id, raid_id, id))
      }
  }

  // A visit that the game allows is refused just when the party or another raid stands in its way.
  claim if (old @raids).row(key) is some(was)
      and was.fight.as_of(tx.now).allows(viewer.id, actions) {
    fails == (old self).bars_visit(key, was, viewer.id, tx.now)
  }

  claim if fails { identical(self, old self) }
  claim if succeeds { @doubles_no_stake(old self) }

  var raid = error.found(@raids.get((viewer.guild_id, raid_id)))
  spec arrival = raid
  if @bar_to_visit((viewer.guild_id, raid_id), raid, viewer.id, tx.now) is some(reason) {
    fail Refusal { reason }
  }

  events = raid.fight.visit(viewer.id, actions, tx.now)
  if raid.fight.has_fallen() {
    raid.shares = loot.divide(loot.pieces_of(@loot_of(raid)), raid.fight.credits, viewer.id)
  }

  visit = Visit { member: viewer.id, day: raid.fight.week.day(), at: raid.fight.week.now, events }
  spec played = raid
  @raids.put((viewer.guild_id, raid_id), raid)
  @visits.insert((viewer.guild_id, raid_id, tx.new_id()), visit)
  proof visit_doubles_no_stake(old self, self, key, arrival, played, viewer.id, tx.now)
  visit
}

// The refusals that come before the game's own, in their order. Returns none if there isn't one.
fn State.bar_to_visit(self, key: (Text, Text), raid: Raid, member: Str, now: Moment) -> Reason? {
  claim (result is none)
    == (raid.fight.is_underway_at(now) and not @bars_visit(key, raid, member, now))

  if @is_over(raid, now) { return :raid_over }
  if @parties.get(key) is some(party) and not party.members.has(member) { return :not_in_party }
  if not raid.fight.has_raider(member) and @is_bound(member, raid.giant_id, now) {
    return :bound_elsewhere
  }

  none
}

// Whether the party or another raid rules out the member's visit.
spec fn State.bars_visit(self, key: (Text, Text), raid: Raid, member: Str, now: Moment) -> Bool {
  @is_left_behind_spec(raid)
    or (@parties.row(key) is some(party) and not party.members.has(member))
    or @is_bound_elsewhere(raid, member, now)
}

// A raid's visits, newest first.
pub fn State.visits_to(self, viewer: Viewer, raid_id: Str, wanted: Wanted) -> Page<Visit> {
  if not @raids.has((viewer.guild_id, raid_id)) { fail error.not_found() }
  rows = @visits.all().under((viewer.guild_id, raid_id)).reversed()
  page = rows.page<Visit>(wanted.from, wanted.limit, (_, visit) => visit)
  Page { items: page.items, next: page.next }
}
