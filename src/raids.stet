// Starting a guild's raids, and reading them.
part of state

// ## Reading

fn Raid.as_of(self, now: Moment) -> Raid { Raid { ..self, fight: @fight.as_of(now) } }

// A raid as one member sees it.
pub data RaidView { raid: Raid, party: Party?, loot: List<Lot>, can_visit: Bool }

pub fn State.raid(self, viewer: Viewer, id: Str, now: Moment) -> RaidView {
  // `can_visit` is false just when `State.visit` would refuse whatever the actions.
  claim if succeeds {
    @raids.row((viewer.guild_id, id)) is some(saved)
      and result.can_visit
        == (saved.fight.as_of(now).is_open_to(viewer.id)
          and not @bars_visit((viewer.guild_id, id), saved, viewer.id, now))
  }

  key: (Text, Text) = (viewer.guild_id, id)
  raid = error.found(@raids.get(key)).as_of(now)
  can_visit =
    raid.fight.bar_to_visit(viewer.id) is none and @bar_to_visit(key, raid, viewer.id, now) is none
  RaidView { party: @parties.get(key), loot: @loot_of(raid), raid, can_visit }
}

// This is fixed when the raid starts, since neither its giant nor its scale ever changes.
fn State.loot_of(self, raid: Raid) -> List<Lot> {
  @giants.read(raid.giant_id, design => raid.scale.loot(design.loot))
    else panic("a published giant is never removed")
}

// The guild's raids with their ids, newest first.
pub fn State.raids_of(self, viewer: Viewer, wanted: Wanted, now: Moment) -> Page<(Text, Raid)> {
  rows = @raids.all().under(viewer.guild_id).reversed()
  page =
    rows.page<(Text, Raid)>(wanted.from, wanted.limit, ((_, id), raid) => (id, raid.as_of(now)))
  Page { items: page.items, next: page.next }
}

fn State.is_over(self, raid: Raid, now: Moment) -> Bool {
  not raid.fight.is_underway_at(now) or @is_left_behind(raid)
}

// A raid has to be over before the next starts, so only a guild's latest can be underway.
fn State.latest_raid_id(self, guild_id: Str) -> Text? {
  (_, id) = try @raids.all().under(guild_id).reversed().limit(1).keys().first()
  id
}

// ## Starting

// `names` is the party, if the leader chose it. Returns the new raid's id.
pub fn State.start_raid(
  edit self,
  edit tx: Tx,
  viewer: Viewer,
  giant_id: Str,
  names: List<Text>?,
) -> Text {
  viewer.require_leader()
  design = error.found(@giants.get(giant_id))
  chosen = names.map(each => viewer.chosen_party(each, design, tx.members))
  @require_free_to_raid(viewer, giant_id, tx.now)
  @save_escape(viewer.guild_id, tx.now)

  id = tx.new_id()
  var scale = Scale {}
  if design.made_for is some(made_for) {
    party = chosen else @default_party(viewer.guild, giant_id, tx.now)
    scale = Scale(made_for, party.members.size)
    @parties.insert((viewer.guild_id, id), party)
  }

  fight = Fight(design.parts, Week(tx.now, viewer.guild.night_hour), scale)
  raid = Raid { giant_id, giant_name: design.name, started_at: tx.now, fight, scale }
  @raids.insert((viewer.guild_id, id), raid)
  id
}

// Fails with 409 if the guild's other raids, or its members' wins, rule out a raid on this giant.
fn State.require_free_to_raid(self, viewer: Viewer, giant_id: Str, now: Moment) {
  if @raids.count_by(it => it.felled, (viewer.guild_id, giant_id)) > 0 {
    fail error.conflict("Your guild has already felled that giant.", code: "already_felled")
  }

  if @latest_raid_id(viewer.guild_id) is some(id)
      and @raids.read((viewer.guild_id, id), raid => raid.fight.is_underway_at(now)) == true {
    fail error.conflict("Your guild is in the middle of a raid.", code: "raid_underway")
  }

  if viewer.guild.members.all(member => @has_won(member, giant_id)) {
    fail error.conflict("Everyone in your guild has won from that giant.", code: "already_won")
  }
}

// If the guild's latest giant has escaped, saving that makes it final, even if the clock is set
// back.
fn State.save_escape(edit self, guild_id: Str, now: Moment) {
  id = @latest_raid_id(guild_id) else return
  latest = error.found(@raids.get((guild_id, id))).as_of(now)
  if latest.fight.status() == :escaped { @raids.put((guild_id, id), latest) }
}
