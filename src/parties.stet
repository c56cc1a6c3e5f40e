// Who has a place in a raid. places.stet states what has to hold of that.
part of state

// Their ids, in the same order.
fn Viewer.members_named(self, names: [Text], people: members.Members) -> List<Text> {
  var ids = List<Text>()
  for name in names {
    id = people.by_name(name)?.id else fail bad_party("can only name the guild's members")
    if not @guild.members.has(id) { fail bad_party("can only name the guild's members") }
    if ids.has(id) { fail bad_party("can name each member once") }
    ids.push(id)
  }

  ids
}

fn bad_party(take reason: error.Sentence) -> error.Error {
  error.with_field(error.bad_request(reason, code: "bad_party"), "party")
}

pub fn State.give_place(edit self, tx: Tx, viewer: Viewer, raid_id: Str, name: Str) {
  key: (Text, Text) = (viewer.guild_id, raid_id)
  (raid, party) = @party_to_change(key, tx.now)
  viewer.require_leader()
  id = error.found(tx.members.by_name(name)).id
  if party.members.has(id) { return }
  if not viewer.guild.members.has(id) { fail error.not_found() }
  if party.members.size >= raid.scale.places {
    fail error.conflict("This raid has no free place.", code: "party_full")
  }

  @parties.put(key, Party { members: party.members + [id] })
  @raids.put(key, raid)
}

// A player can free their own place, and the leader can free anyone's, until they've visited.
pub fn State.free_place(edit self, tx: Tx, viewer: Viewer, raid_id: Str, name: Str) {
  key: (Text, Text) = (viewer.guild_id, raid_id)
  (raid, party) = @party_to_change(key, tx.now)
  player = tx.members.by_name(name)
  if player?.id != viewer.id { viewer.require_leader() }
  id = error.found(player).id
  if not party.members.has(id) { fail error.not_found() }
  if raid.fight.has_raider(id) {
    fail error.conflict("Someone who has visited keeps their place.", code: "already_raided")
  }

  @parties.put(key, party.without(id))
  @raids.put(key, raid)
}

// For a member who's going. Only the guild's latest raid can be underway.
fn State.forfeit_place(edit self, guild_id: Str, id: Str, now: Moment) {
  claim every key: (Text, Text) {
    key.0 == guild_id or @parties.row(key) == (old @parties).row(key)
  }

  for (key, party) in @parties.all().under(guild_id).reversed().limit(1).to_list() {
    if not party.members.has(id) { continue }
    is_kept = @raids.read(key, raid => raid.fight.has_raider(id) or @is_over(raid, now))
      else panic("a party has a raid")
    if not is_kept { @parties.put(key, party.without(id)) }
  }
}

// The raid is brought up to now. Saving that keeps its nights, even if the clock is set back.
fn State.party_to_change(self, key: (Text, Text), now: Moment) -> (Raid, Party) {
  raid = error.found(@raids.get(key))
  if @is_over(raid, now) {
    fail error.conflict("{Reason.raid_over.message}", code: "raid_over")
  }

  party = @parties.get(key) else fail error.conflict("This raid has no party.", code: "no_party")
  (raid.as_of(now), party)
}

fn Party.without(self, id: Str) -> Party {
  Party { members: @members.filter(member => member != id) }
}
