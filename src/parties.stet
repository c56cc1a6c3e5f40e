// Who has a place in a raid. places.stet states what has to hold of that.
part of state

// ## The starting party

// The members whom the leader has named, in that order.
fn Viewer.chosen_party(self, names: [Text], design: Giant, people: members.Members) -> Party {
  if design.made_for is none {
    fail bad_party("can't be sent for a giant that has no made_for")
  }

  var ids = List<Text>()
  for name in names {
    id = people.by_name(name)?.id else fail bad_party("can only name the guild's members")
    if not @guild.members.has(id) { fail bad_party("can only name the guild's members") }
    if ids.has(id) { fail bad_party("can name each member once") }
    ids.push(id)
  }

  Party { members: ids }
}

fn bad_party(take reason: error.Sentence) -> error.Error {
  error.with_field(error.bad_request(reason, code: "bad_party"), "party")
}

// Every member who isn't bound to a raid on this giant.
fn State.default_party(self, guild: Guild, giant_id: Str, now: Moment) -> Party {
  Party { members: guild.members.filter(member => not @is_bound(member, giant_id, now)) }
}

// ## Giving, freeing and losing a place

fn Party.without(self, id: Str) -> Party {
  Party { members: @members.filter(member => member != id) }
}

pub fn State.give_place(edit self, tx: Tx, viewer: Viewer, raid_id: Str, name: Str) {
  key: (Text, Text) = (viewer.guild_id, raid_id)
  (raid, party) = @party_to_change(key, tx.now)
  viewer.require_leader()
  id = error.found(tx.members.by_name(name)).id
  if party.members.has(id) { return }
  if not viewer.guild.members.has(id) { fail error.not_found() }
  if party.members.size >= raid.scale.places {
    fail error.conflict("This raid has no free place.", code: "party_full")
  }

  @parties.put(key, Party { members: party.members + [id] })
  @raids.put(key, raid)
}

// A player can free their own place, and the leader can free anyone's, until they've visited.
pub fn State.free_place(edit self, tx: Tx, viewer: Viewer, raid_id: Str, name: Str) {
  key: (Text, Text) = (viewer.guild_id, raid_id)
  (raid, party) = @party_to_change(key, tx.now)
  player = tx.members.by_name(name)
  viewer.require_self_or_leader(player?.id)
  id = error.found(player).id
  if not party.members.has(id) { fail error.not_found() }
  if raid.fight.has_raider(id) {
    fail error.conflict("Someone who has visited keeps their place.", code: "already_raided")
  }

  @parties.put(key, party.without(id))
  @raids.put(key, raid)
}

// The raid is brought up to now. Saving that keeps its nights, even if the clock is set back.
fn State.party_to_change(self, key: (Text, Text), now: Moment) -> (Raid, Party) {
  raid = error.found(@raids.get(key))
  if @is_over(raid, now) {
    fail error.conflict("{Reason.raid_over.message}", code: "raid_over")
  }

  party = @parties.get(key) else fail error.conflict("This raid has no party.", code: "no_party")
  (raid.as_of(now), party)
}

// A member who's going loses a place that they haven't used, unless its raid is over.
fn State.forfeit_place(edit self, guild_id: Str, id: Str, now: Moment) {
  claim every key: (Text, Text) {
    key.0 == guild_id or @parties.row(key) == (old @parties).row(key)
  }

  key: (Text, Text) = (guild_id, @latest_raid_id(guild_id) else return)
  party = @parties.get(key) else return
  if not party.members.has(id) { return }
  is_kept = @raids.read(key, raid => raid.fight.has_raider(id) or @is_over(raid, now))
    else panic("a party has a raid")
  if not is_kept { @parties.put(key, party.without(id)) }
}
