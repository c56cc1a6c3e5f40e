// Who may see and do what. A guild's tables are private to this module, so handlers get their rows
// from these functions, and don't test the caller themselves.
part of state

// A signed-in member of one guild. Only `State.viewer` and `State.writer` make one.
pub check Viewer { pub readonly id: Text, pub readonly guild_id: Text, pub readonly guild: Guild }

// Someone else's guild gets 404, as if it didn't exist.
pub fn State.viewer(self, caller: SignedIn<Text>, guild_id: Str) -> Viewer {
  claim succeeds == (@guilds.row(guild_id) is some(found) and found.members.has(caller.id))
  claim if succeeds { result.id == caller.id and result.guild_id == guild_id }

  @as_member(caller.id, guild_id)
}

// The same inside a change, where it's the user that `State.rules` will judge.
pub fn State.writer(self, tx: Tx, guild_id: Str) -> Viewer {
  claim succeeds == (@guilds.row(guild_id) is some(found) and found.members.has(tx.user_id))
  claim if succeeds { result.id == tx.user_id and result.guild_id == guild_id }

  @as_member(tx.user_id, guild_id)
}

fn State.as_member(self, id: Str, guild_id: Str) -> Viewer {
  guild = error.found(@guilds.get(guild_id))
  if not guild.members.has(id) { fail error.not_found() }
  Viewer { id, guild_id, guild }
}

pub fn Viewer.require_leader(self) {
  if not @guild.is_led_by(@id) {
    fail error.forbidden("Only the guild's leader can do that.", code: "not_leader")
  }
}

// ## Guilds

pub data GuildSummary is Json { id: Text, name: Text, joined: Bool }

// The guilds that the caller has joined, those that they're only invited to, or both if `joined` is
// none. Each list has its own index, so invitations can't slow down the first.
pub fn State.guilds_of(
  self,
  caller: SignedIn<Text>,
  joined: Bool?,
  wanted: Wanted,
) -> Page<GuildSummary> {
  rows = match joined {
    some(true) => @guilds.all_with_key(it => it.member, caller.id)
    some(false) => @guilds.all_with_key(it => it.invitee, caller.id)
    none => @guilds.all_with_key(it => it.listed, caller.id)
  }

  page = rows.page(wanted.from, wanted.limit, (id, guild) => {
    GuildSummary { id, name: guild.name, joined: guild.members.has(caller.id) }
  })

  Page { items: page.items, next: page.next }
}

// Returns the new guild's id.
pub fn State.found_guild(edit self, edit tx: Tx, name: Name, night_hour: Hour) -> Text {
  if @guilds.count_by(it => it.founder, tx.user_id) >= max_guilds_founded {
    fail error.conflict("You've founded {max_guilds_founded} guilds.", code: "too_many_guilds")
  }

  id = tx.new_id()
  @guilds.insert(id, Guild { name, night_hour, founder: tx.user_id, members: [tx.user_id] })
  id
}

pub fn State.invite(edit self, viewer: Viewer, invitee: Str) {
  viewer.require_leader()
  var guild = copy viewer.guild
  if not guild.invite(invitee) {
    fail error.conflict("A roster holds {max_roster} people.", code: "guild_full")
  }

  @guilds.put(viewer.guild_id, guild)
}

pub fn State.accept_invitation(edit self, tx: Tx, guild_id: Str) {
  var guild = error.found(@guilds.get(guild_id))
  if not guild.members.has(tx.user_id) and not guild.admit(tx.user_id) { fail error.not_found() }
  @guilds.put(guild_id, guild)
}

// Anyone on the roster can take themselves off it, and the leader can take anyone off.
pub fn State.remove_from_guild(edit self, edit tx: Tx, guild_id: Str, id: Str) {
  // A member who goes can't read the guild again by repeating a write. Nobody else's retries
  // change.
  claim if succeeds and (old self).has_member(guild_id, id) {
    Tx.withhold_stored_responses(user: id) called
  }

  claim before Tx.withhold_stored_responses(_, user) {
    user == id and (old self).has_member(guild_id, id)
  }

  if id != tx.user_id { @writer(tx, guild_id).require_leader() }
  var guild = error.found(@guilds.get(guild_id))
  if not guild.lists(id) { fail error.not_found() }
  if guild.members.has(id) {
    tx.withhold_stored_responses(id)
    @forfeit_place(guild_id, id, tx.now)
  }

  guild.remove(id)
  @guilds.put(guild_id, guild)
}

// ## Raids

fn Raid.as_of(self, now: Moment) -> Raid { Raid { ..self, fight: @fight.as_of(now) } }

// A raid as one member sees it.
pub data RaidView { raid: Raid, party: Party?, loot: List<Lot>, can_visit: Bool }

pub fn State.raid(self, viewer: Viewer, id: Str, now: Moment) -> RaidView {
  // `can_visit` is false just when `State.visit` would refuse whatever the actions.
  claim if succeeds {
    @raids.row((viewer.guild_id, id)) is some(saved)
      and result.can_visit
        == (saved.fight.as_of(now).is_open_to(viewer.id)
          and not @keeps_out((viewer.guild_id, id), saved, viewer.id, now))
  }

  key: (Text, Text) = (viewer.guild_id, id)
  raid = error.found(@raids.get(key)).as_of(now)
  can_visit =
    raid.fight.bar_to_visit(viewer.id) is none and @bar_to_visit(key, raid, viewer.id, now) is none
  RaidView { party: @parties.get(key), loot: @loot_of(raid), raid, can_visit }
}

// This is fixed when the raid starts, since neither its giant nor its scale ever changes.
fn State.loot_of(self, raid: Raid) -> List<Lot> {
  @giants.read(raid.giant_id, design => raid.scale.loot(design.loot))
    else panic("a published giant is never removed")
}

// The guild's raids with their ids, newest first.
pub fn State.raids_of(self, viewer: Viewer, wanted: Wanted, now: Moment) -> Page<(Text, Raid)> {
  rows = @raids.all().under(viewer.guild_id).reversed()
  page =
    rows.page<(Text, Raid)>(wanted.from, wanted.limit, ((_, id), raid) => (id, raid.as_of(now)))
  Page { items: page.items, next: page.next }
}

// `names` is the party, if the leader chose it. Returns the new raid's id.
pub fn State.start_raid(
  edit self,
  edit tx: Tx,
  viewer: Viewer,
  giant_id: Str,
  names: List<Text>?,
) -> Text {
  viewer.require_leader()
  design = error.found(@giants.get(giant_id))
  if names is not none and design.made_for is none {
    fail bad_party("can't be sent for a giant that has no made_for")
  }

  chosen = names.map(each => viewer.members_named(each, tx.members))
  if @raids.count_by(it => it.felled, (viewer.guild_id, giant_id)) > 0 {
    fail error.conflict("Your guild has already felled that giant.", code: "already_felled")
  }

  for (_, latest_id) in @raids.all().under(viewer.guild_id).reversed().limit(1).keys() {
    latest = error.found(@raids.get((viewer.guild_id, latest_id))).as_of(tx.now)
    if latest.fight.status() == :underway {
      fail error.conflict("Your guild is in the middle of a raid.", code: "raid_underway")
    }

    // Saving an escape makes it final, even if the clock is set back.
    if latest.fight.status() == :escaped { @raids.put((viewer.guild_id, latest_id), latest) }
  }

  if viewer.guild.members.all(member => @has_won(member, giant_id)) {
    fail error.conflict("Everyone in your guild has won from that giant.", code: "already_won")
  }

  id = tx.new_id()
  var scale = Scale {}
  if design.made_for is some(made_for) {
    party =
      chosen else viewer.guild.members.filter(member => not @is_bound(member, giant_id, tx.now))
    scale = Scale(made_for, party.size)
    @parties.insert((viewer.guild_id, id), Party { members: party })
  }

  fight = Fight(design.parts, Week(tx.now, viewer.guild.night_hour), scale)
  raid = Raid { giant_id, giant_name: design.name, started_at: tx.now, fight, scale }
  @raids.insert((viewer.guild_id, id), raid)
  id
}

// ## Parties

// Their ids, in the same order.
fn Viewer.members_named(self, names: [Text], people: members.Members) -> List<Text> {
  var ids = List<Text>()
  for name in names {
    id = people.by_name(name)?.id else fail bad_party("can only name the guild's members")
    if not @guild.members.has(id) { fail bad_party("can only name the guild's members") }
    if ids.has(id) { fail bad_party("can name each member once") }
    ids.push(id)
  }

  ids
}

fn bad_party(take reason: error.Sentence) -> error.Error {
  error.with_field(error.bad_request(reason, code: "bad_party"), "party")
}

pub fn State.give_place(edit self, tx: Tx, viewer: Viewer, raid_id: Str, name: Str) {
  key: (Text, Text) = (viewer.guild_id, raid_id)
  (raid, party) = @party_to_change(key, tx.now)
  viewer.require_leader()
  id = error.found(tx.members.by_name(name)).id
  if party.members.has(id) { return }
  if not viewer.guild.members.has(id) { fail error.not_found() }
  if party.members.size >= raid.scale.places {
    fail error.conflict("This raid has no free place.", code: "party_full")
  }

  @parties.put(key, Party { members: party.members + [id] })
  @raids.put(key, raid)
}

// A player can free their own place, and the leader can free anyone's, until they've visited.
pub fn State.free_place(edit self, tx: Tx, viewer: Viewer, raid_id: Str, name: Str) {
  key: (Text, Text) = (viewer.guild_id, raid_id)
  (raid, party) = @party_to_change(key, tx.now)
  player = tx.members.by_name(name)
  if player?.id != viewer.id { viewer.require_leader() }
  id = error.found(player).id
  if not party.members.has(id) { fail error.not_found() }
  if raid.fight.has_raider(id) {
    fail error.conflict("Someone who has visited keeps their place.", code: "already_raided")
  }

  @parties.put(key, party.without(id))
  @raids.put(key, raid)
}

// For a member who's going. Only the guild's latest raid can be underway.
fn State.forfeit_place(edit self, guild_id: Str, id: Str, now: Moment) {
  claim every key: (Text, Text) {
    key.0 == guild_id or @parties.row(key) == (old @parties).row(key)
  }

  for (key, party) in @parties.all().under(guild_id).reversed().limit(1).to_list() {
    if not party.members.has(id) { continue }
    is_kept = @raids.read(key, raid => raid.fight.has_raider(id) or @is_over(raid, now))
      else panic("a party has a raid")
    if not is_kept { @parties.put(key, party.without(id)) }
  }
}

// The raid is brought up to now. Saving that keeps its nights, even if the clock is set back.
fn State.party_to_change(self, key: (Text, Text), now: Moment) -> (Raid, Party) {
  raid = error.found(@raids.get(key))
  if @is_over(raid, now) {
    fail error.conflict("{Reason.raid_over.message}", code: "raid_over")
  }

  party = @parties.get(key) else fail error.conflict("This raid has no party.", code: "no_party")
  (raid.as_of(now), party)
}

// ## Visits

// Fails with a Refusal if the game doesn't allow it, or the visitor has no place or is bound to
// another raid. The visit that fells the giant also awards its loot.
pub fn State.visit(
  edit self,
  edit tx: Tx,
  viewer: Viewer,
  raid_id: Str,
  actions: Actions,
) -> Visit {
  // What's saved for a fallen giant is its own grown loot, divided by the credit after the last
  // blow, with this visitor as its feller.
  claim if succeeds
      and @raids.row((viewer.guild_id, raid_id)) is some(saved)
      and saved.fight.has_fallen() {
    @giants.row(saved.giant_id) is some(felled)
      and saved.shares == loot.divide(
        loot.pieces_of(saved.scale.loot(felled.loot)),
        saved.fight.credits,
        viewer.id,
      )
  }

  // The raid and the visit that are saved are the game's result, at the time of the request.
  spec key = (viewer.guild_id, raid_id)
  claim if succeeds {
    (old @raids).row(key) is some(was)
      and @raids.row(key) is some(saved)
      and result.member == viewer.id
      and result.took(was, saved, actions, tx.now)
      and @has_due_shares(was, saved, viewer.id)
      and @raids.differs_only_at(old @raids, key)
      and any id: Text {
        (old @visits).row((viewer.guild_id, raid_id, id)) is none
          and @visits.row((viewer.guild_id, raid_id, id)) == result
          and @visits.differs_only_at(old @visits, (viewer.guild_id, raid_id, id))
      }
  }

  // A visit that the game allows is refused just when the party or another raid stands in its way.
  claim if (old @raids).row(key) is some(was)
      and was.fight.as_of(tx.now).allows(viewer.id, actions) {
    fails == (old self).keeps_out(key, was, viewer.id, tx.now)
  }

  claim if fails { identical(self, old self) }
  claim if succeeds { @doubles_no_stake(old self) }

  var raid = error.found(@raids.get((viewer.guild_id, raid_id)))
  spec arrival = raid
  if @bar_to_visit((viewer.guild_id, raid_id), raid, viewer.id, tx.now) is some(reason) {
    fail Refusal { reason }
  }

  events = raid.fight.visit(viewer.id, actions, tx.now)
  if raid.fight.has_fallen() {
    raid.shares = loot.divide(loot.pieces_of(@loot_of(raid)), raid.fight.credits, viewer.id)
  }

  visit = Visit { member: viewer.id, day: raid.fight.week.day(), at: raid.fight.week.now, events }
  spec played = raid
  @raids.put((viewer.guild_id, raid_id), raid)
  @visits.insert((viewer.guild_id, raid_id, tx.new_id()), visit)
  proof visit_doubles_no_stake(old self, self, key, arrival, played, viewer.id, tx.now)
  visit
}

// The refusals that come before the game's own, in their order. Returns none if there isn't one.
fn State.bar_to_visit(self, key: (Text, Text), raid: Raid, member: Str, now: Moment) -> Reason? {
  claim (result is none)
    == (raid.fight.is_underway_at(now) and not @keeps_out(key, raid, member, now))

  if @is_over(raid, now) { return :raid_over }
  if @parties.get(key) is some(party) and not party.members.has(member) { return :not_in_party }
  if not raid.fight.has_raider(member) and @is_bound(member, raid.giant_id, now) {
    return :bound_elsewhere
  }

  none
}

spec fn State.keeps_out(self, key: (Text, Text), raid: Raid, member: Str, now: Moment) -> Bool {
  @has_outlived(raid)
    or (@parties.row(key) is some(party) and not party.members.has(member))
    or @is_bound_elsewhere(raid, member, now)
}

fn State.is_over(self, raid: Raid, now: Moment) -> Bool {
  not raid.fight.is_underway_at(now) or @is_left_behind(raid)
}

// Whether a raid on this giant binds the member now.
fn State.is_bound(self, member: Str, giant_id: Str, now: Moment) -> Bool {
  claim result == @has_any_stake(member, giant_id, now)

  @bonds_of(member, giant_id).any(
    key => @raids.read(key, raid => raid.is_won_by(member) or raid.fight.is_underway_at(now))
      == true
  )
}

// Whether the member has won a piece from this giant, in any guild.
fn State.has_won(self, member: Str, giant_id: Str) -> Bool {
  claim result == @has_ever_paid(member, giant_id)

  @bonds_of(member, giant_id).any(key => @raids.read(key, raid => raid.is_won_by(member)) == true)
}

fn Raid.is_won_by(self, member: Str) -> Bool {
  @shares.any(share => share.member == member and not share.pieces.is_empty())
}

// Whether one of its raiders has been bound to another raid since its seventh night. The escape
// that freed them then has to stand, even if the clock is set back.
fn State.is_left_behind(self, raid: Raid) -> Bool {
  claim result == @has_outlived(raid)

  last_night = raid.fight.week.last_night()
  raid.fight.raiders().any(raider => @bonds_of(raider, raid.giant_id).any(key => {
    @raids.read(key, other => other.fight.week.now >= last_night) == true
  }))
}

// The raids on this giant that bound the member when they were saved. Some may have escaped since.
fn State.bonds_of(self, member: Str, giant_id: Str) -> List<(Text, Text)> {
  claim every key: (Text, Text) {
    result.has(key)
      == (@raids.row(key) is some(raid) and raid.giant_id == giant_id and raid.binds(member))
  }

  @raids.all_with_key(it => it.bound, (member, giant_id)).keys()
}

// A raid's visits, newest first.
pub fn State.visits_to(self, viewer: Viewer, raid_id: Str, wanted: Wanted) -> Page<Visit> {
  if not @raids.has((viewer.guild_id, raid_id)) { fail error.not_found() }
  rows = @visits.all().under((viewer.guild_id, raid_id)).reversed()
  page = rows.page<Visit>(wanted.from, wanted.limit, (_, visit) => visit)
  Page { items: page.items, next: page.next }
}

// ## Loot

pub data Award is Json {
  raid_id: Text,
  guild: Text,
  giant: Text,
  fell_at: Moment,
  credit: Int,
  pieces: List<Piece>,
}

// The caller's own shares, newest first, even from guilds that they've left.
pub fn State.awards_to(self, caller: SignedIn<Text>, wanted: Wanted) -> Page<Award> {
  rows = @raids.all_by(it => it.winner).under(caller.id).reversed()
  page = rows.page(wanted.from, wanted.limit, (key, raid) => @award(caller.id, key, raid))
  Page { items: page.items, next: page.next }
}

fn State.award(self, member: Str, key: (Text, Text), raid: Raid) -> Award {
  claim any share in raid.shares {
    share.member == member and share.credit == result.credit and share.pieces == result.pieces
  }

  (guild_id, raid_id) = key
  share = raid.shares.first_where(each => each.member == member)
    else panic("the index lists only winners")
  Award {
    raid_id,
    guild: @guilds.get(guild_id)?.name else panic("a guild is never removed"),
    giant: raid.giant_name,
    fell_at: raid.fight.week.now,
    credit: share.credit,
    pieces: share.pieces,
  }
}
