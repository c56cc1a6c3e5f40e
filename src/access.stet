// Who may see and do what. A guild's tables are private to this module, and apart from a player's
// own awards, its other parts show them only to a Viewer. This part makes Viewers, and decides who
// gets onto a roster and off it.
part of state

// A signed-in member of one guild. Only `State.viewer` and `State.writer` make one.
pub check Viewer { pub readonly id: Text, pub readonly guild_id: Text, pub readonly guild: Guild }

// Someone else's guild gets 404, as if it didn't exist.
pub fn State.viewer(self, caller: SignedIn<Text>, guild_id: Str) -> Viewer {
  claim succeeds == (@guilds.row(guild_id) is some(found) and found.members.has(caller.id))
  claim if succeeds { result.id == caller.id and result.guild_id == guild_id }

  @as_member(caller.id, guild_id)
}

// The same inside a change, where it's the user that `State.rules` will judge.
pub fn State.writer(self, tx: Tx, guild_id: Str) -> Viewer {
  claim succeeds == (@guilds.row(guild_id) is some(found) and found.members.has(tx.user_id))
  claim if succeeds { result.id == tx.user_id and result.guild_id == guild_id }

  @as_member(tx.user_id, guild_id)
}

fn State.as_member(self, id: Str, guild_id: Str) -> Viewer {
  guild = error.found(@guilds.get(guild_id))
  if not guild.members.has(id) { fail error.not_found() }
  Viewer { id, guild_id, guild }
}

pub fn Viewer.require_leader(self) {
  if not @guild.is_led_by(@id) {
    fail error.forbidden("Only the guild's leader can do that.", code: "not_leader")
  }
}

// `id` is the player whom the request is about, or none if there's no such account.
fn Viewer.require_self_or_leader(self, id: Text?) {
  if id != @id { @require_leader() }
}

// ## Rosters

pub data GuildSummary is Json { id: Text, name: Text, joined: Bool }

// The guilds that the caller has joined, those that they're only invited to, or both if `joined` is
// none. Each list has its own index, so invitations can't slow down the first.
pub fn State.guilds_of(
  self,
  caller: SignedIn<Text>,
  joined: Bool?,
  wanted: Wanted,
) -> Page<GuildSummary> {
  rows = match joined {
    some(true) => @guilds.all_with_key(it => it.member, caller.id)
    some(false) => @guilds.all_with_key(it => it.invitee, caller.id)
    none => @guilds.all_with_key(it => it.listed, caller.id)
  }

  page = rows.page(wanted.from, wanted.limit, (id, guild) => {
    GuildSummary { id, name: guild.name, joined: guild.members.has(caller.id) }
  })

  Page { items: page.items, next: page.next }
}

// Returns the new guild's id.
pub fn State.found_guild(edit self, edit tx: Tx, name: Name, night_hour: Hour) -> Text {
  if @guilds.count_by(it => it.founder, tx.user_id) >= max_guilds_founded {
    fail error.conflict("You've founded {max_guilds_founded} guilds.", code: "too_many_guilds")
  }

  id = tx.new_id()
  @guilds.insert(id, Guild { name, night_hour, founder: tx.user_id, members: [tx.user_id] })
  id
}

pub fn State.invite(edit self, viewer: Viewer, invitee: Str) {
  viewer.require_leader()
  var guild = copy viewer.guild
  if not guild.invite(invitee) {
    fail error.conflict("A roster holds {max_roster} people.", code: "guild_full")
  }

  @guilds.put(viewer.guild_id, guild)
}

pub fn State.accept_invitation(edit self, tx: Tx, guild_id: Str) {
  var guild = error.found(@guilds.get(guild_id))
  if not guild.members.has(tx.user_id) and not guild.admit(tx.user_id) { fail error.not_found() }
  @guilds.put(guild_id, guild)
}

// Anyone on the roster can take themselves off it, and the leader can take anyone off.
pub fn State.remove_from_guild(edit self, edit tx: Tx, guild_id: Str, id: Str) {
  // A member who goes can't read the guild again by repeating a write. Nobody else's retries
  // change.
  claim if succeeds and (old self).has_member_spec(guild_id, id) {
    Tx.withhold_stored_responses(user: id) called
  }

  claim before Tx.withhold_stored_responses(_, user) {
    user == id and (old self).has_member_spec(guild_id, id)
  }

  if id != tx.user_id { @writer(tx, guild_id).require_leader() }
  var guild = error.found(@guilds.get(guild_id))
  if not guild.lists(id) { fail error.not_found() }
  if guild.members.has(id) {
    tx.withhold_stored_responses(id)
    @forfeit_place(guild_id, id, tx.now)
  }

  guild.remove(id)
  @guilds.put(guild_id, guild)
}
