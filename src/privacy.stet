// Proves that a stranger learns nothing by asking about a guild. Nothing calls this code.
part of state

// Each GET under /guilds/:guild, with its other inputs. Add a case for a new one.
pub type Get = roster | raid(id: Text) | raids(Wanted) | visits(raid_id: Text, wanted: Wanted)

// All that the route's handler is given to make its reply from.
type Seen =
  | roster(Guild)
  | raid(RaidView)
  | raids(Page<(Text, Raid)>)
  | visits(Page<Visit>)
  | refused(error.Error)

fn State.seen_by(self, caller: SignedIn<Text>, guild_id: Str, get: Get, now: Moment) -> Seen {
  {
    viewer = @viewer(caller, guild_id)
    match get {
      :roster => Seen.roster(viewer.guild)
      :raid(id) => Seen.raid(@raid(viewer, id, now))
      :raids(wanted) => Seen.raids(@raids_of(viewer, wanted, now))
      :visits(raid_id, wanted) => Seen.visits(@visits_to(viewer, raid_id, wanted))
    }
  } catch refusal {
    Seen.refused(refusal)
  }
}

// To anyone but a member, even an invitee, a guild looks just as it would on an empty server.
// `fails nothing` makes sure that the refusals are compared too.
pub fn State.hides_guild(
  self,
  caller: SignedIn<Text>,
  guild_id: Str,
  get: Get,
  now: Moment,
) -> ProofOnly<Bool> fails nothing {
  claim result

  if @guilds.get(guild_id) is some(guild) and guild.members.has(caller.id) {
    return proof_only(true)
  }

  here = @seen_by(caller, guild_id, get, now)
  on_empty_server = State {}.seen_by(caller, guild_id, get, now)
  proof_only(identical(here, on_empty_server))
}

// Nor does the id of its raid tell them anything if they ask for it under a guild of their own.
// Nothing in it shows in a raid of their own either, except that it can keep them from visiting,
// which `State.raid` has a claim about.
pub fn State.hides_raid(
  edit self,
  caller: SignedIn<Text>,
  asked: (Text, Text),
  hidden: (Text, Text),
  other: Raid,
  other_party: Party,
  now: Moment,
) -> ProofOnly<Bool> fails nothing {
  claim result

  if @guilds.get(hidden.0) is some(guild) and guild.members.has(caller.id) {
    return proof_only(true)
  }

  before = @seen_by(caller, asked.0, :raid(asked.1), now)
  @raids.put(hidden, other)
  @parties.put(hidden, other_party)
  after = @seen_by(caller, asked.0, :raid(asked.1), now)
  proof_only(identical(before.apart_from_can_visit(), after.apart_from_can_visit()))
}

fn Seen.apart_from_can_visit(self) -> Seen {
  if self is :raid(view) { :raid(RaidView { ..view, can_visit: false }) } else { self }
}
