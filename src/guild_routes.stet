// The routes for founding, joining and leaving a guild.
import error
import json { Json }
import server/http { Created, Reply, Request, Response, SignedIn }
import server/members { Members }
import server/verbs { Verbs }
import ./accounts { name_of }
import ./giant { Name }
import ./guild { Hour }
import ./paging { Page, Wanted }
import ./state { database, GuildSummary, Viewer }

pub fn add_routes(edit router: http.Router<Text>) {
  router.read("GET /guilds", list)
  router.write("POST /guilds", found)
  router.read("GET /guilds/:guild", show)
  router.write("PUT /guilds/:guild/invitations/:name", invite)
  router.write("POST /guilds/:guild/members", join)
  router.write("DELETE /guilds/:guild/members/:name", remove)
}

// The first of `members` is the leader.
data GuildReply is Json {
  id: Text,
  name: Text,
  night_hour: Int,
  members: List<Text>,
  invited: List<Text>,
}

fn describe(viewer: Viewer, people: Members) -> GuildReply {
  GuildReply {
    id: viewer.guild_id,
    name: viewer.guild.name,
    night_hour: viewer.guild.night_hour,
    members: viewer.guild.members.filter_map(id => name_of(people, id)),
    invited: viewer.guild.invited.filter_map(id => name_of(people, id)),
  }
}

// A query's Bool would take other spellings too, such as 1.
type TrueOrFalse = Text where it == "true" or it == "false", "must be true or false"

data Filter { joined: TrueOrFalse? }
Filter is http.Query { null_is_none = false }  // so that an empty `joined` is refused

fn list(
  caller: SignedIn<Text>,
  request: Request,
  filter: Filter,
  wanted: Wanted,
) -> Page<GuildSummary> {
  joined = filter.joined.map(word => word == "true")
  database.read(request, state => state.guilds_of(caller, joined, wanted))
}

type NewName = Name where not it.has_controls(), "can't have control characters"

data NewGuild is Json { name: NewName, night_hour: Hour = 0 }

fn found(caller: SignedIn<Text>, request: Request, new: NewGuild) -> Response {
  database.write(request, caller, (state, tx) => {
    id = state.found_guild(edit tx, new.name, new.night_hour)
    Created(describe(state.writer(tx, id), tx.members)).respond()
  })
}

fn show(caller: SignedIn<Text>, request: Request, guild: Str) -> GuildReply {
  people = database.members()
  database.read(request, state => describe(state.viewer(caller, guild), people))
}

fn invite(caller: SignedIn<Text>, request: Request, guild: Str, name: Str) -> Response {
  database.write(request, caller, (state, tx) => {
    viewer = state.writer(tx, guild)
    state.invite(viewer, error.found(tx.members.by_name(name)).id)
    http.empty(204)
  })
}

fn join(caller: SignedIn<Text>, request: Request, guild: Str) -> Response {
  database.write(request, caller, (state, tx) => {
    state.accept_invitation(tx, guild)
    http.json_of(200, describe(state.writer(tx, guild), tx.members))
  })
}

fn remove(caller: SignedIn<Text>, request: Request, guild: Str, name: Str) -> Response {
  database.write(request, caller, (state, tx) => {
    id = error.found(tx.members.by_name(name)).id
    state.remove_from_guild(edit tx, guild, id)
    http.empty(204)
  })
}
