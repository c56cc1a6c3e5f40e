// The routes for a guild's raids, their parties, the visits to them, and the loot that they win.
import error
import json { Json }
import server/http { Created, Reply, Request, Response, SignedIn }
import server/verbs { Verbs }
import ./action { Actions, Refusal }
import ./paging { Page, Wanted }
import ./raid_replies { describe_raid, RaidReply, RaidSummary, summarize }
import ./state { Award, database, State }
import ./visit_replies { describe_visit, VisitReply }

pub fn add_routes(edit router: http.Router<Text>) {
  router.read("GET /guilds/:guild/raids", list)
  router.write("POST /guilds/:guild/raids", start)
  router.read("GET /guilds/:guild/raids/:id", show)
  router.write("PUT /guilds/:guild/raids/:id/party/:name", give_place)
  router.write("DELETE /guilds/:guild/raids/:id/party/:name", free_place)
  router.read("GET /guilds/:guild/raids/:id/visits", list_visits)
  router.write("POST /guilds/:guild/raids/:id/visits", visit)
  router.read("GET /loot", list_awards)
}

fn list(caller: SignedIn<Text>, request: Request, guild: Str, wanted: Wanted) -> Page<RaidSummary> {
  now = Clock.now()
  database.read(request, state => {
    page = state.raids_of(state.viewer(caller, guild), wanted, now)
    Page { items: page.items.map(((id, raid)) => summarize(id, raid)), next: page.next }
  })
}

data NewRaid is Json { giant_id: Text, party: List<Text>? }

fn start(caller: SignedIn<Text>, request: Request, guild: Str, new: NewRaid) -> Response {
  database.write(request, caller, (state, tx) => {
    viewer = state.writer(tx, guild)
    id = state.start_raid(edit tx, viewer, new.giant_id, new.party)
    Created(describe_raid(id, state.raid(viewer, id, tx.now), tx.members)).respond()
  })
}

fn show(caller: SignedIn<Text>, request: Request, guild: Str, id: Str) -> RaidReply {
  (now, people) = (Clock.now(), database.members())
  database.read(request, state => {
    viewer = state.viewer(caller, guild)
    describe_raid(id, state.raid(viewer, id, now), people)
  })
}

fn give_place(
  caller: SignedIn<Text>,
  request: Request,
  guild: Str,
  id: Str,
  name: Str,
) -> Response {
  database.write(request, caller, (state, tx) => {
    viewer = state.writer(tx, guild)
    state.give_place(tx, viewer, id, name)
    http.empty(204)
  })
}

fn free_place(
  caller: SignedIn<Text>,
  request: Request,
  guild: Str,
  id: Str,
  name: Str,
) -> Response {
  database.write(request, caller, (state, tx) => {
    viewer = state.writer(tx, guild)
    state.free_place(tx, viewer, id, name)
    http.empty(204)
  })
}

fn list_visits(
  caller: SignedIn<Text>,
  request: Request,
  guild: Str,
  id: Str,
  wanted: Wanted,
) -> Page<VisitReply> {
  people = database.members()
  database.read(request, state => {
    page = state.visits_to(state.viewer(caller, guild), id, wanted)
    Page { items: page.items.map(made => describe_visit(made, people)), next: page.next }
  })
}

data Plan is Json { actions: Actions }

fn visit(caller: SignedIn<Text>, request: Request, guild: Str, id: Str, plan: Plan) -> Response {
  claim before State.visit(_, _, viewer, raid_id, actions) {
    viewer.guild_id == guild and raid_id == id and actions == plan.actions
  }

  database.write(request, caller, (state, tx) => {
    viewer = state.writer(tx, guild)
    made = state.visit(edit tx, viewer, id, plan.actions) catch Refusal(why) { fail explain(why) }
    Created(describe_visit(made, tx.members)).respond()
  })
}

fn explain(refusal: Refusal) -> error.Error {
  conflict = error.conflict("{refusal.reason.message}", code: "{refusal.reason}")
  if refusal.action is some(at) { error.with_field(conflict, "actions[{at}]") } else { conflict }
}

fn list_awards(caller: SignedIn<Text>, request: Request, wanted: Wanted) -> Page<Award> {
  database.read(request, state => state.awards_to(caller, wanted))
}
