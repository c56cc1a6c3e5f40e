// The routes for a guild's raids.
import json { Json }
import server/http { Created, Reply, Request, Response, SignedIn }
import server/verbs { Verbs }
import ./paging { Page, Wanted }
import ./raid_replies { describe_raid, RaidReply, RaidSummary, summarize }
import ./state { database }

pub fn add_routes(edit router: http.Router<Text>) {
  router.read("GET /guilds/:guild/raids", list)
  router.write("POST /guilds/:guild/raids", start)
  router.read("GET /guilds/:guild/raids/:id", show)
}

fn list(caller: SignedIn<Text>, request: Request, guild: Str, wanted: Wanted) -> Page<RaidSummary> {
  now = Clock.now()
  database.read(request, state => {
    page = state.raids_of(state.viewer(caller, guild), wanted, now)
    Page { items: page.items.map(((id, raid)) => summarize(id, raid)), next: page.next }
  })
}

data NewRaid is Json { giant_id: Text }

fn start(caller: SignedIn<Text>, request: Request, guild: Str, new: NewRaid) -> Response {
  database.write(request, caller, (state, tx) => {
    viewer = state.viewer(caller, guild)
    id = state.start_raid(edit tx, viewer, new.giant_id)
    Created(describe_raid(id, state.raid(viewer, id, tx.now))).respond()
  })
}

fn show(caller: SignedIn<Text>, request: Request, guild: Str, id: Str) -> RaidReply {
  now = Clock.now()
  database.read(request, state => {
    describe_raid(id, state.raid(state.viewer(caller, guild), id, now))
  })
}
