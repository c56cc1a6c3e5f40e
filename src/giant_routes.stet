// The routes for the giants that designers publish.
import error
import json { Json }
import server/http { Created, Reply, Request, Response, SignedIn, Staff }
import server/verbs { Verbs }
import ./giant { Flaw, Giant, Part, Treasure }
import ./paging { Page, Wanted }
import ./state { database }

pub fn add_routes(edit router: http.Router<Text>) {
  router.read("GET /giants", list)
  router.read("GET /giants/:id", show)

  // This has room for the largest giant, even if every character of its names is escaped.
  router.with(http.Options { max_body: 2_000_000 }, group => {
    // allow(mass-assignment): a designer sets every field of a Giant
    group.write("POST /giants", publish)
  })
}

data GiantReply { id: Text, name: Text, made_for: Int?, parts: List<Part>, loot: List<Treasure> }
GiantReply is Json { writes_null = true }

fn describe(id: Str, design: Giant) -> GiantReply {
  Giant { name, made_for, parts, loot } = design
  GiantReply { id, name, made_for, parts, loot }
}

data GiantSummary is Json { id: Text, name: Text }

fn list(_: SignedIn<Text>, request: Request, wanted: Wanted) -> Page<GiantSummary> {
  database.read(request, state => {
    page = state.giants.all()
      .reversed()
      .page(wanted.from, wanted.limit, (id, design) => { GiantSummary { id, name: design.name } })

    Page { items: page.items, next: page.next }
  })
}

fn show(_: SignedIn<Text>, request: Request, id: Str) -> GiantReply {
  database.read(request, state => describe(id, error.found(state.giants.get(id))))
}

fn publish(designer: Staff<Text>, request: Request, design: Giant) -> Response {
  database.write(request, designer, (state, tx) => {
    if design.flaw() is some(flaw) { fail explain(flaw) }
    id = tx.new_id()
    state.giants.insert(id, design)
    Created(describe(id, design)).respond()
  })
}

fn explain(flaw: Flaw) -> error.Error {
  match flaw {
    :control_in_name => flawed("name", "can't have control characters")
    :control_in_part(at) => flawed("parts[{at}].name", "can't have control characters")
    :control_in_loot(at) => flawed("loot[{at}].name", "can't have control characters")
    :repeated_name(at) => flawed("parts[{at}]", "has the name of an earlier part")
    :unknown_part(at) => flawed("parts[{at}]", "can only join, or be guarded by, another part")
    :detached(at) => flawed("parts[{at}]", "isn't connected to the rest of the body")
    :out_of_reach(at) => flawed("parts[{at}]", "can't be reached from the ground in one visit")
    :no_vital_part => flawed("parts", "must include a vital part")
    :too_much_loot => flawed("loot", "can have at most {giant.max_pieces} pieces")
    :too_much_grown_loot => {
      flawed(
        "loot",
        "can grow to at most {giant.max_grown_pieces} pieces, for {giant.max_places} places",
      )
    }
    :several_trophies => flawed("loot", "can have at most one trophy")
  }
}

fn flawed(field: Str, take reason: error.Sentence) -> error.Error {
  error.with_field(error.bad_request(reason, code: "flawed_giant"), field)
}
