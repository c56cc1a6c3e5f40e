// The routes for the giants that designers publish.
import json { Json }
import server/http { Created, Reply, Request, Response, Staff }
import server/verbs { Verbs }
import ./giant { Giant, Part, Treasure }
import ./state { database }

pub fn add_routes(edit router: http.Router<Text>) {
  // allow(mass-assignment): a designer sets every field of a Giant
  router.write("POST /giants", publish)
}

data GiantReply is Json { id: Text, name: Text, parts: List<Part>, loot: List<Treasure> }

fn describe(id: Str, design: Giant) -> GiantReply {
  GiantReply { id, name: design.name, parts: design.parts, loot: design.loot }
}

fn publish(designer: Staff<Text>, request: Request, design: Giant) -> Response {
  database.write(request, designer, (state, tx) => {
    id = tx.new_id()
    state.giants.insert(id, design)
    Created(describe(id, design)).respond()
  })
}
