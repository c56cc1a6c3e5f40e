// What the scenes of several subjects share: signing in, sending requests and reading replies.
import json
import time
import server/scenarios { anonymous, as_user, checkpoint, move_clock, Reply, TestClient }
import ../main { password, with_server }
import ./designs { Design }

// ## Replies

data Refusal is json.Json { error: Text, field: Text? }

// A reply's status, such as "201". A refusal's is followed by its code and any field at fault, as
// in "409 raid_over" or "400 bad_party at party".
pub fn answer(reply: Reply) -> Text {
  if reply.status() < 400 { return "{reply.status()}" }
  refusal = json.decode<Refusal>(reply.body)
  at_field = refusal.field.map(field => " at {field}") else ""
  "{reply.status()} {refusal.error}{at_field}"
}

// One field of each item on a page.
pub fn each_listed(page: Reply, field: Str) -> List<Text> {
  List.filled_by(page.int_at("items.size"), at => page.text_at("items.{at}.{field}"))
}

// ## Accounts

pub fn sign_up(name: Str) -> TestClient {
  as_user(name).with_login(anonymous().post("/join", "name={name}&password={password}", :form))
}

pub fn five_players() -> (TestClient, TestClient, TestClient, TestClient, TestClient) {
  (sign_up("ann"), sign_up("bo"), sign_up("cy"), sign_up("di"), sign_up("ed"))
}

pub fn try_log_in(name: Str) -> Reply {
  anonymous().post("/login", "name={name}&password={password}", :form)
}

pub fn log_in(name: Str) -> TestClient { as_user(name).with_login(try_log_in(name)) }

pub fn delete_account(player: TestClient) -> Reply {
  player.call("DELETE", "/me", json.object().put("password", password).finish())
}

// ## Guilds

// The first of `people` founds a guild, and the others join it. Returns the guild's path.
pub fn form_guild(people: [TestClient], night_hour: Int = 4) -> Text {
  name = "{people[0].name}'s guild"
  body = json.object().put("name", name).put("night_hour", night_hour).finish()
  path = "/guilds/{people[0].post("/guilds", body).text_at("id")}"
  for person in people[1..] { join_guild(people[0], path, person) }
  path
}

pub fn join_guild(leader: TestClient, guild: Str, player: TestClient) {
  expect leader.put("{guild}/invitations/{player.name}", "").status() == 204
  expect player.post("{guild}/members", "").status() == 200
}

// Follows `next` to the end. Returns each guild's id, and whether the player has joined it.
pub fn all_listed(player: TestClient, filter: Str, limit: Int) -> List<(Text, Bool)> {
  var listed = List<(Text, Bool)>(), from = ""
  loop {
    page = player.get("/guilds?limit={limit}&from={from}{filter}")
    for at, id in each_listed(page, "id") {
      listed.push((id, page.json_at("items.{at}.joined") == "true"))
    }

    if page.json_at("next") == "null" { return listed }
    expect page.int_at("items.size") == limit
    from = page.text_at("next")
  }
}

// ## Giants and raids

pub fn try_publish(designer: TestClient, design: Design) -> Reply {
  designer.post("/giants", json.encode(design))
}

// Returns the giant's id.
pub fn publish(design: Design) -> Text { try_publish(log_in("operator"), design).text_at("id") }

pub fn try_raid(leader: TestClient, guild: Str, giant_id: Str, party: [Str]? = none) -> Reply {
  var body = json.object().put("giant_id", giant_id)
  if party is some(names) { body = body.put("party", names) }
  leader.post("{guild}/raids", body.finish())
}

// Returns the raid's path.
pub fn start_raid(leader: TestClient, guild: Str, giant_id: Str, party: [Str]? = none) -> Text {
  "{guild}/raids/{try_raid(leader, guild, giant_id, party).text_at("id")}"
}

// These people form a new guild, which starts a raid. Returns the raid's path.
pub fn raid_by(people: [TestClient], giant_id: Str, party: [Str]? = none) -> Text {
  start_raid(people[0], form_guild(people, night_hour: 0), giant_id, party)
}

pub fn guild_of(raid: Str) -> Str { raid.cut_text("/raids/").0 }

// A raid's places, its first part's health, and the count of each entry of its loot.
pub fn size_of(raid: Reply) -> Text {
  counts = List.filled_by(raid.int_at("loot.size"), at => raid.int_at("loot.{at}.count"))
  "{raid.json_at("places")} {raid.int_at("parts.0.health")} {counts}"
}

// Ann and Bo start a raid on this giant. The scenario is given them, and the raid's path.
pub fn with_wyrm(design: Design, scenario: fn(TestClient, TestClient, Str)) {
  with_server(() => {
    (ann, bo) = (sign_up("ann"), sign_up("bo"))
    scenario(ann, bo, raid_by([ann, bo], publish(design)))
  })
}

// ## Parties and visits

// These two give and free a place, and return the `answer`.
pub fn give(caller: TestClient, raid: Str, name: Str) -> Text {
  answer(caller.put("{raid}/party/{name}", ""))
}

pub fn free(caller: TestClient, raid: Str, name: Str) -> Text {
  answer(caller.delete("{raid}/party/{name}"))
}

pub fn visit(visitor: TestClient, raid: Str, actions: [Str]) -> Reply {
  visitor.post("{raid}/visits", `{"actions":[` + actions.join(",") + "]}")
}

pub fn can_visit(player: TestClient, raid: Str) -> Bool {
  player.get(raid).json_at("you_can_visit") == "true"
}

// ## Loot

pub data ShownPiece is json.Json { number: Int, name: Text, worth: Int, trophy: Bool }

pub fn pieces_at(reply: Reply, path: Str) -> List<ShownPiece> {
  json.decode<List<ShownPiece>>(reply.json_at(path))
}

// The credit and the pieces' numbers in a player's latest award.
pub fn latest_award(player: TestClient) -> (Int, List<Int>) {
  awards = player.get("/loot")
  (awards.int_at("items.0.credit"), pieces_at(awards, "items.0.pieces").map(piece => piece.number))
}

pub fn pieces_won(player: TestClient) -> Int {
  awards = player.get("/loot")
  List.filled_by(awards.int_at("items.size"), at => awards.int_at("items.{at}.pieces.size")).sum()
}

// Each share's member, credit and pieces. A Fang has its number, and the trophy has a star.
pub fn shares_of(player: TestClient, raid: Str) -> Text {
  seen = player.get(raid)
  List
    .filled_by(seen.int_at("shares.size"), at => {
      pieces = pieces_at(seen, "shares.{at}.pieces")
      fangs = pieces.filter(piece => piece.name == "Fang" or piece.trophy)
      names =
        fangs.map(piece => "{piece.name} {piece.number}{if piece.trophy { "*" } else { "" }}, ")
      "{seen.text_at("shares.{at}.member")} {seen.int_at("shares.{at}.credit")}: {names.join("")}"
        + (pieces.size - fangs.size).with_noun("Coin", "Coins")
    })
    .join("; ")
}

// The `trophy` of the two entries of a giant's or a raid's loot.
pub fn marks(reply: Reply) -> Text {
  "{reply.json_at("loot.0.trophy")} {reply.json_at("loot.1.trophy")}"
}

// ## The clock

pub fn set_clock(to: Str) {
  moment = time.parse(to) else panic("that's not a time")
  move_clock(moment - Moment.from_ms(checkpoint().at))
}
