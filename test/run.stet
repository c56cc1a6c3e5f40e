// Takes the built server through the largest raids that its limits allow, on real sockets and
// files. It runs in an empty folder, with the program's path in PROGRAM and its address in URL.
import exec
import json { Json }
import settings
import unix
import web
import ../src/action { Action, Climb, Leave, Strike }
import ../src/dealing { Piece }
import ../src/giant { Giant, Hoard, Name, Part, Treasure }

data Login is Json { name: Text, password: Text }
data Session is Json { token: Text }
data Made is Json { id: Text }
data Plan is Json { actions: List<Action> }
data Share is Json { member: Text, credit: Int, worth: Int, pieces: List<Piece> }
data Wound is Json { health: Int, health_left: Int }

data Raid is Json {
  status: Text,
  parts: List<Wound>,
  openings: List<json.RawJson>,
  shares: List<Share>,
}

const raiders = 500
const password = "a long password"

// Starts the server, and waits until it says that it's ready.
fn start() -> exec.Child {
  program = settings.program("PROGRAM") else panic("PROGRAM isn't set")
  options = exec.Start {
    output: :pipe,
    error: :inherit,
    overrides: exec.any_environment(),
    settings: [
      exec.EnvVar { name: "OPERATOR_NAME", value: "operator" },
      exec.EnvVar { name: "OPERATOR_PASSWORD", value: "a long password" },
    ],
  }

  :started(server) = exec.start(program, options) else panic("the server didn't start")
  if Exec.stream(server, :output)?.next() is none { panic("the server didn't start") }
  server
}

fn sign_in(path: Url, name: Str) -> web.Client {
  url = settings.url("URL") else panic("URL isn't set")
  var api = web.Client { site: web.site(url) }
  token = api.post_json<Session>(path, json.encode(Login { name, password })).token
  api.auth = web.bearer_from_secret(copy token, url)
  api
}

// 60 characters, most of which take four bytes.
fn long_name(number: Int) -> Name { number.zero_pad(2) + "🦴".repeat(58) }

// One bare blow on part 0 fells it.
fn largest_giant() -> Giant {
  parts = List.filled_by(64, at => {
    others: List<Name> = List.filled_by(16, step => long_name((at + 1 + step) % 64))
    Part {
      name: long_name(at),
      health: if at == 0 { 1 } else { 1_000_000 },
      joins: others,
      low: true,
      vital: at == 0,
      guard: at,
      guarded_by: others,
    }
  })

  hoard = List.filled_by(100, at => Treasure {
    name: long_name(at),
    worth: 1_000_000 - at * 9_973,
    count: 10,
  })

  Giant { name: long_name(0), parts, loot: hoard }
}

// Every raider but the last leaves two ropes, and strikes up to four times.
fn plan_for(raider: Int) -> Plan {
  if raider == raiders - 1 {
    return Plan { actions: [:strike(Strike { part: long_name(0) })] }
  }

  part = long_name(1 + raider % 63)
  ropes = List.filled(2, Action.leave(Leave { part, opening: :rope }))
  Plan { actions: ropes + List.filled(1 + raider % 4, Action.strike(Strike { part })) }
}

fn check_shares(raid: Raid, sharers: Int, pieces: Int) {
  if raid.status != "fallen" or raid.shares.size != sharers { panic("a raider has no share") }
  damage = raid.parts.sum(part => part.health - part.health_left)
  if raid.shares.sum(share => share.credit) != damage { panic("the credit doesn't add up") }
  numbers = raid.shares.flat_map(share => share.pieces.map(piece => Int(piece.number))).sorted()
  if numbers != List.filled_by(pieces, at => at + 1) { panic("a piece is lost or repeated") }
  for one in raid.shares {
    if raid.shares.any(other => other.credit < one.credit and other.worth > one.worth) {
      panic("less credit earned a bigger share")
    }
  }
}

// In another guild's raid on the same giant, just those who won a piece are refused. This tries the
// last 20 raiders, of whom the very last has too little credit to win one.
fn check_bonds(leader: web.Client, members: [web.Client], shares: [Share], giant_id: Str) {
  (guild, raid) = start_raid(leader, giant_id)
  for raider in raiders - 20..raiders {
    member = members[raider]
    _ = leader.request("/guilds/{guild}/invitations/raider{raider}", web.Request { method: "PUT" })
    _ = member.post("/guilds/{guild}/members", :empty)
    plan = json.encode(Plan { actions: [:climb(Climb { part: long_name(1) })] })
    call = web.Request { method: "POST", body: :json(plan) }
    :response(reply) =
      member.send("/guilds/{guild}/raids/{raid}/visits", call) else panic("no reply")
    has_won = shares.any(share => share.member == "raider{raider}" and not share.pieces.is_empty())
    if reply.status != (if has_won { 409 } else { 201 }) { panic("the wrong raiders are bound") }
    _ = leader.request("/guilds/{guild}/members/raider{raider}", web.Request { method: "DELETE" })
  }
}

// Founds a guild. Returns its id, and its raid's.
fn start_raid(leader: web.Client, giant_id: Str) -> (Text, Text) {
  guild = leader.post_json<Made>("/guilds", `{"name": "Everyone"}`).id
  body = json.object().put("giant_id", giant_id).finish()
  raid = leader.post_json<Made>("/guilds/{guild}/raids", body).id
  (guild, raid)
}

// With the leader, these make a party of 100, whose loot grows to 5,000 pieces. The first
// `strikers` of them visit, and then the leader fells the giant with less credit than any. Returns
// the ids of their guild and its raid.
fn raid_as_party(
  leader: web.Client,
  members: [web.Client],
  hoard: Hoard,
  strikers: Int = 99,
) -> (Text, Text) {
  design = json.encode(Giant { ..largest_giant(), loot: hoard, made_for: 20 })
  giant_id = leader.post_json<Made>("/giants", design).id
  guild = leader.post_json<Made>("/guilds", `{"name": "Party"}`).id
  for raider, member in members {
    _ = leader.request("/guilds/{guild}/invitations/raider{raider}", web.Request { method: "PUT" })
    _ = member.post("/guilds/{guild}/members", :empty)
  }

  names = List.filled_by(members.size, raider => "raider{raider}") + ["operator"]
  body = json.object().put("giant_id", giant_id).put("party", names).finish()
  raid = leader.post_json<Made>("/guilds/{guild}/raids", body).id
  for raider, member in members[..strikers] {
    _ = member.post("/guilds/{guild}/raids/{raid}/visits", :json(json.encode(plan_for(raider))))
  }

  _ = leader.request("/guilds/{guild}/raids/{raid}/party/operator", web.Request {
    method: "DELETE",
  })

  _ = leader.request("/guilds/{guild}/raids/{raid}/party/operator", web.Request { method: "PUT" })
  sent = Clock.monotonic()
  _ = leader.post("/guilds/{guild}/raids/{raid}/visits", :json(json.encode(plan_for(raiders - 1))))
  took = Clock.monotonic() - sent
  Console.print("the felling blow took {took}")
  if took >= 1s { panic("the felling blow is too slow") }
  (guild, raid)
}

// Checks that there's one trophy, and whether the feller has it.
fn check_trophy(
  leader: web.Client,
  members: [web.Client],
  hoard: Hoard,
  strikers: Int,
  is_won: Bool,
) {
  (guild, raid) = raid_as_party(leader, members, hoard, strikers)
  fallen = leader.get_json<Raid>("/guilds/{guild}/raids/{raid}")
  check_shares(fallen, strikers + 1, 5_000)
  winners = fallen.shares.flat_map(
    share => share.pieces.filter(piece => piece.trophy).map(_ => share.member)
  )
  if winners.size != 1 or (winners[0] == "operator") != is_won { panic("the trophy went astray") }
}

fn check_trophies(leader: web.Client, members: [web.Client]) {
  // Each of the 99 who are ahead has to match the best piece.
  var hoard = largest_giant().loot
  hoard[0].trophy = true
  check_trophy(leader, members, hoard, 99, is_won: true)

  // The deepest search: four are matched by the other Fangs, and the fifth by all of the Coins.
  fang = Treasure { name: "Fang", worth: 4_995, trophy: true }
  check_trophy(
    leader,
    members,
    [fang, Treasure { name: "Coin", worth: 1, count: 999 }],
    5,
    is_won: true,
  )

  // The longest: the 95 who can't have another Fang would each waste at least 1 of the 85 to spare.
  gems = List.filled_by(99, at => Treasure {
    name: "Gem",
    worth: 10_004 + 2 * at,
    count: if at < 9 { 11 } else { 10 },
  })

  check_trophy(leader, members, gems + [Treasure { ..fang, worth: 531_109 }], 99, is_won: false)

  // The most dealing again: a few pieces outweigh the rest, so no deal comes close to everyone's
  // due.
  trinkets = List.filled_by(98, at => Treasure { name: "Trinket", worth: 100 + 7 * at, count: 10 })
  axes = Treasure { name: "Axe", worth: 40_000, count: 19 }
  check_trophy(leader, members, trinkets + [axes, fang], 99, is_won: true)
}

fn main() {
  var server = start()
  leader = sign_in("/login", "operator")
  giant_id = leader.post_json<Made>("/giants", json.encode(largest_giant())).id
  (guild, raid) = start_raid(leader, giant_id)

  var members = List<web.Client>()
  for raider in 0..raiders {
    // A roster holds 100, so the longest-serving raider makes room.
    if raider >= 99 {
      _ = leader.request("/guilds/{guild}/members/raider{raider - 99}", web.Request {
        method: "DELETE",
      })
    }

    if raider == raiders - 1
        and leader.get_json<Raid>("/guilds/{guild}/raids/{raid}").openings.size != 998 {
      panic("an opening is lost")
    }

    member = sign_in("/join", "raider{raider}")
    _ = leader.request("/guilds/{guild}/invitations/raider{raider}", web.Request { method: "PUT" })
    _ = member.post("/guilds/{guild}/members", :empty)
    _ = member.post("/guilds/{guild}/raids/{raid}/visits", :json(json.encode(plan_for(raider))))
    members.push(member)
  }

  (party_guild, party_raid) = raid_as_party(leader, members[..99], largest_giant().loot)
  check_trophies(leader, members[..99])

  // The awards are really on the disk.
  _ = exec.stop(server, :kill, 0s)
  server = start()
  fallen = leader.get_json<Raid>("/guilds/{guild}/raids/{raid}")
  check_shares(fallen, raiders, 1_000)
  check_shares(leader.get_json<Raid>("/guilds/{party_guild}/raids/{party_raid}"), 100, 5_000)
  check_bonds(leader, members, fallen.shares, giant_id)
  _ = leader.get("/guilds/{guild}/raids/{raid}/visits?limit=200")

  // On Windows, :term is a kill.
  stopped = exec.stop(server, :term, 10s)
  if stopped is not :exited(0) and Process.system() is not :windows {
    panic("the server didn't stop cleanly")
  }
}
