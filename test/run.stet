// Takes the built server through the largest raids that its limits allow, on real sockets and
// files.
import exec
import json { Json }
import unix
import web
import ../src/action { Action, Climb, Leave, Strike }
import ../src/dealing { Piece }
import ../src/giant { Giant, Hoard, Name, Part, Treasure }
import ./served { log_in_as_operator, Player, sign_up, start }

data Plan is Json { actions: List<Action> }
data Share is Json { member: Text, credit: Int, worth: Int, pieces: List<Piece> }
data Wound is Json { health: Int, health_left: Int }

data Raid is Json {
  status: Text,
  parts: List<Wound>,
  openings: List<json.RawJson>,
  shares: List<Share>,
}

const raiders = 500

// 60 characters, most of which take four bytes.
fn long_name(number: Int) -> Name { number.zero_pad(2) + "🦴".repeat(58) }

// One bare blow on part 0 fells it.
fn largest_giant() -> Giant {
  parts = List.filled_by(64, at => {
    others: List<Name> = List.filled_by(16, step => long_name((at + 1 + step) % 64))
    Part {
      name: long_name(at),
      health: if at == 0 { 1 } else { 1_000_000 },
      joins: others,
      low: true,
      vital: at == 0,
      guard: at,
      guarded_by: others,
    }
  })

  hoard = List.filled_by(100, at => Treasure {
    name: long_name(at),
    worth: 1_000_000 - at * 9_973,
    count: 10,
  })

  Giant { name: long_name(0), parts, loot: hoard }
}

// Every raider but the last leaves two ropes, and strikes up to four times.
fn plan_for(raider: Int) -> Plan {
  if raider == raiders - 1 {
    return Plan { actions: [:strike(Strike { part: long_name(0) })] }
  }

  part = long_name(1 + raider % 63)
  ropes = List.filled(2, Action.leave(Leave { part, opening: :rope }))
  Plan { actions: ropes + List.filled(1 + raider % 4, Action.strike(Strike { part })) }
}

fn check_shares(raid: Raid, sharers: Int, pieces: Int) {
  if raid.status != "fallen" or raid.shares.size != sharers { panic("a raider has no share") }
  damage = raid.parts.sum(part => part.health - part.health_left)
  if raid.shares.sum(share => share.credit) != damage { panic("the credit doesn't add up") }
  numbers = raid.shares.flat_map(share => share.pieces.map(piece => Int(piece.number))).sorted()
  if numbers != List.filled_by(pieces, at => at + 1) { panic("a piece is lost or repeated") }
  for one in raid.shares {
    if raid.shares.any(other => other.credit < one.credit and other.worth > one.worth) {
      panic("less credit earned a bigger share")
    }
  }
}

// A raid, and the guild that it belongs to.
data Venue { guild: Text, raid: Text }

fn Venue.path(self) -> Url { "/guilds/{@guild}/raids/{@raid}" }

// The leader founds a guild, and starts a raid. Any `party` joins first, and raids with the leader.
fn start_raid(leader: Player, giant_id: Str, party: [Player] = []) -> Venue {
  guild = leader.found_guild()
  for member in party { leader.recruit(guild, member) }
  var body = json.object().put("giant_id", giant_id)
  if not party.is_empty() {
    body = body.put("party", party.map(member => member.name) + [leader.name])
  }

  Venue { raid: leader.create("/guilds/{guild}/raids", body.finish()), guild }
}

fn visit(player: Player, venue: Venue, plan: Plan) {
  _ = player.api.post("{venue.path()}/visits", :json(json.encode(plan)))
}

fn read_raid(player: Player, venue: Venue) -> Raid { player.api.get_json<Raid>(venue.path()) }

// In another guild's raid on the same giant, just those who won a piece are refused. This tries the
// last 20 raiders, of whom the very last has too little credit to win one.
fn check_bonds(leader: Player, members: [Player], shares: [Share], giant_id: Str) {
  venue = start_raid(leader, giant_id)
  for member in members.last_items(20) {
    leader.recruit(venue.guild, member)
    plan = json.encode(Plan { actions: [:climb(Climb { part: long_name(1) })] })
    status =
      member.status_of("{venue.path()}/visits", web.Request { method: "POST", body: :json(plan) })
    has_won = shares.any(share => share.member == member.name and not share.pieces.is_empty())
    if status != (if has_won { 409 } else { 201 }) { panic("the wrong raiders are bound") }
    leader.remove(venue.guild, member)
  }
}

// Each party route saves the whole raid again, so both are tried when that's at its largest. This
// uses the leader's place, since those who have visited can't give theirs up.
fn check_party_routes(leader: Player, venue: Venue) {
  for method in ["DELETE", "PUT"] {
    _ = leader.api.request("{venue.path()}/party/{leader.name}", web.Request { method })
  }
}

// With the leader, these make a party of 100, whose loot grows to 5,000 pieces. The first
// `strikers` of them visit, and then the leader fells the giant with less credit than any.
fn raid_as_party(leader: Player, members: [Player], hoard: Hoard, strikers: Int = 99) -> Venue {
  design = json.encode(Giant { ..largest_giant(), loot: hoard, made_for: 20 })
  venue = start_raid(leader, leader.create("/giants", design), party: members)
  for raider, member in members[..strikers] { visit(member, venue, plan_for(raider)) }
  check_party_routes(leader, venue)

  sent = Clock.monotonic()
  visit(leader, venue, plan_for(raiders - 1))
  took = Clock.monotonic() - sent
  Console.print("the felling blow took {took}")
  if took >= 1s { panic("the felling blow is too slow") }
  venue
}

// Checks that there's one trophy, and whether the feller has it.
fn check_trophy(leader: Player, members: [Player], hoard: Hoard, strikers: Int, is_won: Bool) {
  fallen = read_raid(leader, raid_as_party(leader, members, hoard, strikers))
  check_shares(fallen, strikers + 1, 5_000)
  winners = fallen.shares.flat_map(
    share => share.pieces.filter(piece => piece.trophy).map(_ => share.member)
  )
  if winners.size != 1 or (winners[0] == leader.name) != is_won { panic("the trophy went astray") }
}

fn check_trophies(leader: Player, members: [Player]) {
  // Each of the 99 who are ahead has to match the best piece.
  var hoard = largest_giant().loot
  hoard[0].trophy = true
  check_trophy(leader, members, hoard, 99, is_won: true)

  // The deepest search: four are matched by the other Fangs, and the fifth by all of the Coins.
  fang = Treasure { name: "Fang", worth: 4_995, trophy: true }
  check_trophy(
    leader,
    members,
    [fang, Treasure { name: "Coin", worth: 1, count: 999 }],
    5,
    is_won: true,
  )

  // The longest: the 95 who can't have another Fang would each waste at least 1 of the 85 to spare.
  gems = List.filled_by(99, at => Treasure {
    name: "Gem",
    worth: 10_004 + 2 * at,
    count: if at < 9 { 11 } else { 10 },
  })

  check_trophy(leader, members, gems + [Treasure { ..fang, worth: 531_109 }], 99, is_won: false)

  // The most dealing again: a few pieces outweigh the rest, so no deal comes close to everyone's
  // due.
  trinkets = List.filled_by(98, at => Treasure { name: "Trinket", worth: 100 + 7 * at, count: 10 })
  axes = Treasure { name: "Axe", worth: 40_000, count: 19 }
  check_trophy(leader, members, trinkets + [axes, fang], 99, is_won: true)
}

fn main() {
  var server = start()
  leader = log_in_as_operator()
  giant_id = leader.create("/giants", json.encode(largest_giant()))
  venue = start_raid(leader, giant_id)

  var members = List<Player>()
  for raider in 0..raiders {
    // A roster holds 100, so the longest-serving raider makes room.
    if raider >= 99 { leader.remove(venue.guild, members[raider - 99]) }
    if raider == raiders - 1 and read_raid(leader, venue).openings.size != 998 {
      panic("an opening is lost")
    }

    member = sign_up("raider{raider}")
    leader.recruit(venue.guild, member)
    visit(member, venue, plan_for(raider))
    members.push(member)
  }

  party_venue = raid_as_party(leader, members[..99], largest_giant().loot)
  check_trophies(leader, members[..99])

  // The awards are really on the disk.
  _ = exec.stop(server, :kill, 0s)
  server = start()
  fallen = read_raid(leader, venue)
  check_shares(fallen, raiders, 1_000)
  check_shares(read_raid(leader, party_venue), 100, 5_000)
  check_bonds(leader, members, fallen.shares, giant_id)
  _ = leader.api.get("{venue.path()}/visits?limit=200")

  // On Windows, :term is a kill.
  stopped = exec.stop(server, :term, 10s)
  if stopped is not :exited(0) and Process.system() is not :windows {
    panic("the server didn't stop cleanly")
  }
}
