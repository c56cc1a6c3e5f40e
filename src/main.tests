// These tests run the real server on a simulated network, disk and clock.
import tasks
import server/access_test { Customer }
import server/request_search
import server/scenarios { anonymous, as_user, day, kill, move_clock, start, TestClient, write_file }
import server/two_worlds
import ./scenes/designs {
  climb, coins, cracked_kick, Design, fang, imp, kick, kicks, leave, LootDesign, ogre, PartDesign,
  plain_fang, stamp, stamps, step_up, strike, troll, vital_part, wyrm,
}
import ./scenes/helpers {
  answer, delete_account, each_listed, form_guild, free, give, guild_of, join_guild, latest_award,
  log_in, marks, pieces_at, pieces_won, publish, raid_by, set_clock, shares_of, sign_up, size_of,
  start_raid, try_raid, visit, with_wyrm,
}

// Everyone has the same one, so that the search at the end can delete any of their accounts.
pub const password = "a-long-password"

pub fn with_server(scenario: fn()) {
  settings = ["OPERATOR_NAME=operator", "OPERATOR_PASSWORD={password}"]
  scenarios.run(main, settings: settings, scenario)
}

// Starts today's server on those files, at the time `now`.
pub fn with_saved_data(files: [(Str, [u8])], now: Str, scenario: fn()) {
  scenarios.run(main, autostart: false, () => {
    for (name, contents) in files { write_file("data/{name}", contents) }
    set_clock(now)
    start(["DATA=data"])
    scenario()
  })
}

// It takes two million requests to invite someone to more guilds than one change may write. This
// server lets a change write so little that about 100 guilds are enough.
fn serve_with_small_changes() {
  with saved_state.Store = database.open(saved_state.Options { max_change_bytes: 16 << 10 }) {
    http.serve(
      "127.0.0.1",
      scenarios.port,
      http.Config { staff_role: designer_role },
      sign_in,
      http.coded_errors,
      add_routes,
      store: database.upkeep(),
    )
  }
}

pub fn with_small_changes(scenario: fn()) {
  scenarios.run(() => {
    serve_with_small_changes() catch _ { return 1 }
    0
  }, scenario)
}

// ## Loot

test "the loot is divided when the giant falls, and a guild fells each giant once" with scenarios {
  with_server(() => {
    (ann, bo, cy, giant_id) = (sign_up("ann"), sign_up("bo"), sign_up("cy"), publish(imp))
    guild = form_guild([ann, bo, cy])
    raid = start_raid(ann, guild, giant_id)
    _ = visit(bo, raid, [leave("crack", "leg")])
    _ = ann.delete("{guild}/members/bo")
    expect ann.get(raid).json_at("shares") == "[]"
    expect visit(ann, raid, [cracked_kick, kick, kick, kick]).int_at("events.size") == 3

    fallen = cy.get(raid)
    expect fallen.text_at("status") == "fallen" and fallen.int_at("shares.size") == 2
    expect fallen.text_at("shares.0.member") == "ann" and fallen.int_at("shares.0.worth") == 40
    expect ann.get("/loot").json_at("items.0.pieces.0")
      == `{"number":1,"name":"horn","worth":30,"trophy":false}`
    expect bo.get("/loot").int_at("items.0.pieces.size") == 2
    expect cy.get("/loot").json_at("items") == "[]"

    expect answer(visit(cy, raid, [kick])) == "409 raid_over"
    expect answer(try_raid(ann, guild, giant_id)) == "409 already_felled"
    expect try_raid(ann, guild, publish(troll)).status() == 201
  })
}

test "an award outlasts its guild's last member" with scenarios {
  with_server(() => {
    ann = sign_up("ann")
    guild = form_guild([ann])
    _ = visit(ann, start_raid(ann, guild, publish(imp)), kicks(6))
    expect ann.delete("{guild}/members/ann").status() == 204
    awards = ann.get("/loot")
    expect awards.text_at("items.0.guild") == "ann's guild"
    expect awards.int_at("items.0.pieces.size") == 4
  })
}

test "a deleted account's share keeps its place, without its name" with scenarios {
  with_server(() => {
    (ann, bo) = (sign_up("ann"), sign_up("bo"))
    raid = start_raid(ann, form_guild([ann, bo]), publish(imp))
    _ = visit(bo, raid, [leave("crack", "leg")])
    expect delete_account(bo).status() == 204
    _ = visit(ann, raid, [cracked_kick, kick, kick])
    expect ann.get(raid).json_at("shares.1.member") == "null"
    expect ann.get(raid).int_at("shares.1.worth") == 20
    expect sign_up("bo").get("/loot").json_at("items") == "[]"
  })
}

test "a player's awards are listed newest first, up to 200 at a time" with scenarios {
  with_server(() => {
    cy = sign_up("cy")
    for name in ["First", "Second", "Third"] {
      _ = visit(cy, raid_by([cy], publish(Design { ..imp, name })), kicks(6))
    }

    first = cy.get("/loot?limit=2")
    second = cy.get("/loot?limit=2&from={first.text_at("next")}")
    expect each_listed(first, "giant") == ["Third", "Second"]
    expect each_listed(second, "giant") == ["First"] and second.json_at("next") == "null"
    expect cy.get("/loot?limit=200").status() == 200
    for limit in [0, 201] {
      expect answer(cy.get("/loot?limit={limit}")) == "400 bad_request at limit"
    }
  })
}

test "a helper whose credit rounds down to 0 gets an empty award, and isn't a winner"
    with scenarios {
  with_wyrm(wyrm([coins(2, worth: 10)], health: 1), (ann, bo, raid) => {
    _ = visit(bo, raid, [leave("crack", "toe")])
    blow = visit(ann, raid, [strike("toe", using: ["crack"])])
    expect blow.int_at("events.0.damage") == 1 and blow.int_at("events.0.credit") == 1
    expect blow.int_at("events.0.helpers.0.credit") == 0
    expect latest_award(ann) == (1, [1, 2]) and latest_award(bo) == (0, [])
    expect answer(try_raid(bo, form_guild([bo]), bo.get(raid).text_at("giant_id"))) == "201"
  })
}

// ## Trophies

test "a giant with nothing marked awards no trophy" with scenarios {
  with_wyrm(wyrm([plain_fang, coins(7)]), (ann, bo, raid) => {
    _ = visit(ann, raid, stamps(6))
    _ = visit(bo, raid, stamps(4))
    expect shares_of(ann, raid) == "ann 600: Fang 1, 3 Coins; bo 400: 4 Coins"
  })
}

test "the feller wins the trophy as part of their share, and keeps it" with scenarios {
  with_wyrm(wyrm(), (ann, bo, raid) => {
    _ = visit(ann, raid, stamps(6))
    _ = visit(bo, raid, stamps(4))
    if each(false, true) {
      kill()
      start([])
    }

    expect shares_of(ann, raid) == "ann 600: 6 Coins; bo 400: Fang 1*, 1 Coin"
    won = bo.get("/loot")
    expect won.json_at("items.0.pieces") == ann.get(raid).json_at("shares.1.pieces")
    expect won.json_at("items.0.pieces.0") == `{"number":1,"name":"Fang","worth":300,"trophy":true}`
    expect won.json_at("items.0.pieces.1.trophy") == "false"
  })
}

test "the trophy goes to the striker, and not to the blow's helper" with scenarios {
  with_wyrm(wyrm(), (ann, bo, raid) => {
    _ = visit(ann, raid, [leave("crack", "toe"), stamp, stamp, stamp, stamp])
    last = visit(bo, raid, [stamp, stamp, strike("toe", using: ["crack"])])
    expect last.int_at("events.2.damage") == 400 and last.int_at("events.2.credit") == 200
    expect last.int_at("events.2.helpers.0.credit") == 200
    expect shares_of(ann, raid) == "ann 600: 6 Coins; bo 400: Fang 1*, 1 Coin"
  })
}

test "the trophy is for breaking the last vital part, even with actions to spare" with scenarios {
  heel = PartDesign { ..vital_part("heel", 400), joins: ["toe"] }
  with_wyrm(Design { ..wyrm(), parts: [vital_part("toe", 600), heel] }, (ann, bo, raid) => {
    _ = visit(ann, raid, stamps(6))
    expect visit(bo, raid, List.filled(6, strike("heel"))).int_at("events.size") == 4
    expect shares_of(ann, raid) == "ann 600: 6 Coins; bo 400: Fang 1*, 1 Coin"
  })
}

test "a marked loot entry that has grown still has one trophy" with scenarios {
  with_wyrm(Design { ..wyrm(health: 500), made_for: 1 }, (ann, bo, raid) => {
    expect size_of(ann.get(raid)) == "2 1000 [2, 14]" and marks(ann.get(raid)) == "true false"
    _ = visit(ann, raid, stamps(6))
    _ = visit(bo, raid, stamps(4))
    expect shares_of(ann, raid) == "ann 600: Fang 2, 9 Coins; bo 400: Fang 1*, 5 Coins"
    expect ann.get(raid).int_at("shares.0.worth") == 1_200
    expect ann.get(raid).int_at("shares.1.worth") == 800
  })
}

test "the trophy is numbered where its entry is listed" with scenarios {
  with_wyrm(wyrm([coins(7), fang]), (ann, bo, raid) => {
    _ = visit(ann, raid, stamps(6))
    _ = visit(bo, raid, stamps(4))
    expect shares_of(ann, raid) == "ann 600: 6 Coins; bo 400: Fang 8*, 1 Coin"
  })
}

test "the trophy binds its feller, who only gets it if greater credit can match it" with scenarios {
  is_matched = each(true, false)
  design = wyrm([fang, coins(if is_matched { 3 } else { 2 })], health: 601)
  with_wyrm(design, (ann, bo, raid) => {
    _ = visit(ann, raid, stamps(6))
    _ = visit(bo, raid, [stamp])
    next_raid = raid_by([bo, sign_up("cy")], bo.get(raid).text_at("giant_id"))
    again = answer(visit(bo, next_raid, [stamp]))
    if is_matched {
      expect shares_of(ann, raid) == "ann 600: 3 Coins; bo 1: Fang 1*, 0 Coins"
      expect again == "409 bound_elsewhere"
    } else {
      expect shares_of(ann, raid) == "ann 600: Fang 1*, 2 Coins; bo 1: 0 Coins"
      expect again == "201"
    }
  })
}

test "of two members who race for the last blow, the one who lands it wins the trophy"
    with scenarios {
  with_wyrm(wyrm(), (ann, bo, raid) => {
    people = [ann, bo]
    replies = simulate(only: [], () => tasks.map_index(2, at => visit(people[at], raid, stamps(6))))
    is_bo_last = replies[1].int_at("events.size") == 4
    (first, last) = if is_bo_last { ("ann", "bo") } else { ("bo", "ann") }
    expect shares_of(ann, raid) == "{first} 600: 6 Coins; {last} 400: Fang 1*, 1 Coin"
  })
}

test "a feller with the most credit wins the trophy" with scenarios {
  with_wyrm(wyrm(), (ann, bo, raid) => {
    _ = visit(bo, raid, stamps(4))
    _ = visit(ann, raid, stamps(6))
    expect shares_of(ann, raid) == "ann 600: Fang 1*, 3 Coins; bo 400: 4 Coins"
  })
}

test "a trophy among pieces of mixed worth leaves each share close to its due" with scenarios {
  with_server(() => {
    axes = LootDesign { name: "Axe", worth: 400, count: 3 }
    design = wyrm([fang, axes, coins(12, worth: 50)], health: 2_800)
    people = ["ann", "bo", "di", "ed", "flo", "gus", "cy"].map(name => sign_up(name))
    raid = raid_by(people, publish(design))
    for at, strikes in [6, 6, 4, 4, 2, 1, 5] { _ = visit(people[at], raid, stamps(strikes)) }

    fallen = people[0].get(raid)
    dues = [450, 450, 375, 300, 300, 150, 75]
    expect List.filled_by(7, at => (fallen.int_at("shares.{at}.worth") - dues[at]).abs()).sum()
      == 250
    expect shares_of(people[0], raid).contains("cy 500: Fang 1*")
  })
}

// A new player for each of `strikes` strikes that often, in order, and the last of them fells the
// giant. Returns the worth of each one's award, with a star if it's just the trophy.
fn worths_won(design: Design, strikes: [Int]) -> Text {
  people = List.filled_by(strikes.size, at => sign_up("raider{at}"))
  raid = raid_by(people, publish(design))
  for at, count in strikes {
    expect visit(people[at], raid, stamps(count)).status() == 201
  }

  people
    .map(player => {
      pieces = pieces_at(player.get("/loot"), "items.0.pieces")
      star = if pieces.size == 1 and pieces[0].trophy { "*" } else { "" }
      "{pieces.sum(piece => piece.worth)}{star}"
    })
    .join(" ")
}

test "22 raiders with more credit than the feller each match the trophy" with scenarios {
  with_server(() => {
    gems = [(10, 70), (8, 60), (13, 55), (8, 20), (10, 15), (25, 5)].map(
      ((count, worth)) => LootDesign { name: "Gem", worth, count }
    )
    design = wyrm([LootDesign { name: "Crown", worth: 100, trophy: true }] + gems, health: 4_900)
    expect worths_won(design, [6] + List.filled(21, 2) + [1])
      == "135 " + "115 ".repeat(3) + "110 ".repeat(5) + "100 ".repeat(13) + "100*"
  })
}

test "a trophy that's over the feller's due moves everyone else's share" with scenarios {
  with_server(() => {
    is_marked = each(true, false)
    hoard = [
      LootDesign { name: "Crown", worth: 500, trophy: is_marked },
      LootDesign { name: "Shield", worth: 300 },
      LootDesign { name: "Tooth", worth: 80, count: 6 },
      LootDesign { name: "Pouch", worth: 25, count: 40 },
    ]

    expect worths_won(wyrm(hoard, health: 2_100), [6, 5, 4, 2, 1, 3])
      == if is_marked { "590 515 500 150 25 500*" } else { "650 530 440 225 100 335" }
  })
}

test "the trophy stays with a winner who leaves, or deletes their account" with scenarios {
  with_wyrm(wyrm(), (ann, bo, raid) => {
    _ = visit(ann, raid, stamps(6))
    _ = visit(bo, raid, stamps(4))
    won = bo.get("/loot").json_at("items.0.pieces")
    expect bo.delete("{guild_of(raid)}/members/bo").status() == 204
    expect bo.get("/loot").json_at("items.0.pieces") == won
    expect delete_account(bo).status() == 204
    expect ann.get(raid).json_at("shares.1.pieces") == won and pieces_won(ann) == 6
  })
}

test "a giant that escapes takes its trophy with it" with scenarios {
  with_wyrm(wyrm(), (ann, bo, raid) => {
    _ = visit(ann, raid, stamps(6))
    move_clock(day * 8)
    expect answer(visit(bo, raid, stamps(4))) == "409 raid_over"
    expect shares_of(ann, raid) == "" and pieces_won(ann) == 0 and pieces_won(bo) == 0
  })
}

// ## Old data

// Each of these folders holds what an earlier build really saved, on 7 January 2027.
const data_before_bonds = embed "data_before_bonds/"
const data_before_parties = embed "data_before_parties/"
const data_before_trophies = embed "data_before_trophies/"

// A player whose session is in the saved data.
fn resume(name: Str, token: Str) -> TestClient {
  as_user(name).with_header("authorization", "Bearer {token}")
}

// This data is from before visits bound anyone or names were checked. Ann has won the Imp's Crown
// three times, and her first guild, "a\nb", is raiding a giant whose part is "t\toe". Bo has struck
// the Imp once in each of his two guilds. The scenario is given Ann and Bo, two days later.
fn with_data_before_bonds(scenario: fn(TestClient, TestClient)) {
  with_saved_data(data_before_bonds, "2027-01-09T09:00:00Z", () => {
    ann = resume("ann", "s_c62b6954dc400675ed04b8d833c84965")
    bo = resume("bo", "s_b367d9a501116e690b4979165f3f27ee")
    scenario(ann, bo)
  })
}

// The path of the latest raid by the guild that's at this position in the player's list.
fn latest_raid(player: TestClient, position: Int) -> Text {
  raids = "/guilds/{player.get("/guilds").text_at("items.{position}.id")}/raids"
  "{raids}/{player.get(raids).text_at("items.0.id")}"
}

test "names that were saved with control characters keep them, and still work" with scenarios {
  with_data_before_bonds((ann, bo) => {
    raid = latest_raid(ann, 0)
    expect answer(visit(ann, raid, [strike("t\toe")])) == "201"
    expect ann.put("{guild_of(raid)}/invitations/bo", "").status() == 204
    expect bo.post("{guild_of(raid)}/members", "").text_at("name") == "a\nb"
    expect bo.get(raid_by([bo], bo.get(raid).text_at("giant_id"))).text_at("parts.0.name")
      == "t\toe"
  })
}

test "awards from before there were bonds are kept, and bind their winner" with scenarios {
  with_data_before_bonds((ann, bo) => {
    giant_id = ann.get(latest_raid(ann, 1)).text_at("giant_id")
    expect answer(try_raid(ann, form_guild([ann]), giant_id)) == "409 already_won"
    expect answer(visit(ann, raid_by([ann, bo], giant_id), [stamp])) == "409 bound_elsewhere"
    expect pieces_won(ann) == 3
  })
}

test "visits from before there were bonds bind a player, who may finish each of those raids"
    with scenarios {
  with_data_before_bonds((_, bo) => {
    raids = [latest_raid(bo, 0), latest_raid(bo, 1)]
    third = raid_by([bo], bo.get(raids[0]).text_at("giant_id"))
    expect answer(visit(bo, third, [stamp])) == "409 bound_elsewhere"
    for raid in raids { expect answer(visit(bo, raid, stamps(6))) == "201" }

    // The Imp is braced against bare blows, so that takes another day.
    move_clock(day)
    for raid in raids { expect answer(visit(bo, raid, stamps(6))) == "201" }

    expect pieces_won(bo) == 2
  })
}

// In Ann's guild's raid on the Ogre, Bo has struck once and left a rope. Cy is in no guild.
test "a raid from before there were parties plays as it did" with scenarios {
  with_saved_data(data_before_parties, "2027-01-08T09:00:00Z", () => {
    ann = resume("ann", "s_f7a38edd1cdb067e7372e64be2a25c80")
    cy = resume("cy", "s_026a23bb0973f928878d586f4906af05")

    raid = latest_raid(ann, 0)
    seen = ann.get(raid)
    expect size_of(seen) == "null 301 [1, 3]" and seen.json_at("party") == "null"
    expect seen.int_at("parts.0.health_left") == 201
    expect seen.json_at("standings") == `[{"member":"bo","credit":100}]`
    expect seen.json_at("openings")
      == `[{"number":0,"kind":"rope","part":"toe","by":"bo","expires_at":"2027-01-10T06:25:04.620Z"}]`

    join_guild(ann, guild_of(raid), cy)
    expect give(ann, raid, "cy") == "409 no_party"
    expect answer(try_raid(cy, form_guild([cy]), seen.text_at("giant_id"), party: ["cy"]))
      == "400 bad_party at party"
    expect answer(visit(cy, raid, [stamp, stamp, stamp])) == "201"
    expect ann.get(raid).int_at("shares.0.worth") + ann.get(raid).int_at("shares.1.worth") == 1_030
  })
}

// Ann and Bo are in two guilds, each with a Wyrm of its own. Ann has struck both six times, and Bo
// has felled the first.
test "raids from before there were trophies divide their loot as they did" with scenarios {
  with_saved_data(data_before_trophies, "2027-01-08T09:00:00Z", () => {
    ann = resume("ann", "[REDACTED]")
    bo = resume("bo", "[REDACTED]")

    (fallen, underway) = (latest_raid(ann, 0), latest_raid(ann, 1))
    expect latest_award(ann) == (600, [1, 3, 5, 7]) and latest_award(bo) == (400, [2, 4, 6, 8])
    expect answer(visit(bo, underway, stamps(4))) == "201"
    expect ann.get(underway).json_at("shares") == ann.get(fallen).json_at("shares")
    for raid in [fallen, underway] {
      expect marks(ann.get(raid)) == "false false"
      expect shares_of(ann, raid) == "ann 600: Fang 1, 3 Coins; bo 400: 4 Coins"
    }
  })
}

// ## Races and failures

// Each run has a different fault: a crash, a power loss, a full disk or a failed sync.
test "whatever fails as three members race for the last blow, the loot is awarded once"
    with scenarios {
  set_time_limit(120s)
  with_server(() => {
    people = ["ann", "bo", "cy"].map(name => sign_up(name))
    raid = start_raid(people[0], form_guild(people), publish(imp))
    keyed = people.map(person => person.with_header("idempotency-key", "visit"))
    replies = simulate(() => tasks.map_index(3, at => visit(keyed[at], raid, kicks(4))))

    // A client that got no reply can't tell whether its visit was saved, so it tries again.
    retries = tasks.map_index(3, at => visit(keyed[at], raid, kicks(4)))
    expect retries.map(reply => answer(reply)).sorted() == ["201", "201", "409 raid_over"]
    for at, reply in replies {
      if reply.end is :status(201) { expect retries[at].body == reply.body }
    }

    var won = List<(Int, Int)>()
    for person in people {
      awards = person.get("/loot")
      for at in 0..awards.int_at("items.size") {
        won.push((awards.int_at("items.{at}.credit"), awards.int_at("items.{at}.pieces.size")))
      }
    }

    expect won.sorted() == [(200, 2), (400, 2)]
    expect people[0].get("{raid}/visits").int_at("items.size") == 2
  })
}

// ## Every route

fn set_up_customer(name: Str) -> Customer {
  (leader, member, spare) = (sign_up(name), sign_up("{name}2"), sign_up("{name}3"))
  operator = log_in("operator")
  _ = operator.put("/designers/{name}", "")
  _ = operator.delete("/designers/{name}")
  guild = form_guild([leader, member, spare])
  var horned_imp = imp
  horned_imp.loot[0].trophy = true
  _ = visit(leader, start_raid(leader, guild, publish(horned_imp)), kicks(6))
  raid = start_raid(leader, guild, publish(Design { ..troll, made_for: 2 }))
  expect free(leader, raid, leader.name) == "204" and give(leader, raid, leader.name) == "204"
  (rope, frost, crack) = (leave("rope", "head"), leave("frost", "head"), leave("crack", "head"))
  _ = visit(spare, raid, [leave("crack", "leg")])
  _ = visit(member, raid, [climb, cracked_kick, rope, frost, crack])
  quitter = sign_up("{name}4")
  join_guild(leader, guild, quitter)
  expect delete_account(quitter).status() == 204
  Customer {
    people: [leader, member],
    staff: [operator],
    staff_only: ["POST /giants", "/designers/*"],
    leavers: [(spare, leader.new_request("DELETE", "{guild}/members/{spare.name}", ""))],
  }
}

// This finds each route by itself, and fails if one customer can see or change another's data.
test "each route keeps customers apart" with scenarios {
  set_time_limit(5m)
  access_test.run(with_server, set_up_customer, [
    :shared("GET /giants/*"),
    :shared_input("PUT /guilds/:guild/invitations/:name", "name"),  // Any player can be invited.
  ])
}

// With these too, the first test below has more requests than stet can record. The second tries
// them.
const party_routes: [Str] = [
  "PUT /guilds/:guild/raids/:id/party/:name",
  "DELETE /guilds/:guild/raids/:id/party/:name",
]

// Eve has a guild and a raid of her own, Cy is only invited to Ann's, and Di has left it.
test "outsiders can't tell whether a visit felled the giant, or what it left" with scenarios {
  set_time_limit(5m)
  two_worlds.run(with_server, except: party_routes, scene: worlds => {
    (ann, cy, di, eve) = (sign_up("ann"), sign_up("cy"), sign_up("di"), sign_up("eve"))
    (guild, giant_id) = (form_guild([ann, di]), publish(imp))
    raid = start_raid(ann, guild, giant_id)
    expect ann.put("{guild}/invitations/cy", "").status() == 204
    expect di.delete("{guild}/members/di").status() == 204
    expect visit(eve, start_raid(eve, form_guild([eve]), giant_id), [kick]).status() == 201
    _ = worlds.secretly_either(
      owner: ann,
      outsiders: [cy, di, eve, anonymous()],
      () => visit(ann, raid, kicks(6)),
      () => visit(ann, raid, [leave("crack", "leg")]),
    )
  })
}

// Di has left Ann's guild, and has a party of her own.
test "outsiders can't tell who has a place, or has used it" with scenarios {
  set_time_limit(5m)
  two_worlds.run(with_server, worlds => {
    (ann, di, giant_id) = (sign_up("ann"), sign_up("di"), publish(ogre))
    raid = raid_by([ann, di], giant_id, party: ["ann"])
    expect di.delete("{guild_of(raid)}/members/di").status() == 204
    expect give(di, raid_by([di], giant_id, party: []), "di") == "204"
    _ = worlds.secretly_either(
      owner: ann,
      outsiders: [di],
      () => visit(ann, raid, [step_up]),
      () => ann.delete("{raid}/party/ann"),
    )
  })
}

// This sends thousands of generated requests, and fails if one breaks a rule in state.stet, causes
// a panic or gets a 500.
test "no sequence of requests breaks a rule" (seed: request_search.Seed) with scenarios {
  set_time_limit(120s)
  request_search.run(with_server, seed, set_up_customer)
}
