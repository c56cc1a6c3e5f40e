// The server's tests are scenes, which run it on a simulated network, disk and clock. This file has
// the ways to start it, and the tests that try every route. The rest are in scenes/, which has a
// file for each subject, and two that they share: helpers.tests sends requests and reads replies,
// and designs.tests has the giants and the actions.
import server/access_test { Customer }
import server/request_search
import server/scenarios { anonymous, start, write_file }
import server/two_worlds
import ./scenes/designs {
  climb, cracked_kick, Design, imp, kick, kicks, leave, ogre, step_up, troll,
}
import ./scenes/helpers {
  delete_account, form_guild, free, give, guild_of, join_guild, log_in, publish, raid_by, set_clock,
  sign_up, start_raid, visit,
}

// ## Starting the server

// Everyone has the same password, so that the search at the end can delete any of their accounts.
pub const password = "a-long-password"

pub fn with_server(scenario: fn()) {
  settings = ["OPERATOR_NAME=operator", "OPERATOR_PASSWORD={password}"]
  scenarios.run(main, settings: settings, scenario)
}

// Starts today's server on those files, at the time `now`.
pub fn with_saved_data(files: [(Str, [u8])], now: Str, scenario: fn()) {
  scenarios.run(main, autostart: false, () => {
    for (name, contents) in files { write_file("data/{name}", contents) }
    set_clock(now)
    start(["DATA=data"])
    scenario()
  })
}

// It takes two million requests to invite someone to more guilds than one change may write. This
// server lets a change write so little that about 100 guilds are enough.
fn serve_with_small_changes() {
  with saved_state.Store = database.open(saved_state.Options { max_change_bytes: 16 << 10 }) {
    http.serve(
      "127.0.0.1",
      scenarios.port,
      http.Config { staff_role: designer_role },
      sign_in,
      http.coded_errors,
      add_routes,
      store: database.upkeep(),
    )
  }
}

pub fn with_small_changes(scenario: fn()) {
  scenarios.run(() => {
    serve_with_small_changes() catch _ { return 1 }
    0
  }, scenario)
}

// ## Every route

fn set_up_customer(name: Str) -> Customer {
  (leader, member, spare) = (sign_up(name), sign_up("{name}2"), sign_up("{name}3"))
  operator = log_in("operator")
  _ = operator.put("/designers/{name}", "")
  _ = operator.delete("/designers/{name}")
  guild = form_guild([leader, member, spare])
  var horned_imp = imp
  horned_imp.loot[0].trophy = true
  _ = visit(leader, start_raid(leader, guild, publish(horned_imp)), kicks(6))
  raid = start_raid(leader, guild, publish(Design { ..troll, made_for: 2 }))
  expect free(leader, raid, leader.name) == "204" and give(leader, raid, leader.name) == "204"
  (rope, frost, crack) = (leave("rope", "head"), leave("frost", "head"), leave("crack", "head"))
  _ = visit(spare, raid, [leave("crack", "leg")])
  _ = visit(member, raid, [climb, cracked_kick, rope, frost, crack])
  quitter = sign_up("{name}4")
  join_guild(leader, guild, quitter)
  expect delete_account(quitter).status() == 204
  Customer {
    people: [leader, member],
    staff: [operator],
    staff_only: ["POST /giants", "/designers/*"],
    leavers: [(spare, leader.new_request("DELETE", "{guild}/members/{spare.name}", ""))],
  }
}

// This finds each route by itself, and fails if one customer can see or change another's data.
test "each route keeps customers apart" with scenarios {
  set_time_limit(5m)
  access_test.run(with_server, set_up_customer, [
    :shared("GET /giants/*"),
    :shared_input("PUT /guilds/:guild/invitations/:name", "name"),  // Any player can be invited.
  ])
}

// With these too, the first test below has more requests than stet can record. The second tries
// them.
const party_routes: [Str] = [
  "PUT /guilds/:guild/raids/:id/party/:name",
  "DELETE /guilds/:guild/raids/:id/party/:name",
]

// Eve has a guild and a raid of her own, Cy is only invited to Ann's, and Di has left it.
test "outsiders can't tell whether a visit felled the giant, or what it left" with scenarios {
  set_time_limit(5m)
  two_worlds.run(with_server, except: party_routes, scene: worlds => {
    (ann, cy, di, eve) = (sign_up("ann"), sign_up("cy"), sign_up("di"), sign_up("eve"))
    (guild, giant_id) = (form_guild([ann, di]), publish(imp))
    raid = start_raid(ann, guild, giant_id)
    expect ann.put("{guild}/invitations/cy", "").status() == 204
    expect di.delete("{guild}/members/di").status() == 204
    expect visit(eve, start_raid(eve, form_guild([eve]), giant_id), [kick]).status() == 201
    _ = worlds.secretly_either(
      owner: ann,
      outsiders: [cy, di, eve, anonymous()],
      () => visit(ann, raid, kicks(6)),
      () => visit(ann, raid, [leave("crack", "leg")]),
    )
  })
}

// Di has left Ann's guild, and has a party of her own.
test "outsiders can't tell who has a place, or has used it" with scenarios {
  set_time_limit(5m)
  two_worlds.run(with_server, worlds => {
    (ann, di, giant_id) = (sign_up("ann"), sign_up("di"), publish(ogre))
    raid = raid_by([ann, di], giant_id, party: ["ann"])
    expect di.delete("{guild_of(raid)}/members/di").status() == 204
    expect give(di, raid_by([di], giant_id, party: []), "di") == "204"
    _ = worlds.secretly_either(
      owner: ann,
      outsiders: [di],
      () => visit(ann, raid, [step_up]),
      () => ann.delete("{raid}/party/ann"),
    )
  })
}

// This sends thousands of generated requests, and fails if one breaks a rule in rules.stet, causes
// a panic or gets a 500.
test "no sequence of requests breaks a rule" (seed: request_search.Seed) with scenarios {
  set_time_limit(120s)
  request_search.run(with_server, seed, set_up_customer)
}
