// The division of a fallen giant's loot, and each player's awards.
import tasks
import server/scenarios
import ../main { with_server }
import ./designs { coins, cracked_kick, Design, imp, kick, kicks, leave, strike, troll, wyrm }
import ./helpers {
  answer, delete_account, each_listed, form_guild, latest_award, publish, raid_by, sign_up,
  start_raid, try_raid, visit, with_wyrm,
}

test "the loot is divided when the giant falls, and a guild fells each giant once" with scenarios {
  with_server(() => {
    (ann, bo, cy, giant_id) = (sign_up("ann"), sign_up("bo"), sign_up("cy"), publish(imp))
    guild = form_guild([ann, bo, cy])
    raid = start_raid(ann, guild, giant_id)
    _ = visit(bo, raid, [leave("crack", "leg")])
    _ = ann.delete("{guild}/members/bo")
    expect ann.get(raid).json_at("shares") == "[]"
    expect visit(ann, raid, [cracked_kick, kick, kick, kick]).int_at("events.size") == 3

    fallen = cy.get(raid)
    expect fallen.text_at("status") == "fallen" and fallen.int_at("shares.size") == 2
    expect fallen.text_at("shares.0.member") == "ann" and fallen.int_at("shares.0.worth") == 40
    expect ann.get("/loot").json_at("items.0.pieces.0")
      == `{"number":1,"name":"horn","worth":30,"trophy":false}`
    expect bo.get("/loot").int_at("items.0.pieces.size") == 2
    expect cy.get("/loot").json_at("items") == "[]"

    expect answer(visit(cy, raid, [kick])) == "409 raid_over"
    expect answer(try_raid(ann, guild, giant_id)) == "409 already_felled"
    expect try_raid(ann, guild, publish(troll)).status() == 201
  })
}

test "an award outlasts its guild's last member" with scenarios {
  with_server(() => {
    ann = sign_up("ann")
    guild = form_guild([ann])
    _ = visit(ann, start_raid(ann, guild, publish(imp)), kicks(6))
    expect ann.delete("{guild}/members/ann").status() == 204
    awards = ann.get("/loot")
    expect awards.text_at("items.0.guild") == "ann's guild"
    expect awards.int_at("items.0.pieces.size") == 4
  })
}

test "a deleted account's share keeps its place, without its name" with scenarios {
  with_server(() => {
    (ann, bo) = (sign_up("ann"), sign_up("bo"))
    raid = start_raid(ann, form_guild([ann, bo]), publish(imp))
    _ = visit(bo, raid, [leave("crack", "leg")])
    expect delete_account(bo).status() == 204
    _ = visit(ann, raid, [cracked_kick, kick, kick])
    expect ann.get(raid).json_at("shares.1.member") == "null"
    expect ann.get(raid).int_at("shares.1.worth") == 20
    expect sign_up("bo").get("/loot").json_at("items") == "[]"
  })
}

test "a player's awards are listed newest first, up to 200 at a time" with scenarios {
  with_server(() => {
    cy = sign_up("cy")
    for name in ["First", "Second", "Third"] {
      _ = visit(cy, raid_by([cy], publish(Design { ..imp, name })), kicks(6))
    }

    first = cy.get("/loot?limit=2")
    second = cy.get("/loot?limit=2&from={first.text_at("next")}")
    expect each_listed(first, "giant") == ["Third", "Second"]
    expect each_listed(second, "giant") == ["First"] and second.json_at("next") == "null"
    expect cy.get("/loot?limit=200").status() == 200
    for limit in [0, 201] {
      expect answer(cy.get("/loot?limit={limit}")) == "400 bad_request at limit"
    }
  })
}

test "a helper whose credit rounds down to 0 gets an empty award, and isn't a winner"
    with scenarios {
  with_wyrm(wyrm([coins(2, worth: 10)], health: 1), (ann, bo, raid) => {
    _ = visit(bo, raid, [leave("crack", "toe")])
    blow = visit(ann, raid, [strike("toe", using: ["crack"])])
    expect blow.int_at("events.0.damage") == 1 and blow.int_at("events.0.credit") == 1
    expect blow.int_at("events.0.helpers.0.credit") == 0
    expect latest_award(ann) == (1, [1, 2]) and latest_award(bo) == (0, [])
    expect answer(try_raid(bo, form_guild([bo]), bo.get(raid).text_at("giant_id"))) == "201"
  })
}

// Each run has a different fault: a crash, a power loss, a full disk or a failed sync.
test "whatever fails as three members race for the last blow, the loot is awarded once"
    with scenarios {
  set_time_limit(120s)
  with_server(() => {
    people = ["ann", "bo", "cy"].map(name => sign_up(name))
    raid = start_raid(people[0], form_guild(people), publish(imp))
    keyed = people.map(person => person.with_header("idempotency-key", "visit"))
    replies = simulate(() => tasks.map_index(3, at => visit(keyed[at], raid, kicks(4))))

    // A client that got no reply can't tell whether its visit was saved, so it tries again.
    retries = tasks.map_index(3, at => visit(keyed[at], raid, kicks(4)))
    expect retries.map(reply => answer(reply)).sorted() == ["201", "201", "409 raid_over"]
    for at, reply in replies {
      if reply.end is :status(201) { expect retries[at].body == reply.body }
    }

    var won = List<(Int, Int)>()
    for person in people {
      awards = person.get("/loot")
      for at in 0..awards.int_at("items.size") {
        won.push((awards.int_at("items.{at}.credit"), awards.int_at("items.{at}.pieces.size")))
      }
    }

    expect won.sorted() == [(200, 2), (400, 2)]
    expect people[0].get("{raid}/visits").int_at("items.size") == 2
  })
}
