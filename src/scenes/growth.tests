// How a giant's health and loot grow to fit its party.
import server/scenarios { day, kill, move_clock, start }
import ../main { with_server }
import ./designs { coins, Design, ogre, PartDesign, stamp, stamps, strike, troll, vital_part }
import ./helpers {
  answer, five_players, free, give, guild_of, latest_award, publish, raid_by, sign_up, size_of,
  visit,
}

test "a giant's health and loot grow to fit the guild that starts on it" with scenarios {
  with_server(() => {
    ((ann, bo, cy, di, ed), giant_id) = (five_players(), publish(ogre))
    raid = raid_by([ann, bo, cy, di, ed], giant_id)
    started = ed.get(raid)
    expect size_of(started) == "5 753 [2, 7]"
    expect started.json_at("party") == `["ann","bo","cy","di","ed"]`
    expect started.json_at("loot.0") == `{"name":"Crown","worth":1000,"count":2,"trophy":false}`

    expect answer(visit(ann, raid, stamps(6))) == "201"
    expect visit(bo, raid, [stamp, stamp]).int_at("events.1.damage") == 53
    expect ed.get(raid).text_at("status") == "fallen" and size_of(ed.get(raid)) == "5 753 [2, 7]"
    expect latest_award(ann) == (600, [1, 2]) and latest_award(bo) == (153, [3, 4, 5, 6, 7, 8, 9])
    expect ann.get("/loot").text_at("items.0.pieces.1.name") == "Crown"
    expect give(ann, raid, "ed") == "409 raid_over" and free(ann, raid, "ed") == "409 raid_over"
    expect ed.delete("{guild_of(raid)}/members/ed").status() == 204
    expect ann.get(raid).json_at("party") == started.json_at("party")

    published = ann.get("/giants/{giant_id}")
    expect published.int_at("parts.0.health") == 301
    expect published.int_at("loot.0.count") == 1 and published.int_at("loot.1.count") == 3
  })
}

const colossus = Design {
  name: "Colossus",
  made_for: 1,
  parts: [
    PartDesign { name: "hide", health: 1_000_000, low: true },
    PartDesign { ..vital_part("eye", 1), joins: ["hide"] },
  ],
  loot: [coins(50, worth: 1)],
}

test "a giant that's made for one grows a hundredfold for a full guild" with scenarios {
  with_server(() => {
    people = List.filled_by(100, at => sign_up("raider{at}"))
    (ann, raid) = (people[0], raid_by(people, publish(colossus)))
    expect size_of(ann.get(raid)) == "100 100000000 [5000]"
    expect ann.get(raid).int_at("parts.1.health") == 100
    expect answer(visit(ann, raid, [strike("eye")])) == "201"
    all_pieces = List.filled_by(5_000, at => at + 1)
    expect latest_award(ann) == (100, all_pieces)

    kill()
    start([])
    expect latest_award(ann) == (100, all_pieces)
    expect size_of(ann.get(raid)) == "100 100000000 [5000]"
  })
}

test "a giant that's made for no number doesn't grow, and has no party" with scenarios {
  with_server(() => {
    (ann, bo) = (sign_up("ann"), sign_up("bo"))
    raid = raid_by([ann, bo], publish(troll))
    seen = bo.get(raid)
    expect size_of(seen) == "null 5000 [1, 4]" and seen.json_at("party") == "null"
    for caller in [ann, bo] {
      expect give(caller, raid, "bo") == "409 no_party"
        and free(caller, raid, "bo") == "409 no_party"
    }

    move_clock(day * 8)
    expect give(ann, raid, "bo") == "409 raid_over" and free(ann, raid, "bo") == "409 raid_over"
  })
}
