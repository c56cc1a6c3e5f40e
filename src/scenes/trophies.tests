// Who wins a giant's trophy, and what that does to the shares.
import tasks
import server/scenarios { day, kill, move_clock, start }
import ../main { with_server }
import ./designs {
  coins, Design, fang, leave, LootDesign, PartDesign, plain_fang, stamp, stamps, strike, vital_part,
  wyrm,
}
import ./helpers {
  answer, delete_account, guild_of, marks, pieces_at, pieces_won, publish, raid_by, shares_of,
  sign_up, size_of, visit, with_wyrm,
}

test "a giant with nothing marked awards no trophy" with scenarios {
  with_wyrm(wyrm([plain_fang, coins(7)]), (ann, bo, raid) => {
    _ = visit(ann, raid, stamps(6))
    _ = visit(bo, raid, stamps(4))
    expect shares_of(ann, raid) == "ann 600: Fang 1, 3 Coins; bo 400: 4 Coins"
  })
}

test "the feller wins the trophy as part of their share, and keeps it" with scenarios {
  with_wyrm(wyrm(), (ann, bo, raid) => {
    _ = visit(ann, raid, stamps(6))
    _ = visit(bo, raid, stamps(4))
    if each(false, true) {
      kill()
      start([])
    }

    expect shares_of(ann, raid) == "ann 600: 6 Coins; bo 400: Fang 1*, 1 Coin"
    won = bo.get("/loot")
    expect won.json_at("items.0.pieces") == ann.get(raid).json_at("shares.1.pieces")
    expect won.json_at("items.0.pieces.0") == `{"number":1,"name":"Fang","worth":300,"trophy":true}`
    expect won.json_at("items.0.pieces.1.trophy") == "false"
  })
}

test "the trophy goes to the striker, and not to the blow's helper" with scenarios {
  with_wyrm(wyrm(), (ann, bo, raid) => {
    _ = visit(ann, raid, [leave("crack", "toe"), stamp, stamp, stamp, stamp])
    last = visit(bo, raid, [stamp, stamp, strike("toe", using: ["crack"])])
    expect last.int_at("events.2.damage") == 400 and last.int_at("events.2.credit") == 200
    expect last.int_at("events.2.helpers.0.credit") == 200
    expect shares_of(ann, raid) == "ann 600: 6 Coins; bo 400: Fang 1*, 1 Coin"
  })
}

test "the trophy is for breaking the last vital part, even with actions to spare" with scenarios {
  heel = PartDesign { ..vital_part("heel", 400), joins: ["toe"] }
  with_wyrm(Design { ..wyrm(), parts: [vital_part("toe", 600), heel] }, (ann, bo, raid) => {
    _ = visit(ann, raid, stamps(6))
    expect visit(bo, raid, List.filled(6, strike("heel"))).int_at("events.size") == 4
    expect shares_of(ann, raid) == "ann 600: 6 Coins; bo 400: Fang 1*, 1 Coin"
  })
}

test "a marked loot entry that has grown still has one trophy" with scenarios {
  with_wyrm(Design { ..wyrm(health: 500), made_for: 1 }, (ann, bo, raid) => {
    expect size_of(ann.get(raid)) == "2 1000 [2, 14]" and marks(ann.get(raid)) == "true false"
    _ = visit(ann, raid, stamps(6))
    _ = visit(bo, raid, stamps(4))
    expect shares_of(ann, raid) == "ann 600: Fang 2, 9 Coins; bo 400: Fang 1*, 5 Coins"
    expect ann.get(raid).int_at("shares.0.worth") == 1_200
    expect ann.get(raid).int_at("shares.1.worth") == 800
  })
}

test "the trophy is numbered where its entry is listed" with scenarios {
  with_wyrm(wyrm([coins(7), fang]), (ann, bo, raid) => {
    _ = visit(ann, raid, stamps(6))
    _ = visit(bo, raid, stamps(4))
    expect shares_of(ann, raid) == "ann 600: 6 Coins; bo 400: Fang 8*, 1 Coin"
  })
}

test "the trophy binds its feller, who only gets it if greater credit can match it" with scenarios {
  is_matched = each(true, false)
  design = wyrm([fang, coins(if is_matched { 3 } else { 2 })], health: 601)
  with_wyrm(design, (ann, bo, raid) => {
    _ = visit(ann, raid, stamps(6))
    _ = visit(bo, raid, [stamp])
    next_raid = raid_by([bo, sign_up("cy")], bo.get(raid).text_at("giant_id"))
    again = answer(visit(bo, next_raid, [stamp]))
    if is_matched {
      expect shares_of(ann, raid) == "ann 600: 3 Coins; bo 1: Fang 1*, 0 Coins"
      expect again == "409 bound_elsewhere"
    } else {
      expect shares_of(ann, raid) == "ann 600: Fang 1*, 2 Coins; bo 1: 0 Coins"
      expect again == "201"
    }
  })
}

test "of two members who race for the last blow, the one who lands it wins the trophy"
    with scenarios {
  with_wyrm(wyrm(), (ann, bo, raid) => {
    people = [ann, bo]
    replies = simulate(only: [], () => tasks.map_index(2, at => visit(people[at], raid, stamps(6))))
    is_bo_last = replies[1].int_at("events.size") == 4
    (first, last) = if is_bo_last { ("ann", "bo") } else { ("bo", "ann") }
    expect shares_of(ann, raid) == "{first} 600: 6 Coins; {last} 400: Fang 1*, 1 Coin"
  })
}

test "a feller with the most credit wins the trophy" with scenarios {
  with_wyrm(wyrm(), (ann, bo, raid) => {
    _ = visit(bo, raid, stamps(4))
    _ = visit(ann, raid, stamps(6))
    expect shares_of(ann, raid) == "ann 600: Fang 1*, 3 Coins; bo 400: 4 Coins"
  })
}

test "a trophy among pieces of mixed worth leaves each share close to its due" with scenarios {
  with_server(() => {
    axes = LootDesign { name: "Axe", worth: 400, count: 3 }
    design = wyrm([fang, axes, coins(12, worth: 50)], health: 2_800)
    people = ["ann", "bo", "di", "ed", "flo", "gus", "cy"].map(name => sign_up(name))
    raid = raid_by(people, publish(design))
    for at, strikes in [6, 6, 4, 4, 2, 1, 5] { _ = visit(people[at], raid, stamps(strikes)) }

    fallen = people[0].get(raid)
    dues = [450, 450, 375, 300, 300, 150, 75]
    expect List.filled_by(7, at => (fallen.int_at("shares.{at}.worth") - dues[at]).abs()).sum()
      == 250
    expect shares_of(people[0], raid).contains("cy 500: Fang 1*")
  })
}

// A new player for each of `strikes` strikes that often, in order, and the last of them fells the
// giant. Returns the worth of each one's award, with a star if it's just the trophy.
fn worths_won(design: Design, strikes: [Int]) -> Text {
  people = List.filled_by(strikes.size, at => sign_up("raider{at}"))
  raid = raid_by(people, publish(design))
  for at, count in strikes {
    expect visit(people[at], raid, stamps(count)).status() == 201
  }

  people
    .map(player => {
      pieces = pieces_at(player.get("/loot"), "items.0.pieces")
      star = if pieces.size == 1 and pieces[0].trophy { "*" } else { "" }
      "{pieces.sum(piece => piece.worth)}{star}"
    })
    .join(" ")
}

test "22 raiders with more credit than the feller each match the trophy" with scenarios {
  with_server(() => {
    gems = [(10, 70), (8, 60), (13, 55), (8, 20), (10, 15), (25, 5)].map(
      ((count, worth)) => LootDesign { name: "Gem", worth, count }
    )
    design = wyrm([LootDesign { name: "Crown", worth: 100, trophy: true }] + gems, health: 4_900)
    expect worths_won(design, [6] + List.filled(21, 2) + [1])
      == "135 " + "115 ".repeat(3) + "110 ".repeat(5) + "100 ".repeat(13) + "100*"
  })
}

test "a trophy that's over the feller's due moves everyone else's share" with scenarios {
  with_server(() => {
    is_marked = each(true, false)
    hoard = [
      LootDesign { name: "Crown", worth: 500, trophy: is_marked },
      LootDesign { name: "Shield", worth: 300 },
      LootDesign { name: "Tooth", worth: 80, count: 6 },
      LootDesign { name: "Pouch", worth: 25, count: 40 },
    ]

    expect worths_won(wyrm(hoard, health: 2_100), [6, 5, 4, 2, 1, 3])
      == if is_marked { "590 515 500 150 25 500*" } else { "650 530 440 225 100 335" }
  })
}

test "the trophy stays with a winner who leaves, or deletes their account" with scenarios {
  with_wyrm(wyrm(), (ann, bo, raid) => {
    _ = visit(ann, raid, stamps(6))
    _ = visit(bo, raid, stamps(4))
    won = bo.get("/loot").json_at("items.0.pieces")
    expect bo.delete("{guild_of(raid)}/members/bo").status() == 204
    expect bo.get("/loot").json_at("items.0.pieces") == won
    expect delete_account(bo).status() == 204
    expect ann.get(raid).json_at("shares.1.pieces") == won and pieces_won(ann) == 6
  })
}

test "a giant that escapes takes its trophy with it" with scenarios {
  with_wyrm(wyrm(), (ann, bo, raid) => {
    _ = visit(ann, raid, stamps(6))
    move_clock(day * 8)
    expect answer(visit(bo, raid, stamps(4))) == "409 raid_over"
    expect shares_of(ann, raid) == "" and pieces_won(ann) == 0 and pieces_won(bo) == 0
  })
}
