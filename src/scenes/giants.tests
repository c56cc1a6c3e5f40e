// Who may publish a giant, which designs are refused, and how players browse them.
import server/scenarios { anonymous }
import ../main { with_server }
import ./designs {
  coins, crown, crowned_imp, Design, fang, LootDesign, ogre, PartDesign, plain_fang, troll,
  vital_part, wyrm,
}
import ./helpers { answer, log_in, marks, publish, raid_by, sign_up, try_publish }

test "the operator can publish a giant, and a player can't" with scenarios {
  with_server(() => {
    published = try_publish(log_in("operator"), troll)
    expect published.status() == 201 and published.text_at("parts.1.name") == "head"
    expect answer(try_publish(sign_up("ann"), troll)) == "403 forbidden"
    expect answer(try_publish(anonymous(), troll)) == "401 bad_key"
  })
}

test "a designer publishes for as long as the operator lets them" with scenarios {
  with_server(() => {
    (operator, dee, ann) = (log_in("operator"), sign_up("dee"), sign_up("ann"))
    expect answer(ann.put("/designers/ann", "")) == "403 forbidden"
    expect operator.put("/designers/dee", "").status() == 204
    expect try_publish(dee, troll).status() == 201
    expect answer(dee.put("/designers/ann", "")) == "403 not_operator"
    expect answer(operator.delete("/designers/operator")) == "403 outranked"
    expect operator.delete("/designers/dee").status() == 204
    expect answer(try_publish(dee, troll)) == "403 forbidden"
  })
}

test "any player can browse the giants, newest first" with scenarios {
  with_server(() => {
    (operator, ann) = (log_in("operator"), sign_up("ann"))
    id = try_publish(operator, troll).text_at("id")
    _ = try_publish(operator, Design { ..troll, name: "Ogre" })
    first_page = ann.get("/giants?limit=1")
    expect first_page.text_at("items.0.name") == "Ogre"
    expect ann.get("/giants?from={first_page.text_at("next")}").text_at("items.0.id") == id
    expect ann.get("/giants/{id}").int_at("loot.1.count") == 4
    expect answer(ann.get("/giants/nothing")) == "404 not_found"
  })
}

test "a giant with a number out of range is refused, by the name of its field" with scenarios {
  with_server(() => {
    refused = try_publish(log_in("operator"), wyrm(health: 0))
    expect answer(refused) == "400 bad_request at parts[0].health"
  })
}

test "a giant that can't be fought is refused, with the part at fault" with scenarios {
  with_server(() => {
    var detached = troll
    detached.parts[1].joins = none
    refused = try_publish(log_in("operator"), detached)
    expect answer(refused) == "400 flawed_giant at parts[1]"
    expect refused.contains("isn't connected")
  })
}

test "the names of a new giant, its parts and its loot have no control characters" with scenarios {
  with_server(() => {
    operator = log_in("operator")
    odd_head = PartDesign { ..troll.parts[1], name: "he\rad" }
    odd_coins = LootDesign { ..troll.loot[1], name: "co\u{9f}in" }
    for (design, field) in [
      (Design { ..crowned_imp, name: "I\u{7f}mp" }, "name"),
      (Design { ..crowned_imp, parts: [vital_part("t\toe", 300)] }, "parts[0].name"),
      (Design { ..crowned_imp, loot: [LootDesign { ..crown, name: "Cr\nown" }] }, "loot[0].name"),
      (Design { ..troll, parts: [troll.parts[0], odd_head] }, "parts[1].name"),
      (Design { ..troll, loot: [troll.loot[0], odd_coins] }, "loot[1].name"),
    ] {
      expect answer(try_publish(operator, design)) == "400 flawed_giant at {field}"
    }

    expect operator.get("/giants").json_at("items") == "[]"
  })
}

test "a giant can be made for 1 to 100 raiders, if its loot can't grow past 5,000 pieces"
    with scenarios {
  with_server(() => {
    operator = log_in("operator")
    expect operator.get("/giants/{publish(ogre)}").int_at("made_for") == 2
    expect try_publish(operator, Design { ..ogre, made_for: 100 }).int_at("made_for") == 100
    expect try_publish(operator, troll).json_at("made_for") == "null"
    for made_for in [0, 101] {
      expect answer(try_publish(operator, Design { ..ogre, made_for }))
        == "400 bad_request at made_for"
    }

    // The Crown makes these 50 and 51 pieces.
    largest = Design { ..ogre, made_for: 1, loot: [crown, coins(49, worth: 10)] }
    too_large = Design { ..largest, loot: [crown, coins(50, worth: 10)] }
    expect try_publish(operator, largest).status() == 201
    expect answer(try_publish(operator, too_large)) == "400 flawed_giant at loot"

    // Only a raid's parts can have more health than this.
    expect answer(try_publish(operator, Design { ..ogre, parts: [vital_part("toe", 1_000_001)] }))
      == "400 bad_request at parts[0].health"
  })
}

test "a designer can mark one entry of the loot as the trophy" with scenarios {
  with_server(() => {
    (operator, ann) = (log_in("operator"), sign_up("ann"))
    both = wyrm([fang, LootDesign { ..coins(7), trophy: true }])
    expect answer(try_publish(operator, both)) == "400 flawed_giant at loot"

    // No Design can hold these.
    for value in [`"yes"`, "1", "null"] {
      odd = `{"name": "Wyrm", "parts": [{"name": "toe", "health": 1, "low": true, "vital": true}],`
        + `"loot": [{"name": "Fang", "worth": 300, "trophy": `
        + value
        + "}]}"
      expect answer(operator.post("/giants", odd)) == "400 bad_request at loot[0].trophy"
    }

    expect operator.get("/giants").json_at("items") == "[]"
    for (design, shown) in [
      (wyrm(), "true false"),
      (wyrm([coins(7), fang]), "false true"),
      (wyrm([plain_fang, coins(7)]), "false false"),
      (wyrm([LootDesign { ..fang, trophy: false }, coins(7)]), "false false"),
    ] {
      published = try_publish(operator, design)
      expect published.status() == 201 and marks(published) == shown
      expect marks(ann.get("/giants/{published.text_at("id")}")) == shown
      expect marks(ann.get(raid_by([ann], published.text_at("id")))) == shown
    }
  })
}
