// Visits, the openings that they leave, and the nights between them.
import tasks
import server/scenarios { day, kill, move_clock, start }
import ../main { with_server }
import ./designs { climb, cracked_kick, kick, kicks, leave, strike, troll }
import ./helpers { answer, form_guild, publish, sign_up, start_raid, visit }

// ## Visits

test "a visit's blows show on the giant, in the standings and in the history" with scenarios {
  with_server(() => {
    (ann, bo) = (sign_up("ann"), sign_up("bo"))
    raid = start_raid(ann, form_guild([ann, bo]), publish(troll))
    expect visit(ann, raid, [kick, strike("head")]).int_at("events.1.damage") == 50
    expect ann.get(raid).json_at("you_can_visit") == "false"
    expect bo.get(raid).json_at("you_can_visit") == "true"
    expect visit(bo, raid, [kick, kick]).status() == 201

    kill()
    start([])
    seen = ann.get(raid)
    expect seen.int_at("parts.0.health_left") == 4_700
    expect seen.json_at("standings")
      == `[{"member":"bo","credit":200},{"member":"ann","credit":150}]`
    expect ann.get("{raid}/visits").text_at("items.0.member") == "bo"
    expect answer(visit(ann, raid, [kick])) == "409 already_visited"
  })
}

test "a refused visit says which action is at fault, and costs nothing" with scenarios {
  with_server(() => {
    ann = sign_up("ann")
    raid = start_raid(ann, form_guild([ann]), publish(troll))
    refused = visit(ann, raid, [kick, `{"do":"climb","part":"tail"}`])
    expect answer(refused) == "409 no_such_part at actions[1]"
    expect answer(visit(ann, raid, [])) == "400 bad_request at actions"
    expect answer(visit(ann, raid, kicks(7))) == "400 bad_request at actions"
    expect ann.get(raid).int_at("parts.0.health_left") == 5_000
    expect visit(ann, raid, kicks(6)).status() == 201
  })
}

test "a member who sends two visits at once gets one" with scenarios {
  with_server(() => {
    ann = sign_up("ann")
    raid = start_raid(ann, form_guild([ann]), publish(troll))
    answers = simulate(only: [], () => tasks.map_index(2, _ => answer(visit(ann, raid, [kick]))))
    expect answers.sorted() == ["201", "409 already_visited"]
    expect ann.get(raid).int_at("standings.0.credit") == 100
  })
}

test "a retried visit gets its first reply, unless the visitor has lost a membership"
    with scenarios {
  with_server(() => {
    (ann, bo, eve) = (sign_up("ann"), sign_up("bo"), sign_up("eve"))
    (guild, other_guild) = (form_guild([ann, bo]), form_guild([eve]))
    raid = start_raid(ann, guild, publish(troll))
    keyed = bo.with_header("idempotency-key", "visit")
    first = visit(keyed, raid, [kick])

    // A stranger's invitation is withdrawn or declined.
    expect eve.put("{other_guild}/invitations/bo", "").status() == 204
    expect each(eve, bo).delete("{other_guild}/members/bo").status() == 204
    expect visit(keyed, raid, [kick]).body == first.body

    expect each(ann, bo).delete("{guild}/members/bo").status() == 204
    expect answer(visit(keyed, raid, [kick])) == "409 already_done"
  })
}

// ## Openings

test "the guild sees an opening until it expires" with scenarios {
  with_server(() => {
    (ann, bo) = (sign_up("ann"), sign_up("bo"))
    raid = start_raid(ann, form_guild([ann, bo]), publish(troll))
    expect visit(ann, raid, [leave("crack", "leg")]).is_time_near("events.0.expires_at", 36h)
    move_clock(35h)
    seen = bo.get(raid)
    expect seen.text_at("openings.0.by") == "ann" and seen.text_at("openings.0.kind") == "crack"
    move_clock(1h)
    expect bo.get(raid).json_at("openings") == "[]"
  })
}

test "a blow names its helpers, who keep their credit after they've left the guild" with scenarios {
  with_server(() => {
    (ann, bo) = (sign_up("ann"), sign_up("bo"))
    guild = form_guild([ann, bo])
    raid = start_raid(ann, guild, publish(troll))
    _ = visit(bo, raid, [leave("crack", "leg")])
    _ = bo.delete("{guild}/members/bo")
    expect answer(visit(ann, raid, [strike("leg", using: ["crack", "crack"])]))
      == "400 bad_request at actions[0].using"

    blow = visit(ann, raid, [cracked_kick, kick])
    expect blow.int_at("events.0.damage") == 400 and blow.int_at("events.0.credit") == 200
    expect blow.text_at("events.0.helpers.0.opening.by") == "bo"
    expect blow.int_at("events.0.helpers.0.credit") == 200
    expect ann.get(raid).json_at("standings.1") == `{"member":"bo","credit":200}`
  })
}

test "a used or expired rope carries nobody, after a restart or with the clock set back"
    with scenarios {
  with_server(() => {
    (ann, bo, cy) = (sign_up("ann"), sign_up("bo"), sign_up("cy"))
    raid = start_raid(ann, form_guild([ann, bo, cy]), publish(troll))
    swing = strike("head", using: ["rope"])
    _ = visit(ann, raid, [leave("rope", "leg"), leave("rope", "head")])
    expect visit(bo, raid, [swing]).int_at("events.0.helpers.0.credit") == 120

    kill()
    start([])
    expect answer(visit(cy, raid, [swing])) == "409 no_opening at actions[0]"
    expect visit(cy, raid, [climb, leave("rope", "head")]).status() == 201

    move_clock(72h)
    expect answer(visit(bo, raid, [swing])) == "409 no_opening at actions[0]"
    expect visit(ann, raid, [climb]).status() == 201
    move_clock(-2h)
    expect answer(visit(bo, raid, [swing])) == "409 no_opening at actions[0]"
    expect visit(bo, raid, [climb]).status() == 201
  })
}

test "when two members reach for one crack, one gets it, and the other keeps their visit"
    with scenarios {
  with_server(() => {
    people = [sign_up("ann"), sign_up("bo"), sign_up("cy")]
    raid = start_raid(people[0], form_guild(people), publish(troll))
    _ = visit(people[2], raid, [leave("crack", "leg")])
    answers = simulate(only: [], () => {
      tasks.map_index(2, at => answer(visit(people[at], raid, [cracked_kick])))
    })

    expect answers.sorted() == ["201", "409 no_opening at actions[0]"]
    expect people[0].get(raid).int_at("parts.0.health_left") == 4_600
    for at, first in answers {
      expect answer(visit(people[at], raid, [kick]))
        == if first == "201" { "409 already_visited" } else { "201" }
    }
  })
}

// ## Nights

test "the giant adapts overnight, even if the server is down" with scenarios {
  with_server(() => {
    (ann, bo) = (sign_up("ann"), sign_up("bo"))
    raid = start_raid(ann, form_guild([ann, bo]), publish(troll))
    _ = visit(ann, raid, [kick, kick, leave("crack", "leg")])
    _ = visit(bo, raid, [cracked_kick])
    today = ann.get(raid)
    expect today.json_at("blows_today") == `{"crack":1,"rope":0,"frost":0,"bare":2}`
    expect today.json_at("braced_against") == "null" and today.text_at("braces_tonight") == "bare"

    kill()
    move_clock(day * 2)
    start([])
    tomorrow = ann.get(raid)
    expect tomorrow.text_at("braced_against") == "bare"
    expect tomorrow.int_at("nights.0.blows.bare") == 2 and tomorrow.int_at("blows_today.bare") == 0
    expect visit(ann, raid, [kick]).int_at("events.0.damage") == 25
  })
}
