// Starting a raid, and what refuses a start.
import tasks
import server/scenarios { day, move_clock }
import ../main { with_server }
import ./designs { coins, crowned_imp, Design, stamps, step_up, troll, wyrm }
import ./helpers {
  answer, form_guild, guild_of, publish, raid_by, sign_up, start_raid, try_raid, visit,
}

test "the leader starts one raid at a time, and the giant escapes on its seventh night"
    with scenarios {
  with_server(() => {
    (ann, bo, giant_id) = (sign_up("ann"), sign_up("bo"), publish(troll))
    guild = form_guild([ann, bo])
    expect answer(try_raid(bo, guild, giant_id)) == "403 not_leader"
    expect answer(try_raid(ann, guild, "nothing")) == "404 not_found"

    // It's Monday 1 March, just after 09:00.
    raid = start_raid(ann, guild, giant_id)
    expect bo.get(raid).text_at("next_night") == "2027-03-03T04:00:00.000Z"
    expect bo.get(raid).text_at("escapes_at") == "2027-03-09T04:00:00.000Z"
    expect bo.get(raid).json_at("parts.0.joins") == `["head"]`

    move_clock(day * 7)
    expect bo.get(raid).int_at("day") == 7
    expect answer(try_raid(ann, guild, giant_id)) == "409 raid_underway"

    move_clock(day)
    expect bo.get("{guild}/raids").text_at("items.0.status") == "escaped"
    expect try_raid(ann, guild, giant_id).status() == 201
    move_clock(-day * 3)
    expect bo.get(raid).text_at("status") == "escaped"
  })
}

test "a leader who starts two raids at once gets one" with scenarios {
  with_server(() => {
    (ann, giant_id) = (sign_up("ann"), publish(troll))
    guild = form_guild([ann])
    replies = simulate(only: [], () => tasks.map_index(2, _ => try_raid(ann, guild, giant_id)))
    expect replies.map(reply => answer(reply)).sorted() == ["201", "409 raid_underway"]
  })
}

test "a guild of winners can't start on their giant, until someone else has joined" with scenarios {
  with_server(() => {
    (ann, bo, cy) = (sign_up("ann"), sign_up("bo"), sign_up("cy"))
    giant_id = publish(Design { ..wyrm([coins(10)]), made_for: 2 })
    first = raid_by([ann, bo], giant_id)
    for player in [ann, bo] { _ = visit(player, first, stamps(5)) }
    expect answer(try_raid(ann, guild_of(first), giant_id)) == "409 already_felled"

    guild = form_guild([ann, bo])
    expect ann.put("{guild}/invitations/cy", "").status() == 204
    expect answer(try_raid(ann, guild, giant_id)) == "409 already_won"
    expect answer(try_raid(ann, guild, giant_id, party: [])) == "409 already_won"
    expect answer(try_raid(ann, guild, giant_id, party: ["ann", "bo"])) == "409 already_won"
    expect ann.get("{guild}/raids").json_at("items") == "[]"

    // The other refusals come first.
    expect answer(try_raid(bo, guild, giant_id)) == "403 not_leader"
    expect answer(try_raid(ann, guild, giant_id, party: ["cy"])) == "400 bad_party at party"

    expect cy.post("{guild}/members", "").status() == 200
    started = try_raid(ann, guild, giant_id)
    expect started.status() == 201 and started.json_at("party") == `["cy"]`

    // A raid goes on even when the last who could visit it has left.
    expect cy.delete("{guild}/members/cy").status() == 204
    expect answer(try_raid(ann, guild, giant_id)) == "409 raid_underway"
  })
}

test "only a piece from that same giant makes a member a winner" with scenarios {
  with_server(() => {
    (ann, bo, won, climbed) =
      (sign_up("ann"), sign_up("bo"), publish(crowned_imp), publish(crowned_imp))
    first = raid_by([ann, bo], won)
    _ = visit(ann, first, stamps(2))
    _ = visit(bo, first, stamps(1))
    _ = visit(ann, raid_by([ann], climbed), [step_up])

    guild = form_guild([ann])
    expect answer(try_raid(ann, guild, won)) == "409 already_won"
    expect answer(try_raid(ann, guild, climbed)) == "201"

    // Bo has a share, with nothing in it.
    expect answer(try_raid(bo, form_guild([bo]), won)) == "201"
  })
}
