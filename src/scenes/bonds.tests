// A visit binds a player to its raid, so that they win from each giant once.
import json
import tasks
import server/scenarios { day, kill, move_clock, start }
import ../main { with_server }
import ./designs { crowned_imp, stamp, stamps, step_up, strike }
import ./helpers {
  answer, can_visit, form_guild, guild_of, pieces_won, publish, raid_by, set_clock, sign_up,
  try_raid, visit,
}

test "a winner is bound for good, and the rest of another guild can still win" with scenarios {
  with_server(() => {
    (ann, bo, giant_id) = (sign_up("ann"), sign_up("bo"), publish(crowned_imp))
    expect answer(visit(ann, raid_by([ann], giant_id), [stamp, stamp, stamp])) == "201"
    second = raid_by([ann, bo], giant_id)
    expect answer(visit(ann, second, [stamp])) == "409 bound_elsewhere"

    kill()
    start([])
    expect answer(visit(ann, second, [stamp])) == "409 bound_elsewhere"
    expect answer(visit(bo, second, [stamp, stamp, stamp])) == "201"
    expect pieces_won(ann) == 1 and pieces_won(bo) == 1
    expect answer(visit(ann, second, [stamp])) == "409 raid_over"

    move_clock(day * 8)
    expect answer(visit(ann, raid_by([ann, sign_up("cy")], giant_id), [stamp]))
      == "409 bound_elsewhere"
  })
}

test "a climb binds a player on that giant alone, even after they've left the guild"
    with scenarios {
  with_server(() => {
    (ann, bo, giant_id) = (sign_up("ann"), sign_up("bo"), publish(crowned_imp))
    (first, second) = (raid_by([bo, ann], giant_id), raid_by([ann], giant_id))
    twin = raid_by([ann], publish(crowned_imp))
    expect answer(visit(ann, first, [step_up])) == "201"

    // The refusal names no guild or raid, and changes nothing.
    refused = visit(ann, second, [stamp])
    expect answer(refused) == "409 bound_elsewhere"
      and refused.body
        == json.object()
          .put("error", "bound_elsewhere")
          .put("message", "You're bound to another raid on this giant.")
          .finish()
    expect ann.get(second).int_at("parts.0.health_left") == 300
    expect ann.get("{second}/visits").json_at("items") == "[]"

    expect each(ann, bo).delete("{guild_of(first)}/members/ann").status() == 204
    expect answer(visit(ann, second, [step_up])) == "409 bound_elsewhere"
    expect answer(visit(ann, twin, [step_up])) == "201"
  })
}

test "`you_can_visit` is false for as long as a bond would refuse the visit" with scenarios {
  with_server(() => {
    (ann, bo, giant_id) = (sign_up("ann"), sign_up("bo"), publish(crowned_imp))
    first = raid_by([ann], giant_id)
    _ = visit(ann, first, [step_up])

    move_clock(day * 2)
    guild = form_guild([ann, bo])
    started = try_raid(ann, guild, giant_id)
    second = "{guild}/raids/{started.text_at("id")}"
    expect started.json_at("you_can_visit") == "false"
    expect can_visit(ann, first) and not can_visit(ann, second) and can_visit(bo, second)

    move_clock(day * 6)
    expect not can_visit(ann, first) and can_visit(ann, second)
  })
}

test "a refused visit binds nobody, and a bond comes before the game's other refusals"
    with scenarios {
  with_server(() => {
    (ann, giant_id) = (sign_up("ann"), publish(crowned_imp))
    (first, second) = (raid_by([ann], giant_id), raid_by([ann], giant_id))
    miss = strike("nose")
    expect answer(visit(ann, first, [miss])) == "409 no_such_part at actions[0]"
    expect answer(visit(ann, second, [stamp])) == "201"
    expect answer(visit(ann, first, [miss])) == "409 bound_elsewhere"
  })
}

test "of two first visits that are sent at once, one binds and the other is refused"
    with scenarios {
  with_server(() => {
    (ann, bo, giant_id) = (sign_up("ann"), sign_up("bo"), publish(crowned_imp))
    raids = [raid_by([ann, bo], giant_id), raid_by([ann, bo], giant_id)]
    replies = simulate(only: [], () => tasks.map_index(2, at => visit(bo, raids[at], [step_up])))
    expect replies.map(reply => answer(reply)).sorted() == ["201", "409 bound_elsewhere"]
  })
}

test "an escape frees a player at the seventh night, though nobody touches that raid"
    with scenarios {
  with_server(() => {
    set_clock("2028-01-06T10:00:00Z")
    (ann, giant_id) = (sign_up("ann"), publish(crowned_imp))
    first = raid_by([ann], giant_id)
    expect answer(visit(ann, first, [step_up])) == "201"
    if each(false, true) {
      expect ann.delete("{guild_of(first)}/members/ann").status() == 204
    }

    set_clock("2028-01-12T10:00:00Z")
    second = raid_by([ann], giant_id)
    set_clock("2028-01-13T23:59:00Z")
    expect answer(visit(ann, second, [step_up])) == "409 bound_elsewhere"
    set_clock("2028-01-14T00:00:00Z")
    expect answer(visit(ann, second, [step_up])) == "201"
  })
}

test "setting the clock back reopens no raid that a player has moved on from" with scenarios {
  with_server(() => {
    (ann, bo, cy, giant_id) = (sign_up("ann"), sign_up("bo"), sign_up("cy"), publish(crowned_imp))
    (first, untouched) = (raid_by([bo, ann], giant_id), raid_by([cy], giant_id))
    _ = visit(ann, first, [stamp, stamp])
    _ = visit(cy, untouched, [stamp, stamp])
    if each(false, true) {
      expect ann.delete("{guild_of(first)}/members/ann").status() == 204
    }

    move_clock(day * 8)
    fells = each(true, false)
    blows = stamps(if fells { 3 } else { 1 })
    expect answer(visit(ann, raid_by([ann], giant_id), blows)) == "201"

    // Ann has the most credit in the first raid, so Bo's blows would win her another Crown.
    move_clock(-day * 2)
    expect not can_visit(bo, first) and can_visit(cy, untouched)
    late = visit(bo, first, stamps(6))
    expect pieces_won(ann) == if fells { 1 } else { 0 }
    expect answer(late) == "409 raid_over"

    // Nothing that was saved rests on this escape, so it's undone.
    expect answer(visit(cy, untouched, stamps(6))) == "201"
  })
}

test "a giant's fall frees the raiders who won no piece" with scenarios {
  with_server(() => {
    (ann, bo, giant_id) = (sign_up("ann"), sign_up("bo"), publish(crowned_imp))
    (first, second) = (raid_by([ann, bo], giant_id), raid_by([ann, bo], giant_id))
    _ = visit(ann, first, [stamp])
    _ = visit(bo, first, [stamp, stamp])
    expect ann.get(first).json_at("standings")
      == `[{"member":"bo","credit":200},{"member":"ann","credit":100}]`
    expect pieces_won(ann) == 0 and pieces_won(bo) == 1

    expect answer(visit(bo, second, [stamp])) == "409 bound_elsewhere"
    expect answer(visit(ann, second, [stamp, stamp, stamp])) == "201"
    expect pieces_won(ann) == 1
  })
}
