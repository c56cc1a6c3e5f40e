// Who has a place in a raid.
import json
import tasks
import server/scenarios { day, kill, move_clock, start }
import ../main { with_server }
import ./designs { Design, ogre, stamp, step_up, troll, wyrm }
import ./helpers {
  answer, can_visit, delete_account, five_players, form_guild, free, give, guild_of, join_guild,
  log_in, publish, raid_by, sign_up, size_of, start_raid, try_raid, visit,
}

// ## The starting party

test "the party leaves out those who are bound, and only it may visit" with scenarios {
  with_server(() => {
    ((ann, bo, cy, _, _), giant_id) = (five_players(), publish(ogre))
    _ = visit(ann, raid_by([ann], giant_id), [step_up])
    raid = raid_by([ann, bo, cy], giant_id)
    expect ann.get(raid).int_at("places") == 2 and ann.get(raid).json_at("party") == `["bo","cy"]`
    expect not can_visit(ann, raid) and can_visit(bo, raid)
    expect answer(visit(ann, raid, [step_up])) == "409 not_in_party"

    // An escape frees her for the next party, though nobody has touched that raid.
    move_clock(day * 8)
    expect answer(visit(ann, raid, [step_up])) == "409 raid_over"
    expect ann.get(start_raid(ann, guild_of(raid), giant_id)).json_at("party")
      == `["ann","bo","cy"]`
  })
}

test "a party that the leader names is of different members, or nothing starts" with scenarios {
  with_server(() => {
    ((ann, bo, _, _, _), giant_id) = (five_players(), publish(ogre))
    guild = form_guild([ann, bo])
    expect ann.put("{guild}/invitations/cy", "").status() == 204
    expect answer(try_raid(ann, guild, giant_id, party: ["bo", "BO"])) == "400 bad_party at party"
    for outsider in ["cy", "di", "nobody", ""] {
      expect answer(try_raid(ann, guild, giant_id, party: ["bo", outsider]))
        == "400 bad_party at party"
    }

    expect answer(try_raid(ann, guild, publish(troll), party: [])) == "400 bad_party at party"
    expect answer(try_raid(bo, guild, giant_id, party: ["nobody"])) == "403 not_leader"
    expect ann.get("{guild}/raids").json_at("items") == "[]"

    empty = try_raid(ann, guild, giant_id, party: [])
    expect empty.status() == 201 and size_of(empty) == "2 301 [1, 3]"
    expect empty.json_at("party") == "[]"
  })
}

test "a null party is the whole guild, and a bad one is refused before any conflict"
    with scenarios {
  with_server(() => {
    (ann, bo) = (sign_up("ann"), sign_up("bo"))
    giant_id = publish(Design { ..wyrm(health: 100), made_for: 2 })
    guild = form_guild([ann, bo])
    body = `{"party": null, "giant_id": ` + json.quote(giant_id) + "}"
    started = ann.post("{guild}/raids", body)
    expect started.status() == 201 and started.json_at("party") == `["ann","bo"]`
    expect answer(try_raid(ann, guild, giant_id, party: ["nobody"])) == "400 bad_party at party"
    expect answer(try_raid(ann, guild, giant_id)) == "409 raid_underway"

    _ = visit(ann, "{guild}/raids/{started.text_at("id")}", [stamp])
    expect answer(try_raid(ann, guild, giant_id, party: ["nobody"])) == "400 bad_party at party"
    expect answer(try_raid(ann, guild, giant_id)) == "409 already_felled"
  })
}

test "a bound player can be named, and having a place binds nobody" with scenarios {
  with_server(() => {
    ((ann, bo, cy, _, _), giant_id) = (five_players(), publish(ogre))
    _ = visit(ann, raid_by([ann], giant_id), [step_up])
    unnamed = raid_by([ann, bo, cy], giant_id)
    named = raid_by([ann, bo, cy], giant_id, party: ["ann", "BO", "cy"])
    expect ann.get(named).int_at("places") == 3
    expect ann.get(named).json_at("party") == `["ann","bo","cy"]`
    expect not can_visit(ann, named)
      and answer(visit(ann, named, [step_up])) == "409 bound_elsewhere"

    expect answer(visit(bo, named, [step_up])) == "201"
    expect bo.get(unnamed).json_at("party") == `["bo","cy"]` and not can_visit(bo, unnamed)
  })
}

// ## Giving, freeing and losing a place

test "the leader gives a free place to a member, and the giant grows no more" with scenarios {
  with_server(() => {
    (ann, bo, cy, di, ed) = five_players()
    raid = raid_by([ann], publish(ogre))
    expect size_of(ann.get(raid)) == "2 301 [1, 3]"
    for player in [bo, cy] { join_guild(ann, guild_of(raid), player) }
    expect not can_visit(bo, raid) and answer(visit(bo, raid, [step_up])) == "409 not_in_party"
    expect give(bo, raid, "bo") == "403 not_leader"
    expect give(ann, raid, "bo") == "204" and give(ann, raid, "bo") == "204"
    expect give(ann, raid, "cy") == "409 party_full"
    expect answer(visit(bo, raid, [step_up])) == "201"
    expect size_of(ann.get(raid)) == "2 301 [1, 3]"
    expect ann.get(raid).json_at("party") == `["ann","bo"]`

    // Di is only invited, and Ed is a stranger.
    expect ann.put("{guild_of(raid)}/invitations/di", "").status() == 204
    for name in ["di", "ed", "nobody"] {
      expect give(ann, raid, name) == "404 not_found" and free(ann, raid, name) == "404 not_found"
      expect give(bo, raid, name) == "403 not_leader" and free(bo, raid, name) == "403 not_leader"
    }

    for outsider in [di, ed] {
      expect give(outsider, raid, outsider.name) == "404 not_found"
        and free(outsider, raid, "ann") == "404 not_found"
    }

    expect give(ann, "{guild_of(raid)}/raids/nothing", "bo") == "404 not_found"
  })
}

test "a place can be freed by its holder or the leader, until they've visited" with scenarios {
  with_server(() => {
    (ann, bo, cy, di, ed) = five_players()
    raid = raid_by([ann, bo, cy, di, ed], publish(ogre), party: ["cy", "bo", "di"])
    expect size_of(ann.get(raid)) == "3 452 [1, 4]"
    expect answer(visit(ann, raid, [step_up])) == "409 not_in_party"
    expect answer(visit(bo, raid, [step_up])) == "201"
    for caller in [ann, bo] { expect free(caller, raid, "bo") == "409 already_raided" }
    expect free(di, raid, "cy") == "403 not_leader"
    expect free(cy, raid, "cy") == "204" and free(cy, raid, "cy") == "404 not_found"
    expect give(ann, raid, "ed") == "204"

    kill()
    start([])
    expect ann.get(raid).json_at("party") == `["bo","di","ed"]`
    expect answer(visit(cy, raid, [step_up])) == "409 not_in_party"
  })
}

test "someone who leaves the guild loses their place, unless they've visited" with scenarios {
  with_server(() => {
    ((ann, bo, cy, di, ed), flo) = (five_players(), sign_up("flo"))
    raid = raid_by([ann, bo, cy, di], publish(ogre))
    guild = guild_of(raid)
    expect size_of(ann.get(raid)) == "4 602 [2, 6]"
    for player in [bo, cy] { expect answer(visit(player, raid, [step_up])) == "201" }
    expect bo.delete("{guild}/members/bo").status() == 204
    for player in [cy, di] { expect delete_account(player).status() == 204 }
    expect ann.get(raid).json_at("party") == `["ann","bo",null]`
    expect give(ann, raid, "bo") == "204" and free(ann, raid, "bo") == "409 already_raided"
    expect ann.get(raid).json_at("party") == `["ann","bo",null]`
    expect ann.get(guild).json_at("members") == `["ann"]`

    for player in [ed, flo] { join_guild(ann, guild, player) }
    expect give(ann, raid, "ed") == "204" and give(ann, raid, "flo") == "409 party_full"
    join_guild(ann, guild, bo)
    move_clock(day * 2)
    expect answer(visit(bo, raid, [step_up])) == "201"

    expect each(ed, ann).delete("{guild}/members/ed").status() == 204
    join_guild(ann, guild, ed)
    expect answer(visit(ed, raid, [step_up])) == "409 not_in_party"

    // A new account with Cy's name doesn't get her place.
    new_cy = sign_up("cy")
    join_guild(ann, guild, new_cy)
    expect answer(visit(new_cy, raid, [step_up])) == "409 not_in_party"
  })
}

test "a deleted account loses its place in each guild's raid, but not in one that's over"
    with scenarios {
  with_server(() => {
    (ann, bo, giant_id) = (sign_up("ann"), sign_up("bo"), publish(ogre))
    escaped = raid_by([ann, bo], giant_id)
    move_clock(day * 8)
    raids = [start_raid(ann, guild_of(escaped), giant_id), raid_by([bo, ann], giant_id)]
    expect delete_account(log_in("bo")).status() == 204
    for raid in raids { expect ann.get(raid).json_at("party") == `["ann"]` }
    expect ann.get(escaped).json_at("party") == `["ann",null]`
  })
}

test "someone who left after an escape is still listed if the clock is set back" with scenarios {
  with_server(() => {
    (ann, bo) = (sign_up("ann"), sign_up("bo"))
    raid = raid_by([ann, bo], publish(ogre))
    move_clock(day * 8)
    expect bo.delete("{guild_of(raid)}/members/bo").status() == 204
    move_clock(-day * 2)

    // Declining an invitation isn't leaving.
    expect ann.put("{guild_of(raid)}/invitations/bo", "").status() == 204
    expect bo.delete("{guild_of(raid)}/members/bo").status() == 204
    expect ann.get(raid).json_at("party") == `["ann","bo"]`
    expect free(ann, raid, "bo") == "204"
  })
}

test "a first visit that races the freeing of its place either keeps it or is refused"
    with scenarios {
  with_server(() => {
    (ann, bo) = (sign_up("ann"), sign_up("bo"))
    raid = raid_by([ann, bo], publish(ogre), party: [])
    expect give(ann, raid, "bo") == "204"
    answers = simulate(only: [], () => tasks.map_index(2, at => {
      if at == 0 { answer(visit(bo, raid, [step_up])) } else { free(ann, raid, "bo") }
    }))

    party = ann.get(raid).json_at("party")
    expect (answers == ["201", "409 already_raided"] and party == `["bo"]`)
      or (answers == ["409 not_in_party", "204"] and party == "[]")
  })
}

test "of two members who are given the last place at once, one gets it" with scenarios {
  with_server(() => {
    people = ["ann", "bo", "cy"].map(name => sign_up(name))
    raid = raid_by(people, publish(ogre), party: ["ann"])
    answers = simulate(only: [], () => {
      tasks.map_index(2, at => give(people[0], raid, people[at + 1].name))
    })

    expect answers.sorted() == ["204", "409 party_full"]
    expect people[0].get(raid).int_at("party.size") == 2
  })
}

test "an escape closes the party, as does a raider's moving on before the clock is set back"
    with scenarios {
  with_server(() => {
    ((ann, bo, cy, _, _), giant_id) = (five_players(), publish(Design { ..ogre, made_for: 3 }))
    raid = raid_by([ann, bo, cy], giant_id, party: ["ann", "bo"])
    _ = visit(ann, raid, [step_up])
    move_clock(day * 8)
    if each(false, true) {
      expect answer(visit(ann, raid_by([ann], giant_id), [step_up])) == "201"
      move_clock(-day * 2)
    }

    for caller in [ann, cy] {
      expect give(caller, raid, "cy") == "409 raid_over"
      expect free(caller, raid, "bo") == "409 raid_over"
      expect answer(visit(caller, raid, [step_up])) == "409 raid_over"
    }

    expect ann.delete("{guild_of(raid)}/members/bo").status() == 204
    expect ann.get(raid).json_at("party") == `["ann","bo"]`
  })
}

test "setting the clock back undoes no night that a party route saw" with scenarios {
  with_server(() => {
    (ann, bo) = (sign_up("ann"), sign_up("bo"))
    raid = raid_by([ann, bo], publish(ogre), party: ["ann"])
    move_clock(day * 2)
    expect (if each(true, false) { give(ann, raid, "bo") } else { free(ann, raid, "ann") }) == "204"
    move_clock(-day * 2)
    expect ann.get(raid).int_at("day") == 2
  })
}

// ## Against a model

type Fellow = Int where 1 <= it <= 3  // Ann, who is 0, leads throughout.
type PartyStep = add(Fellow) | drop(Fellow) | come(Fellow) | leave_or_rejoin(Fellow) | next_days
type PartySteps = List<PartyStep> where it.size <= 20

// A plain version of a party with two places. It returns what each step should get.
type PartyModel {
  members: List<Int> = [1, 2, 3],
  party: List<Int> = [1],
  visits: List<(Int, Int)> = [],  // who came, and after how many days
  days: Int = 0,
}

fn PartyModel.has_come(self, who: Int) -> Bool { @visits.any(each => each.0 == who) }

fn PartyModel.step(edit self, step: PartyStep) -> Text {
  is_over = @days >= 8
  match step {
    :add(who) => {
      if is_over { return "409 raid_over" }
      if @party.has(who) { return "204" }
      if not @members.has(who) { return "404 not_found" }
      if @party.size == 2 { return "409 party_full" }
      @party.push(who)
    }
    :drop(who) => {
      if is_over { return "409 raid_over" }
      if not @party.has(who) { return "404 not_found" }
      if @has_come(who) { return "409 already_raided" }
      @party.retain(other => other != who)
    }
    :come(who) => {
      if not @members.has(who) { return "404 not_found" }
      if is_over { return "409 raid_over" }
      if not @party.has(who) { return "409 not_in_party" }
      if @visits.has((who, @days)) { return "409 already_visited" }
      @visits.push((who, @days))
      return "201"
    }
    :leave_or_rejoin(who) => {
      if not @members.has(who) {
        @members.push(who)
        return "200"
      }

      @members.retain(other => other != who)
      if not is_over and not @has_come(who) { @party.retain(other => other != who) }
    }
    :next_days => @days += 2
  }

  "204"
}

test "whoever comes and goes, a party goes as it does in the model" (steps: PartySteps)
    with scenarios {
  with_server(() => {
    people = ["ann", "bo", "cy", "di"].map(name => sign_up(name))
    (ann, raid) = (people[0], raid_by(people, publish(ogre), party: ["bo"]))
    var model = PartyModel {}
    for step in steps {
      got = match step {
        :add(who) => give(ann, raid, people[who].name)
        :drop(who) => free(ann, raid, people[who].name)
        :come(who) => {
          seen = people[who].get(raid)
          reply = visit(people[who], raid, [step_up])
          if seen.status() == 200 {
            expect seen.json_at("you_can_visit") == "{reply.status() == 201}"
          }

          answer(reply)
        }
        :leave_or_rejoin(who) if model.members.has(who) => {
          answer(people[who].delete("{guild_of(raid)}/members/{people[who].name}"))
        }
        :leave_or_rejoin(who) => {
          _ = ann.put("{guild_of(raid)}/invitations/{people[who].name}", "")
          answer(people[who].post("{guild_of(raid)}/members", ""))
        }
        :next_days => {
          move_clock(day * 2)
          "204"
        }
      }

      expect got == model.step(step)
      expect ann.get(raid).json_at("party") == json.encode(model.party.map(who => people[who].name))
      expect size_of(ann.get(raid)) == "2 301 [1, 3]"
    }
  })
}
