// Founding, joining and leaving a guild, and a player's lists of guilds.
import json
import server/scenarios { Reply, TestClient, wait }
import ../main { with_server }
import ./helpers { all_listed, answer, delete_account, each_listed, form_guild, sign_up }

// ## The roster

fn found_named(founder: TestClient, name: Str) -> Reply {
  founder.post("/guilds", json.object().put("name", name).finish())
}

test "a new guild's name can be in any script, but has no control characters" with scenarios {
  with_server(() => {
    ann = sign_up("ann")
    for name in ["a\nb", "a\u{0}", "\u{1b}[2Jx", "a\u{85}b"] {
      expect answer(found_named(ann, name)) == "400 bad_request at name"
    }

    expect ann.get("/guilds").json_at("items") == "[]"
    founded = found_named(ann, "Ёжики 🦔")
    expect founded.status() == 201 and founded.text_at("name") == "Ёжики 🦔"
  })
}

test "only the leader invites, and only the invited get in" with scenarios {
  with_server(() => {
    (ann, bo, cy) = (sign_up("ann"), sign_up("bo"), sign_up("cy"))
    guild = form_guild([ann, bo])
    expect answer(cy.post("{guild}/members", "")) == "404 not_found"
    expect answer(bo.put("{guild}/invitations/cy", "")) == "403 not_leader"
    expect ann.put("{guild}/invitations/cy", "").status() == 204
    expect cy.get("/guilds").json_at("items.0.joined") == "false"
    expect answer(cy.get(guild)) == "404 not_found"
    expect cy.post("{guild}/members", "").json_at("members") == `["ann","bo","cy"]`
  })
}

test "people leave or decline by themselves, and only the leader removes others" with scenarios {
  with_server(() => {
    (ann, bo, cy, di) = (sign_up("ann"), sign_up("bo"), sign_up("cy"), sign_up("di"))
    guild = form_guild([ann, bo, cy])
    _ = ann.put("{guild}/invitations/di", "")
    expect di.delete("{guild}/members/di").status() == 204
    expect answer(di.post("{guild}/members", "")) == "404 not_found"
    expect answer(bo.delete("{guild}/members/cy")) == "403 not_leader"
    expect bo.delete("{guild}/members/bo").status() == 204
    expect ann.delete("{guild}/members/cy").status() == 204
    expect answer(cy.get(guild)) == "404 not_found"
      and ann.get(guild).json_at("members") == `["ann"]`
  })
}

test "a leader who deletes their account hands the guild on" with scenarios {
  with_server(() => {
    (ann, bo) = (sign_up("ann"), sign_up("bo"))
    guild = form_guild([ann, bo])
    expect delete_account(ann).status() == 204
    expect bo.get(guild).json_at("members") == `["bo"]`
  })
}

test "a leader's place and invitations end as their account is deleted" with scenarios {
  with_server(() => {
    (ann, bo, cy) = (sign_up("ann"), sign_up("bo"), sign_up("cy"))
    (alone, with_bo) = (form_guild([ann]), form_guild([ann, bo]))
    for guild in [alone, with_bo] { expect ann.put("{guild}/invitations/cy", "").status() == 204 }
    simulate(only: [], () => {
      expect delete_account(ann).status() == 204
      expect answer(cy.post("{alone}/members", "")) == "404 not_found"
      expect answer(cy.post("{with_bo}/members", "")) == "404 not_found"
      expect bo.put("{with_bo}/invitations/cy", "").status() == 204
    })

    // The new leader's invitation isn't swept away with the old one's.
    wait(10s)
    expect cy.post("{with_bo}/members", "").json_at("members") == `["bo","cy"]`
  })
}

// ## A player's lists

test "a player can list their own guilds apart from their invitations" with scenarios {
  with_server(() => {
    (bo, eve) = (sign_up("bo"), sign_up("eve"))
    for _ in 0..100 {
      expect eve.put("{form_guild([eve])}/invitations/bo", "").status() == 204
    }

    expect bo.post("/guilds", `{"name":"Owls"}`).status() == 201

    own = bo.get("/guilds?joined=true")
    expect each_listed(own, "name") == ["Owls"] and own.json_at("next") == "null"

    first = bo.get("/guilds?joined=false&limit=60")
    second = bo.get("/guilds?joined=false&limit=60&from={first.text_at("next")}")
    expect first.int_at("items.size") == 60 and second.int_at("items.size") == 40
    expect second.json_at("next") == "null"
    expect each_listed(bo.get("/guilds?limit=200"), "id")
      == each_listed(first, "id") + each_listed(second, "id") + each_listed(own, "id")
  })
}

test "a list of guilds takes `joined` only as true or false" with scenarios {
  with_server(() => {
    bo = sign_up("bo")
    for value in ["maybe", "", "1", "0", "on", "off", "yes", "TRUE", "null", "true&joined=false"] {
      expect answer(bo.get("/guilds?joined={value}")) == "400 bad_request at joined"
    }
  })
}

type Seat = Int where 0 <= it < 4  // one of Eve's guilds
type RosterStep = invite(Seat) | accept(Seat) | withdraw(Seat) | quit(Seat) | found
type RosterSteps = List<RosterStep> where it.size <= 16
type SmallLimit = Int where 1 <= it <= 3

test "whatever others do, each list of my guilds has just its own kind, in full pages" (
  steps: RosterSteps,
  limit: SmallLimit,
) with scenarios {
  with_server(() => {
    (bo, eve) = (sign_up("bo"), sign_up("eve"))
    guilds = List.filled_by(4, _ => form_guild([eve]))

    // Each guild, oldest first, and whether Bo has joined it. That's none if he isn't on its
    // roster.
    var model = Map<Text, Bool?>()
    for guild in guilds { model[guild] = none }
    for step in steps {
      match step {
        :invite(at) => {
          _ = eve.put("{guilds[at]}/invitations/bo", "")
          if model[guilds[at]] is none { model[guilds[at]] = false }
        }
        :accept(at) => {
          _ = bo.post("{guilds[at]}/members", "")
          if model[guilds[at]] is not none { model[guilds[at]] = true }
        }
        :withdraw(at) | :quit(at) => {
          _ = (if step is :quit(_) { bo } else { eve }).delete("{guilds[at]}/members/bo")
          model[guilds[at]] = none
        }
        :found => model[form_guild([bo])] = true
      }

      all = model.filter_map((path, joined) => (copy path.trim_prefix("/guilds/"), try joined))
      expect all_listed(bo, "", limit) == all
      expect all_listed(bo, "&joined=true", limit) == all.filter(each => each.1)
      expect all_listed(bo, "&joined=false", limit) == all.filter(each => not each.1)
    }
  })
}
