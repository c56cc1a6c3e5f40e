// These tests run the real server on a simulated network, disk and clock.
import server/access_test { Customer }
import server/request_search
import server/scenarios { Reply, TestClient, anonymous, as_user, day, kill, start, wait }

fn with_server(scenario: fn()) {
  settings = ["OPERATOR_NAME=operator", "OPERATOR_PASSWORD=operator password"]
  scenarios.run(main, settings: settings, scenario)
}

fn sign_up(name: Str) -> TestClient {
  as_user(name).with_login(anonymous().post("/join", "name={name}&password={name}+password", :form))
}

fn log_in(name: Str) -> TestClient {
  as_user(name)
    .with_login(anonymous().post("/login", "name={name}&password={name}+password", :form))
}

// ## Accounts and giants

const troll = `
  {"name": "Troll",
   "parts": [{"name": "leg", "health": 5000, "low": true},
             {"name": "head", "health": 1000, "vital": true, "joins": ["leg"],
              "guard": 50, "guarded_by": ["leg"], "weak_to": ["rope"]}],
   "loot": [{"name": "club", "worth": 60}, {"name": "coin", "worth": 10, "count": 4}]}
  `

test "an old session needs the password to delete the account" with scenarios {
  with_server(() => {
    ann = sign_up("ann")
    wait(day)
    expect ann.delete("/me").status() == 403
    expect ann.call("DELETE", "/me", `{"password":"ann password"}`).status() == 204
  })
}

test "the operator can publish a giant, and a player can't" with scenarios {
  with_server(() => {
    published = log_in("operator").post("/giants", troll)
    expect published.status() == 201 and published.text_at("parts.1.name") == "head"
    expect sign_up("ann").post("/giants", troll).status() == 403
    expect anonymous().post("/giants", troll).status() == 401
  })
}

test "a designer publishes for as long as the operator lets them" with scenarios {
  with_server(() => {
    (operator, dee, ann) = (log_in("operator"), sign_up("dee"), sign_up("ann"))
    expect ann.put("/designers/ann", "").status() == 403
    expect operator.put("/designers/dee", "").status() == 204
    expect dee.post("/giants", troll).status() == 201
    expect dee.put("/designers/ann", "").status() == 403
    expect operator.delete("/designers/operator").status() == 403
    expect operator.delete("/designers/dee").status() == 204
    expect dee.post("/giants", troll).status() == 403
  })
}

test "any player can browse the giants, newest first" with scenarios {
  with_server(() => {
    (operator, ann) = (log_in("operator"), sign_up("ann"))
    id = operator.post("/giants", troll).text_at("id")
    _ = operator.post("/giants", troll.replace("Troll", "Ogre"))
    first_page = ann.get("/giants?limit=1")
    expect first_page.text_at("items.0.name") == "Ogre"
    expect ann.get("/giants?from={first_page.text_at("next")}").text_at("items.0.id") == id
    expect ann.get("/giants/{id}").int_at("loot.1.count") == 4
    expect ann.get("/giants/nothing").status() == 404
  })
}

test "a number out of range is refused, by the name of its field" with scenarios {
  with_server(() => {
    refused = log_in("operator").post("/giants", troll.replace("5000", "0"))
    expect refused.status() == 400 and refused.text_at("field") == "parts[0].health"
  })
}

test "a giant that can't be fought is refused, with the part at fault" with scenarios {
  with_server(() => {
    refused = log_in("operator").post("/giants", troll.replace(`"joins": ["leg"],`, ""))
    expect refused.status() == 400 and refused.text_at("error") == "flawed_giant"
    expect refused.text_at("field") == "parts[1]" and refused.contains("isn't connected")
  })
}

// ## Every route

fn set_up_customer(name: Str) -> Customer {
  (owner, spare, operator) = (sign_up(name), log_in(name), log_in("operator"))
  _ = operator.post("/giants", troll)
  _ = operator.put("/designers/{name}", "")
  _ = operator.delete("/designers/{name}")
  Customer {
    people: [owner],
    staff: [operator],
    staff_only: ["POST /giants", "/designers/*"],
    leavers: [(spare, spare.new_request("POST", "/logout", ""))],
  }
}

// This finds each route by itself, and fails if one customer can see or change another's data.
test "each route keeps customers apart" with scenarios {
  set_time_limit(5m)
  access_test.run(with_server, set_up_customer, [:shared("GET /giants/*")])
}

// This sends thousands of generated requests, and fails if one breaks a rule in state.stet, causes
// a panic or gets a 500.
test "no sequence of requests breaks a rule" (seed: request_search.Seed) with scenarios {
  request_search.run(with_server, seed, set_up_customer)
}
