// Signing up, logging out and deleting an account.
import server/scenarios { anonymous, day, kill, move_clock, start, wait }
import ../main { with_server }
import ./helpers { answer, delete_account, form_guild, log_in, sign_up, try_log_in }

test "an old session needs the password to delete the account" with scenarios {
  with_server(() => {
    ann = sign_up("ann")
    wait(day)
    expect answer(ann.delete("/me")) == "403 bad_password"
    expect answer(ann.call("DELETE", "/me", `{"password":"a wrong guess"}`)) == "403 bad_password"
    expect delete_account(ann).status() == 204
    expect answer(ann.get("/guilds")) == "401 bad_key"
  })
}

test "a session that has just begun needs the password to delete the account" with scenarios {
  with_server(() => {
    joined = sign_up("ann")
    guild = form_guild([joined])
    ann = if each(false, true) { log_in("ann") } else { joined }
    for body in [`{"password":"a wrong guess"}`, `{}`, ""] {
      expect answer(ann.call("DELETE", "/me", body)) == "403 bad_password"
      expect ann.get(guild).json_at("members") == `["ann"]`
    }

    expect delete_account(ann).status() == 204
    expect answer(ann.get("/guilds")) == "401 bad_key"
  })
}

test "deleting an account needs the password after the clock has been set back" with scenarios {
  with_server(() => {
    ann = sign_up("ann")
    move_clock(-1h)
    expect answer(ann.delete("/me")) == "403 bad_password"
    expect delete_account(ann).status() == 204
  })
}

test "logging out ends just that session" with scenarios {
  with_server(() => {
    (first, second) = (sign_up("cy"), log_in("cy"))
    expect first.post("/logout", "").status() == 204
    expect answer(first.get("/guilds")) == "401 bad_key"
    expect second.get("/guilds").status() == 200
  })
}

test "a body that can't be read deletes no account" with scenarios {
  with_server(() => {
    cy = sign_up("cy")
    expect answer(cy.call("DELETE", "/me", `{`)) == "400 bad_request"
    expect cy.get("/guilds").status() == 200
  })
}

test "once the operator's account is deleted, only a new OPERATOR_NAME makes another"
    with scenarios {
  with_server(() => {
    _ = sign_up("dee")
    expect delete_account(log_in("operator")).status() == 204

    kill()
    start([])
    expect answer(try_log_in("operator")) == "401 bad_password"

    kill()
    start(["OPERATOR_NAME=keeper"])
    expect log_in("keeper").put("/designers/dee", "").status() == 204
  })
}

test "a player's name can't look like an email address" with scenarios {
  with_server(() => {
    refused = anonymous().post("/join", `{"name":"ann@example.com","password":"a long password"}`)
    expect answer(refused) == "400 bad_name at name"
  })
}
