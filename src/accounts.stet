// Signing up, logging in, leaving, and the operator's choice of designers.
import error
import server/account
import server/http { Anyone, NoLimit, Request, Response, SignedIn, Staff }
import server/members
import server/verbs { Verbs }
import ./state { database, designer_role, operator_role, State }

pub fn add_routes(edit router: http.Router<Text>) {
  router.write("POST /logout", log_out)
  router.write("PUT /designers/:name", appoint_designer)
  router.write("DELETE /designers/:name", dismiss_designer)

  // These hash a password, so they get a longer time limit.
  router.with(members.slow, group => {
    group.write("POST /join", join)
    group.write("POST /login", log_in)
    group.write("DELETE /me", leave)
  })

  database.background(edit router, operator => {
    members.clean_up_removed(operator, database, State.clear_invitations)
  })
}

// server/members limits these two itself. Give any other route that lets anyone write a rate limit
// (`stet doc http.Limit`).
fn join(_: Anyone<NoLimit>, request: Request) -> Response {
  // The library takes such a name for an unconfirmed address, which nobody could then invite.
  if account.text_in(request, "name").contains("@") {
    fail error.with_field(error.bad_request("can't have an @", code: "bad_name"), "name")
  }

  members.sign_up_by_name(request, database)
}

fn log_in(_: Anyone<NoLimit>, request: Request) -> Response {
  members.log_in_by_name(request, database)
}

fn log_out(caller: SignedIn<Text>, request: Request) -> Response {
  members.log_out(request, caller, database)
}

// Even a session that has just begun needs the password. Sending none is refused like a wrong one.
fn leave(caller: SignedIn<Text>, request: Request) -> Response {
  password = account.password_if_sent(request)
    else fail error.forbidden("the password is wrong", code: "bad_password")
  members.confirm_password(request, caller, password, database)
  database.write(request, caller, (state, tx) => {
    tx.allow_when_full()
    state.delete_account(edit tx)
    http.empty(204)
  })
}

// Names aren't copied into other rows, so this is none once the account has been deleted.
pub fn name_of(people: members.Members, id: Str) -> Text? { people.get(id)?.name }

fn appoint_designer(caller: Staff<Text>, request: Request, name: Str) -> Response {
  set_role(caller, request, name, designer_role)
}

fn dismiss_designer(caller: Staff<Text>, request: Request, name: Str) -> Response {
  set_role(caller, request, name, 0)
}

fn set_role(caller: Staff<Text>, request: Request, name: Str, role: Int) -> Response {
  if caller.role < operator_role {
    fail error.forbidden("Only the operator chooses designers.", code: "not_operator")
  }

  database.write(request, caller, (_, tx) => {
    member = error.found(tx.members.by_name(name))
    members.set_role(edit tx, member.id, role, members.as_staff(caller), database)
    http.empty(204)
  })
}
