// The Weeklong Giant: a guild raid for members who are never online together.
//
// What must never happen, and what stops it (`State.rules` is in rules.stet):
// - Credit is made or lost. Fight has a claim on its total, and `Fight.visit` on each blow.
// - A helper goes unpaid. `blow.land` has claims on each helper's credit.
// - An expired or used opening helps someone. `Fight.visit` and Board have claims against that.
// - A possible visit is refused, or an impossible one accepted. `Fight.visit` claims to follow
//   rulebook.stet.
// - Someone visits twice in a day, or pays for a refused visit. `Fight.visit` has claims on both.
// - The giant braces against the wrong tactic. `Fight.visit` has a claim on the day's tally, and
//   Week on each night.
// - A route saves a raid that the game didn't lead to, or puts back an older one. `State.rules` has
//   history.stet proved of every route.
// - A piece of loot is lost or awarded twice, or less credit gets more. `loot.divide` has claims
//   against those, and `State.rules` checks the shares that are saved, and makes them final.
// - A giant awards two trophies, or none when it has one. `loot.pieces_of` has claims on that, and
//   `State.rules` refuses a giant with two and checks each piece that's saved.
// - A trophy lifts its feller above greater credit, or changes the loot of a giant that has none.
//   `loot.divide` has claims against both.
// - A trophy puts shares further from their due than it has to. redeal.stet searches for the
//   closest, and loot.tests compares that with trying every division.
// - A player wins the same giant's loot again in another guild. `State.visit` refuses a visit that
//   could lead to that, and `State.rules` has stakes.stet proved of every route.
// - A guild loses a week to a raid on a giant that all of its members have won from.
//   `State.start_raid` refuses it, and stakes.stet has that proved of every route too.
// - More people visit a raid than it has places, or a raider's place goes to someone else.
//   `State.rules` refuses both, and has places.stet proved of every route.
// - A raid's health or loot grows or shrinks after its start, or its party changes after its end.
//   `State.rules` refuses those.
// - A player makes up a giant, or its loot changes during a raid. `State.rules` refuses both.
// - A new name carries a control character to another player. `State.rules` refuses it.
// - A stranger changes someone's list of the guilds that they've joined. That list has its own
//   index, and `State.rules` lets only a member rename a guild or remove a member.
// - A stranger sees or changes a guild. Its rows are only given out for a Viewer (access.stet), as
//   privacy.stet proves, and `State.rules` refuses the change.
// - A deleted account still leads a guild, or its invitations still work. `State.delete_account`
//   claims to leave it in no guild, and a claim below allows no other way to delete one.
// - A deleted account's invitations hold their places for good, or hold up other writes.
//   `State.clear_invitations` clears them in small changes, and claims to stop only when none is
//   left.
// - An account is deleted without its password. Claims below have every deletion check that first.
// - A stranger takes away the reply to someone's retry. `State.remove_from_guild` claims to do that
//   just to a member who goes, and a claim below lets nothing else do it.

import cores
import settings
import system
import server/auth
import server/config
import server/http
import server/members
import server/saved_state
import ./accounts
import ./giant_routes
import ./guild_routes
import ./raid_routes
import ./state { database, designer_role, operator_role, State }

// `clean_up_removed` runs some time after an account has gone, which is too late to end its rights.
claim never uses members.remove_account except [State.delete_account]

// An account is only deleted by a request that has shown its password.
claim before State.delete_account(_, _) inside accounts.leave {
  members.confirm_password returned _
}

claim never uses State.delete_account except [accounts.leave]

claim never uses saved_state.Tx.withhold_stored_responses except [State.remove_from_guild]

fn add_routes(edit router: http.Router<Text>) {
  accounts.add_routes(edit router)
  giant_routes.add_routes(edit router)
  guild_routes.add_routes(edit router)
  raid_routes.add_routes(edit router)
  router.health("/healthz", () => true)
}

fn sign_in(request: http.SignInRequest) -> auth.SignIn<Text> {
  members.identify_caller(request, database.members())
}

fn main() {
  system.private_file_modes()  // so that this machine's other users can't read what it saves
  host = settings.host("HOST") else "127.0.0.1"
  port = settings.port("PORT") else 8080
  http_config = http.Config { max_body: 65_536, staff_role: designer_role }

  // Check the settings first, since opening the data may upgrade it, and that can't be undone.
  http_config.validate(host)
  with saved_state.Store = database.open() {
    members.add_admin_from_env("OPERATOR_NAME", "OPERATOR_PASSWORD", database, operator_role)
    cores.each(config.core_count(port), _ => {
      http.serve(
        host,
        port,
        http_config,
        sign_in,
        http.coded_errors,
        add_routes,
        store: database.upkeep(),
      )
    })
  }
}
