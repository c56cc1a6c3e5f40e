// Deletes 99 accounts that 20,000 guilds have each invited, on the built server. Setting that up
// takes two million requests and about ten minutes, so the gate doesn't run this. To run it:
//
//     stet build
//     PROGRAM=tmp/main DATA=$(mktemp -d) URL=http://127.0.0.1:8080 stet run slow/invitations.stet
import client
import exec
import tasks
import ../test/served { Player, sign_up, start }

// Tries this invitation until there's room for it. Each try is a write, and most have to be quick.
fn invite_within_a_minute(leader: Player, guild: Str, name: Str) {
  began = Clock.monotonic()
  var times = List<Duration>()
  loop {
    sent = Clock.monotonic()
    has_room = leader.invite(guild, name)
    times.push(Clock.monotonic() - sent)
    if has_room { break }
    if sent - began > 60s { panic("a deleted account still holds a place") }
    _ = tasks.sleep(50ms)
  }

  typical = times.sorted()[times.size / 2]
  Console.print("there was room after {Clock.monotonic() - began}, and a write took {typical}")
  if typical >= 100ms { panic("other players' writes are slow") }
}

fn main() {
  var server = start(shows_log: false)  // It would have a line for each request.
  with Http = client.new_pool() {
    invitees = List.filled_by(99, at => sign_up("invitee{at}"))
    strangers = List.filled_by(200, at => sign_up("stranger{at}"))
    guilds = tasks.map(strangers, stranger => List.filled_by(100, _ => {
      guild = stranger.found_guild()
      for at in 0..99 {
        if not stranger.invite(guild, "invitee{at}") { panic("a new guild is full") }
      }

      guild
    }))

    // Guilds are cleared oldest first, so these two are the last.
    ann = sign_up("ann")
    (first, second) = (ann.found_guild(), ann.found_guild())
    for at in 0..98 {
      for guild in [first, second] { _ = ann.invite(guild, "stranger{at}") }
    }

    _ = ann.invite(first, "invitee0")
    _ = ann.invite(second, "invitee98")
    if ann.invite(first, "stranger199") { panic("the guild isn't full") }

    invitees[0].delete_account()
    invite_within_a_minute(ann, first, "stranger199")

    for invitee in invitees[1..] { invitee.delete_account() }
    _ = exec.stop(server, :kill, 0s)
    server = start(shows_log: false)
    invite_within_a_minute(ann, second, "stranger199")

    // Filling them all again would take as long as before, so this tries one of each stranger's.
    _ = tasks.map_index(200, at => {
      for step in 1..=99 {
        if not strangers[at].invite(guilds[at][at % 100], "stranger{(at + step) % 200}") {
          panic("a deleted account still holds a place")
        }
      }
    })
  }

  _ = exec.stop(server, :term, 10s)
}
