// Deletes 99 accounts that 20,000 guilds have each invited, on the built server. Setting that up
// takes two million requests and about ten minutes, so the gate doesn't run this. To run it:
//
//     stet build
//     PROGRAM=tmp/main DATA=$(mktemp -d) URL=http://127.0.0.1:8080 stet run slow/invitations.stet
import client
import exec
import json { Json }
import settings
import tasks
import web

data Session is Json { token: Text }
data Made is Json { id: Text }

const password = "a long password"

// Starts the server, and waits until it says that it's ready.
fn start() -> exec.Child {
  program = settings.program("PROGRAM") else panic("PROGRAM isn't set")
  options = exec.Start { output: :pipe, overrides: exec.any_environment() }
  :started(server) = exec.start(program, options) else panic("the server didn't start")
  if Exec.stream(server, :output)?.next() is none { panic("the server didn't start") }
  server
}

fn sign_up(name: Str) -> web.Client {
  url = settings.url("URL") else panic("URL isn't set")
  var api = web.Client { site: web.site(url) }
  login = json.object().put("name", name).put("password", password).finish()
  api.auth = web.bearer_from_secret(copy api.post_json<Session>("/join", login).token, url)
  api
}

fn delete_account(player: web.Client) {
  body = json.object().put("password", password).finish()
  _ = player.request("/me", web.Request { method: "DELETE", body: :json(body) })
}

fn found_guild(leader: web.Client) -> Text {
  leader.post_json<Made>("/guilds", `{"name": "Owls"}`).id
}

// Returns false if the roster is full.
fn invite(leader: web.Client, guild: Str, name: Str) -> Bool {
  call = web.Request { method: "PUT" }
  :response(reply) =
    leader.send("/guilds/{guild}/invitations/{name}", call) else panic("there was no reply")
  if reply.status is not 204 | 409 { panic("an invitation got {reply.status}") }
  reply.status == 204
}

// Tries this invitation until there's room for it. Each try is a write, and most have to be quick.
fn invite_within_a_minute(leader: web.Client, guild: Str, name: Str) {
  began = Clock.monotonic()
  var times = List<Duration>()
  loop {
    sent = Clock.monotonic()
    has_room = invite(leader, guild, name)
    times.push(Clock.monotonic() - sent)
    if has_room { break }
    if sent - began > 60s { panic("a deleted account still holds a place") }
    _ = tasks.sleep(50ms)
  }

  typical = times.sorted()[times.size / 2]
  Console.print("there was room after {Clock.monotonic() - began}, and a write took {typical}")
  if typical >= 100ms { panic("other players' writes are slow") }
}

fn main() {
  var server = start()
  with Http = client.new_pool() {
    invitees = List.filled_by(99, at => sign_up("invitee{at}"))
    strangers = List.filled_by(200, at => sign_up("stranger{at}"))
    guilds = tasks.map(strangers, stranger => List.filled_by(100, _ => {
      guild = found_guild(stranger)
      for at in 0..99 {
        if not invite(stranger, guild, "invitee{at}") { panic("a new guild is full") }
      }

      guild
    }))

    // Guilds are cleared oldest first, so these two are the last.
    ann = sign_up("ann")
    (first, second) = (found_guild(ann), found_guild(ann))
    for at in 0..98 {
      for guild in [first, second] { _ = invite(ann, guild, "stranger{at}") }
    }

    _ = invite(ann, first, "invitee0")
    _ = invite(ann, second, "invitee98")
    if invite(ann, first, "stranger199") { panic("the guild isn't full") }

    delete_account(invitees[0])
    invite_within_a_minute(ann, first, "stranger199")

    for invitee in invitees[1..] { delete_account(invitee) }
    _ = exec.stop(server, :kill, 0s)
    server = start()
    invite_within_a_minute(ann, second, "stranger199")

    // Filling them all again would take as long as before, so this tries one of each stranger's.
    _ = tasks.map_index(200, at => {
      for step in 1..=99 {
        if not invite(strangers[at], guilds[at][at % 100], "stranger{(at + step) % 200}") {
          panic("a deleted account still holds a place")
        }
      }
    })
  }

  _ = exec.stop(server, :term, 10s)
}
