// What the scripts share: starting the built server, and calling it as its players do. The
// program's path is in PROGRAM, and its address in URL.
import exec
import json { Json }
import settings
import web

const operator = "operator"
const password = "a long password"

data Session is Json { token: Text }
data Made is Json { id: Text }

// Starts the server, and waits until it says that it's ready.
pub fn start(shows_log: Bool = true) -> exec.Child {
  program = settings.program("PROGRAM") else panic("PROGRAM isn't set")
  options = exec.Start {
    output: :pipe,
    error: if shows_log { :inherit } else { :default },
    overrides: exec.any_environment(),
    settings: [
      exec.EnvVar { name: "OPERATOR_NAME", value: operator },
      exec.EnvVar { name: "OPERATOR_PASSWORD", value: password },
    ],
  }

  :started(server) = exec.start(program, options) else panic("the server didn't start")
  if Exec.stream(server, :output)?.next() is none { panic("the server didn't start") }
  server
}

// Someone who's signed in.
pub data Player { name: Text, api: web.Client }

pub fn sign_up(name: Str) -> Player { sign_in("/join", name) }

pub fn log_in_as_operator() -> Player { sign_in("/login", operator) }

fn sign_in(path: Url, name: Str) -> Player {
  url = settings.url("URL") else panic("URL isn't set")
  var api = web.Client { site: web.site(url) }
  login = json.object().put("name", name).put("password", password).finish()
  api.auth = web.bearer_from_secret(copy api.post_json<Session>(path, login).token, url)
  Player { name, api }
}

pub fn Player.delete_account(self) {
  body = json.object().put("password", password).finish()
  _ = @api.request("/me", web.Request { method: "DELETE", body: :json(body) })
}

// Returns the id of what was made.
pub fn Player.create(self, path: Url, body: json.Whole) -> Text {
  @api.post_json<Made>(path, body).id
}

// Sends a request that may be refused.
pub fn Player.status_of(self, path: Url, call: web.Request) -> Int {
  :response(reply) = @api.send(path, call) else panic("there was no reply")
  reply.status
}

// Returns the guild's id.
pub fn Player.found_guild(self) -> Text { @create("/guilds", `{"name": "Owls"}`) }

// Returns false if the roster is full.
pub fn Player.invite(self, guild: Str, name: Str) -> Bool {
  status = @status_of("/guilds/{guild}/invitations/{name}", web.Request { method: "PUT" })
  if status is not 204 | 409 { panic("an invitation got {status}") }
  status == 204
}

// The leader invites the player, who accepts.
pub fn Player.recruit(self, guild: Str, player: Player) {
  if not @invite(guild, player.name) { panic("the roster is full") }
  _ = player.api.post("/guilds/{guild}/members", :empty)
}

pub fn Player.remove(self, guild: Str, player: Player) {
  _ = @api.request("/guilds/{guild}/members/{player.name}", web.Request { method: "DELETE" })
}
