// What the scripts share. PROGRAM is the built server's path, and URL is where it will listen.
import exec
import json { Json }
import settings
import web

// Starts the server, and waits until it says that it's ready.
pub fn start(variables: List<exec.EnvVar> = []) -> exec.Child {
  program = settings.program("PROGRAM") else panic("PROGRAM isn't set")
  options = exec.Start {
    output: :pipe,
    error: :inherit,
    settings: variables,
    overrides: exec.any_environment(),
  }

  :started(server) = exec.start(program, options) else panic("the server didn't start")
  if Exec.stream(server, :output)?.next() is none { panic("the server didn't start") }
  server
}

fn server_url() -> Url { settings.url("URL") else panic("URL isn't set") }

fn client_with(take secret: Text) -> web.Client {
  url = server_url()
  web.Client { site: web.site(url), auth: web.bearer_from_secret(secret, url) }
}

data Session is Json { token: Text }

// Returns the captain's client. `path` is /join or /login.
pub fn sign_in(path: Url, name: Str) -> web.Client {
  login = json.object().put("name", name).put("password", "{name} password").finish()
  client_with(web.Client { site: web.site(server_url()) }.post_json<Session>(path, login).token)
}

pub data Team { captain: web.Client, gateway: web.Client }

data NewKey is Json { key: Text }

// Signs up a team, and gives its gateway a key.
pub fn Team.new(name: Str) -> Team {
  captain = sign_in("/join", name)
  gateway = client_with(captain.post_json<NewKey>("/keys", `{"label":"gateway"}`).key)
  Team { captain, gateway }
}

pub fn Team.mount(self, id: Int, beam: Str) {
  body = json.object().put("beam", beam).finish()
  _ = @captain.request("/sensors/{id}", web.Request { method: "PUT", body: :json(body) })
}

pub fn Team.zero(self, id: Int) {
  _ = @captain.request("/sensors/{id}/zero", web.Request { method: "POST" })
}

// A healthy sensor's report.
pub data CheckIn {
  id: Int,
  hears: List<Int>,
  timetable: Text?,
  boot: Int = 1,
  battery_percent: Int = 90,
  messages_sent: Int = 100,
  messages_missed: Int = 0,
}

pub data Batch is Json { gateway_hears: List<Int>, sensors: List<CheckIn> }
