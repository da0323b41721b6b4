// Two houses flood a chronicle on the built server, and then leave. That's for what a simulation
// can't show: real limits on memory and CPU time. It takes about a quarter of an hour, so the gate
// doesn't run it. README.md gives its command.
import exec
import json { Json }
import settings
import web

data Login is Json { name: Text, password: Text }
data Joined is Json { token: Text }
data Game is Json { id: Text, invitation: Text }
data Games is Json { games: List<json.RawJson> }
data Proposal is Json { id: Text }

const charter = `
  {"name":"Plain","seed":1,"realms":[
    {"name":"A","law":{"order":"eldest"}},
    {"name":"B","law":{"order":"eldest"}},
    {"name":"C","law":{"order":"eldest"}}]}
  `

// Starts the server, and waits until it says that it's ready.
fn start(memory: Setting) -> exec.Child {
  program = settings.program("PROGRAM") else panic("PROGRAM isn't set")
  options = exec.Start {
    output: :pipe,
    settings: [exec.EnvVar { name: "STET_MEMORY", value: memory }],
    overrides: exec.any_environment(),
  }

  :started(server) = exec.start(program, options) else panic("the server didn't start")
  if Exec.stream(server, :output)?.next() is none { panic("the server didn't start") }
  server
}

fn sign_up(name: Str) -> web.Client {
  url = settings.url("URL") else panic("URL isn't set")
  var api = web.Client { site: web.site(url) }
  token = api.post_json<Joined>("/join", json.encode(Login { name, password: "a long password" }))
  api.auth = web.bearer_from_secret(copy token.token, url)
  api
}

// Returns the id of a game in 1201. Ann is ready, so Bo's leaving will end that year.
fn begin(ann: web.Client, bo: web.Client) -> Text {
  Game { id, invitation } = ann.post_json<Game>("/games", charter)
  joining = json.object().put("invitation", invitation).finish()
  _ = bo.post_json<json.RawJson>("/games/{id}/players", joining)
  _ = ann.post_json<json.RawJson>("/games/{id}/start", "\{}")
  for player in [ann, bo] {
    _ = player.post_json<json.RawJson>("/games/{id}/ready", `{"year":1200}`)
  }

  _ = ann.post_json<json.RawJson>("/games/{id}/ready", `{"year":1201}`)
  id
}

// Betroths Ann's Helena (9) to Bo's Lucan (22), and breaks that, 270,000 times. Returns false if
// the server refuses a request first.
fn flood(ann: web.Client, bo: web.Client, id: Str) -> Bool {
  {
    for round in 0..270_000 {
      offer = `{"suitor":9,"partner":22,"children_join":0}`
      made = ann.post_json<Proposal>("/games/{id}/proposals", offer)
      _ = bo.post_json<json.RawJson>("/games/{id}/proposals/{made.id}/accept", "\{}")
      (breaker, person) = if round % 2 == 0 { (ann, 9) } else { (bo, 22) }
      _ = breaker.request("/games/{id}/betrothals/{person}", web.Request { method: "DELETE" })
    }

    true
  } catch _ {
    false
  }
}

fn status_of(api: web.Client, method: Literal, path: Url) -> Int {
  Int(api.send(path, web.Request { method }).status() else panic("the server didn't answer"))
}

fn main() {
  var server = start("4G")
  (ann, bo) = (sign_up("ann"), sign_up("bo"))
  for fills_up in [true, false] {
    memory: Setting = if fills_up { "24M" } else { "4G" }
    _ = exec.stop(server, :kill, 0s)
    server = start(memory)
    id = begin(ann, bo)
    if flood(ann, bo, id) == fills_up { panic("the flood didn't end as expected") }
    if status_of(bo, "DELETE", "/games/{id}/players/me") != 204 { panic("Bo can't leave") }
    if status_of(ann, "DELETE", "/games/{id}/players/me") != 204 { panic("Ann can't leave") }

    _ = exec.stop(server, :kill, 0s)
    server = start(memory)
    is_gone = ann.get_json<Games>("/games").games.is_empty()
      and status_of(ann, "GET", "/games/{id}") == 404
      and status_of(ann, "GET", "/games/{id}/chronicle") == 404
    if not is_gone { panic("the game came back") }
  }

  _ = exec.stop(server, :term, 10s)
}
