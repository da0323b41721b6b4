// Plays the largest game on the built server, for what a simulation can't show: real sockets, files
// and CPU limits. It runs in an empty folder, with the program's path in PROGRAM and its address in
// URL.
import exec
import json { Json }
import settings
import unix
import web

data Login is Json { name: Text, password: Text }
data Joined is Json { token: Text }
data Law { order: Text, lands: Text }
data Realm { name: Text, law: Law, lands: List<Text> }
data Charter is Json { name: Text, realms: List<Realm>, years: Int, seed: Int }
data Game is Json { id: Text, status: Text, year: Int }
data Person { id: Int, age: Int, blood: List<Int>, titles: List<Text> }
data People is Json { people: List<Person> }
data Mention { id: Int }
data Match { person: Mention, answer: Text? }
data Matches is Json { matches: List<Match> }
data Offer is Json { suitor: Int, partner: Int, children_join: Int }
data Renunciation is Json { person: Int, realm: Int }
data Entry { kind: Text }
data Page is Json { entries: List<Entry>, next: Text? }

// Starts the server, and waits until it says that it's ready.
fn start() -> exec.Child {
  program = settings.program("PROGRAM") else panic("PROGRAM isn't set")
  options = exec.Start { output: :pipe, error: :inherit, overrides: exec.any_environment() }
  :started(server) = exec.start(program, options) else panic("the server didn't start")
  if Exec.stream(server, :output)?.next() is none { panic("the server didn't start") }
  server
}

fn largest_charter() -> Charter {
  realms = List.filled_by(8, realm => Realm {
    name: "Realm {realm}".pad_end(40, '.'),
    law: Law { order: ["eldest", "youngest", "seniority"][realm % 3], lands: "divided" },
    lands: List.filled_by(4, land => "Land {realm}{land}".pad_end(40, '.')),
  })

  Charter { name: "Eight Crowns", realms, years: 200, seed: (1 << 53) - 1 }
}

// Proposes the house's youngest to their best match who is willing.
fn court(api: web.Client, id: Str) {
  nobles = api.get_json<People>("/games/{id}/people?house=0&alive=true").people
  suitor = nobles.min_by(person => person.age) else return
  matches = api.get_json<Matches>("/games/{id}/people/{suitor.id}/matches").matches
  best = matches.first_where(one => one.answer == "willing") else return
  offer = Offer { suitor: suitor.id, partner: best.person.id, children_join: 0 }
  _ = api.post_json<json.RawJson>("/games/{id}/proposals", json.encode(offer))
}

// Has each adult of the house with no title renounce every claim, and then ask for them all back.
// The house gets ten.
fn waver(api: web.Client, id: Str) {
  nobles = api.get_json<People>("/games/{id}/people?house=0&alive=true").people
  claims = nobles
    .filter(person => person.age >= 16 and person.titles.is_empty())
    .flat_map(person => person.blood.map(realm => Renunciation { person: person.id, realm }))
  if claims.size <= 10 { panic("the house has too few claims") }

  for one in claims {
    _ = api.post_json<json.RawJson>("/games/{id}/renunciations", json.encode(one))
  }

  for at, one in claims {
    path: Url = "/games/{id}/renunciations/{one.person}/{one.realm}"
    status = api.send(path, web.Request { method: "DELETE" }).status()
    if status != if at < 10 { 200 } else { 409 } { panic("a take-back got the wrong answer") }
  }
}

fn play(api: web.Client) -> Game {
  id = api.post_json<Game>("/games", json.encode(largest_charter())).id
  var game = api.post_json<Game>("/games/{id}/start", json.object().finish())
  while game.status == "playing" {
    if game.year % 5 == 0 { court(api, id) }
    if game.year == 1399 { waver(api, id) }
    game = api.post_json<Game>("/games/{id}/ready", json.object().put("year", game.year).finish())
  }

  game
}

fn read_everything(api: web.Client, id: Str) {
  _ = api.get_json<json.RawJson>("/games")
  _ = api.get_json<json.RawJson>("/games/{id}/people")
  for realm in 0..8 {
    _ = api.get_json<json.RawJson>("/games/{id}/realms/{realm}/succession")
  }

  var page = api.get_json<Page>("/games/{id}/chronicle?limit=500")
  if not page.entries.any(entry => entry.kind == "betrothal") { panic("nobody was betrothed") }
  while page.next is some(next) {
    page = api.get_json<Page>("/games/{id}/chronicle?limit=500&from={next}")
  }

  if page.entries.last()?.kind != "victory" { panic("the chronicle doesn't end with a victory") }
}

fn main() {
  url = settings.url("URL") else panic("URL isn't set")
  var api = web.Client { site: web.site(url) }, server = start()
  login = Login { name: "ann", password: "a long password" }
  token = api.post_json<Joined>("/join", json.encode(login)).token
  api.auth = web.bearer_from_secret(copy token, url)
  game = play(api)
  if game.year != 1400 { panic("the game didn't last 200 years") }

  // The game is really on the disk.
  _ = exec.stop(server, :kill, 0s)
  server = start()
  if api.get_json<Game>("/games/{game.id}") != game { panic("the game is lost") }
  read_everything(api, game.id)
  _ = api.request("/games/{game.id}/players/me", web.Request { method: "DELETE" })

  // On Windows, :term is a kill.
  stopped = exec.stop(server, :term, 10s)
  if stopped is not :exited(0) and Process.system() is not :windows {
    panic("the server didn't stop cleanly")
  }
}
