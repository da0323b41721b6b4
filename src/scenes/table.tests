// Steps that the tests of the whole server share.
import json { Json }
import server/private_rows
import server/rules
import server/saved_state
import server/scenarios { Reply, TestClient, anonymous, as_user, kill, main_host, start }
import ../chronicle { Entry }
import ../game { Game }
import ../matches { Match }
import ../state { database }
import ../views { PersonView }
import ./drafts { Draft }

pub fn sign_up(name: Str) -> TestClient {
  as_user(name).with_login(anonymous().post("/join", "name={name}&password={name}+password", :form))
}

pub fn log_in(name: Str) -> TestClient {
  as_user(name)
    .with_login(anonymous().post("/login", "name={name}&password={name}+password", :form))
}

// Returns a refusal's status and code, as in "409 too_late".
pub fn refusal(reply: Reply) -> Text { "{reply.status()} {reply.text_at("error")}" }

pub fn create(host: TestClient, charter: Draft) -> Reply {
  host.post("/games", json.encode(charter))
}

// A game and its players. The host has house 0, and the guests have the next ones.
pub data Table { host: TestClient, guests: List<TestClient>, path: Text, invitation: Text }

// Returns the table of a game that nobody has joined, given the reply to `create`.
pub fn Table.of(host: TestClient, created: Reply) -> Table {
  path = "/games/{created.text_at("id")}"
  Table { host, guests: [], path, invitation: created.text_at("invitation") }
}

// Signs up the players, the first of whom is the host, and seats them in a new game.
pub fn gather(charter: Draft, names: [Str] = ["ann", "bo"]) -> Table {
  seat(names.map(name => sign_up(name)), charter)
}

fn seat(players: [TestClient], charter: Draft) -> Table {
  table = Table { ..Table.of(players[0], create(players[0], charter)), guests: players[1..] }
  for at, guest in table.guests { expect table.join(guest).int_at("your_house") == at + 1 }
  table
}

// Gathers a game, and starts it.
pub fn begin(charter: Draft, names: [Str] = ["ann", "bo"]) -> Table {
  table = gather(charter, names)
  expect table.start(table.host).text_at("status") == "playing"
  table
}

// Starts a second game between the same players, whose history can be compared with this one's.
pub fn Table.twin(self, charter: Draft) -> Table {
  twin = seat(@players(), charter)
  started = twin.start(twin.host)
  expect started.status() == 200 and started.int_at("seed") == charter.seed
  twin
}

pub fn Table.players(self) -> List<TestClient> { [@host] + @guests }

// Returns the player of house 1.
pub fn Table.guest(self) -> TestClient { @guests[0] }

data Joining is Json { invitation: Text, house: Int? }

pub fn Table.join(self, player: TestClient, house: Int? = none) -> Reply {
  player.post("{@path}/players", json.encode(Joining { invitation: @invitation, house }))
}

pub fn Table.start(self, player: TestClient) -> Reply { player.post("{@path}/start", "") }

pub fn Table.leave(self, player: TestClient) -> Reply { player.delete("{@path}/players/me") }

pub fn Table.year(self) -> Int { @host.get(@path).int_at("year") }

pub fn Table.ready(self, player: TestClient, year: Int) -> Reply {
  player.post("{@path}/ready", json.object().put("year", year).finish())
}

// The year ends when the last of the players is ready, and not before.
pub fn Table.end_year(self) {
  year = @year()
  for at, player in @players() {
    is_last = at == @guests.size
    expect @ready(player, year).int_at("year") == if is_last { year + 1 } else { year }
  }
}

pub fn Table.play_until(self, year: Int) {
  while @year() < year { @end_year() }
}

// Restarts the server on a game that `change` has edited, with the entries that it returns added.
// That's for what an earlier release could save, or what would take too many requests.
pub fn Table.restart_with(self, change: pure fn(edit Game) -> List<Entry>) {
  id = @path.trim_prefix("/games/")
  kill()
  main_host().run_function(() => {
    with saved_state.Store = database.open_in("data") {
      database.change(rules.no_caller(), (state, _) => {
        stored = state.games.get(id) else panic("no such game")
        var game: Game =
          copy (stored.read(private_rows.read_as(id)) else panic("a game owns its row"))
        entries = change(edit game)
        state.save(id, game, entries)
      })

      database.close()
    }
  })

  start([])
}

pub fn Table.members(self, house: Int) -> List<PersonView> {
  reply = @host.get("{@path}/people?house={house}&alive=true")
  json.try_decode<List<PersonView>>(reply.json_at("people")) else panic("unreadable people")
}

pub fn Table.person(self, id: Int) -> PersonView {
  reply = @host.get("{@path}/people")
  json.try_decode<PersonView>(reply.json_at("people.{id}")) else panic("no such person")
}

pub fn Table.matches(self, player: TestClient, id: Int) -> Reply {
  player.get("{@path}/people/{id}/matches")
}

// Returns the matches for one of the host's nobles.
pub fn Table.matches_for(self, id: Int) -> List<Match> {
  json.try_decode<List<Match>>(@matches(@host, id).json_at("matches"))
    else panic("unreadable matches")
}

pub fn Table.match_with(self, id: Int, other: Int) -> Match {
  @matches_for(id).first_where(one => Int(one.person.id) == other) else panic("no such match")
}

// Returns the first page of the chronicle, as it was sent.
pub fn Table.chronicle(self) -> Reply { @host.get("{@path}/chronicle") }

// Returns the chronicle's entries for one year.
pub fn Table.entries(self, year: Int) -> List<Entry> {
  reply = @host.get("{@path}/chronicle?since={year}")
  since = json.try_decode<List<Entry>>(reply.json_at("entries")) else panic("unreadable entries")
  since.filter(entry => entry.year == year)
}

// Returns the name of a living person's spouse, or none if they're single.
pub fn Table.spouse_of(self, id: Int) -> Text? {
  person = @person(id)
  expect person.died is none
  @person(Int(try person.spouse)).name
}

pub fn Table.prestige(self) -> List<Int> {
  game = @host.get(@path)
  List.filled_by(game.int_at("houses.size"), house => game.int_at("houses.{house}.prestige"))
}

// Returns how many proposals are listed for the host, and how many for the guest.
pub fn Table.proposal_counts(self) -> List<Int> {
  @players().map(player => player.get("{@path}/proposals").int_at("proposals.size"))
}

// Returns a single adult of the host's house, and one of `with_house` to propose them to.
pub fn Table.couple(self, with_house: Int) -> (Int, Int) {
  (suitors, partners) = (@members(0).filter(is_single), @members(with_house).filter(is_single))
  for suitor in suitors {
    partner = partners.first_where(person => person.sex != suitor.sex) else continue
    return (Int(suitor.id), Int(partner.id))
  }

  panic("these houses have no couple")
}

fn is_single(person: PersonView) -> Bool {
  person.age >= 16 and person.spouse is none and person.betrothal is none
}

data Offer is Json { suitor: Int, partner: Int, children_join: Int }

pub fn Table.propose(self, player: TestClient, couple: (Int, Int), children_join: Int) -> Reply {
  (suitor, partner) = couple
  player.post("{@path}/proposals", json.encode(Offer { suitor, partner, children_join }))
}

// Accepts the proposal that `made` was the reply to.
pub fn Table.accept(self, player: TestClient, made: Reply) -> Reply {
  player.post("{@path}/proposals/{made.text_at("id")}/accept", "")
}

// Withdraws or declines the proposal that `made` was the reply to.
pub fn Table.cancel(self, player: TestClient, made: Reply) -> Reply {
  player.delete("{@path}/proposals/{made.text_at("id")}")
}

fn Table.youngest(self) -> PersonView {
  copy (@members(0).min_by(person => person.age) else panic("the house is extinct"))
}

// Betroths the host's youngest to one of the guest's house, and returns their id.
pub fn Table.betroth_a_child(self) -> Int {
  child = @youngest()
  partner = @members(1).last_where(person => person.sex != child.sex and person.spouse is none)
    else panic("these houses have no couple")
  made = @propose(@host, (Int(child.id), Int(partner.id)), children_join: 0)
  expect @accept(@guest(), made).text_at("entries.0.kind") == "betrothal"
  Int(child.id)
}

pub fn Table.break_off(self, player: TestClient, id: Int) -> Reply {
  player.delete("{@path}/betrothals/{id}")
}

pub fn Table.name_guardian(self, player: TestClient, ward: Int, guardian: Int) -> Reply {
  body = json.object().put("ward", ward).put("guardian", guardian).finish()
  player.post("{@path}/wardships", body)
}

// Orders that the host's youngest be the ward of the first of the guest's house.
pub fn Table.foster_a_child(self, player: TestClient) -> Reply {
  @name_guardian(player, Int(@youngest().id), Int(@members(1)[0].id))
}

pub fn Table.renounce(self, player: TestClient, id: Int, realm: Int) -> Reply {
  player.post("{@path}/renunciations", json.object().put("person", id).put("realm", realm).finish())
}

// Orders the first realm's ruler to renounce it.
pub fn Table.abdicate(self, player: TestClient) -> Reply { @renounce(player, @ruler(0), 0) }

pub fn Table.take_back(self, player: TestClient, id: Int, realm: Int) -> Reply {
  player.delete("{@path}/renunciations/{id}/{realm}")
}

// Returns the id of whoever holds a realm's crown.
pub fn Table.ruler(self, realm: Int) -> Int {
  @host.get(@path).int_at("realms.{realm}.titles.0.holder.id")
}

// Returns the ids of those who hold a realm's titles, the crown's first.
pub fn Table.holders(self, realm: Int) -> List<Int> {
  reply = @host.get(@path)
  size = reply.int_at("realms.{realm}.titles.size")
  List.filled_by(size, at => reply.int_at("realms.{realm}.titles.{at}.holder.id"))
}

// Returns the ids of those in line for a realm's crown, or for its title at position `title`.
pub fn Table.line(self, realm: Int, title: Int = 0) -> List<Int> {
  reply = @host.get("{@path}/realms/{realm}/succession")
  size = reply.int_at("titles.{title}.line.size")
  List.filled_by(size, at => reply.int_at("titles.{title}.line.{at}.person.id"))
}
