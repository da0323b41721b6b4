// The routes that show a game to its players.
import error
import json { Json }
import server/http { Request, SignedIn }
import server/verbs { Verbs }
import ./access
import ./chronicle { Entry }
import ./line_views { SuccessionView }
import ./matches { Match }
import ./refusal { Refusal }
import ./state { database }
import ./views { GameView, PersonView, ProposalView }
import ./world { HouseId, PersonId, RealmId, first_year }

pub fn add_routes(edit router: http.Router<Text>) {
  router.read("GET /games", list_games)
  router.read("GET /games/:id", show_game)
  router.read("GET /games/:id/people", list_people)
  router.read("GET /games/:id/people/:person/matches", list_matches)
  router.read("GET /games/:id/realms/:realm/succession", show_succession)
  router.read("GET /games/:id/chronicle", show_chronicle)
  router.read("GET /games/:id/proposals", list_proposals)
}

data Games is Json { games: List<GameView> }

fn list_games(caller: SignedIn<Text>, request: Request) -> Games {
  database.read(request, state => {
    ids = state.games.all_with_key(it => it.member, caller.id).keys()
    Games {
      games: ids.map(id => views.of_game(id, access.game_to_read(state, caller, id), caller.id)),
    }
  })
}

fn show_game(caller: SignedIn<Text>, request: Request, id: Str) -> GameView {
  database.read(
    request,
    state => views.of_game(id, access.game_to_read(state, caller, id), caller.id),
  )
}

data PeopleWanted is http.Query { house: u32?, alive: Bool? }
data People is Json { people: List<PersonView> }

fn list_people(caller: SignedIn<Text>, request: Request, id: Str, wanted: PeopleWanted) -> People {
  database.read(request, state => {
    world = access.game_to_read(state, caller, id).world
    var ids = world.everyone()
    if wanted.house is some(house) { ids.retain(one => world.person(one).house == HouseId(house)) }
    if wanted.alive is some(alive) { ids.retain(one => world.person(one).is_alive() == alive) }
    People { people: ids.map(one => views.of_person(world, one)) }
  })
}

data Matches is Json { matches: List<Match> }

fn list_matches(caller: SignedIn<Text>, request: Request, id: Str, person: u32) -> Matches {
  database.read(request, state => {
    game = access.game_to_read(state, caller, id)
    found = matches.for_noble(game, caller.id, PersonId(person)) catch Refusal(reason) {
      fail reason.to_error()
    }

    Matches { matches: found }
  })
}

fn show_succession(
  caller: SignedIn<Text>,
  request: Request,
  id: Str,
  realm: u32,
) -> SuccessionView {
  database.read(request, state => {
    world = access.game_to_read(state, caller, id).world
    if realm >= world.realms.size { fail error.not_found("this game has no such realm") }
    line_views.of_realm(world, RealmId(realm))
  })
}

type PageSize = Int where 1 <= it <= 500
data EntriesWanted is http.Query { since: Int = first_year, from: Text = "", limit: PageSize = 100 }
data Chronicle is Json { entries: List<Entry>, next: Text? }

fn show_chronicle(
  caller: SignedIn<Text>,
  request: Request,
  id: Str,
  wanted: EntriesWanted,
) -> Chronicle {
  database.read(request, state => {
    page = access.chronicle_page(state, caller, id, wanted.since, wanted.from, wanted.limit)
    Chronicle { entries: page.items, next: page.next }
  })
}

data Proposals is Json { proposals: List<ProposalView> }

fn list_proposals(caller: SignedIn<Text>, request: Request, id: Str) -> Proposals {
  database.read(request, state => {
    world = access.game_to_read(state, caller, id).world
    Proposals { proposals: world.proposals.map(proposal => views.of_proposal(world, proposal)) }
  })
}
