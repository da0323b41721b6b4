// The routes by which a player guides their house.
import json { Json }
import server/http { Created, Reply, Request, Response, SignedIn }
import server/saved_state { Tx }
import server/verbs { Verbs }
import ./chronicle { Entry }
import ./game { Command }
import ./play { Outcome }
import ./state { database, State }
import ./views
import ./world { HouseId, PersonId, RealmId }

pub fn add_routes(edit router: http.Router<Text>) {
  router.write("POST /games/:id/proposals", propose)
  router.write("POST /games/:id/proposals/:proposal/accept", accept)
  router.write("DELETE /games/:id/proposals/:proposal", cancel)
  router.write("DELETE /games/:id/betrothals/:person", break_betrothal)
  router.write("POST /games/:id/wardships", name_guardian)
  router.write("POST /games/:id/renunciations", renounce)
  router.write("DELETE /games/:id/renunciations/:person/:realm", take_back)
}

data Offer is Json { suitor: PersonId, partner: PersonId, children_join: HouseId }

fn propose(caller: SignedIn<Text>, request: Request, id: Str, offer: Offer) -> Response {
  database.write(request, caller, (state, tx) => {
    command = Command.propose(tx.new_id(), offer.suitor, offer.partner, offer.children_join)
    world = obey(edit state, tx, id, command).game.world
    made = world.proposals.last() else panic("the proposal was just added")
    Created(views.of_proposal(world, made)).respond()
  })
}

fn accept(caller: SignedIn<Text>, request: Request, id: Str, proposal: Str) -> Response {
  reply_with_entries(caller, request, id, :accept(proposal))
}

fn cancel(caller: SignedIn<Text>, request: Request, id: Str, proposal: Str) -> Response {
  database.write(request, caller, (state, tx) => {
    _ = obey(edit state, tx, id, :cancel(proposal))
    http.empty(204)
  })
}

fn break_betrothal(caller: SignedIn<Text>, request: Request, id: Str, person: u32) -> Response {
  reply_with_entries(caller, request, id, :break_betrothal(PersonId(person)))
}

data Wardship is Json { ward: PersonId, guardian: PersonId }

fn name_guardian(caller: SignedIn<Text>, request: Request, id: Str, sent: Wardship) -> Response {
  reply_with_entries(caller, request, id, :name_guardian(sent.ward, sent.guardian))
}

data Renunciation is Json { person: PersonId, realm: RealmId }

fn renounce(caller: SignedIn<Text>, request: Request, id: Str, sent: Renunciation) -> Response {
  reply_with_entries(caller, request, id, :renounce(sent.person, sent.realm))
}

fn take_back(
  caller: SignedIn<Text>,
  request: Request,
  id: Str,
  person: u32,
  realm: u32,
) -> Response {
  reply_with_entries(caller, request, id, :take_back(PersonId(person), RealmId(realm)))
}

data Happened is Json { entries: List<Entry> }

// Obeys a command, and replies with what that added to the chronicle.
fn reply_with_entries(
  caller: SignedIn<Text>,
  request: Request,
  id: Str,
  command: Command,
) -> Response {
  database.write(request, caller, (state, tx) => {
    http.json_of(200, Happened { entries: obey(edit state, tx, id, command).entries })
  })
}

fn obey(edit state: State, tx: Tx, id: Str, command: Command) -> Outcome {
  play.apply(edit state, tx, id, game => game.obey(tx.user_id, command))
}
