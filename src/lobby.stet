// The routes for creating, joining, starting and leaving games.
import error
import json { Json }
import uuid
import server/http { Created, Reply, Request, Response, SignedIn }
import server/saved_state { Tx }
import server/verbs { Verbs }
import ./access
import ./charter { Charter, max_seed }
import ./game { Game, Player }
import ./state { database, State }
import ./world { HouseId }

pub fn add_routes(edit router: http.Router<Text>) { router.write("POST /games", create) }

data NewGame is Json { id: Text, name: Text, invitation: Text }

fn create(caller: SignedIn<Text>, request: Request, charter: Charter) -> Response {
  if charter.repeats_a_name() {
    fail error.bad_request("each realm and land needs a name of its own", code: "repeated_name")
  }

  database.write(request, caller, (state, tx) => {
    id = tx.new_id()
    host = Player { member: tx.user_id, name: member_name(tx), house: HouseId(0) }
    invitation = "{uuid.v4(Random.bytes(16))}"
    state.save(id, Game(charter, Random.below(max_seed + 1), invitation, host))
    Created(NewGame { id, name: charter.name, invitation }).respond()
  })
}

fn member_name(tx: Tx) -> Text { error.found(tx.members.get(tx.user_id)).name }

// Takes a member whose account was deleted out of their games. The library calls it as that member.
pub fn leave_all(edit state: State, edit tx: Tx, member: Str) {
  for id in state.games.all_with_key(it => it.member, member).keys() {
    var game = access.game_to_change(state, tx, id)
    game.leave(member)
    state.save(id, game)
  }
}
