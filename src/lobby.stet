// The routes for creating, joining, starting and leaving games.
import error
import json { Json }
import server/http { Created, Reply, Request, Response, SignedIn }
import server/jobs
import server/saved_state { Tx }
import server/verbs { Verbs }
import ./access
import ./charter { Charter, max_seed }
import ./conditions
import ./game { Game, Player }
import ./play
import ./refusal { Refusal }
import ./soundness { keeps_holders, keeps_promises }
import ./state { clear_leftover, database, State }
import ./views
import ./world { HouseId }

pub fn add_routes(edit router: http.Router<Text>) {
  router.write("POST /games", create)
  router.write("POST /games/:id/players", join)
  router.write("DELETE /games/:id/players/me", leave)
  router.background(
    () => jobs.when_due(database, state => state.leftovers.times(it => it.due), clear_leftover)
  )
}

fn create(caller: SignedIn<Text>, request: Request, charter: Charter) -> Response {
  if charter.repeats_a_name() {
    fail error.bad_request("each realm and land needs a name of its own", code: "repeated_name")
  }

  database.write(request, caller, (state, tx) => {
    id = tx.new_id()
    if state.games.has(id) { panic("a new id is in use") }
    host = Player { member: tx.user_id, name: member_name(tx), house: HouseId(0) }
    seed = charter.seed else Random.below(max_seed + 1)
    game = Game(charter, seed, tx.new_id(), host)
    state.save(id, game)
    Created(views.of_game(id, game.seen_by(tx.user_id), tx.user_id)).respond()
  })
}

data Joining is Json { invitation: Text, house: HouseId? }

fn join(caller: SignedIn<Text>, request: Request, id: Str, joining: Joining) -> Response {
  database.write(request, caller, (state, tx) => {
    var game = access.game_to_join(state, id, joining.invitation)
    game.join(tx.user_id, member_name(tx), joining.house) catch Refusal(reason) {
      fail reason.to_error()
    }

    state.save(id, game)
    Created(views.of_game(id, game.seen_by(tx.user_id), tx.user_id)).respond()
  })
}

fn leave(caller: SignedIn<Text>, request: Request, id: Str) -> Response {
  database.write(request, caller, (state, tx) => {
    tx.allow_when_full()  // Leaving may add rows, but it's also how room is freed.
    leave_game(edit state, tx, id)
    http.empty(204)
  })
}

fn leave_game(edit state: State, tx: Tx, id: Str) {
  claim if succeeds { state.games.differs_only_at(old state.games, id) }
  claim if succeeds { has_left(old state, state, tx, id) }

  _ = play.apply(edit state, tx, id, game => {
    spec was = game
    game.leave(tx.user_id)
    entries = game.end_year_if_due(tx.now)

    // Without this step, the proof takes a minute.
    prove conditions.changes_only_own_seat(was, game, tx.user_id)
    entries
  })
}

fn member_name(tx: Tx) -> Text { error.found(tx.members.get(tx.user_id)).name }

// Takes a member whose account was deleted out of their games. The library calls it as that member.
pub fn leave_all(edit state: State, edit tx: Tx, member: Str) {
  ids = state.games.all_with_key(it => it.member, member).keys()
  for done, id in ids {
    invariant every other: Text {
      if ids[..done].has(other) {
        has_left(old state, state, tx, other)
      } else {
        identical(state.games.row(other), (old state).games.row(other))
      }
    }

    leave_game(edit state, tx, id)
  }
}

// What the store's rules need to know of a game that the caller has left.
spec fn has_left(before: State, after: State, tx: Tx, id: Str) -> Bool {
  was = before.game(id) else return after.game(id) is none
  now = after.game(id) else return conditions.has_no_other_player(was, tx.user_id)
  now.world.seed == was.world.seed
    and keeps_holders(was.world, now.world)
    and keeps_promises(was.world, now.world)
    and conditions.keeps_final_renunciations(was.world, now.world)
    and conditions.changes_only_own_seat(was, now, tx.user_id)
    and (now.world == was.world or ends_on_time(was, now, tx.now))
}

spec fn ends_on_time(was: Game, now: Game, time: Moment) -> Bool {
  :playing(deadline) = was.phase else return false
  now.world.year == was.world.year + 1
    and (deadline <= time or every player in now.players { player.ready_for == was.world.year })
}
