// The routes and the job that move a game through its years.
import json { Json }
import server/http { Request, Response, SignedIn }
import server/jobs
import server/saved_state { Tx }
import server/verbs { Verbs }
import ./access
import ./game { Game }
import ./play
import ./state { database, State }
import ./views

pub fn add_routes(edit router: http.Router<Text>) {
  router.write("POST /games/:id/start", start)
  router.write("POST /games/:id/ready", set_ready)
  router.background(
    () => jobs.when_due(database, state => state.games.times(it => it.year_ends), end_year)
  )
}

fn start(caller: SignedIn<Text>, request: Request, id: Str) -> Response {
  database.write(request, caller, (state, tx) => {
    outcome = play.apply(edit state, tx, id, game => game.start(tx.user_id, tx.now))
    http.json_of(200, views.of_game(id, outcome.game, tx.user_id))
  })
}

// It names the year, so that a repeated or late request can't give up the next one.
data Readiness is Json { year: Int, ready: Bool = true }

fn set_ready(caller: SignedIn<Text>, request: Request, id: Str, sent: Readiness) -> Response {
  claim before Game.set_ready(_, _, year, is_ready) { year == sent.year and is_ready == sent.ready }

  database.write(request, caller, (state, tx) => {
    outcome = play.apply(edit state, tx, id, game => {
      game.set_ready(tx.user_id, sent.year, sent.ready)
      game.end_year_if_due(tx.now)
    })

    http.json_of(200, views.of_game(id, outcome.game, tx.user_id))
  })
}

fn end_year(edit state: State, edit tx: Tx, id: Str) {
  var game = access.game_past_deadline(state, tx, id)
  entries = game.end_year_if_due(tx.now)
  state.save(id, game, entries)
}
