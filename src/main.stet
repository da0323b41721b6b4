// Heirs and Marriages, a dynasty game served over HTTP.
//
// What enforces each rule that must always hold. NOTES.md gives the rules in full, under the same
// headings and numbers.
//
// Titles
//  1. A title passes to the right heir. See the claims in titles.stet, lines.stet and
//     succession.stet. line_order.stet and dealing_spec.stet state the law, and herald.tests has a
//     model.
//  2. Nobody stands twice in a line. `lines.of_title` claims it.
//  3. The order of deaths changes no heir. See `deaths.order_of_deaths_is_ignored`.
//  4. Blood is descent from the founder. `Game` claims that its world is sound, and
//     `lineage.blood_is_descent` says what follows.
//  5. No holder is unseated. See `State.rules`.
//  6. A renunciation is final after its year, and take-backs are limited. See `State.rules`.
//
// Marriages
//  7. Only a house's own proposals hold its nobles back. `matchmaking.held_back` decides who, and
//     `marry_the_unmatched` has the claim. game.tests tries whole years, with rivals too.
//  8. A betrothal is exclusive, and is kept or paid for. A sound world has
//     `soundness.are_exclusive`, and `State.rules` says how one may end.
//  9. Only a forfeit takes prestige. See `State.rules`. In a sound world, no house has less than 0.
// 10. The lists of matches and proposals are exact. See the claims of `matches.for_noble` and
//     `Game.seen_by`.
//
// Years
// 11. A year passes once, and not too soon. See `State.rules`. The server's tests try crashes.
// 12. A year can always end. `Game.end_year_if_due` claims that it terminates and never panics.
// 13. A seed gives one history. All luck comes from the seed, and game.tests replays whole games.
//
// Players and games
// 14. Nobody gives orders for another house. `State.rules` holds every route to conditions.stet.
// 15. Games and their secrets stay hidden. See access.stet and privacy.stet.
// 16. A player can leave, and only an empty game is deleted. See `State.rules`, which also limits
//     how much of a chronicle one change removes, and has the rest wait for `state.clear_leftover`.
// 17. Names can be seen, and aren't repeated. charter.stet refuses any others.

import cores
import settings
import system
import server/auth
import server/config
import server/http
import server/members
import server/private_rows
import server/saved_state
import ./access
import ./accounts
import ./calendar
import ./lobby
import ./orders
import ./reports
import ./state { database }

// A saved game can only be read for one of its players, for someone who has its invitation, to end
// its year, or by the store's rules. That takes this claim and those in access.stet.
claim never uses private_rows.read_as except [
  access.game_to_read,
  access.game_to_change,
  access.game_to_join,
  access.game_past_deadline,
  access.chronicle_page,
  state.State.rules,
]

fn add_routes(edit router: http.Router<Text>) {
  accounts.add_routes(edit router)
  lobby.add_routes(edit router)
  calendar.add_routes(edit router)
  orders.add_routes(edit router)
  reports.add_routes(edit router)
  router.health("/healthz", () => true)
}

fn sign_in(request: http.SignInRequest) -> auth.SignIn<Text> {
  members.identify_caller(request, database.members())
}

// HOSTS lists the names that the server answers to, and DATA is the folder for its data.
fn main() {
  system.private_file_modes()  // so that this machine's other users can't read what it saves
  host = settings.host("HOST") else "127.0.0.1"
  port = settings.port("PORT") else 8080

  http_config = http.Config {
    max_body: 65_536,
    logged_params: ["id"],  // The log shows each write's :id, so it mustn't be a secret.
  }

  // Check the settings first, since opening the data may upgrade it, and that can't be undone.
  http_config.validate(host)
  with saved_state.Store = database.open() {
    // Up to four cores serve requests. They share what's provided above, and each has its own
    // copy of anything that's created inside this call.
    cores.each(config.core_count(port), _ => {
      http.serve(
        host,
        port,
        http_config,
        sign_in,
        http.coded_errors,
        add_routes,
        store: database.upkeep(),
      )
    })
  }
}
