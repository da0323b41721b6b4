// Heirs and Marriages, a dynasty game served over HTTP.
//
// What must never happen (see NOTES.md), and what stops it:
// - A title goes to the wrong person, or is vacant while it has an heir. titles.stet and
//   succession.stet have the claims, line_order.stet has the law's order, and herald.tests a model.
// - Someone has a realm's blood without descending from its founder. `Game` claims that its world
//   is sound, and `lineage.blood_is_descent` says what follows.
// - Someone stands twice in a line. `titles.line` claims that nobody does.
// - The order of deaths changes an heir. See `titles.order_of_deaths_is_ignored`.
// - A holder is unseated, or a year passes twice or too soon. See `State.rules`.
// - A year can't end. `Game.end_year_if_due` claims that it terminates and never panics.
// - Someone gives orders for another house. `State.rules` holds every route to consent.stet.
// - Another house takes back a renunciation, or anyone does once its year has ended. See
//   `State.rules`.
// - A house takes back more than ten renunciations in a year. See `State.rules`.
// - A rival's proposals keep a house single. game.tests ends years with and without them.
// - A noble marries unasked while their own house's proposal is open. See the claims of
//   `matchmaking.marry_the_unmatched`. game.tests tries whole years.
// - Someone is betrothed twice, or marries another while betrothed. `Game` claims that its world is
//   sound, which includes `soundness.are_exclusive`.
// - A betrothal ends without its wedding, a death or its forfeit, or a house loses any other
//   prestige. See `State.rules`. In a sound world, no house has less than 0.
// - The list of matches is wrong about who may be proposed to, or gives away a secret. See the
//   claims of `matches.for_noble`.
// - A proposal is listed that can't be answered. See the claims of `Game.seen_by`.
// - A game is deleted while someone is in it. See `State.rules`.
// - A game is too long to leave, or its chronicle is kept for good. `State.rules` limits how much
//   of a chronicle one change removes, and has the rest wait for `state.clear_leftover`.
// - Someone sees another's game, a drawn seed or others' proposals. See access.stet and
//   privacy.stet.
// - A realm's or land's name can't be seen, or repeats another. charter.stet refuses it.
// - A seed gives two histories. All luck comes from the seed, and game.tests replays whole games.

import cores
import settings
import system
import server/auth
import server/config
import server/http
import server/members
import server/private_rows
import server/saved_state
import ./access
import ./accounts
import ./calendar
import ./lobby
import ./orders
import ./reports
import ./state { database }

// A saved game can only be read for one of its players, for someone who has its invitation, to end
// its year, or by the store's rules. That takes this claim and those in access.stet.
claim never uses private_rows.read_as except [
  access.game_to_read,
  access.game_to_change,
  access.game_to_join,
  access.game_past_deadline,
  access.chronicle_page,
  state.State.rules,
]

fn add_routes(edit router: http.Router<Text>) {
  accounts.add_routes(edit router)
  lobby.add_routes(edit router)
  calendar.add_routes(edit router)
  orders.add_routes(edit router)
  reports.add_routes(edit router)
  router.health("/healthz", () => true)
}

fn sign_in(request: http.SignInRequest) -> auth.SignIn<Text> {
  members.identify_caller(request, database.members())
}

// HOSTS lists the names that the server answers to, and DATA is the folder for its data.
fn main() {
  system.private_file_modes()  // so that this machine's other users can't read what it saves
  host = settings.host("HOST") else "127.0.0.1"
  port = settings.port("PORT") else 8080

  http_config = http.Config {
    max_body: 65_536,
    logged_params: ["id"],  // The log shows each write's :id, so it mustn't be a secret.
  }

  // Check the settings first, since opening the data may upgrade it, and that can't be undone.
  http_config.validate(host)
  with saved_state.Store = database.open() {
    // Up to four cores serve requests. They share what's provided above, and each has its own
    // copy of anything that's created inside this call.
    cores.each(config.core_count(port), _ => {
      http.serve(
        host,
        port,
        http_config,
        sign_in,
        http.coded_errors,
        add_routes,
        store: database.upkeep(),
      )
    })
  }
}
