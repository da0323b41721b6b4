// Who may see a game. Handlers look inside rows only through these functions.
import error
import server/private_rows
import server/saved_state { Tx }
import ./game { Game }
import ./state { State }

// Returns a game of the member that a change is made for.
pub fn game_to_change(state: State, tx: Tx, id: Str) -> Game { game_of(state, tx.user_id, id) }

// Anyone who isn't playing gets 404, as if the game didn't exist.
fn game_of(state: State, member: Str, id: Str) -> Game {
  claim if succeeds {
    any player in result.players { player.member == member }
  }

  stored = error.found(state.games.get(id))
  game = error.found(stored.read(private_rows.read_as(id)))
  if not game.has_member(member) { fail error.not_found() }
  game
}
