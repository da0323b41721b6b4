// The one path by which a player changes a saved game.
import server/saved_state { Tx }
import ./access
import ./chronicle { Entry }
import ./game { Game }
import ./refusal { Refusal }
import ./state { State }

// `game` is without what's hidden from the player.
pub data Outcome { game: Game, entries: List<Entry> }

// Applies `move` to one of the caller's games, and saves it with the entries that `move` returns.
pub fn apply(
  edit state: State,
  tx: Tx,
  id: Str,
  move: fn(edit Game) -> List<Entry> fails Refusal,
) -> Outcome {
  var game = access.game_to_change(state, tx, id)
  entries = move(edit game) catch reason { fail reason.to_error() }
  state.save(id, game, entries)
  Outcome { game: game.seen_by(tx.user_id), entries }
}
