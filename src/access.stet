// Who may see a game. Handlers look inside rows only through these functions.
import error
import sha256
import server/http { SignedIn }
import server/private_rows
import server/saved_state { Tx }
import server/store
import ./chronicle { Entry }
import ./game { Game }
import ./state { State }

// Returns one of the caller's games, without what's hidden from them.
pub fn game_to_read(state: State, caller: SignedIn<Text>, id: Str) -> Game {
  claim if succeeds {
    any player in result.players { player.member == caller.id }
  }

  claim if succeeds {
    state.game(id) is some(game) and result == game.seen_by(caller.id)
  }

  claim if succeeds { result.has_no_secrets_from(caller.id) }

  game_of(state, caller.id, id).seen_by(caller.id)
}

// Returns a game of the member that a change is made for.
pub fn game_to_change(state: State, tx: Tx, id: Str) -> Game {
  claim if succeeds {
    any player in result.players { player.member == tx.user_id }
  }

  game_of(state, tx.user_id, id)
}

// Anyone who isn't playing gets 404, as if the game didn't exist.
fn game_of(state: State, member: Str, id: Str) -> Game {
  claim if succeeds {
    any player in result.players { player.member == member }
  }

  claim if succeeds { state.game(id) == result }

  game = any_game(state, id)
  if not game.has_member(member) { fail error.not_found() }
  game
}

// A wrong invitation gets 404 too.
pub fn game_to_join(state: State, id: Str, invitation: Str) -> Game {
  claim if succeeds { result.invitation == invitation }

  game = any_game(state, id)
  if not sha256.constant_time_eq(game.invitation, invitation) { fail error.not_found() }
  game
}

// The job that ends years has no caller.
pub fn game_past_deadline(state: State, tx: Tx, id: Str) -> Game {
  claim if succeeds { result.phase is :playing(deadline) and deadline <= tx.now }

  game = any_game(state, id)
  if game.year_ends() is some(deadline) and deadline <= tx.now { return game }
  fail error.other("the year isn't over yet")
}

// Returns a page of the entries from the year `since` on.
pub fn chronicle_page(
  state: State,
  caller: SignedIn<Text>,
  id: Str,
  since: Int,
  cursor: Str,
  limit: Int,
) -> store.Page<Entry> {
  claim if succeeds { game_of(_, caller.id, id) returned _ }

  _ = game_of(state, caller.id, id)
  reader = private_rows.read_as(id)
  state.chronicle.all().under(id).page(cursor, limit, (_, stored) => {
    entry = stored.read(reader) else panic("an entry is owned by its game")
    if entry.year >= since { copy entry } else { none }
  })
}

fn any_game(state: State, id: Str) -> Game {
  claim if succeeds { state.game(id) == result }

  stored = error.found(state.games.get(id))
  error.found(stored.read(private_rows.read_as(id)))
}
