// The stored data. Every change to it has to pass `State.rules`.
part save_rules

import server/private_rows { Private }
import server/saved_state { Tx }
import server/store
import ./chronicle { Entry }
import ./conditions
import ./game { Game }

pub data GameIndexes { member: store.Index<Text>, year_ends: store.Due }

pub GameIndexes is store.Indexes<Text, Private<Game>> {
  fn add_keys(edit self, _id: Text, stored: Private<Game>) {
    for player in stored.read_for_index(@member).players { @member.add(player.member) }
    @year_ends.add(stored.read_for_index(@year_ends).year_ends())
  }
}

// The chronicle of a deleted game, whose next part is to be cleared at the time `due`.
pub data Leftover { due: Moment = Moment.epoch() }

pub data LeftoverIndexes { due: store.Due }

pub LeftoverIndexes is store.Indexes<Text, Leftover> {
  fn add_keys(edit self, _id: Text, leftover: Leftover) { @due.add(leftover.due) }
}

// Each private row's owner is the id of its game.
pub type State {
  pub games: store.Table<Text, Private<Game>, store.InMemory, GameIndexes> = store.Table(),
  pub chronicle: store.Table<(Text, Int), Private<Entry>> = store.Table(),  // by game, in order
  pub leftovers: store.Table<Text, Leftover, store.InMemory, LeftoverIndexes> = store.Table(),
}

pub State is store.Tables

// Anything that removed a whole chronicle at once would run out of time on a long one.
const max_entries_removed = 1000

pub const database = saved_state.Database<State>.new()

pub spec fn State.game(self, id: Str) -> Game? { @games.row(id)?.read(private_rows.read_as(id)) }

// Saves a game and adds to its chronicle. If its last player has left, this deletes the game, and
// leaves the chronicle to `clear_leftover`.
pub fn State.save(edit self, id: Str, take game: Game, entries: [Entry] = []) {
  // A new table won't compile until it's listed here.
  State { games: _, chronicle: _, leftovers: _ } = self
  if game.players.is_empty() {
    @games.remove(id)
    @leftovers.put(id, Leftover {})
    return
  }

  @games.put(id, Private(id, game))
  written = @chronicle.count_under(id)
  for at, entry in entries { @chronicle.insert((id, written + at), Private(id, entry)) }
}

// Removes the next part of a deleted game's chronicle. A job repeats this until there's none left.
pub fn clear_leftover(edit state: State, edit tx: Tx, id: Str) {
  _ = state.chronicle.remove_range(:under(id), limit: max_entries_removed)
  if state.chronicle.count_under(id) == 0 {
    state.leftovers.remove(id)
  } else {
    state.leftovers.put(id, Leftover { due: tx.now + 1ms })
  }
}

pub State is saved_state.Stored {
  keeps_members = true

  fn rules(before: State, after: State, edit tx: Tx) {
    // A new table won't compile until it's listed here. Give it a rule in save_rules.stet.
    State { games, chronicle: _, leftovers: _ } = after

    // The other rules need this one to read a game. It also has to stay here, since their proofs
    // are only left to each route and job if this function has a `proved require` of its own.
    own_id = games.all_changes(before.games, (id, _, row) => row is none or row?.owner == id)
    kept_own_id = tx.keeps_rule("a game's row is owned by that game", own_id)
    proved require kept_own_id

    rules_on_games(before, after, edit tx)
    rules_on_chronicles(before, after, edit tx)
    rules_on_years(before, after, edit tx)
    rules_on_titles(before, after, edit tx)
    rules_on_orders(before, after, edit tx)
  }
}
