// The stored data, and the rules that every change to it has to pass.
import server/private_rows { Private }
import server/saved_state { Tx }
import server/store
import ./game { Game }

pub data GameIndexes { member: store.Index<Text> }

pub GameIndexes is store.Indexes<Text, Private<Game>> {
  fn add_keys(edit self, _id: Text, stored: Private<Game>) {
    for player in stored.read_for_index(@member).players { @member.add(player.member) }
  }
}

// Each row's owner is the id of its game.
pub type State {
  pub games: store.Table<Text, Private<Game>, store.InMemory, GameIndexes> = store.Table(),
}

pub State is store.Tables

pub const database = saved_state.Database<State>.new()

// Saves a game, or removes it if its last player has left.
pub fn State.save(edit self, id: Str, take game: Game) {
  State { games: _ } = self  // A new table won't compile until it's listed here.
  if game.players.is_empty() { @games.remove(id) } else { @games.put(id, Private(id, game)) }
}

pub State is saved_state.Stored {
  keeps_members = true

  fn rules(before: State, after: State, edit tx: Tx) {
    // A new table won't compile until it's listed here. Give it a rule, or write `name: _`.
    State { games } = after

    tx.guard_rule(
      "a member is in at most 20 games",
      games.count_by(it => it.member, tx.user_id) <= 20,
      message: "You're in 20 games already. Leave one first.",
    )

    own_id = games.all_changes(before.games, (id, _, row) => row is none or row?.owner == id)
    tx.guard_rule("a game's row is owned by that game", own_id)
  }
}
