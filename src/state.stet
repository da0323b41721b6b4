// The stored data, and the rules that every change to it has to pass.
import server/private_rows { Private }
import server/saved_state { Tx }
import server/store
import ./chronicle { Entry }
import ./conditions
import ./game { Game }

pub data GameIndexes { member: store.Index<Text>, year_ends: store.Due }

pub GameIndexes is store.Indexes<Text, Private<Game>> {
  fn add_keys(edit self, _id: Text, stored: Private<Game>) {
    for player in stored.read_for_index(@member).players { @member.add(player.member) }
    @year_ends.add(stored.read_for_index(@year_ends).year_ends())
  }
}

// The chronicle of a deleted game, whose next part is to be cleared at the time `due`.
pub data Leftover { due: Moment = Moment.epoch() }

pub data LeftoverIndexes { due: store.Due }

pub LeftoverIndexes is store.Indexes<Text, Leftover> {
  fn add_keys(edit self, _id: Text, leftover: Leftover) { @due.add(leftover.due) }
}

// Each private row's owner is the id of its game.
pub type State {
  pub games: store.Table<Text, Private<Game>, store.InMemory, GameIndexes> = store.Table(),
  pub chronicle: store.Table<(Text, Int), Private<Entry>> = store.Table(),  // by game, in order
  pub leftovers: store.Table<Text, Leftover, store.InMemory, LeftoverIndexes> = store.Table(),
}

pub State is store.Tables

// Anything that removed a whole chronicle at once would run out of time on a long one.
const max_entries_removed = 1000

pub const database = saved_state.Database<State>.new()

pub spec fn State.game(self, id: Str) -> Game? { @games.row(id)?.read(private_rows.read_as(id)) }

// Saves a game and adds to its chronicle. If its last player has left, this deletes the game, and
// leaves the chronicle to `clear_leftover`.
pub fn State.save(edit self, id: Str, take game: Game, entries: [Entry] = []) {
  // A new table won't compile until it's listed here.
  State { games: _, chronicle: _, leftovers: _ } = self
  if game.players.is_empty() {
    @games.remove(id)
    @leftovers.put(id, Leftover {})
    return
  }

  @games.put(id, Private(id, game))
  written = @chronicle.count_under(id)
  for at, entry in entries { @chronicle.insert((id, written + at), Private(id, entry)) }
}

// Removes the next part of a deleted game's chronicle. A job repeats this until there's none left.
pub fn clear_leftover(edit state: State, edit tx: Tx, id: Str) {
  _ = state.chronicle.remove_range(:under(id), limit: max_entries_removed)
  if state.chronicle.count_under(id) == 0 {
    state.leftovers.remove(id)
  } else {
    state.leftovers.put(id, Leftover { due: tx.now + 1ms })
  }
}

pub State is saved_state.Stored {
  keeps_members = true

  fn rules(before: State, after: State, edit tx: Tx) {
    // A new table won't compile until it's listed here. Give it a rule, or write `name: _`.
    State { games, chronicle: entries, leftovers } = after

    tx.guard_rule(
      "a member is in at most 20 games",
      games.count_by(it => it.member, tx.user_id) <= 20,
      message: "You're in 20 games already. Leave one first.",
    )

    own_id = games.all_changes(before.games, (id, _, row) => row is none or row?.owner == id)
    kept_own_id = tx.keeps_rule("a game's row is owned by that game", own_id)
    proved require kept_own_id

    only_added = entries.all_old_rows(before.chronicle, entry => not games.has(entry.owner))
    tx.guard_rule("a chronicle isn't rewritten while its game exists", only_added)

    is_small = before.chronicle.size() - entries.size() <= max_entries_removed
    tx.guard_rule("a change shortens the chronicles by at most 1,000 entries", is_small)

    none_forgotten = games.all_changes(before.games, (id, _, _) => not is_forgotten(after, id))
      and leftovers.all_changes(before.leftovers, (id, _, _) => not is_forgotten(after, id))
    tx.guard_rule("a deleted game's chronicle is gone, or due to be cleared", none_forgotten)

    on_time = all_edits(before, after, (was, now) => conditions.is_on_time(was, now, tx.now))
    kept_on_time =
      tx.keeps_rule("years pass one at a time, when the day is up or everyone is ready", on_time)
    proved require kept_on_time

    own_seat =
      all_edits(before, after, (was, now) => conditions.changes_only_own_seat(was, now, tx.user_id))
    kept_own_seat =
      tx.keeps_rule("a player joins, leaves and is ready only for themselves", own_seat)
    proved require kept_own_seat

    alone =
      all_added_or_removed(before, after, game => conditions.has_no_other_player(game, tx.user_id))
    kept_alone = tx.keeps_rule("a game is created or deleted with nobody else in it", alone)
    proved require kept_alone

    seated = all_edits(before, after, conditions.unseats_nobody)
    kept_seated = tx.keeps_rule("a holder keeps a title until they die or renounce it", seated)
    proved require kept_seated

    promised = all_edits(before, after, (was, now) => {
      conditions.honors_betrothals(was, now) or conditions.pays_forfeit(was, now, tx.user_id)
    })

    kept_promised =
      tx.keeps_rule("only a forfeit breaks a betrothal, or takes a house's prestige", promised)
    proved require kept_promised

    for_good = all_edits(
      before,
      after,
      (was, now) => conditions.keeps_final_renunciations(was.world, now.world),
    )
    kept_for_good = tx.keeps_rule("a renunciation lasts for good once its year has ended", for_good)
    proved require kept_for_good

    within_ten =
      all_edits(before, after, (was, now) => conditions.limits_take_backs(was.world, now.world))
    kept_within_ten = tx.keeps_rule("a house takes back at most ten a year", within_ten)
    proved require kept_within_ten

    same_seed = all_edits(before, after, (was, now) => now.world.seed == was.world.seed)
    kept_same_seed = tx.keeps_rule("a game's seed never changes", same_seed)
    proved require kept_same_seed

    in_own_name =
      all_edits(before, after, (was, now) => conditions.is_in_own_name(was, now, tx.user_id))
    kept_in_own_name = tx.keeps_rule("a player gives orders only for their own house", in_own_name)
    proved require kept_in_own_name
  }
}

fn is_forgotten(state: State, id: Str) -> Bool {
  not state.games.has(id) and not state.leftovers.has(id) and state.chronicle.count_under(id) > 0
}

// Tests `rule` on each game that was edited, as it was and as it is.
fn all_edits(before: State, after: State, rule: fn(Game, Game) -> Bool) -> Bool {
  after.games.all_changes(before.games, (id, old_row, new_row) => {
    reader = private_rows.read_as(id)
    was = old_row?.read(reader) else return true
    now = new_row?.read(reader) else return true
    rule(was, now)
  })
}

// Tests `rule` on each game that `all_edits` leaves out.
fn all_added_or_removed(before: State, after: State, rule: fn(Game) -> Bool) -> Bool {
  after.games.all_changes(before.games, (id, old_row, new_row) => {
    reader = private_rows.read_as(id)
    match (old_row?.read(reader), new_row?.read(reader)) {
      (none, some(game)) | (some(game), none) => rule(game)
      else => true
    }
  })
}
