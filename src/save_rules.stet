// The rules that `State.rules` runs, by subject. Each is tested on every save, and one that's
// followed by a `proved require` is also proved of every route and job. conditions.stet has their
// conditions on a game.
part of state

fn rules_on_games(before: State, after: State, edit tx: Tx) {
  tx.guard_rule(
    "a member is in at most 20 games",
    after.games.count_by(it => it.member, tx.user_id) <= 20,
    message: "You're in 20 games already. Leave one first.",
  )

  own_seat =
    all_edits(before, after, (was, now) => conditions.changes_only_own_seat(was, now, tx.user_id))
  kept_own_seat = tx.keeps_rule("a player joins, leaves and is ready only for themselves", own_seat)
  proved require kept_own_seat

  alone =
    all_added_or_removed(before, after, game => conditions.has_no_other_player(game, tx.user_id))
  kept_alone = tx.keeps_rule("a game is created or deleted with nobody else in it", alone)
  proved require kept_alone

  same_seed = all_edits(before, after, (was, now) => now.world.seed == was.world.seed)
  kept_same_seed = tx.keeps_rule("a game's seed never changes", same_seed)
  proved require kept_same_seed
}

fn rules_on_chronicles(before: State, after: State, edit tx: Tx) {
  State { games, chronicle: entries, leftovers } = after

  only_added = entries.all_old_rows(before.chronicle, entry => not games.has(entry.owner))
  tx.guard_rule("a chronicle isn't rewritten while its game exists", only_added)

  is_small = before.chronicle.size() - entries.size() <= max_entries_removed
  tx.guard_rule("a change shortens the chronicles by at most 1,000 entries", is_small)

  none_forgotten = games.all_changes(before.games, (id, _, _) => not is_forgotten(after, id))
    and leftovers.all_changes(before.leftovers, (id, _, _) => not is_forgotten(after, id))
  tx.guard_rule("a deleted game's chronicle is gone, or due to be cleared", none_forgotten)
}

fn is_forgotten(state: State, id: Str) -> Bool {
  not state.games.has(id) and not state.leftovers.has(id) and state.chronicle.count_under(id) > 0
}

fn rules_on_years(before: State, after: State, edit tx: Tx) {
  on_time = all_edits(before, after, (was, now) => conditions.is_on_time(was, now, tx.now))
  kept_on_time =
    tx.keeps_rule("years pass one at a time, when the day is up or everyone is ready", on_time)
  proved require kept_on_time
}

fn rules_on_titles(before: State, after: State, edit tx: Tx) {
  seated = all_edits(before, after, conditions.unseats_nobody)
  kept_seated = tx.keeps_rule("a holder keeps a title until they die or renounce it", seated)
  proved require kept_seated

  for_good = all_edits(
    before,
    after,
    (was, now) => conditions.keeps_final_renunciations(was.world, now.world),
  )
  kept_for_good = tx.keeps_rule("a renunciation lasts for good once its year has ended", for_good)
  proved require kept_for_good

  within_ten =
    all_edits(before, after, (was, now) => conditions.limits_take_backs(was.world, now.world))
  kept_within_ten = tx.keeps_rule("a house takes back at most ten a year", within_ten)
  proved require kept_within_ten
}

fn rules_on_orders(before: State, after: State, edit tx: Tx) {
  in_own_name =
    all_edits(before, after, (was, now) => conditions.is_in_own_name(was, now, tx.user_id))
  kept_in_own_name = tx.keeps_rule("a player gives orders only for their own house", in_own_name)
  proved require kept_in_own_name

  promised = all_edits(before, after, (was, now) => {
    conditions.honors_betrothals(was, now) or conditions.pays_forfeit(was, now, tx.user_id)
  })

  kept_promised =
    tx.keeps_rule("only a forfeit breaks a betrothal, or takes a house's prestige", promised)
  proved require kept_promised
}

// Tests `rule` on each game that was edited, as it was and as it is.
fn all_edits(before: State, after: State, rule: fn(Game, Game) -> Bool) -> Bool {
  after.games.all_changes(before.games, (id, old_row, new_row) => {
    reader = private_rows.read_as(id)
    was = old_row?.read(reader) else return true
    now = new_row?.read(reader) else return true
    rule(was, now)
  })
}

// Tests `rule` on each game that `all_edits` leaves out.
fn all_added_or_removed(before: State, after: State, rule: fn(Game) -> Bool) -> Bool {
  after.games.all_changes(before.games, (id, old_row, new_row) => {
    reader = private_rows.read_as(id)
    match (old_row?.read(reader), new_row?.read(reader)) {
      (none, some(game)) | (some(game), none) => rule(game)
      else => true
    }
  })
}
