// These tests break each rule in `State.rules` on purpose. The routes never do, so nothing else
// would notice if a rule were weakened or removed.
import ./game { new_game, noon, tamper }
import ./law { Law }
import ./world { Betrothal, HouseId, PersonId, Proposal, RealmId, Renunciation, Wardship, World }

fn anns_game() -> Game { new_game(Law { order: :eldest }, Law { order: :eldest }, 7) }

fn without(members: [Str]) -> Game {
  var game = anns_game()
  for member in members { game.leave(member) }
  game
}

// Ann has house 0, with person 4. Bo has house 1, with person 18.
const anns = PersonId(4)
const bos = PersonId(18)

const plague = Entry { year: 1200, kind: :plague, text: "Plague.", people: [] }

// Returns whether the rules let Ann make this edit, starting from a State that has `game` as "0".
fn is_allowed(elapsed: Duration = 0s, game: Game = anns_game(), make_edit: fn(edit State)) -> Bool {
  var before = State {}
  before.save("0", game, [plague])
  var after = copy before, tx = saved_state.fake_tx("ann", noon + elapsed)
  make_edit(edit after)
  saved_state.run_rules(before, after, edit tx)
  tx.broken_rule is none
}

fn may_replace(was: Game, now: Game) -> Bool { is_allowed(0s, was, state => state.save("0", now)) }

fn may_edit_world(elapsed: Duration = 0s, make_edit: fn(edit World)) -> Bool {
  var game = anns_game()
  tamper(edit game, make_edit)
  is_allowed(elapsed, state => state.save("0", game))
}

test "a member is in at most 20 games" {
  expect is_allowed(state => for i in 1..20 { state.save("{i}", without(["bo"])) })
  expect not is_allowed(state => for i in 1..21 { state.save("{i}", without(["bo"])) })
}

test "a game's row is owned by that game" {
  expect not is_allowed(state => state.games.put("1", Private("0", without(["bo"]))))
}

test "a player joins, leaves and is ready only for themselves" {
  member = each("ann", "bo")
  var ready = anns_game(), left = anns_game()
  ready.set_ready(member, 1200, true)
  left.leave(member)
  expect may_replace(anns_game(), ready) == (member == "ann")
  expect may_replace(anns_game(), left) == (member == "ann")
  expect may_replace(left, anns_game()) == (member == "ann")
}

test "a game is created or deleted with nobody else in it" {
  (game, is_alone) = each((without(["bo"]), true), (without(["ann"]), false), (anns_game(), false))
  expect is_allowed(state => state.save("1", game)) == is_alone
  expect may_replace(game, without(["ann", "bo"])) == is_alone
}

test "a game's seed never changes" { expect not may_edit_world(world => world.seed = 0) }

test "a chronicle isn't rewritten while its game exists" {
  expect is_allowed(state => state.save("0", anns_game(), [plague]))
  expect not is_allowed(state => state.chronicle.remove(("0", 0)))
  expect may_replace(without(["bo"]), without(["ann", "bo"]))
}

test "a change shortens the chronicles by at most 1,000 entries" {
  count = each(1000, 1001)
  var before = State {}
  before.save("0", without(["bo"]), List.filled(count, plague))
  var after = copy before, tx = saved_state.fake_tx("ann", noon)
  after.save("0", without(["ann", "bo"]))
  _ = after.chronicle.remove_range(:under("0"))
  saved_state.run_rules(before, after, edit tx)
  expect (tx.broken_rule is none) == (count == 1000)
}

test "a deleted game's chronicle is gone, or due to be cleared" {
  expect not is_allowed(0s, without(["bo"]), state => state.games.remove("0"))

  var before = State {}
  before.save("0", anns_game(), [plague])
  before.save("0", without(["ann", "bo"]))
  var after = copy before, tx = saved_state.fake_tx("", noon)
  is_cleared = each(true, false)
  if is_cleared { clear_leftover(edit after, edit tx, "0") } else { after.leftovers.remove("0") }
  saved_state.run_rules(before, after, edit tx)
  expect after.leftovers.size() == 0 and (tx.broken_rule is none) == is_cleared
}

test "years pass one at a time" {
  expect may_edit_world(24h, world => world.year += 1)
  expect not may_edit_world(23h, world => world.year += 1)
  expect not may_edit_world(72h, world => world.year += each(-1, 2))
}

test "a year ends early only if Bo was ready, and Ann now is or has left" {
  (was_ann_ready, is_bo_ready) = (each(false, true), each(false, true))
  var was = anns_game()
  was.set_ready("ann", 1200, was_ann_ready)
  was.set_ready("bo", 1200, is_bo_ready)

  var now = copy was
  sent = each("ready", "not ready", "leave", "nothing")
  if sent == "leave" { now.leave("ann") }
  if sent.ends_with("ready") { now.set_ready("ann", 1200, sent == "ready") }
  tamper(edit now, world => world.year += 1)
  ann_agrees = if sent == "nothing" { was_ann_ready } else { sent != "not ready" }
  expect may_replace(was, now) == (is_bo_ready and ann_agrees)
}

test "agreeing to end one year doesn't end the next" {
  var was = anns_game()
  for member in ["ann", "bo"] { was.set_ready(member, 1200, true) }
  _ = was.end_year_if_due(noon)
  var now = copy was
  tamper(edit now, world => world.year += 1)
  expect was.world.year == 1201 and not may_replace(was, now)
}

test "a holder keeps a title until they die or renounce it" {
  expect not may_edit_world(world => world.titles[0].last_holder = PersonId(0))
  expect not may_edit_world(world => world.titles[0].is_vacant = true)
  expect may_edit_world(world => {
    world.titles[0].is_vacant = true
    world.person(world.titles[0].last_holder).died = 1200
  })
}

fn renunciation_of(id: PersonId) -> Renunciation {
  Renunciation { person: id, realm: RealmId(1), is_abdication: false }
}

fn with_renunciation(id: PersonId, is_recent: Bool) -> Game {
  var game = anns_game()
  tamper(edit game, world => {
    world.person(id).renounced.push(RealmId(1))
    if is_recent { world.recent_renunciations.push(renunciation_of(id)) }
  })

  game
}

test "a renunciation is taken back only by its own house, and before its year ends" {
  (id, is_recent, years) = (each(anns, bos), each(true, false), each(0, 1))
  var now = anns_game()
  tamper(edit now, world => {
    world.year += years
    world.take_backs.push(HouseId(if id == anns { 0 } else { 1 }))
  })

  expect is_allowed(24h, with_renunciation(id, is_recent), state => state.save("0", now))
    == (id == anns and is_recent and years == 0)
}

test "a renunciation doesn't stay recent past its year, or become recent again" {
  (was_recent, is_recent, years) = (each(true, false), each(true, false), each(0, 1))
  var now = with_renunciation(anns, is_recent)
  tamper(edit now, world => world.year += years)
  expect is_allowed(24h, with_renunciation(anns, was_recent), state => state.save("0", now))
    == (not is_recent or was_recent and years == 0)
}

test "each take-back counts against its own house, which has ten a year" {
  (earlier, counted, is_fair) =
    each<(Int, List<Int>, Bool)>((9, [0], true), (10, [0], false), (0, [1], false), (0, [], false))

  var was = with_renunciation(anns, true), now = anns_game()
  so_far = List.filled(10, HouseId(1)) + List.filled(earlier, HouseId(0))
  tamper(edit was, world => world.take_backs = so_far)
  tamper(edit now, world => world.take_backs = so_far + counted.map(house => HouseId(house)))
  expect may_replace(was, now) == is_fair
}

test "a take-back lifts just one renunciation, and isn't forgotten until its year ends" {
  var was = with_renunciation(anns, true), now = anns_game()
  tamper(edit was, world => {
    world.person(PersonId(5)).renounced.push(RealmId(1))
    world.recent_renunciations.push(renunciation_of(PersonId(5)))
  })

  tamper(edit now, world => world.take_backs = [HouseId(0)])
  expect not may_replace(was, now) and not may_replace(now, anns_game())
}

fn offer(suitor: PersonId, partner: PersonId) -> Proposal {
  Proposal { id: "p", suitor, partner, children_join: HouseId(0), made: 1200 }
}

test "a player proposes only for their own house" {
  expect may_edit_world(world => world.proposals.push(offer(anns, bos)))
  expect not may_edit_world(world => world.proposals.push(offer(bos, anns)))
}

test "a wedding takes a proposal to the player's own house, and keeps to its terms" {
  (proposals, house, is_fair) = each(
    ([offer(bos, anns)][..], 0, true),
    ([offer(bos, anns)][..], 1, false),
    ([offer(anns, bos)][..], 0, false),
    ([offer(PersonId(19), anns)][..], 0, false),
  )

  var was = anns_game()
  tamper(edit was, world => world.proposals = proposals)
  var now = copy was
  tamper(edit now, world => world.join_in_marriage(anns, bos, HouseId(house)))
  expect may_replace(was, now) == is_fair
}

// Returns Ann's game in 1201, when each house has 48 prestige.
fn with_betrothal(suitor: PersonId, partner: PersonId) -> Game {
  var game = anns_game()
  tamper(edit game, world => {
    world.year = 1201
    world.betrothals = [Betrothal { suitor, partner, children_join: HouseId(0), made: 1200 }]
    for edit house in world.houses { house.prestige = 48 }
  })

  game
}

test "a betrothal takes a proposal to the player's own house, and keeps to its terms" {
  (proposal, house, made, is_fair) = each(
    (offer(bos, anns), 0, 1200, true),
    (offer(bos, anns), 1, 1200, false),
    (offer(bos, anns), 0, 1199, false),
    (offer(anns, bos), 0, 1200, false),
  )

  var was = anns_game()
  tamper(edit was, world => world.proposals = [proposal])
  var now = copy was
  Proposal { suitor, partner, .. } = proposal
  betrothal = Betrothal { suitor, partner, children_join: HouseId(house), made }
  tamper(edit now, world => world.betrothals = [betrothal])
  expect may_replace(was, now) == is_fair
}

test "a player breaks only their own house's betrothal, and pays the whole forfeit" {
  (couple, prestige, is_fair) = each(
    ((anns, bos), [0, 96], true),
    ((bos, anns), [0, 96], true),
    ((anns, PersonId(5)), [0, 48], true),
    ((anns, PersonId(5)), [48, 48], false),
    ((anns, bos), [48, 48], false),
    ((anns, bos), [24, 72], false),
    ((anns, bos), [0, 48], false),
    ((anns, bos), [96, 0], false),
    ((bos, PersonId(19)), [48, 0], false),
    ((bos, PersonId(19)), [0, 96], false),
  )

  was = with_betrothal(couple.0, couple.1)
  var now = copy was
  tamper(edit now, world => {
    world.betrothals = []
    for at, amount in prestige { world.houses[at].prestige = amount }
  })

  expect may_replace(was, now) == is_fair
}

test "a year's end takes no prestige, and ends a betrothal only by a death or its own wedding" {
  was = with_betrothal(anns, bos)
  var now = copy was
  event = each("wedding", "death", "other terms", "other spouse", "fine", "nothing")
  tamper(edit now, world => {
    world.year += 1
    if event == "fine" { world.houses[1].prestige -= 1 } else { world.betrothals = [] }
    if event == "wedding" { world.join_in_marriage(anns, bos, HouseId(0)) }
    if event == "death" { world.person(bos).died = 1201 }
    if event == "other terms" { world.join_in_marriage(anns, bos, HouseId(1)) }
    if event == "other spouse" { world.join_in_marriage(anns, PersonId(19), HouseId(0)) }
  })

  expect is_allowed(24h, was, state => state.save("0", now)) == (event is "wedding" | "death")
}

test "a player renounces and names guardians only for their own house" {
  id = each(anns, bos)
  expect may_edit_world(world => world.person(id).renounced.push(RealmId(1))) == (id == anns)
  wardship = Wardship { guardian: PersonId(2), since: 1200 }
  expect may_edit_world(world => world.person(id).wardship = wardship) == (id == anns)
}
