import random
import ./charter { Seed }
import ./game { give_orders, new_game, pass_day, tamper }
import ./herald
import ./law { Law }
import ./world { HouseId }

const anns_house = HouseId(0)
const unplayed = HouseId(2)

// Plays 30 years at random. Every sixth, it calls `inspect` with a noble of Ann's and their
// matches.
fn with_matches(law: Law, seed: Seed, inspect: fn(Game, PersonId, [Match])) {
  var game = new_game(law, Law { order: :eldest }, seed), rng = random.new(seed)
  for year in 0..=30 {
    _ = give_orders(edit game, edit rng)
    nobles = game.world.living().filter(id => game.world.person(id).house == anns_house)
    if year % 6 == 0 and rng.choice(nobles) is some(id) {
      inspect(game, id, for_noble(game.seen_by("ann"), "ann", id))
    }

    _ = pass_day(edit game)
  }
}

fn may_propose(take game: Game, suitor: PersonId, partner: PersonId) -> Bool {
  if game.world.proposals.first_where(open => open.suitor == suitor) is some(own) {
    _ = game.obey("ann", :cancel(own.id))
  }

  _ = game.obey("ann", :propose("new", suitor, partner, anns_house)) catch _ { return false }
  true
}

test "the list names exactly those to whom a proposal would be taken" (law: Law, seed: Seed) {
  with_matches(law, seed, (game, id, found) => {
    expect found.map(one => one.person.id).sorted()
      == game.world.everyone().filter(other => may_propose(game, id, other))
  })
}

test "a match's claims are the herald's, and the best come first" (law: Law, seed: Seed) {
  with_matches(law, seed, (game, _, found) => {
    lines = List.filled_by(game.world.titles.size, at => herald.line(game.world, at))
    var ranks = List<(Int, Int)>()
    for one in found {
      var expected = List<Claim>(), best = Int.max_value()
      for title, line in lines {
        is_holder = game.world.titles[title].holder() == one.person.id
        position = if is_holder { 0 } else { 1 + (line.find(Int(one.person.id)) else continue) }
        expected.push(Claim { title, position })
        best = min(best, position)
      }

      expect one.claims == expected
      ranks.push((best, Int(one.person.id)))
    }

    expect ranks.is_sorted()
  })
}

// Returns whether the unplayed house agrees to this proposal, if it's the only one.
fn is_agreed(take game: Game, suitor: PersonId, partner: PersonId, children_join: HouseId) -> Bool {
  tamper(edit game, world => world.proposals = [])
  _ = game.obey("ann", :propose("new", suitor, partner, children_join))
  pass_day(edit game)
    .any(entry => entry.kind is :wedding | :betrothal and entry.people == [suitor, partner])
}

test "an unplayed house answers as the list said that it would" (law: Law, seed: Seed) {
  with_matches(law, seed, (game, id, found) => {
    for one in found {
      expect (one.answer is not none) == (one.person.house == unplayed)
      answer = one.answer else continue
      expect is_agreed(game, id, one.person.id, anns_house) == (answer is :willing)
      expect is_agreed(game, id, one.person.id, unplayed) == (answer is not :too_far_apart)
    }
  })
}
