// What a player's orders may change. `Game.obey` claims these, and `State.rules` holds every route
// to them. They call none of the code that checks an order.
import ./game { Game }
import ./world { Betrothal, Marriage, Person, PersonId, Proposal, RealmId, Renunciation, World }

// Whether the person at position `at` is of the house that `member` plays.
fn guides(game: Game, member: Str, at: Int) -> Bool {
  person = game.world.people.get(at) else return false
  game.players.any(player => player.member == member and person.house == player.house)
}

// Each new proposal is for a suitor of the member's house.
pub fn proposes_only_for_own_house(was: Game, now: Game, member: Str) -> Bool {
  now.world.proposals.all(open => {
    was.world.proposals.has(open) or guides(was, member, Int(open.suitor))
  })
}

// Each new marriage or betrothal is on the terms of a proposal that was made to the member's house.
pub fn accepts_only_for_own_house(was: Game, now: Game, member: Str) -> Bool {
  weds_only_as_asked(was, now, member) and betroths_only_as_asked(was, now, member)
}

fn weds_only_as_asked(was: Game, now: Game, member: Str) -> Bool {
  every at, person in now.world.people {
    person.marriage == was.world.people.get(at)?.marriage or was.world.proposals.any(open => {
      guides(was, member, Int(open.partner)) and is_wed_by(open, at, person)
    })
  }
}

fn is_wed_by(proposal: Proposal, at: Int, person: Person) -> Bool {
  Marriage { spouse, house } = person.marriage else return false
  house == proposal.children_join
    and (at == Int(proposal.suitor) and spouse == proposal.partner
      or at == Int(proposal.partner) and spouse == proposal.suitor)
}

fn betroths_only_as_asked(was: Game, now: Game, member: Str) -> Bool {
  now.world.betrothals.all(betrothal => {
    was.world.betrothals.has(betrothal) or was.world.proposals.any(open => {
      Proposal { suitor, partner, children_join, .. } = open
      guides(was, member, Int(partner))
        and betrothal == Betrothal { suitor, partner, children_join, made: was.world.year }
    })
  })
}

// Just one betrothal has gone, which was of the member's own noble, and its forfeit has been paid.
pub fn pays_forfeit(was: Game, now: Game, member: Str) -> Bool {
  was.world.betrothals.any(broken => {
    now.world.betrothals == was.world.betrothals.filter(other => other != broken)
      and (guides(was, member, Int(broken.suitor))
          and moves_forfeit(was, now, broken.made, broken.suitor, broken.partner)
        or guides(was, member, Int(broken.partner))
          and moves_forfeit(was, now, broken.made, broken.partner, broken.suitor))
  })
}

// The house of `from` has lost the forfeit, and no other has gained or lost but the house of `to`.
fn moves_forfeit(was: Game, now: Game, made: Int, from: PersonId, to: PersonId) -> Bool {
  forfeit = 24 + 24 * (i128(was.world.year) - made)
  (payer, payee) = (house_at(was, from), house_at(was, to))
  every at, house in was.world.houses {
    gain = if payer == at { -forfeit } else if payee == at { forfeit } else { 0 }
    now.world.houses.get(at) is some(later) and i128(later.prestige) - house.prestige == gain
  }
}

fn house_at(game: Game, id: PersonId) -> Int? { Int(try game.world.people.get(Int(id))?.house) }

// Nobody of another house renounces a claim, takes that back or gets a guardian.
pub fn commands_only_own_house(was: Game, now: Game, member: Str) -> Bool {
  every at, person in now.world.people {
    was.world.people.get(at) is some(before)
        and person.renounced == before.renounced
        and person.wardship == before.wardship
      or guides(was, member, at)
  }
}

// A renunciation is only lifted while it's recent, and stops being recent when its year ends.
pub fn keeps_final_renunciations(was: World, now: World) -> Bool {
  claim if now == was { result }

  (before, after) = (was.recent_renunciations, now.recent_renunciations)
  is_same_year = now.year == was.year
  (every at, person in was.people {
    person.renounced.all(realm => {
      has_renounced(now, at, realm)
        or is_same_year and before.any(one => Int(one.person) == at and one.realm == realm)
    })
  })
    and after.all(one => {
      is_same_year and (not has_renounced(was, Int(one.person), one.realm) or before.has(one))
    })
}

// Within a year, each renunciation that's lifted counts against its house, which may have ten.
pub fn limits_take_backs(was: World, now: World) -> Bool {
  claim if now == was { result }

  if now.year != was.year { return true }
  if now.take_backs == was.take_backs { return lifts_no_other(was, now, none) }
  house = now.take_backs.last() else return false
  now.take_backs == was.take_backs + [house]
    and was.take_backs.count(other => other == house) < 10
    and was.recent_renunciations.any(lifted => {
      was.people.get(Int(lifted.person))?.house == house and lifts_no_other(was, now, lifted)
    })
}

fn lifts_no_other(was: World, now: World, lifted: Renunciation?) -> Bool {
  every at, person in was.people {
    person.renounced.all(realm => {
      has_renounced(now, at, realm)
        or lifted is some(one) and Int(one.person) == at and one.realm == realm
    })
  }
}

fn has_renounced(world: World, at: Int, realm: RealmId) -> Bool {
  world.people.get(at) is some(person) and person.renounced.has(realm)
}

// Every other player is still there, with the same house, and no more or less ready than they were.
pub fn changes_only_own_seat(was: Game, now: Game, member: Str) -> Bool {
  was.players.all(player => player.member == member or now.players.has(player))
    and now.players.all(player => player.member == member or was.players.has(player))
}

pub fn has_no_other_player(game: Game, member: Str) -> Bool {
  game.players.all(player => player.member == member)
}
