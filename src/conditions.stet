// The conditions that `State.rules` puts on a change to one game. They're tested on every save, and
// call none of the code that makes the change.
//
// `unseats_nobody` and `honors_betrothals` restate parts of soundness.stet on purpose. The versions
// there are what each step of a game is proved to keep, and say more, so that one step's proof can
// build on the last. The ones here say only what a player is promised, and each claims that its
// counterpart implies it. Don't merge them, or one slip would change both the proof and the test.
import ./game { Game }
import ./soundness { keeps_holders, keeps_promises }
import ./world { Betrothal, Marriage, Person, PersonId, Proposal, RealmId, Renunciation, World }

// ---- Games. `Game.leave` and `Game.set_ready` claim the first, and `lobby.leave_game` both.

// Every other player is still there, with the same house, and no more or less ready than they were.
pub fn changes_only_own_seat(was: Game, now: Game, member: Str) -> Bool {
  was.players.all(player => player.member == member or now.players.has(player))
    and now.players.all(player => player.member == member or was.players.has(player))
}

pub fn has_no_other_player(game: Game, member: Str) -> Bool {
  game.players.all(player => player.member == member)
}

// ---- Years. `Game.end_year_if_due` claims when a year ends.

// The last player to be ready, or to leave, ends the year in the same change. So this asks who is
// left afterward, and which year they agreed to end.
pub fn is_on_time(was: Game, now: Game, time: Moment) -> Bool {
  if now.world.year == was.world.year { return true }
  deadline = was.year_ends() else return false
  all_agree = now.players.all(player => player.ready_for == was.world.year)
  now.world.year == was.world.year + 1 and (deadline <= time or all_agree)
}

// ---- Titles. See the claims of `Game.obey` and `Game.end_year_if_due`.

// A title has left its holder only if they've died or renounced it.
pub fn unseats_nobody(was: Game, now: Game) -> Bool {
  claim if keeps_holders(was.world, now.world) { result }

  every at, title in was.world.titles {
    title.is_vacant
      or now.world.titles.get(at)?.holder() == title.last_holder
      or now.world.people.get(Int(title.last_holder)) is some(holder)
        and (not holder.is_alive() or holder.renounced.has(title.realm))
  }
}

// A renunciation is only lifted while it's recent, and stops being recent when its year ends.
pub fn keeps_final_renunciations(was: World, now: World) -> Bool {
  claim if now == was { result }

  (before, after) = (was.recent_renunciations, now.recent_renunciations)
  is_same_year = now.year == was.year
  (every at, person in was.people {
    person.renounced.all(realm => {
      has_renounced(now, at, realm)
        or is_same_year and before.any(one => Int(one.person) == at and one.realm == realm)
    })
  })
    and after.all(one => {
      is_same_year and (not has_renounced(was, Int(one.person), one.realm) or before.has(one))
    })
}

// Within a year, each renunciation that's lifted counts against its house, which may have ten.
pub fn limits_take_backs(was: World, now: World) -> Bool {
  claim if now == was { result }

  if now.year != was.year { return true }
  if now.take_backs == was.take_backs { return lifts_no_other(was, now, none) }
  house = now.take_backs.last() else return false
  now.take_backs == was.take_backs + [house]
    and was.take_backs.count(other => other == house) < 10
    and was.recent_renunciations.any(lifted => {
      was.people.get(Int(lifted.person))?.house == house and lifts_no_other(was, now, lifted)
    })
}

fn lifts_no_other(was: World, now: World, lifted: Renunciation?) -> Bool {
  every at, person in was.people {
    person.renounced.all(realm => {
      has_renounced(now, at, realm)
        or lifted is some(one) and Int(one.person) == at and one.realm == realm
    })
  }
}

fn has_renounced(world: World, at: Int, realm: RealmId) -> Bool {
  world.people.get(at) is some(person) and person.renounced.has(realm)
}

// ---- Orders. See the claims of `Game.obey`. A year's end has to honor betrothals too.

// At the end of a year, people marry and come of age on nobody's orders.
pub fn is_in_own_name(was: Game, now: Game, member: Str) -> Bool {
  now.world == was.world
    or now.world.year > was.world.year
    or proposes_only_for_own_house(was, now, member)
      and accepts_only_for_own_house(was, now, member)
      and commands_only_own_house(was, now, member)
}

// Each new proposal is for a suitor of the member's house.
pub fn proposes_only_for_own_house(was: Game, now: Game, member: Str) -> Bool {
  now.world.proposals.all(open => {
    was.world.proposals.has(open) or guides(was, member, Int(open.suitor))
  })
}

// Each new marriage or betrothal is on the terms of a proposal that was made to the member's house.
pub fn accepts_only_for_own_house(was: Game, now: Game, member: Str) -> Bool {
  weds_only_as_asked(was, now, member) and betroths_only_as_asked(was, now, member)
}

fn weds_only_as_asked(was: Game, now: Game, member: Str) -> Bool {
  every at, person in now.world.people {
    person.marriage == was.world.people.get(at)?.marriage or was.world.proposals.any(open => {
      guides(was, member, Int(open.partner)) and is_wed_by(open, at, person)
    })
  }
}

fn is_wed_by(proposal: Proposal, at: Int, person: Person) -> Bool {
  Marriage { spouse, house } = person.marriage else return false
  house == proposal.children_join
    and (at == Int(proposal.suitor) and spouse == proposal.partner
      or at == Int(proposal.partner) and spouse == proposal.suitor)
}

fn betroths_only_as_asked(was: Game, now: Game, member: Str) -> Bool {
  now.world.betrothals.all(betrothal => {
    was.world.betrothals.has(betrothal) or was.world.proposals.any(open => {
      Proposal { suitor, partner, children_join, .. } = open
      guides(was, member, Int(partner))
        and betrothal == Betrothal { suitor, partner, children_join, made: was.world.year }
    })
  })
}

// Nobody of another house renounces a claim, takes that back or gets a guardian.
pub fn commands_only_own_house(was: Game, now: Game, member: Str) -> Bool {
  every at, person in now.world.people {
    was.world.people.get(at) is some(before)
        and person.renounced == before.renounced
        and person.wardship == before.wardship
      or guides(was, member, at)
  }
}

// Whether the person at position `at` is of the house that `member` plays.
fn guides(game: Game, member: Str, at: Int) -> Bool {
  person = game.world.people.get(at) else return false
  game.players.any(player => player.member == member and person.house == player.house)
}

// No house has lost prestige, and no betrothal has ended but in a death or its own wedding.
pub fn honors_betrothals(was: Game, now: Game) -> Bool {
  claim if keeps_promises(was.world, now.world) { result }

  (every at, house in was.world.houses {
    now.world.houses.get(at) is some(later) and later.prestige >= house.prestige
  })
    and was.world.betrothals.all(betrothal => {
      now.world.betrothals.has(betrothal) or is_wed_or_dead(now.world.people, betrothal)
    })
}

// This is the counterpart of `soundness.has_run_its_course`.
fn is_wed_or_dead(people: [Person], betrothal: Betrothal) -> Bool {
  suitor: read Person? = people.get(Int(betrothal.suitor))
  partner: read Person? = people.get(Int(betrothal.partner))
  house = betrothal.children_join
  suitor?.died is not none
    or partner?.died is not none
    or suitor?.marriage == Marriage { spouse: betrothal.partner, house }
      and partner?.marriage == Marriage { spouse: betrothal.suitor, house }
}

// Just one betrothal has gone, which was of the member's own noble, and its forfeit has been paid.
pub fn pays_forfeit(was: Game, now: Game, member: Str) -> Bool {
  was.world.betrothals.any(broken => {
    now.world.betrothals == was.world.betrothals.filter(other => other != broken)
      and (guides(was, member, Int(broken.suitor))
          and moves_forfeit(was, now, broken.made, broken.suitor, broken.partner)
        or guides(was, member, Int(broken.partner))
          and moves_forfeit(was, now, broken.made, broken.partner, broken.suitor))
  })
}

// The house of `from` has lost the forfeit, and no other has gained or lost but the house of `to`.
fn moves_forfeit(was: Game, now: Game, made: Int, from: PersonId, to: PersonId) -> Bool {
  forfeit = 24 + 24 * (i128(was.world.year) - made)
  (payer, payee) = (house_at(was, from), house_at(was, to))
  every at, house in was.world.houses {
    gain = if payer == at { -forfeit } else if payee == at { forfeit } else { 0 }
    now.world.houses.get(at) is some(later) and i128(later.prestige) - house.prestige == gain
  }
}

fn house_at(game: Game, id: PersonId) -> Int? { Int(try game.world.people.get(Int(id))?.house) }
