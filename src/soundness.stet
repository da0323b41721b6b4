// What's true of every game's world. `Game` claims it, so each change to a world has to keep it.
import ./lineage { has_blood, is_family_tree, keeps_lineage }
import ./succession { may_inherit }
import ./world {
  Betrothal, Marriage, Person, PersonId, Proposal, RealmId, Title, World, first_year,
}

pub spec fn is_sound(world: World) -> Bool {
  first_year <= world.year
    and is_year(world.year)
    and world.people.size <= 1 << 32
    and world.houses.size <= 1 << 32
    and is_family_tree(world.people)
    and (every person in world.people { is_sound_person(world.people, world.houses.size, person) })
    and (every title in world.titles { is_sound_title(world, title) })
    and (every open in world.proposals { is_sound_proposal(world, open) })
    and (every house in world.houses { house.prestige >= 0 })
    and (every betrothal in world.betrothals { is_sound_betrothal(world, betrothal) })
    and are_exclusive(world.people, world.betrothals)
}

// This is far wider than any game. It's only here to show that sums of years can't overflow.
pub spec fn is_year(year: Int) -> Bool { 0 <= year <= 10_000 }

pub spec fn is_sound_person(people: [Person], houses: Int, person: Person) -> Bool {
  is_year(person.born)
    and is_year(person.died else 0)
    and (person.house is not some(house) or Int(house) < houses)
    and (person.marriage is not some(marriage)
      or Int(marriage.spouse) < people.size and Int(marriage.house) < houses)
    and (person.wardship is not some(wardship)
      or is_year(wardship.since) and people.get(Int(wardship.guardian))?.house is not none)
}

// Its last holder is of the blood, and may hold it unless it's vacant or about to pass.
pub spec fn is_sound_title(world: World, title: Title) -> Bool {
  Int(title.realm) < world.realms.size
    and title.worth >= 0
    and has_blood(world.people, title.realm, Int(title.last_holder))
    and (may_pass(world.people, title) or may_inherit(world, title.realm, title.last_holder))
}

// Whether a title can be given to someone without unseating its holder.
pub spec fn may_pass(people: [Person], title: Title) -> Bool {
  title.is_vacant or has_died_or_renounced(people, title.realm, Int(title.last_holder))
}

// Whether the person at position `at` has died, or has renounced the realm.
pub spec fn has_died_or_renounced(people: [Person], realm: RealmId, at: Int) -> Bool {
  person = people.get(at) else return false
  person.died is not none or person.renounced.has(realm)
}

pub spec fn is_sound_proposal(world: World, proposal: Proposal) -> Bool {
  world.has_person(proposal.suitor)
    and world.has_person(proposal.partner)
    and Int(proposal.children_join) < world.houses.size
    and is_year(proposal.made)
}

pub spec fn is_sound_betrothal(world: World, betrothal: Betrothal) -> Bool {
  world.has_person(betrothal.suitor)
    and world.has_person(betrothal.partner)
    and Int(betrothal.children_join) < world.houses.size
    and 0 <= betrothal.made <= world.year
}

// Nobody who is betrothed has a living spouse, or another betrothal.
pub spec fn are_exclusive(people: [Person], betrothals: [Betrothal]) -> Bool {
  opaque

  every at, one in betrothals {
    is_single(people, one.suitor)
      and is_single(people, one.partner)
      and every other in betrothals[..at] {
        one.suitor != other.suitor
          and one.suitor != other.partner
          and one.partner != other.suitor
          and one.partner != other.partner
      }
  }
}

pub spec fn is_single(people: [Person], id: PersonId) -> Bool {
  people.get(Int(id))?.marriage is not some(marriage) or is_dead(people, marriage.spouse)
}

// Whether they're alive, and neither married nor betrothed.
pub spec fn is_free(world: World, id: PersonId) -> Bool {
  not is_dead(world.people, id)
    and is_single(world.people, id)
    and every betrothal in world.betrothals { betrothal.suitor != id and betrothal.partner != id }
}

pub spec fn is_dead(people: [Person], id: PersonId) -> Bool {
  people.get(Int(id))?.died is not none
}

// What every step of a game claims of the world that it leaves, unless it breaks a betrothal or
// takes back a renunciation.
pub spec fn undoes_nothing(was: World, now: World) -> Bool {
  keeps_history(was, now) and keeps_promises(was, now) and lifts_no_renunciation(was, now)
}

// Every renunciation still stands, even one of this year's.
pub spec fn lifts_no_renunciation(was: World, now: World) -> Bool {
  every at, person in was.people {
    now.people.get(at) is some(later)
      and every realm in person.renounced { later.renounced.has(realm) }
  }
}

// No house loses prestige, a marriage ends only in a death, and a betrothal in that or its wedding.
// Saves are tested by the weaker `conditions.honors_betrothals`, whose file says why both exist.
pub spec fn keeps_promises(was: World, now: World) -> Bool {
  opaque

  (every at, house in was.houses {
    now.houses.get(at) is some(later) and later.prestige >= house.prestige
  })
    and (every at, person in was.people {
      person.marriage is not some(marriage)
        or now.people.get(at)?.marriage == marriage
        or is_dead(now.people, marriage.spouse)
    })
    and every betrothal in was.betrothals {
      now.betrothals.has(betrothal) or has_run_its_course(now.people, betrothal)
    }
}

pub spec fn has_run_its_course(people: [Person], betrothal: Betrothal) -> Bool {
  Betrothal { suitor, partner, children_join: house, .. } = betrothal
  is_dead(people, suitor)
    or is_dead(people, partner)
    or people.get(Int(suitor))?.marriage == Marriage { spouse: partner, house }
      and people.get(Int(partner))?.marriage == Marriage { spouse: suitor, house }
}

// What's true across any change to a world.
pub spec fn keeps_history(was: World, now: World) -> Bool {
  is_sound(now)
    and keeps_lineage(was.people, now.people)
    and now.seed == was.seed
    and now.realms == was.realms
    and now.houses.size == was.houses.size
    and keeps_holders(was, now)
}

// Nobody comes back from death, and a title leaves its holder only if they die or renounce it.
// Saves are tested by the weaker `conditions.unseats_nobody`, whose file says why both exist.
pub spec fn keeps_holders(was: World, now: World) -> Bool {
  (every at, person in was.people {
    now.people.get(at) is some(later) and (person.died is none or later.died is not none)
  })
    and was.titles.size == now.titles.size
    and every at, title in was.titles {
      now.titles[at] == title or now.titles[at].realm == title.realm and may_pass(now.people, title)
    }
}

// Each title is as it was in `before`, or else has been filled or has left its holder.
pub spec fn are_settled_from(before: [Title], world: World) -> Bool {
  before.size == world.titles.size and every at, title in world.titles {
    title == before[at] or has_passed(world, title, before[at])
  }
}

pub spec fn has_passed(world: World, title: Title, was: Title) -> Bool {
  Int(title.realm) < world.realms.size
    and has_blood(world.people, title.realm, Int(was.last_holder))
    and may_pass(world.people, was)
    and (title.is_vacant or may_inherit(world, title.realm, title.last_holder))
}
