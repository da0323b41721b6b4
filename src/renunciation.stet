// Giving up a claim, and taking that back.
import ./authority
import ./chronicle { Entry }
import ./refusal { Refusal }
import ./soundness { is_sound, keeps_history, keeps_promises, undoes_nothing }
import ./succession { may_inherit }
import ./titles { is_rightly_held }
import ./world { HouseId, PersonId, RealmId, Renunciation, World }

// A house's limit for a year, so that it can't bury the chronicle.
const max_take_backs = 10

// Bars a person from a realm's titles. Any that they hold pass at once.
pub fn renounce(edit world: World, house: HouseId, id: PersonId, realm: RealmId) -> List<Entry> {
  proved require is_sound(world)
  claim undoes_nothing(old world, world)
  claim if succeeds {
    world.person(id).house == house and not may_inherit(world, realm, id)
  }

  claim if succeeds {
    every title in world.titles { is_rightly_held(world, title) }
  }

  authority.check_member(world, house, id)
  if not world.is_adult(id) { fail Refusal.under_age }
  person = world.person(id)
  if not person.blood.has(realm) or person.renounced.has(realm) { fail Refusal.no_claim }

  before = copy world.titles
  is_abdication = before.any(title => title.realm == realm and title.holder() == id)
  world.recent_renunciations.push(Renunciation { person: id, realm, is_abdication })
  world.person(id).renounced.push(realm)
  titles.settle(edit world)
  text = "{world.name(id)} renounces all claims in {world.realm(realm).name}."
  [chronicle.entry(world, :renunciation, text, [id])] + chronicle.successions(before, world)
}

// Lifts the bar of a renunciation that was made this year. Vacant titles may be filled at once.
pub fn take_back(edit world: World, house: HouseId, id: PersonId, realm: RealmId) -> List<Entry> {
  proved require is_sound(world)
  proved require every title in world.titles { is_rightly_held(world, title) }
  claim keeps_history(old world, world) and keeps_promises(old world, world)
  claim if succeeds {
    world.person(id).house == house and not world.person(id).renounced.has(realm)
  }

  // Every other renunciation stands, and can be taken back if it could before.
  claim every at, person in old world.people {
    every other in person.renounced {
      at == Int(id) and other == realm or world.people[at].renounced.has(other)
    }
  }

  claim every one in old world.recent_renunciations {
    one.person == id and one.realm == realm or world.recent_renunciations.has(one)
  }

  claim if succeeds {
    every title in world.titles { is_rightly_held(world, title) }
  }

  authority.check_member(world, house, id)
  if not world.person(id).renounced.has(realm) { fail Refusal.not_renounced }
  made =
    world.recent_renunciations.first_where(one => one.is_of(id, realm)) else fail Refusal.too_late

  // They can't have their titles back without unseating whoever holds them now.
  has_ruler = world.titles.any(title => title.realm == realm and not title.is_vacant)
  if made.is_abdication and has_ruler { fail Refusal.too_late }
  if world.take_backs.count(other => other == house) >= max_take_backs { fail Refusal.too_many }

  before = copy world.titles
  world.recent_renunciations.retain(one => not one.is_of(id, realm))
  world.person(id).renounced.retain(other => other != realm)
  world.take_backs.push(house)
  titles.settle(edit world)
  text = "{world.name(id)} takes back their renunciation of {world.realm(realm).name}."
  [chronicle.entry(world, :renunciation_withdrawn, text, [id])]
    + chronicle.successions(before, world)
}
