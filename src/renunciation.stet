// Giving up a claim.
import ./authority
import ./chronicle { Entry }
import ./refusal { Refusal }
import ./soundness { follows, is_sound }
import ./succession { may_inherit }
import ./titles { is_rightly_held }
import ./world { HouseId, PersonId, RealmId, Renunciation, World }

// Bars a person from a realm's titles for good. Any that they hold pass at once.
pub fn renounce(edit world: World, house: HouseId, id: PersonId, realm: RealmId) -> List<Entry> {
  proved require is_sound(world)
  claim follows(old world, world)
  claim if succeeds {
    world.person(id).house == house and not may_inherit(world, realm, id)
  }

  claim if succeeds {
    every title in world.titles { is_rightly_held(world, title) }
  }

  authority.check_member(world, house, id)
  if not world.is_adult(id) { fail Refusal.under_age }
  person = world.person(id)
  if not person.blood.has(realm) or person.renounced.has(realm) { fail Refusal.no_claim }

  before = copy world.titles
  is_abdication = before.any(title => title.realm == realm and title.holder() == id)
  world.recent_renunciations.push(Renunciation { person: id, realm, is_abdication })
  world.person(id).renounced.push(realm)
  titles.settle(edit world)
  text = "{world.name(id)} renounces all claims in {world.realm(realm).name}."
  [chronicle.entry(world, :renunciation, text, [id])] + chronicle.successions(before, world)
}
