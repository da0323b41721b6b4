// Guardians. One is regent for a child who holds a title (see prestige.stet), and may win the child
// their own house's trust.
import ./authority
import ./chronicle { Entry }
import ./refusal { Refusal }
import ./soundness { is_sound, undoes_nothing }
import ./world { HouseId, PersonId, Wardship, World }

// A ward has to spend this many of their last years of childhood with a house to be raised by it.
const years_to_raise = 4

pub fn name_guardian(
  edit world: World,
  house: HouseId,
  ward: PersonId,
  guardian: PersonId,
) -> Entry {
  proved require is_sound(world)
  claim undoes_nothing(old world, world)
  claim if succeeds { world.person(ward).house == house }

  authority.check_member(world, house, ward)
  authority.check_living(world, guardian)
  if world.is_adult(ward) { fail Refusal.of_age }
  if not world.is_adult(guardian) { fail Refusal.under_age }
  if world.person(guardian).house is none { fail Refusal.not_noble }

  // Otherwise a house could dismiss a foreign regent the moment that its child inherited.
  if world.guardian(ward) is not none { fail Refusal.has_guardian }

  world.person(ward).wardship = Wardship { guardian, since: world.year }
  text = "{world.name(guardian)} becomes guardian of {world.name(ward)}."
  chronicle.entry(world, :wardship, text, [ward, guardian])
}

// Ends the wardships of those who have come of age.
pub fn release_adults(edit world: World) -> List<Entry> {
  proved require is_sound(world)
  claim never panics
  claim undoes_nothing(old world, world)

  var entries = List<Entry>()
  for ward in world.living() {
    invariant undoes_nothing(old world, world)

    wardship = world.person(ward).wardship else continue
    if not world.is_adult(ward) { continue }
    world.person(ward).wardship = none

    guardian = world.person(wardship.guardian)
    if not guardian.is_alive() or world.year - wardship.since < years_to_raise { continue }
    house = guardian.house else panic("a guardian has a house")
    world.person(ward).raised_by = house
    text = "{world.name(ward)} comes of age, raised by House {world.house(house).name}."
    entries.push(chronicle.entry(world, :wardship, text, [ward, wardship.guardian]))
  }

  entries
}
