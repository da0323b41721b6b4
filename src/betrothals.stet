// What becomes of a betrothal once it's made.
import ./authority
import ./chronicle { Entry }
import ./refusal { Refusal }
import ./soundness { is_sound, keeps_history, lifts_no_renunciation, undoes_nothing }
import ./world { Betrothal, HouseId, PersonId, World }

const forfeit_per_year = 24

// The prestige that it would cost to break a betrothal now.
pub fn forfeit(world: World, betrothal: Betrothal) -> Int {
  forfeit_per_year * (world.year - betrothal.made + 1)
}

// A house frees its noble by paying the forfeit, which goes to the other house if there is one.
pub fn break_off(edit world: World, house: HouseId, id: PersonId) -> Entry {
  proved require is_sound(world)
  claim keeps_history(old world, world) and lifts_no_renunciation(old world, world)

  authority.check_member(world, house, id)
  betrothal = world.betrothal(id) else fail Refusal.not_betrothed
  price = forfeit(world, betrothal)
  if world.house(house).prestige < price { fail Refusal.cannot_pay }

  jilted = betrothal.other(id)
  world.betrothals.retain(other => other != betrothal)
  world.house(house).prestige -= price
  var payment = "forfeits {price} prestige"
  if world.person(jilted).house is some(payee) and payee != house {
    world.house(payee).prestige += price
    payment += " to House {world.house(payee).name}"
  }

  couple = "{world.name(id)} to {world.name(jilted)}"
  text = "House {world.house(house).name} breaks the betrothal of {couple}, and {payment}."
  chronicle.entry(world, :betrothal_broken, text, [id, jilted])
}

// Marries the couples who have both come of age. Nobody is asked again.
pub fn hold_weddings(edit world: World) -> List<Entry> {
  proved require is_sound(world)
  claim never panics
  claim undoes_nothing(old world, world)

  var entries = List<Entry>()
  while world.betrothals.find_where(betrothal => are_both_adult(world, betrothal)) is some(at) {
    invariant undoes_nothing(old world, world)
    decreases world.betrothals.size

    Betrothal { suitor, partner, children_join, .. } = world.betrothals.remove(at)
    world.join_in_marriage(suitor, partner, children_join)
    entries.push(chronicle.wedding(world, suitor, partner, children_join))
  }

  entries
}

fn are_both_adult(world: World, betrothal: Betrothal) -> Bool {
  world.is_adult(betrothal.suitor) and world.is_adult(betrothal.partner)
}

// Ends the betrothals of those who have died.
pub fn end_by_deaths(edit world: World) -> List<Entry> {
  proved require is_sound(world)
  claim never panics
  claim undoes_nothing(old world, world)

  ended = world.betrothals.filter(betrothal => not are_both_alive(world, betrothal))
  world.betrothals = world.betrothals.filter(betrothal => are_both_alive(world, betrothal))
  ended.map(betrothal => chronicle.betrothal_ended(world, betrothal))
}

fn are_both_alive(world: World, betrothal: Betrothal) -> Bool {
  world.person(betrothal.suitor).is_alive() and world.person(betrothal.partner).is_alive()
}
