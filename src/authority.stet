// Checks the people that an order names.
import ./refusal { Refusal }
import ./world { HouseId, PersonId, World }

pub fn check_living(world: World, id: PersonId) {
  if Int(id) >= world.people.size { fail Refusal.no_such_person }
  if not world.person(id).is_alive() { fail Refusal.dead }
}

// A house gives orders only for its own living members.
pub fn check_member(world: World, house: HouseId, id: PersonId) {
  check_living(world, id)
  if world.person(id).house != house { fail Refusal.not_your_house }
}
