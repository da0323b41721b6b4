import ./law { Law }
import ./samples { twin_realms }

const realms: Realms = twin_realms(Law { order: :eldest })

test "every house starts with nine living members, all of its realm's blood" (seed: Seed) {
  world = found(realms, seed)
  for at, house in world.houses {
    members = world.people.filter(person => person.house == HouseId(at) and person.is_alive())
    expect members.size == 9 and members.all(person => person.blood == [house.seat])
    expect Set.of(members.map(person => copy person.name)).size == 9
  }
}

test "parents are grown, and listed before their children" (seed: Seed) {
  world = found(realms, seed)
  for at, person in world.people {
    expect person.parents.all(
      parent => Int(parent) < at and world.person(parent).born + 16 <= person.born
    )
  }
}

test "the seed decides the families" {
  expect found(realms, 1) == found(realms, 1)
  expect found(realms, 1).people != found(realms, 2).people
}

test "under any law, each realm's own house starts with all its titles" (law: Law, seed: Seed) {
  world = found(twin_realms(law), seed)
  for title in world.titles {
    holder = world.person(title.holder() else panic("a title is vacant"))
    expect holder.is_alive() and holder.house == HouseId(Int(title.realm))
  }
}
