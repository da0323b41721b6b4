import random
import ./herald
import ./law { Law }
import ./samples { add, holders, royal_family, tangled_realms, without }

// If the crown passed through Both, it would go on to his half-sister on his mother's side.
test "a title doesn't pass through an heir who dies in the same year" {
  var world = royal_family(Law { order: :eldest })
  add(edit world, "Both", :male, 1195, ["Bert", "Dora"])
  add(edit world, "Half", :female, 1197, ["Dora"])
  world = without(world, ["Anne", "Ada", "Bert", "Bo"])
  expect holders(without(world, each(["King", "Both"], ["Both", "King"]))) == "Cleo Cleo Cleo"
  expect holders(without(without(world, ["King"]), ["Both"])) == "Half Half Half"
}

test "deaths in any order give the herald's heirs" (laws: [Law; 3], seed: Int) {
  world = tangled_realms(laws, seed)
  var rng = random.stream(seed, 1)
  var deaths = rng.sample(world.everyone(), rng.below(world.people.size))
  deaths.push(world.titles[0].last_holder)
  rng.shuffle(edit deaths)

  after = after_deaths(world, deaths)
  expect after == after_deaths(world, deaths.reversed())
  expect deaths.all(id => not after.person(id).is_alive())
  expect after.titles.map(title => title.holder().map(id => Int(id)))
    == herald.holders(world, after)
}
