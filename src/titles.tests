import random
import ./herald
import ./law { Law }
import ./samples { add, holders, kingdom, named, royal_family, tangled_kingdom }

const divided = Law { order: :eldest, lands: :divided }

fn without(world: World, names: [Str]) -> World {
  after_deaths(world, names.map(name => named(world, name)))
}

test "titles stay with a living holder, and pass together to the first in line" {
  world = royal_family(Law { order: :eldest })
  expect holders(without(world, ["Anne"])) == "King King King"
  expect holders(without(world, ["King"])) == "Anne Anne Anne"
}

test "divided lands are dealt to the children, and a dead child's share goes to their heir" {
  world = royal_family(divided)
  expect holders(without(world, ["King"])) == "Anne Bert Cleo"
  expect holders(without(world, ["King", "Bert"])) == "Anne Bo Cleo"
  expect holders(without(world, ["King", "Cleo"])) == "Anne Bert Anne"
}

test "a childless holder's lands are divided among their siblings" {
  var world = royal_family(divided)
  for edit title in world.titles { title.last_holder = named(royal_family(divided), "Cleo") }
  expect holders(without(world, ["Cleo"])) == "Anne Bert Anne"
}

test "with only one branch there's nothing to divide, so the line is the crown's" {
  var world = kingdom(Law { order: :seniority, lands: :divided })
  add(edit world, "Son", :male, 1150, ["King"])
  add(edit world, "Brother", :male, 1151, ["Founder"])
  add(edit world, "Grandson", :male, 1175, ["Son"])
  names = line(world, 1).claimants.map(claimant => copy world.person(claimant.person).name)
  expect names == ["Son", "Brother", "Grandson"]
}

// If the crown passed through Both, it would go on to his half-sister on his mother's side.
test "a title doesn't pass through an heir who dies in the same year" {
  var world = royal_family(Law { order: :eldest })
  add(edit world, "Both", :male, 1195, ["Bert", "Dora"])
  add(edit world, "Half", :female, 1197, ["Dora"])
  world = without(world, ["Anne", "Ada", "Bert", "Bo"])
  expect holders(without(world, each(["King", "Both"], ["Both", "King"]))) == "Cleo Cleo Cleo"
  expect holders(without(without(world, ["King"]), ["Both"])) == "Half Half Half"
}

test "a title with no eligible heir is vacant until there is one" {
  law = Law { order: :eldest, sexes: :men_only, adults_only: true }
  var world = without(royal_family(law), ["King", "Bert", "Duke"])
  world.year = 1205
  expect holders(without(world, [])) == "vacant vacant vacant"
  world.year = 1206
  expect holders(without(world, [])) == "Bo Bo Bo"
}

test "a better heir who is born later doesn't unseat a holder" {
  var world = without(royal_family(Law { order: :youngest, sexes: :men_only }), ["King"])
  add(edit world, "Late", :male, 1200, ["Cleo"])
  expect holders(without(world, [])) == "Bert Bert Bert"
}

test "every line matches the herald's" (law: Law, seed: Int) {
  world = tangled_kingdom(law, seed)
  for at, title in world.titles {
    found = line(world, at).claimants.map(claimant => Int(claimant.person))
    expect found == herald.line(world, Int(title.last_holder), at)
  }
}

test "deaths in any order give the herald's heirs" (law: Law, seed: Int) {
  world = tangled_kingdom(law, seed)
  holder = world.titles[0].last_holder
  var rng = random.stream(seed, 1)
  var deaths = rng.sample(world.everyone(), rng.below(world.people.size)) + [holder]
  rng.shuffle(edit deaths)

  after = after_deaths(world, deaths)
  expect after == after_deaths(world, deaths.reversed())
  expect deaths.all(id => not after.person(id).is_alive())
  for at, title in after.titles {
    expect title.holder().map(id => Int(id)) == herald.line(after, Int(holder), at).first()
  }
}
