import ./law { Law }
import ./samples { add, holders, named, royal_family }

const divided = Law { order: :eldest, lands: :divided }

fn without(world: World, names: [Str]) -> World {
  after_deaths(world, names.map(name => named(world, name)))
}

test "titles stay with a living holder, and pass together to the first in line" {
  world = royal_family(Law { order: :eldest })
  expect holders(without(world, ["Anne"])) == "King King King"
  expect holders(without(world, ["King"])) == "Anne Anne Anne"
}

test "divided lands are dealt to the children, and a dead child's share goes to their heir" {
  world = royal_family(divided)
  expect holders(without(world, ["King"])) == "Anne Bert Cleo"
  expect holders(without(world, ["King", "Bert"])) == "Anne Bo Cleo"
  expect holders(without(world, ["King", "Cleo"])) == "Anne Bert Anne"
}

test "a childless holder's lands are divided among their siblings" {
  var world = royal_family(divided)
  for edit title in world.titles { title.last_holder = named(royal_family(divided), "Cleo") }
  expect holders(without(world, ["Cleo"])) == "Anne Bert Anne"
}

// If the crown passed through Both, it would go on to his half-sister on his mother's side.
test "a title doesn't pass through an heir who dies in the same year" {
  var world = royal_family(Law { order: :eldest })
  add(edit world, "Both", :male, 1195, ["Bert", "Dora"])
  add(edit world, "Half", :female, 1197, ["Dora"])
  world = without(world, ["Anne", "Ada", "Bert", "Bo"])
  expect holders(without(world, each(["King", "Both"], ["Both", "King"]))) == "Cleo Cleo Cleo"
  expect holders(without(without(world, ["King"]), ["Both"])) == "Half Half Half"
}

test "a title with no eligible heir is vacant until there is one" {
  law = Law { order: :eldest, sexes: :men_only, adults_only: true }
  var world = without(royal_family(law), ["King", "Bert", "Duke"])
  world.year = 1205
  expect holders(without(world, [])) == "vacant vacant vacant"
  world.year = 1206
  expect holders(without(world, [])) == "Bo Bo Bo"
}

test "a better heir who is born later doesn't unseat a holder" {
  var world = without(royal_family(Law { order: :youngest, sexes: :men_only }), ["King"])
  add(edit world, "Late", :male, 1200, ["Cleo"])
  expect holders(without(world, [])) == "Bert Bert Bert"
}
