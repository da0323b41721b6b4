import ./samples { named, thorne, two_houses, valmont }
import ./world { Wardship }

// The sample's three titles are worth 16 each.
fn after_a_year(take world: World) -> List<Int> {
  award(edit world)
  world.houses.map(house => house.prestige)
}

test "a realm is worth 48 however many lands it has, and each title's worth halves exactly" {
  lands = each(1..=4)
  expect crown_worth(0) == 48 and crown_worth(lands) + lands * land_worth(lands) == 48
  expect land_worth(lands) % 2 == 0
}

test "a title earns for its holder's house, and nothing while it's vacant" {
  var world = two_houses()
  world.titles[1].last_holder = named(world, "Tom")
  world.titles[2].is_vacant = true
  expect after_a_year(world) == [16, 16]
}

test "a consort earns half as much again, if they're from another house" {
  (consort, expected) = each(("Tom", [48, 8]), ("Bert", [48, 0]))
  var world = two_houses()
  world.titles[0].last_holder = named(world, "Dora")
  world.join_in_marriage(named(world, "Dora"), named(world, consort), valmont)
  expect after_a_year(world) == expected
}

test "half of what a child's title earns goes to their guardian's house, or is lost" {
  (guardian, expected) = each(("Anne", [48, 0]), ("Tom", [40, 8]), ("Founder", [40, 0]))
  var world = two_houses()
  bo = named(world, "Bo")
  world.titles[0].last_holder = bo
  expect after_a_year(world) == [40, 0]
  world.person(bo).wardship = Wardship { guardian: named(world, guardian), since: 1200 }
  expect after_a_year(world) == expected
}

test "the houses with the most prestige lead" {
  var world = two_houses()
  expect leaders(world) == [valmont, thorne]
  world.house(thorne).prestige = 1
  expect leaders(world) == [thorne]
}
