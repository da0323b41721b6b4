import ./samples { named, thorne, two_houses, valmont }

fn entrust(edit world: World, ward: Str, guardian: Str) -> Text {
  name_guardian(edit world, valmont, named(world, ward), named(world, guardian)).text
}

test "a house gives its own children a living, noble, adult guardian" {
  var world = two_houses()
  world.person(named(world, "Ted")).house = none
  expect entrust(edit world, "Tess", "Anne") fails :not_your_house
  expect entrust(edit world, "Ada", "Anne") fails :of_age
  expect entrust(edit world, "Bo", "Tess") fails :under_age
  expect entrust(edit world, "Bo", "Founder") fails :dead
  expect entrust(edit world, "Bo", "Ted") fails :not_noble
  expect entrust(edit world, "Bo", "Tom") == "Tom becomes guardian of Bo."
}

test "a guardian can be replaced only once they've died" {
  var world = two_houses()
  _ = entrust(edit world, "Bo", "Tom")
  expect entrust(edit world, "Bo", "Anne") fails :has_guardian
  world.person(named(world, "Tom")).died = 1200
  expect entrust(edit world, "Bo", "Anne") == "Anne becomes guardian of Bo."
}

test "a ward is raised by a house after four years with a guardian who outlives the wardship" {
  (since, survives) = (each(1202, 1203), each(true, false))
  var world = World { ..two_houses(), year: since }
  bo = named(world, "Bo")
  _ = entrust(edit world, "Bo", "Tom")
  if not survives { world.person(named(world, "Tom")).died = 1205 }
  world.year = 1205
  expect release_adults(edit world).is_empty()

  world.year = 1206
  is_raised = since == 1202 and survives
  expect release_adults(edit world).is_empty() != is_raised
  expect (world.person(bo).raised_by == thorne) == is_raised and world.guardian(bo) is none
}
