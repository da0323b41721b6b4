import ./samples { named, promise, thorne, two_houses }
import ./world { Marriage }

// Tess was born in 1190.
test "a couple marries on their terms once both are 16" {
  var world = two_houses()
  (suitor, partner) = each(("Tess", "Bert"), ("Bert", "Tess"))
  world.betrothals.push(promise(world, suitor, partner))
  world.year = 1205
  expect hold_weddings(edit world).is_empty() and world.betrothals.size == 1

  world.year = 1206
  expect hold_weddings(edit world).map(entry => copy entry.text)
    == ["{suitor} marries {partner}. Their children will belong to House Thorne."]
  expect world.person(named(world, "Tess")).marriage
    == Marriage { spouse: named(world, "Bert"), house: thorne }
  expect world.betrothals.is_empty()
}

test "a betrothal ends with one entry, whether one of the couple dies or both" {
  var world = two_houses()
  world.betrothals = [promise(world, "Tess", "Bert"), promise(world, "Bo", "Dora")]
  for name in each(["Tess"][..], ["Bert"][..], ["Tess", "Bert"][..]) {
    world.person(named(world, name)).died = 1200
  }

  expect end_by_deaths(edit world).map(entry => copy entry.text)
    == ["Death ends the betrothal of Tess and Bert."]
  expect world.betrothals == [promise(world, "Bo", "Dora")]
}
