import ./samples { named, promise, thorne, two_houses, valmont }
import ./world { Marriage }

// Tess was born in 1190.
test "a couple marries on their terms once both are 16" {
  var world = two_houses()
  (suitor, partner) = each(("Tess", "Bert"), ("Bert", "Tess"))
  world.betrothals.push(promise(world, suitor, partner))
  world.year = 1205
  expect hold_weddings(edit world).is_empty() and world.betrothals.size == 1

  world.year = 1206
  expect hold_weddings(edit world).map(entry => copy entry.text)
    == ["{suitor} marries {partner}. Their children will belong to House Thorne."]
  expect world.person(named(world, "Tess")).marriage
    == Marriage { spouse: named(world, "Bert"), house: thorne }
  expect world.betrothals.is_empty()
}

test "a betrothal ends with one entry, whether one of the couple dies or both" {
  var world = two_houses()
  world.betrothals = [promise(world, "Tess", "Bert"), promise(world, "Bo", "Dora")]
  for name in each(["Tess"][..], ["Bert"][..], ["Tess", "Bert"][..]) {
    world.person(named(world, name)).died = 1200
  }

  expect end_by_deaths(edit world).map(entry => copy entry.text)
    == ["Death ends the betrothal of Tess and Bert."]
  expect world.betrothals == [promise(world, "Bo", "Dora")]
}

test "either house may break a betrothal, if it has the whole forfeit" {
  var world = two_houses()
  world.betrothals.push(promise(world, "Tess", "Bo"))
  (year, price) = each((1200, 24), (1201, 48), (1206, 168))
  (house, other, name) = each((thorne, valmont, "Tess"), (valmont, thorne, "Bo"))
  world.year = year
  world.house(house).prestige = price - 1
  before = copy world
  expect break_off(edit world, house, named(world, name)) fails :cannot_pay
  expect world == before

  world.house(house).prestige = price
  _ = break_off(edit world, house, named(world, name))
  expect world.house(house).prestige == 0 and world.house(other).prestige == price
  expect world.betrothals.is_empty()
}

test "a house breaks only its own living noble's betrothal" {
  var world = two_houses()
  world.betrothals.push(promise(world, "Tess", "Bo"))
  expect break_off(edit world, valmont, PersonId(99)) fails :no_such_person
  expect break_off(edit world, valmont, named(world, "Founder")) fails :dead
  expect break_off(edit world, valmont, named(world, "Tess")) fails :not_your_house
  expect break_off(edit world, valmont, named(world, "Ada")) fails :not_betrothed
}
