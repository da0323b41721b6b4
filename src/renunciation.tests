import ./law { Law }
import ./lines
import ./samples { aldmark, holders, named, royal_family, thorne, two_houses, valmont }
import ./year

test "a holder who renounces abdicates, and an heir who has renounced is skipped" {
  var world = two_houses()
  expect renounce(edit world, valmont, named(world, "Anne"), aldmark).size == 1
  expect holders(world) == "King King King"

  entries = renounce(edit world, valmont, named(world, "King"), aldmark)
  expect entries[0].text == "King renounces all claims in Aldmark."
  expect entries[1].text == "Ada, granddaughter of King, inherits the Crown of Aldmark."
  expect holders(world) == "Ada Ada Ada"
}

test "only a house's own adults renounce, and only a claim that they have" {
  var world = two_houses()
  expect renounce(edit world, thorne, named(world, "King"), aldmark) fails :not_your_house
  expect renounce(edit world, valmont, named(world, "Bo"), aldmark) fails :under_age
  expect renounce(edit world, valmont, named(world, "Founder"), aldmark) fails :dead
  expect renounce(edit world, valmont, PersonId(99), aldmark) fails :no_such_person
  expect renounce(edit world, thorne, named(world, "Tom"), aldmark) fails :no_claim
  expect renounce(edit world, valmont, named(world, "King"), RealmId(9)) fails :no_claim
  expect world == two_houses()

  _ = renounce(edit world, valmont, named(world, "Anne"), aldmark)
  expect renounce(edit world, valmont, named(world, "Anne"), aldmark) fails :no_claim
}

test "a renunciation is recent until its year ends" {
  var world = two_houses()
  (anne, king) = (named(world, "Anne"), named(world, "King"))
  for id in [anne, king] { _ = renounce(edit world, valmont, id, aldmark) }
  expect world.recent_renunciations.map(one => (one.person, one.is_abdication))
    == [(anne, false), (king, true)]

  _ = year.end(edit world)
  expect world.recent_renunciations.is_empty()
}

test "a title that passed a noble by stays with its holder when they take their claim back" {
  var world = two_houses()
  anne = named(world, "Anne")
  for id in [anne, named(world, "King")] { _ = renounce(edit world, valmont, id, aldmark) }
  expect take_back(edit world, valmont, anne, aldmark).size == 1
  expect holders(world) == "Ada Ada Ada" and lines.of_title(world, 0).claimants[0].person == anne
}

test "vacant titles go to the first to take a claim back, and then it's too late for the ruler" {
  var world = royal_family(Law { order: :eldest, sexes: :men_only, adults_only: true })
  (king, bert) = (named(world, "King"), named(world, "Bert"))
  for id in [bert, named(world, "Duke"), king] { _ = renounce(edit world, valmont, id, aldmark) }
  expect holders(world) == "vacant vacant vacant"

  entries = take_back(edit world, valmont, bert, aldmark)
  expect entries.size == 4
  expect entries[1].text == "Bert, son of King, inherits the Crown of Aldmark."
  expect take_back(edit world, valmont, king, aldmark) fails :too_late

  // It's in time again once nobody would be unseated.
  _ = renounce(edit world, valmont, bert, aldmark)
  _ = take_back(edit world, valmont, king, aldmark)
  expect holders(world) == "King King King"
}

test "a renunciation that was saved before any could be taken back is final" {
  var world = two_houses()
  world.person(named(world, "Anne")).renounced = [aldmark]
  expect take_back(edit world, valmont, named(world, "Anne"), aldmark) fails :too_late
}
