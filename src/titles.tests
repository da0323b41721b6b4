import ./chronicle
import ./law { Law }
import ./samples { add, holders, kingdom, named, royal_family, without }

test "titles stay with a living holder, and pass together to the first in line" {
  world = royal_family(Law { order: :eldest })
  expect holders(without(world, ["Anne"])) == "King King King"
  expect holders(without(world, ["King"])) == "Anne Anne Anne"
}

test "a title with no eligible heir is vacant until there is one" {
  law = Law { order: :eldest, sexes: :men_only, adults_only: true }
  var world = without(royal_family(law), ["King", "Bert", "Duke"])
  world.year = 1205
  expect holders(without(world, [])) == "vacant vacant vacant"
  world.year = 1206
  expect holders(without(world, [])) == "Bo Bo Bo"
}

test "a vacant title returns to its last holder, if they're eligible again" {
  var world = kingdom(Law { order: :eldest })
  for edit title in world.titles { title.is_vacant = true }
  before = copy world.titles
  settle(edit world)
  expect holders(world) == "King King King"

  entries = chronicle.successions(before, world)
  expect entries.map(entry => entry.kind) == [:succession, :succession, :succession]
  expect entries[0].text == "King regains the Crown of Aldmark."
  expect entries[0].people == [named(world, "King")]
}

test "a better heir who is born later doesn't unseat a holder" {
  var world = without(royal_family(Law { order: :youngest, sexes: :men_only }), ["King"])
  add(edit world, "Late", :male, 1200, ["Cleo"])
  expect holders(without(world, [])) == "Bert Bert Bert"
}
