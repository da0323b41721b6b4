import ./samples { add, aldmark, kingdom, named, royal_family }

fn crown_line(world: World) -> Text {
  found = claimants(world, aldmark, named(world, "King"))
  found.map(claimant => copy world.person(claimant.person).name).join(" ")
}

fn line_under(law: Law) -> Text { crown_line(royal_family(law)) }

test "each order ranks the same family differently" {
  expect line_under(Law { order: :eldest }) == "Anne Ada Bert Bo Cleo Duke Dora"
  expect line_under(Law { order: :youngest }) == "Cleo Bert Bo Anne Ada Duke Dora"
  expect line_under(Law { order: :seniority }) == "Duke Anne Bert Dora Cleo Ada Bo"
}

test "a law may prefer one sex, or bar the other, or bar children" {
  expect line_under(Law { order: :eldest, sexes: :men_first }) == "Bert Bo Anne Ada Cleo Duke Dora"
  expect line_under(Law { order: :eldest, sexes: :women_first })
    == "Anne Ada Cleo Bert Bo Duke Dora"
  expect line_under(Law { order: :eldest, sexes: :men_only }) == "Bert Bo Duke"
  expect line_under(Law { order: :eldest, sexes: :women_only }) == "Anne Ada Cleo Dora"
  expect line_under(Law { order: :eldest, adults_only: true }) == "Anne Ada Bert Cleo Duke Dora"
}

test "the children of someone who has died or renounced keep their place" {
  var world = royal_family(Law { order: :eldest })
  world.person(named(world, "Anne")).died = 1199
  world.person(named(world, "Bert")).renounced = [aldmark]
  expect crown_line(world) == "Ada Bo Cleo Duke Dora"
}

test "twins are ranked by which was born first" {
  (order, expected) = each((law.Order.eldest, "First Second"), (law.Order.youngest, "Second First"))
  var world = kingdom(Law { order })
  for name in ["First", "Second"] { add(edit world, name, :male, 1160, ["King"]) }
  expect crown_line(world) == expected
}

test "a child of two cousins stands once, at the better of their places" {
  var world = royal_family(Law { order: :eldest })
  add(edit world, "Both", :male, 1195, each(["Bert", "Dora"], ["Dora", "Bert"]))
  expect crown_line(world) == "Anne Ada Bert Bo Both Cleo Duke Dora"
}
