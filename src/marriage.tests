import ./samples { named, suit, thorne, two_houses, valmont }

test "cousins may marry, but not closer kin, children or the dead" {
  (one, other, expected) = each(
    ("Bert", "Dora", none),
    ("Bert", "Anne", some(Refusal.close_kin)),
    ("King", "Ada", some(Refusal.close_kin)),
    ("Duke", "Ada", some(Refusal.close_kin)),
    ("Bert", "Tess", some(Refusal.under_age)),
    ("Bert", "Tom", some(Refusal.same_sex)),
    ("Tom", "Founder", some(Refusal.dead)),
  )

  world = two_houses()
  expect impediment(world, named(world, one), named(world, other)) == expected
  expect impediment(world, named(world, other), named(world, one)) == expected
}

test "a marriage takes both houses' consent, and ends any rival suit" {
  var world = two_houses()
  expect propose(edit world, valmont, suit(world, "Tom", "Ada")) fails :not_your_house
  for suitor in ["Tom", "Ted"] { propose(edit world, thorne, suit(world, suitor, "Ada")) }
  expect accept(edit world, thorne, "Tom") fails :not_your_house
  expect accept(edit world, HouseId(2), "Tom") fails :no_such_proposal

  wedding = accept(edit world, valmont, "Tom")
  expect wedding.text == "Tom marries Ada. Their children will belong to House Thorne."
  expect world.spouse(named(world, "Ada")) == named(world, "Tom") and world.proposals.is_empty()
  expect propose(edit world, thorne, suit(world, "Ted", "Ada")) fails :already_married

  world.person(named(world, "Tom")).died = 1200
  propose(edit world, thorne, suit(world, "Ted", "Ada"))
}

test "a suitor has one proposal at a time, which only the two houses may cancel" {
  var world = two_houses()
  expect propose(edit world, thorne, suit(world, "Tom", "Ada", HouseId(2))) fails :neither_house
  propose(edit world, thorne, suit(world, "Tom", "Ada"))
  expect propose(edit world, thorne, suit(world, "Tom", "Cleo")) fails :already_courting
  expect cancel(edit world, HouseId(2), "Tom") fails :no_such_proposal
  cancel(edit world, each(thorne, valmont), "Tom")
  propose(edit world, thorne, suit(world, "Tom", "Cleo"))
}

test "a proposal lasts through the next year" {
  var world = two_houses()
  propose(edit world, thorne, suit(world, "Tom", "Ada"))
  world.year = each(1201, 1202)
  drop_lapsed(edit world)
  expect world.proposals.is_empty() == (world.year == 1202)
}
