import ./samples { named, promise, suit, thorne, two_houses, valmont }

test "cousins and children may be matched, but not closer kin or the dead" {
  (one, other, expected) = each(
    ("Bert", "Dora", none),
    ("Bert", "Anne", some(Refusal.close_kin)),
    ("King", "Ada", some(Refusal.close_kin)),
    ("Duke", "Ada", some(Refusal.close_kin)),
    ("Bert", "Tess", none),
    ("Bert", "Tom", some(Refusal.same_sex)),
    ("Tom", "Founder", some(Refusal.dead)),
  )

  world = two_houses()
  expect impediment(world, named(world, one), named(world, other)) == expected
  expect impediment(world, named(world, other), named(world, one)) == expected
}

test "a marriage takes both houses' consent, and ends any rival suit" {
  var world = two_houses()
  expect propose(edit world, valmont, suit(world, "Tom", "Ada")) fails :not_your_house
  for suitor in ["Tom", "Ted"] { propose(edit world, thorne, suit(world, suitor, "Ada")) }
  expect accept(edit world, thorne, "Tom") fails :not_your_house
  expect accept(edit world, HouseId(2), "Tom") fails :no_such_proposal

  wedding = accept(edit world, valmont, "Tom")
  expect wedding.text == "Tom marries Ada. Their children will belong to House Thorne."
  expect world.spouse(named(world, "Ada")) == named(world, "Tom") and world.proposals.is_empty()
  expect propose(edit world, thorne, suit(world, "Ted", "Ada")) fails :already_married

  world.person(named(world, "Tom")).died = 1200
  propose(edit world, thorne, suit(world, "Ted", "Ada"))
}

test "a suitor has one proposal at a time, which only the two houses may cancel" {
  var world = two_houses()
  expect propose(edit world, thorne, suit(world, "Tom", "Ada", HouseId(2))) fails :neither_house
  propose(edit world, thorne, suit(world, "Tom", "Ada"))
  expect propose(edit world, thorne, suit(world, "Tom", "Cleo")) fails :already_courting
  expect cancel(edit world, HouseId(2), "Tom") fails :no_such_proposal
  cancel(edit world, each(thorne, valmont), "Tom")
  propose(edit world, thorne, suit(world, "Tom", "Cleo"))
}

test "a proposal lasts through the next year" {
  var world = two_houses()
  propose(edit world, thorne, suit(world, "Tom", "Ada"))
  world.year = each(1201, 1202)
  drop_lapsed(edit world)
  expect world.proposals.is_empty() == (world.year == 1202)
}

test "accepting is a betrothal if either is under 16, and otherwise a wedding" {
  (suitor_age, partner_age) = (each(0, 15, 16), each(0, 15, 16))
  var world = two_houses()
  (tess, bo) = (named(world, "Tess"), named(world, "Bo"))
  world.person(tess).born = 1200 - suitor_age
  world.person(bo).born = 1200 - partner_age
  propose(edit world, thorne, suit(world, "Tess", "Bo"))

  is_wedding = (suitor_age, partner_age) == (16, 16)
  expect accept(edit world, valmont, "Tess").kind == if is_wedding { :wedding } else { :betrothal }
  expect (world.spouse(tess) == bo) == is_wedding
  expect world.is_betrothed(tess) != is_wedding and world.is_betrothed(bo) != is_wedding
}

test "a betrothal dates from its acceptance, and ends every other suit of the couple" {
  var world = two_houses()
  for suitor in ["Cleo", "Ada"] { propose(edit world, valmont, suit(world, suitor, "Tom")) }
  propose(edit world, valmont, suit(world, "Bo", "Tess"))
  propose(edit world, thorne, suit(world, "Tess", "Tom"))
  world.year = 1201

  expect accept(edit world, thorne, "Tess").text
    == "Tess is betrothed to Tom, to marry as 1206 ends. Their children will belong to House Thorne."
  expect world.betrothals.map(betrothal => betrothal.made) == [1201] and world.proposals.is_empty()
}

test "the betrothed are refused just after the married" {
  var world = two_houses()
  world.join_in_marriage(named(world, "Bert"), named(world, "Dora"), valmont)
  world.betrothals.push(promise(world, "Tess", "Bo"))
  (other, expected) = each(
    ("Bert", Refusal.already_married),
    ("Tom", Refusal.already_betrothed),
    ("Ada", Refusal.already_betrothed),
  )

  expect impediment(world, named(world, "Tess"), named(world, other)) == expected
  expect impediment(world, named(world, other), named(world, "Tess")) == expected
}
