import ./samples { aldmark, named, promise, suit, thorne, two_houses, valmont }
import ./world { House, Person }

// Ada is the heir of the Valmonts, who have no player.
fn court() -> World {
  var world = two_houses()
  world.person(named(world, "Anne")).died = 1199
  world
}

fn answers(take world: World, suits: [Proposal]) -> List<Text> {
  for proposal in suits { marriage.propose(edit world, thorne, proposal) }
  entries = make_matches(edit world, [thorne])
  expect world.proposals.is_empty()
  entries[..suits.size].map(entry => copy entry.text)
}

test "an unplayed house keeps its heir's children, unless it raised the suitor" {
  var world = court()
  expect answers(world, [suit(world, "Tom", "Cleo")])[0].starts_with("Tom marries Cleo.")
  expect answers(world, [suit(world, "Tom", "Ada", valmont)])[0].starts_with("Tom marries Ada.")
  expect answers(world, [suit(world, "Tom", "Ada")])[0]
    .ends_with("only to a suitor that it raised.")

  world.person(named(world, "Tom")).raised_by = valmont
  expect answers(world, [suit(world, "Tom", "Ada")])[0].starts_with("Tom marries Ada.")
}

test "an unplayed house refuses a gap of over 15 years" {
  var world = court()
  world.person(named(world, "Tom")).born = 1178
  expect answers(world, [suit(world, "Tom", "Cleo")])
    == ["Tom is refused the hand of Cleo, as they're too far apart in age."]
}

test "a suitor who was raised by the house wins, and proposing first doesn't help" {
  var world = World { ..court(), seed: each(0..8) }
  suits = [suit(world, "Tom", "Cleo"), suit(world, "Ted", "Cleo")]
  expect answers(world, suits) == answers(world, suits.reversed())

  world.person(named(world, "Ted")).raised_by = valmont
  expect answers(world, suits)[1]
    == "Tom is refused the hand of Cleo, as another suitor was chosen."
}

test "nobody answers for a played house, whose members marry only gentry by themselves" {
  var world = World { ..court(), seed: each(0..8) }
  marriage.propose(edit world, thorne, suit(world, "Tom", "Cleo"))
  for entry in make_matches(edit world, [valmont, thorne]) {
    expect world.age(entry.people[0]) >= 26 and world.person(entry.people[1]).house is none
  }

  expect world.proposals.size == if world.spouse(named(world, "Cleo")) is none { 1 } else { 0 }
}

// Tom's player has left. Una's turn comes after Cleo's, and he's the only noble who would suit her.
test "a suitor isn't picked as a spouse in the year that their partner marries by themselves" {
  var start = court(), both_wed = 0
  start.person(named(start, "Ted")).died = 1199
  start.houses.push(House { name: "Underhill", seat: aldmark })
  start.people.push(Person { name: "Una", sex: :female, born: 1170, house: HouseId(2) })
  (tom, cleo, una) = (named(start, "Tom"), named(start, "Cleo"), named(start, "Una"))
  for seed in 0..100 {
    var world = World { ..start, seed }
    marriage.propose(edit world, thorne, suit(world, "Tom", "Cleo"))
    _ = make_matches(edit world, [valmont])
    expect world.spouse(tom) is none
    if world.spouse(cleo) is not none and world.spouse(una) is not none { both_wed += 1 }
  }

  expect both_wed > 0
}

// Both were made by players who have since left.
test "a proposal lapses unanswered if an earlier answer has married off its suitor" {
  var world = World { ..court(), seed: each(0..8) }
  marriage.propose(edit world, thorne, suit(world, "Tom", "Cleo"))
  marriage.propose(edit world, valmont, suit(world, "Cleo", each("Tom", "Ted")))
  world.person(named(world, "Tom")).raised_by = valmont
  entries = answer_proposals(edit world, [], []).entries
  expect entries.map(entry => entry.kind) == [:wedding] and world.proposals.is_empty()
  expect world.spouse(named(world, "Cleo")) == named(world, "Tom")
}

test "a betrothal, like a wedding, means that another suitor was chosen" {
  var world = court()
  world.person(named(world, "Cleo")).born = 1185
  world.person(named(world, "Ted")).raised_by = valmont
  [chosen, refused] = answers(world, [suit(world, "Tom", "Cleo"), suit(world, "Ted", "Cleo")])
    else panic("there should be two answers")
  expect chosen.starts_with("Ted is betrothed to Cleo, to marry as 1201 ends.")
  expect refused == "Tom is refused the hand of Cleo, as another suitor was chosen."
}

// Ted is the only noble who would suit Cleo or Dora.
test "the betrothed don't marry by themselves, and aren't picked as anyone's spouse" {
  var world = World { ..court(), seed: each(0..40) }
  world.person(named(world, "Tom")).died = 1199
  world.betrothals.push(promise(world, "Ted", "Tess"))
  _ = make_matches(edit world, [])
  expect world.spouse(named(world, "Ted")) is none
}

// Cleo's proposal to young Ulric is accepted. That ends Tom's to her, or gets Dora's to him
// refused.
test "a suitor stays single in the year that their partner is betrothed, unless they're refused" {
  var start = court(), weddings = 0
  start.houses.push(House { name: "Underhill", seat: aldmark })
  start.people.push(Person { name: "Ulric", sex: :male, born: 1185, house: HouseId(2) })
  start.person(named(start, "Cleo")).born = 1180
  start.person(named(start, "Cleo")).raised_by = HouseId(2)
  is_refused = each(false, true)
  (suitor, partner) = if is_refused { ("Dora", "Ulric") } else { ("Tom", "Cleo") }
  start.person(named(start, suitor)).house = thorne
  marriage.propose(edit start, valmont, suit(start, "Cleo", "Ulric", valmont))
  marriage.propose(edit start, thorne, suit(start, suitor, partner))
  for seed in 0..20 {
    var world = World { ..start, seed }
    _ = make_matches(edit world, [valmont, thorne])
    expect world.is_betrothed(named(world, "Cleo")) and world.proposals.is_empty()
    if world.spouse(named(world, suitor)) is not none { weddings += 1 }
  }

  expect (weddings > 0) == is_refused
}
