import ./kinship { Route }
import ./samples { add, kingdom, named, royal_family, tangled_realms }

fn reasons(world: World, title: Size = 0) -> List<Text> {
  line = lines.of_title(world, title)
  List.filled_by(line.claimants.size, at => {
    "{world.name(line.claimants[at].person)}: {place(world, world.realms[0].law, line, at)}"
  })
}

test "each claimant is compared with the one ahead" {
  expect reasons(royal_family(Law { order: :eldest, sexes: :men_first })) == [
    "Bert: First, ahead of Bo, as a claimant comes before their own descendants.",
    "Bo: After Bert, as a claimant comes before their own descendants.",
    "Anne: After Bo, as the line of Bert comes first: the law favors men, so Bert precedes Anne.",
    "Ada: After Anne, as a claimant comes before their own descendants.",
    "Cleo: After Ada, as the line of Anne comes first: Anne is older than Cleo.",
    "Duke: After Cleo, as the line of King is nearer than the rest of the line of Founder (1100-1180).",
    "Dora: After Duke, as a claimant comes before their own descendants.",
  ]
}

test "a lone claimant has nobody to be compared with" {
  var world = kingdom(Law { order: :eldest })
  add(edit world, "Anne", :female, 1160, ["King"])
  expect reasons(world) == ["Anne: First, as nobody else is living and eligible."]
}

test "the reason follows the law" {
  expect reasons(royal_family(Law { order: :youngest }))[1]
    == "Bert: After Cleo, as Cleo is younger than Bert."
  expect reasons(royal_family(Law { order: :seniority }))[1]
    == "Anne: After Duke, as Duke is older than Anne."

  duchy = reasons(royal_family(Law { order: :eldest, lands: :divided }), title: 1)
  dealt = "as the titles are divided among siblings, and this one falls to the line of Bert."
  expect duchy[0] == "Bert: First, {dealt}" and duchy[2] == "Anne: After Bo, {dealt}"
}

test "a holder whose parents are both of the blood has heirs on both sides" {
  var world = royal_family(Law { order: :eldest })
  add(edit world, "Both", :male, 1195, ["Bert", "Dora"])
  world.titles[0].last_holder = named(world, "Both")
  expect reasons(world)[1..3] == [
    "Bert: After Bo, as the holder's ancestors follow their own descendants.",
    "Dora: After Bert, as the line of Bert comes first: Bert is older than Dora.",
  ]
}

test "a ruler isn't confused with an ancestor of the same name" {
  var world = royal_family(Law { order: :eldest })
  for name in ["Founder", "King"] { world.person(named(world, name)).name = "Hugh" }
  expect reasons(world)[5]
    == "Duke: After Cleo, as the line of Hugh is nearer than the rest of the line of Hugh (1100-1180)."
}

test "relations have their usual names" {
  (up, down, word) = each(
    (0, 1, "daughter"),
    (0, 3, "great-granddaughter"),
    (2, 0, "grandmother"),
    (1, 1, "sister"),
    (1, 3, "great-niece"),
    (2, 1, "aunt"),
    (2, 2, "first cousin"),
    (4, 3, "second cousin once removed"),
    (5, 5, "distant cousin"),
  )

  world = royal_family(Law { order: :eldest })
  anne = lines.of_title(world, 0).claimants[0]
  route = Route { up, ancestor: anne.person, descent: List.filled(down, anne.person) }
  expect relation(world, Claimant { ..anne, route }) == word
}

test "whatever a reason says about two people's ages is true" (law: Law, seed: Int) {
  world = tangled_realms([law; 3], seed)
  for dated in reasons(world, title: 1) {
    var reason = copy dated
    for id in world.everyone() { reason = reason.replace(name(world, id), world.name(id)) }

    if reason.trim_suffix(".").words().list().last_items(5) is [one, "is", word, "than", other] {
      gap = world.person(named(world, other)).born - world.person(named(world, one)).born
      expect if word == "older" { gap > 0 } else { gap < 0 }
    }
  }
}
