import random
import ./herald
import ./law { Law }
import ./lines
import ./samples { add, holders, kingdom, named, royal_family, tangled_realms, without }
import ./world { Realm, RealmId, Title, World }

const divided = Law { order: :eldest, lands: :divided }

test "divided lands are dealt to the children, and a dead child's share goes to their heir" {
  world = royal_family(divided)
  expect holders(without(world, ["King"])) == "Anne Bert Cleo"
  expect holders(without(world, ["King", "Bert"])) == "Anne Bo Cleo"
  expect holders(without(world, ["King", "Cleo"])) == "Anne Bert Anne"
}

test "a childless holder's lands are divided among their siblings" {
  var world = royal_family(divided)
  for edit title in world.titles { title.last_holder = named(royal_family(divided), "Cleo") }
  expect holders(without(world, ["Cleo"])) == "Anne Bert Anne"
}

test "with only one branch there's nothing to divide, so the line is the crown's" {
  var world = kingdom(Law { order: :seniority, lands: :divided })
  add(edit world, "Son", :male, 1150, ["King"])
  add(edit world, "Brother", :male, 1151, ["Founder"])
  add(edit world, "Grandson", :male, 1175, ["Son"])
  names =
    lines.of_title(world, 1).claimants.map(claimant => copy world.person(claimant.person).name)
  expect names == ["Son", "Brother", "Grandson"]
}

// King's only child is Son, whose only child is Grandson, who has three children.
fn one_branch(law: Law) -> World {
  var world = kingdom(law)
  add(edit world, "Son", :male, 1148, ["King"])
  add(edit world, "Grandson", :male, 1166, ["Son"])
  for at, name in ["Ada", "Bea", "Cat"] { add(edit world, name, :female, 1184 + at, ["Grandson"]) }
  world
}

test "a lone branch is divided further down, but not past a head who is in the line" {
  world = one_branch(divided)
  expect holders(without(world, ["King", "Son", "Grandson"])) == "Ada Bea Cat"
  expect holders(without(world, ["King", "Son"])) == "Grandson Grandson Grandson"
  expect holders(without(world, ["King", "Grandson"])) == "Son Son Son"

  // Here the heir comes before her own father, who is still in the line.
  by_age = one_branch(Law { order: :seniority, sexes: :women_first, lands: :divided })
  expect holders(without(by_age, ["King", "Son"])) == "Ada Ada Ada"
  expect holders(without(by_age, ["King", "Son", "Grandson"])) == "Ada Bea Cat"
}

test "a branch's share isn't divided again" {
  var world = one_branch(divided)
  add(edit world, "Daughter", :female, 1150, ["King"])
  expect holders(without(world, ["King", "Son", "Grandson"])) == "Ada Daughter Ada"
}

test "a title is dealt by its place among its holder's own titles in that realm" {
  var world = royal_family(divided)
  world.titles[0].last_holder = named(world, "Duke")
  world.realms.insert(0, Realm { name: "Brevia", law: divided })
  for edit person in world.people { person.blood = [RealmId(0), RealmId(1)] }
  for edit title in world.titles { title.realm = RealmId(1) }
  world.titles.insert(0, Title { ..world.titles[1], realm: RealmId(0) })
  expect holders(without(world, ["King"])) == "Anne Duke Anne Bert"
}

// Most people are dead here, so that claims often pass through several generations of them.
test "under divided, an heir whose sibling claims through their parent never takes everything" (
  law: Law,
  seed: Int,
) {
  var world = tangled_realms([Law { ..law, lands: :divided }; 3], seed)
  var rng = random.stream(seed, 1)
  for edit person in world.people {
    if rng.below(2) == 0 { person.died = 1199 }
  }

  for holder in world.everyone().filter(id => world.person(id).blood.has(RealmId(0))) {
    world.titles = List.filled(2, Title { ..world.titles[0], last_holder: holder })
    in_line = lines.of_title(world, 0).claimants
    heir = in_line.first() else continue
    parents = forebears(heir)
    if in_line.any(one => parents.has(one.person)) or parents.is_empty() { continue }
    if in_line[1..].any(one => forebears(one) == parents) {
      expect lines.of_title(world, 1).claimants[0].person != heir.person
    }

    expect lines.of_title(world, 1).claimants.map(one => Int(one.person)) == herald.line(world, 1)
  }
}

// Those through whom someone claims, from the ancestor that they share with the holder down.
fn forebears(claimant: Claimant) -> List<PersonId> {
  ([claimant.route.ancestor] + claimant.route.descent).filter(id => id != claimant.person)
}
