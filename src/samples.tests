// Worlds that the tests share.
import random
import ./charter { RealmCharter, Realms }
import ./deaths
import ./law { Law }
import ./world {
  Betrothal, House, HouseId, Person, PersonId, Proposal, Realm, RealmId, Sex, Title, World,
}

// Two realms with this law, each with two lands.
pub fn twin_realms(law: Law) -> Realms {
  [
    RealmCharter { name: "Aldmark", law, lands: ["Fenmoor", "Highfell"] },
    RealmCharter { name: "Brevia", law, lands: ["Saltmere", "Wolds"] },
  ]
}

pub const aldmark = RealmId(0)

// One realm, with a crown and two duchies that King holds. His mother Founder is dead.
pub fn kingdom(law: Law) -> World {
  var world = World {
    seed: 7,
    realms: [Realm { name: "Aldmark", law }],
    houses: [House { name: "Valmont", seat: aldmark }],
    people: [Person { name: "Founder", sex: :female, born: 1100, died: 1180, blood: [aldmark] }],
  }

  add(edit world, "King", :male, 1130, ["Founder"])
  for name in ["Crown of Aldmark", "Duchy of Fenmoor", "Duchy of Highfell"] {
    world.titles.push(Title { name, realm: aldmark, worth: 16, last_holder: named(world, "King") })
  }

  world
}

// Founder ─┬─ King ─┬─ Anne ─── Ada
//          │        ├─ Bert ─── Bo
//          │        └─ Cleo
//          └─ Duke ──── Dora
pub fn royal_family(law: Law) -> World {
  var world = kingdom(law)
  add(edit world, "Duke", :male, 1135, ["Founder"])
  add(edit world, "Anne", :female, 1155, ["King"])
  add(edit world, "Bert", :male, 1158, ["King"])
  add(edit world, "Dora", :female, 1160, ["Duke"])
  add(edit world, "Cleo", :female, 1162, ["King"])
  add(edit world, "Ada", :female, 1180, ["Anne"])
  add(edit world, "Bo", :male, 1190, ["Bert"])
  world
}

// Adds a member of the first house, who has Aldmark's blood.
pub fn add(edit world: World, name: Str, sex: Sex, born: Int, parents: [Str]) {
  ids = parents.map(parent => named(world, parent))
  world.people.push(Person { name, sex, born, house: HouseId(0), parents: ids, blood: [aldmark] })
}

pub fn named(world: World, name: Str) -> PersonId {
  PersonId(world.people.find_where(person => person.name == name) else panic("no such person"))
}

// Returns the world after these people have died in one year.
pub fn without(world: World, names: [Str]) -> World {
  deaths.after_deaths(world, names.map(name => named(world, name)))
}

pub fn holders(world: World) -> Text {
  world.titles
    .map(title => if title.holder() is some(id) { world.person(id).name[..] } else { "vacant" })
    .join(" ")
}

// Three realms of about 30 people, with far more intermarriage and ties of age than a game has.
// Some are dead, have renounced or aren't of any blood. Each realm has four titles, which may be
// together or split, and whose holders often have titles in the other realms too.
pub fn tangled_realms(laws: [Law; 3], seed: Int) -> World {
  var world = World { seed: 7 }, rng = random.new(seed)
  realms = List.filled_by(3, at => RealmId(at))
  for at, realm in realms {
    world.realms.push(Realm { name: "R{at}", law: laws[at] })
    world.people.push(Person {
      name: "F{at}",
      sex: :female,
      born: 1100,
      died: 1180,
      blood: [realm],
    })
  }

  for number in 0..30 {
    parents = rng.sample(world.everyone(), min(rng.below(8), 2))
    world.people.push(Person {
      name: "P{number}",
      sex: Sex.all[rng.below(2)],
      born: 1140 + 2 * number - rng.below(8),
      died: if rng.below(4) == 0 { 1199 } else { none },
      blood: realms.filter(realm => parents.any(id => world.person(id).blood.has(realm))),
      renounced: realms.filter(_ => rng.below(8) == 0),
      parents,
    })
  }

  var holder = PersonId(0)
  for at in 0..12 {
    realm = realms[at / 4]
    royals = world.everyone().filter(id => world.person(id).blood.has(realm))
    if rng.below(3) == 0 or not royals.has(holder) { holder = royals[rng.below(royals.size)] }
    world.titles.push(Title { name: "T{at}", realm, worth: 12, last_holder: holder })
  }

  world
}

pub const valmont = HouseId(0)
pub const thorne = HouseId(1)

// The royal family, who are Valmonts, and a second house with no claims: Tom, Ted and young Tess.
pub fn two_houses() -> World {
  var world = royal_family(Law { order: :eldest })
  world.houses.push(House { name: "Thorne", seat: aldmark })
  for (name, sex, born) in [
    ("Tom", Sex.male, 1168),
    ("Ted", Sex.male, 1170),
    ("Tess", Sex.female, 1190),
  ] {
    world.people.push(Person { name, sex, born, house: thorne })
  }

  world
}

pub fn suit(world: World, suitor: Str, partner: Str, children_join: HouseId = thorne) -> Proposal {
  Proposal {
    id: suitor,
    suitor: named(world, suitor),
    partner: named(world, partner),
    children_join,
    made: world.year,
  }
}

pub fn promise(world: World, suitor: Str, partner: Str) -> Betrothal {
  Betrothal {
    suitor: named(world, suitor),
    partner: named(world, partner),
    children_join: thorne,
    made: world.year,
  }
}
