// Makes a game's first world: a ruling house for each realm, whose founder has just died.
import random { Rng }
import ./births
import ./charter { RealmCharter, Realms, Seed }
import ./names
import ./prestige
import ./titles
import ./world { House, HouseId, Person, PersonId, Realm, RealmId, Sex, Title, World }

pub fn found(realms: Realms, seed: Seed) -> World {
  var world = World { seed }, rng = random.new(seed)
  surnames = rng.sample(names.houses, realms.size)
  for at, charter in realms {
    realm = RealmId(at)
    world.realms.push(Realm { name: charter.name, law: charter.law })
    world.houses.push(House { name: surnames[at], seat: realm })

    founder = add_family(edit world, edit rng, HouseId(at))
    world.titles += titles_of(charter, realm, founder)
  }

  titles.settle(edit world)
  world
}

fn titles_of(charter: RealmCharter, realm: RealmId, last_holder: PersonId) -> List<Title> {
  count = charter.lands.size
  crown = Title {
    name: "Crown of {charter.name}",
    realm,
    worth: prestige.crown_worth(count),
    last_holder,
  }

  duchies = charter.lands.map(land => {
    Title { name: "Duchy of {land}", realm, worth: prestige.land_worth(count), last_holder }
  })

  [crown] + duchies
}

// Adds three generations, and returns their founder. Every family has the same shape, so that no
// player starts ahead, and has a grown son and daughter, so that every law finds an heir.
fn add_family(edit world: World, edit rng: Rng, house: HouseId) -> PersonId {
  founder_sex = births.draw_sex(edit rng)
  founder = world.add_person(Person {
    name: names.draw(edit rng, founder_sex, world.house(house).name, []),
    sex: founder_sex,
    born: world.year - 78,
    house,
    blood: [world.house(house).seat],
  })

  consort = add_spouse(edit world, edit rng, founder, house)
  var sexes: List<Sex> = [:male, :female, births.draw_sex(edit rng)]
  rng.shuffle(edit sexes)
  for at, sex in sexes {
    born = world.person(founder).born + 22 + 4 * at + rng.below(3)
    child = births.add_child(edit world, edit rng, founder, sex, born)
    _ = add_spouse(edit world, edit rng, child, house)
    for age in [rng.between(30, 33), rng.between(35, 39)] {
      grandchild_sex = births.draw_sex(edit rng)
      _ = births.add_child(edit world, edit rng, child, grandchild_sex, born + age)
    }
  }

  for id in [founder, consort] { world.person(id).died = world.year }
  founder
}

fn add_spouse(edit world: World, edit rng: Rng, id: PersonId, house: HouseId) -> PersonId {
  spouse = births.add_gentry(edit world, edit rng, id)
  world.join_in_marriage(id, spouse, house)
  spouse
}
