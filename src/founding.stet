// Makes a game's first world: a ruling house for each realm, whose founder has just died.
import random { Rng }
import ./births
import ./charter { RealmCharter, Realms, Seed }
import ./lineage { is_founder }
import ./names
import ./prestige
import ./soundness { is_sound, undoes_nothing }
import ./titles
import ./world { House, HouseId, Person, PersonId, Realm, RealmId, Sex, Title, World, first_year }

pub fn found(realms: Realms, seed: Seed) -> World {
  claim is_sound(result) and result.year == first_year
  claim every title in result.titles { titles.is_rightly_held(result, title) }
  claim every realm in 0..realms.size { has_founder(result.people, realm) }

  var world = World { seed }, rng = random.new(seed)
  surnames = rng.sample(names.houses, realms.size)
  for at, charter in realms {
    invariant is_sound(world) and world.houses.size == at and world.realms.size == at
    invariant every realm in 0..at { has_founder(world.people, realm) }

    realm = RealmId(at)
    world.realms.push(Realm { name: charter.name, law: charter.law })
    world.houses.push(House { name: surnames[at], seat: realm })

    founder = add_family(edit world, edit rng, HouseId(at))
    world.titles += titles_of(charter, realm, founder)
  }

  titles.settle(edit world)
  world
}

fn titles_of(charter: RealmCharter, realm: RealmId, last_holder: PersonId) -> List<Title> {
  claim every title in result {
    title.realm == realm and title.last_holder == last_holder and title.worth >= 0
  }

  count = charter.lands.size
  crown = Title {
    name: "Crown of {charter.name}",
    realm,
    worth: prestige.crown_worth(count),
    last_holder,
  }

  duchies = charter.lands.map(land => {
    Title { name: "Duchy of {land}", realm, worth: prestige.land_worth(count), last_holder }
  })

  [crown] + duchies
}

// Adds three generations, and returns their founder. Every family has the same shape, so that no
// player starts ahead, and has a grown son and daughter, so that every law finds an heir.
fn add_family(edit world: World, edit rng: Rng, house: HouseId) -> PersonId {
  proved require is_sound(world)
  proved require Int(house) < world.houses.size and world.year == first_year
  proved require world.betrothals.is_empty()
  spec seat = old world.houses[Int(house)].seat
  spec founder_at = old world.people.size
  proved require has_only_realms_below(world.people, Int(seat))
  claim undoes_nothing(old world, world) and world.houses == old world.houses
  claim Int(result) == founder_at and is_founder(world.people, seat, founder_at)
  claim has_only_realms_below(world.people, Int(seat) + 1)
  claim world.people[founder_at].died is not none
  claim world.people[founder_at].parents.is_empty() and world.people[founder_at].house == house

  founder_sex = births.draw_sex(edit rng)
  founder = world.add_person(Person {
    name: names.draw(edit rng, founder_sex, world.house(house).name, []),
    sex: founder_sex,
    born: world.year - 78,
    house,
    blood: [world.house(house).seat],
  })

  consort = add_spouse(edit world, edit rng, founder, house)
  var sexes: List<Sex> = [:male, :female, births.draw_sex(edit rng)]
  rng.shuffle(edit sexes)
  for at, sex in sexes {
    invariant undoes_nothing(old world, world) and world.houses == old world.houses
    invariant is_founder(world.people, seat, founder_at)
    invariant world.people[founder_at].parents.is_empty()
      and world.people[founder_at].house == house
    invariant has_only_realms_below(world.people, Int(seat) + 1)

    born = world.person(founder).born + 22 + 4 * at + rng.below(3)
    child = births.add_child(edit world, edit rng, founder, sex, born)
    _ = add_spouse(edit world, edit rng, child, house)
    for age in [rng.between(30, 33), rng.between(35, 39)] {
      invariant undoes_nothing(old world, world) and world.houses == old world.houses
      invariant is_founder(world.people, seat, founder_at)
      invariant world.people[founder_at].parents.is_empty()
        and world.people[founder_at].house == house
      invariant has_only_realms_below(world.people, Int(seat) + 1)

      grandchild_sex = births.draw_sex(edit rng)
      _ = births.add_child(edit world, edit rng, child, grandchild_sex, born + age)
    }
  }

  world.person(founder).died = world.year
  world.person(consort).died = world.year
  founder
}

fn add_spouse(edit world: World, edit rng: Rng, id: PersonId, house: HouseId) -> PersonId {
  proved require is_sound(world)
  proved require world.has_person(id) and 2 <= world.people[Int(id)].born <= 9998
  proved require Int(house) < world.houses.size
  proved require world.people[Int(id)].marriage is none and world.betrothals.is_empty()
  claim undoes_nothing(old world, world)
  claim world.houses == old world.houses
  claim every at in old world.people.size..world.people.size { world.people[at].blood.is_empty() }

  spouse = births.add_gentry(edit world, edit rng, id)
  world.join_in_marriage(id, spouse, house)
  spouse
}

spec fn has_only_realms_below(people: [Person], count: Int) -> Bool {
  every person in people {
    every realm in person.blood { Int(realm) < count }
  }
}

// The first person of the realm's blood has no parents, and is of the house with the realm's
// number.
spec fn has_founder(people: [Person], number: Int) -> Bool {
  any at, person in people {
    person.parents.is_empty()
      and (person.house is some(house) and Int(house) == number)
      and any realm in person.blood { Int(realm) == number and is_founder(people, realm, at) }
  }
}
