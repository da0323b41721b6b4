// How new people come into the world.
import random { Rng }
import ./fate
import ./lineage
import ./names
import ./soundness { is_sound, is_year, undoes_nothing }
import ./world { Person, PersonId, RealmId, Sex, World }

// A house with this many living members has no more children, which keeps a game's size in bounds.
const largest_house = 30

// A house with fewer living members than this has twice the chance of children, so that few die
// out.
const dwindling_house = 9

// A couple's yearly chance of a child, out of a thousand.
table fertility(living_children: Int) -> Int {
  0    => 330
  1    => 220
  2    => 120
  3    => 50
  else => 20
}

// Adds this year's children, and returns them.
pub fn bear_children(edit world: World) -> List<PersonId> {
  proved require is_sound(world)
  claim never panics except [World.add_person]
  claim undoes_nothing(old world, world)
  claim every child in result { world.has_person(child) }

  var newborns = List<PersonId>()
  for mother in world.living() {
    invariant undoes_nothing(old world, world)
    invariant every child in newborns { world.has_person(child) }

    var rng = fate.dice(world, :birth, mother)
    if not fate.happens(edit rng, birth_chance(world, mother)) { continue }
    sex = draw_sex(edit rng)
    newborns.push(add_child(edit world, edit rng, mother, sex, world.year))
  }

  newborns
}

fn birth_chance(world: World, id: PersonId) -> Int {
  proved require is_sound(world), world.has_person(id)
  claim never panics
  claim result == 0 or world.people[Int(id)].marriage is not none

  marriage = world.person(id).marriage else return 0
  if world.person(id).sex is :male or world.age(id) >= 45 or world.spouse(id) is none { return 0 }

  members = world.people.count(person => person.is_alive() and person.house == marriage.house)
  if members >= largest_house { return 0 }
  children = world.people.count(person => person.is_alive() and person.parents.has(id))
  fertility(children) * (if members < dwindling_house { 2 } else { 1 })
}

pub fn draw_sex(edit rng: Rng) -> Sex {
  if rng.below(2) == 0 { :male } else { :female }
}

// Adds a child of `parent` and their spouse, who has the blood of both.
pub fn add_child(
  edit world: World,
  edit rng: Rng,
  parent: PersonId,
  sex: Sex,
  born: Int,
) -> PersonId {
  proved require is_sound(world)
  proved require world.has_person(parent) and is_year(born)
  proved require world.people[Int(parent)].marriage is not none
  claim never panics except [World.add_person]
  claim undoes_nothing(old world, world)
  claim adds_one(old world, world, result) and world.people[Int(result)].born == born
  claim world.people[Int(result)].marriage is none
  claim every realm in world.people[Int(result)].blood {
    any elder in old world.people { elder.blood.has(realm) }
  }

  marriage = world.person(parent).marriage else panic("only couples have children")
  var blood = copy world.person(parent).blood
  spec was = world.people
  for at, realm in world.person(marriage.spouse).blood {
    invariant every one: RealmId {
      blood.has(one)
        == (world.person(parent).blood.has(one)
          or world.person(marriage.spouse).blood[..at].has(one))
    }

    blood.push_unique(realm)
  }

  child = world.add_person(Person {
    name: names.draw(edit rng, sex, world.house(marriage.house).name, living_names(world)),
    sex,
    born,
    house: marriage.house,
    parents: [parent, marriage.spouse],
    blood,
  })

  proof lineage.stays_a_family_tree(was, world.people)
  child
}

// Adds someone from outside the houses, who has no claims, for `partner` to marry.
pub fn add_gentry(edit world: World, edit rng: Rng, partner: PersonId) -> PersonId {
  proved require is_sound(world)
  proved require world.has_person(partner) and 2 <= world.people[Int(partner)].born <= 9998
  claim never panics except [World.add_person]
  claim undoes_nothing(old world, world)
  claim adds_one(old world, world, result) and world.people[Int(result)].blood.is_empty()
  claim is_match_for(world.people[Int(result)], world.people[Int(partner)])

  sex = world.person(partner).sex.opposite()
  surname = names.gentry_surname(edit rng)
  name = names.draw(edit rng, sex, surname, living_names(world))
  world.add_person(Person { name, sex, born: world.person(partner).born + rng.between(-2, 2) })
}

pub spec fn adds_one(was: World, now: World, id: PersonId) -> Bool {
  Int(id) == was.people.size
    and now.people.size == was.people.size + 1
    and now.people[..was.people.size] == was.people
    and identical(now, World { ..was, people: now.people })
}

pub spec fn is_match_for(gentry: Person, partner: Person) -> Bool {
  gentry.died is none
    and gentry.marriage is none
    and gentry.parents.is_empty()
    and gentry.sex != partner.sex
    and gentry.born <= partner.born + 2
}

fn living_names(world: World) -> List<Text> {
  proved require is_sound(world)
  claim never panics

  world.living().map(id => copy world.person(id).name)
}
