// How new people come into the world.
import random { Rng }
import ./names
import ./world { Person, PersonId, Sex, World }

pub fn draw_sex(edit rng: Rng) -> Sex {
  if rng.below(2) == 0 { :male } else { :female }
}

// Adds a child of `parent` and their spouse, who has the blood of both.
pub fn add_child(
  edit world: World,
  edit rng: Rng,
  parent: PersonId,
  sex: Sex,
  born: Int,
) -> PersonId {
  marriage = world.person(parent).marriage else panic("only couples have children")
  var blood = copy world.person(parent).blood
  for realm in world.person(marriage.spouse).blood { blood.push_unique(realm) }

  world.add_person(Person {
    name: names.draw(edit rng, sex, world.house(marriage.house).name, living_names(world)),
    sex,
    born,
    house: marriage.house,
    parents: [parent, marriage.spouse],
    blood,
  })
}

// Adds someone from outside the houses, who has no claims, for `partner` to marry.
pub fn add_gentry(edit world: World, edit rng: Rng, partner: PersonId) -> PersonId {
  sex = world.person(partner).sex.opposite()
  surname = names.gentry_surname(edit rng)
  name = names.draw(edit rng, sex, surname, living_names(world))
  world.add_person(Person { name, sex, born: world.person(partner).born + rng.between(-2, 2) })
}

fn living_names(world: World) -> List<Text> { world.living().map(id => copy world.person(id).name) }
