// Who dies in a year, and the world that they leave.
import ./fate
import ./soundness { are_settled_from, is_sound, undoes_nothing }
import ./titles
import ./world { Person, PersonId, World }

// Risks are yearly, and out of a thousand.
const plague_risk = 120

table risk(age: Int) -> Int {
  0..=4   => 25
  5..=15  => 8
  16..=39 => 14
  40..=49 => 30
  50..=59 => 70
  60..=69 => 130
  70..=89 => 250
  else    => 1000
}

pub fn is_plague_year(world: World) -> Bool {
  var rng = fate.dice(world, :plague)
  fate.happens(edit rng, 50)
}

pub fn doomed(world: World) -> List<PersonId> {
  proved require is_sound(world)
  claim never panics
  claim every id in result { world.has_person(id) }

  added_risk = if is_plague_year(world) { plague_risk } else { 0 }
  world.living().filter(id => {
    var rng = fate.dice(world, :death, id)
    fate.happens(edit rng, risk(world.age(id)) + added_risk)
  })
}

// Returns the world after a year's deaths. Everyone is buried before any title moves, so no title
// passes through someone who dies in the same year.
pub fn after_deaths(world: World, deaths: [PersonId]) -> World {
  proved require is_sound(world)
  claim never panics
  claim undoes_nothing(world, result) and are_settled_from(world.titles, result)
  claim result.year == world.year

  var after = buried(world, deaths)
  titles.settle(edit after)
  after
}

fn buried(world: World, deaths: [PersonId]) -> World {
  claim identical(result, World { ..world, people: result.people })
  claim result.people.size == world.people.size
  claim every at, person in world.people {
    result.people[at]
      == if deaths.any(id => Int(id) == at) {
        Person { ..person, died: world.year }
      } else {
        person
      }
  }

  var after = copy world
  for at, edit person in after.people {
    if deaths.any(id => Int(id) == at) { person.died = world.year }
  }

  after
}

pub proof fn order_of_deaths_is_ignored(world: World, deaths: [PersonId], reordered: [PersonId]) {
  require is_sound(world), is_permutation(deaths, reordered)

  claim if after_deaths(world, deaths) returns after { after_deaths(world, reordered) == after }

  // Titles are settled from the same world either way.
  prove identical(buried(world, deaths), buried(world, reordered))
}
