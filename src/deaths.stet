// Who dies in a year.
import ./fate
import ./soundness { is_sound }
import ./world { PersonId, World }

// Risks are yearly, and out of a thousand.
const plague_risk = 120

table risk(age: Int) -> Int {
  0..=4   => 25
  5..=15  => 8
  16..=39 => 14
  40..=49 => 30
  50..=59 => 70
  60..=69 => 130
  70..=89 => 250
  else    => 1000
}

pub fn is_plague_year(world: World) -> Bool {
  var rng = fate.dice(world, :plague)
  fate.happens(edit rng, 50)
}

pub fn doomed(world: World) -> List<PersonId> {
  proved require is_sound(world)
  claim never panics
  claim every id in result { world.has_person(id) }

  added_risk = if is_plague_year(world) { plague_risk } else { 0 }
  world.living().filter(id => {
    var rng = fate.dice(world, :death, id)
    fate.happens(edit rng, risk(world.age(id)) + added_risk)
  })
}
