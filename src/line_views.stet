// What players are sent about lines of succession.
import json { Json }
import ./explain
import ./law { Law }
import ./lines { Line }
import ./soundness { is_sound }
import ./succession { Bar }
import ./views { Mention, mention }
import ./world { RealmId, World }

pub data SuccessionView {
  realm: Text,
  law: Law,
  year: Int,
  titles: List<LineView>,
  passed_over: List<PassedOver>,
}

pub SuccessionView is Json

// The line of a vacant title is traced from its `last_holder`.
pub data LineView {
  id: Int,
  name: Text,
  holder: Mention?,
  last_holder: Mention?,
  line: List<Place>,
}

// `through` runs from the ancestor that they share with the holder down to the claimant.
pub data Place { position: Int, person: Mention, relation: Text, through: List<Text>, why: Text }

pub data PassedOver { person: Mention, bar: Bar, why: Text }

pub fn of_realm(world: World, realm: RealmId) -> SuccessionView {
  proved require is_sound(world)

  var views = List<LineView>()
  for at, title in world.titles {
    if title.realm == realm { views.push(of_title(world, at)) }
  }

  SuccessionView {
    realm: world.realm(realm).name,
    law: world.realm(realm).law,
    year: world.year,
    titles: views,
    passed_over: passed_over(world, realm),
  }
}

fn of_title(world: World, id: Size) -> LineView {
  proved require is_sound(world), id < world.titles.size

  title = world.titles[id]
  line = lines.of_title(world, id)
  LineView {
    id,
    name: title.name,
    holder: title.holder().map(holder => mention(world, holder)),
    last_holder: if title.is_vacant { mention(world, title.last_holder) } else { none },
    line: List.filled_by(line.claimants.size, at => of_place(world, title.realm, line, at)),
  }
}

fn of_place(world: World, realm: RealmId, line: Line, at: Size) -> Place {
  claimant = line.claimants[at]
  var why = explain.place(world, world.realm(realm).law, line, at)
  parents = world.person(claimant.person).parents
  if parents.count(parent => world.person(parent).blood.has(realm)) == 2 {
    why += " Has the blood through both parents, but only the best claim counts."
  }

  through = [claimant.route.ancestor] + claimant.route.descent
  Place {
    position: at + 1,
    person: mention(world, claimant.person),
    relation: explain.relation(world, claimant),
    through: through.map(id => explain.name(world, id)),
    why,
  }
}

// Returns the living people of the blood who can't inherit.
fn passed_over(world: World, realm: RealmId) -> List<PassedOver> {
  world.everyone().filter_map(id => {
    bar = try succession.bar(world, realm, id)
    if bar is :dead | :not_of_the_blood { return none }
    PassedOver { person: mention(world, id), bar, why: explain.bar(bar) }
  })
}
