// Searches the family tree for how each person is related to a title's holder.
import ./law { Law }
import ./world { PersonId, RealmId, World }

// A way from a holder to a relative: `up` generations to `ancestor`, who is the holder if that's 0,
// and then down from parent to child through `descent`.
pub data Route { up: Size, ancestor: PersonId, descent: List<PersonId> = [] }

// How a law ranks one person against another. The least comes first, and no two are equal.
pub data Precedence is Ordered { is_lesser_sex: Bool, birth_year: Int, birth_number: Int }

// How a law ranks one route against another. The least comes first.
pub data RouteRank is Ordered {
  up: Size,
  ancestor: Precedence,
  is_the_ancestor: Bool = false,  // An ancestor follows their own descendants.
  descent: List<Precedence> = [],
}

pub fn precedence(world: World, law: Law, id: PersonId) -> Precedence {
  person = world.person(id)
  direction = if law.order is :youngest { -1 } else { 1 }
  Precedence {
    is_lesser_sex: (law.sexes, person.sex) is (:men_first, :female) | (:women_first, :male),
    birth_year: direction * person.born,
    birth_number: direction * Int(id),
  }
}

pub fn Route.rank(self, world: World, law: Law) -> RouteRank {
  RouteRank {
    up: @up,
    ancestor: precedence(world, law, @ancestor),
    is_the_ancestor: @descent.is_empty(),
    descent: @descent.map(id => precedence(world, law, id)),
  }
}

// Returns each person's best route from `holder`, by their id, or none if they aren't of the
// realm's blood. Cousins' marriages multiply the routes, so this only ever extends a parent's best
// one.
pub fn best_routes(world: World, realm: RealmId, holder: PersonId) -> List<Route?> {
  law = world.realm(realm).law
  generations = generations_up(world, realm, holder)
  var best = List<Route?>()
  for at, person in world.people {
    var routes = person.parents.filter_map(parent => {
      route = try best[Int(parent)]
      Route { ..route, descent: route.descent + [PersonId(at)] }
    })

    if generations[at] is some(up) { routes.push(Route { up, ancestor: PersonId(at) }) }
    best.push(routes.min_by(route => route.rank(world, law)))
  }

  best
}

// For `holder` and each of their ancestors of the blood, the fewest generations between the two.
fn generations_up(world: World, realm: RealmId, holder: PersonId) -> List<Size?> {
  var generations = List<Size?>.filled(world.people.size, none)
  generations[Int(holder)] = 0
  for at, person in reverse world.people {
    up = (generations[at] else continue) + 1
    for parent in person.parents {
      if not world.person(parent).blood.has(realm) { continue }
      generations[Int(parent)] = min(generations[Int(parent)] else up, up)
    }
  }

  generations
}
