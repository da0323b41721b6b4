// Searches the family tree for how each person is related to a title's holder.
part proofs/kinship

import ./law { Law }
import ./line_order {
  extends, is_ancestor, is_best_route, is_nearer, is_route, is_senior, is_senior_branch, leads_to,
}
import ./lineage { has_blood, is_family_tree, is_founder }
import ./soundness { is_sound }
import ./world { Person, PersonId, RealmId, World }

// A way from a holder to a relative: `up` generations to `ancestor`, who is the holder if that's 0,
// and then down from parent to child through `descent`.
pub data Route { up: Size, ancestor: PersonId, descent: List<PersonId> = [] }

// How a law ranks one person against another. The least comes first, and no two are equal.
pub data Precedence is Ordered { is_lesser_sex: Bool, birth_year: Int, birth_number: Int }

// How a law ranks one route against another. The least comes first.
pub data RouteRank is Ordered {
  up: Size,
  ancestor: Precedence,
  is_the_ancestor: Bool = false,  // An ancestor follows their own descendants.
  descent: List<Precedence> = [],
}

pub fn precedence(world: World, law: Law, id: PersonId) -> Precedence {
  proved require is_sound(world), world.has_person(id)
  claim never panics
  claim is_precedence_of(result, world.people, law, id)

  person = world.person(id)
  direction = if law.order is :youngest { -1 } else { 1 }
  Precedence {
    is_lesser_sex: (law.sexes, person.sex) is (:men_first, :female) | (:women_first, :male),
    birth_year: direction * person.born,
    birth_number: direction * Int(id),
  }
}

pub fn Route.rank(self, world: World, law: Law) -> RouteRank {
  proved require is_sound(world), is_among(world.people, self)
  claim never panics
  claim is_rank_of(result, world.people, law, self)

  RouteRank {
    up: @up,
    ancestor: precedence(world, law, @ancestor),
    is_the_ancestor: @descent.is_empty(),
    descent: @descent.map(id => precedence(world, law, id)),
  }
}

// Returns each person's best route from `holder`, by their id, or none if they aren't of the
// realm's blood. Cousins' marriages multiply the routes, so this only ever extends a parent's best
// one.
pub fn best_routes(world: World, realm: RealmId, holder: PersonId) -> List<Route?> {
  proved require is_sound(world), Int(realm) < world.realms.size
  proved require has_blood(world.people, realm, Int(holder))
  claim never panics
  claim result.size == world.people.size
  claim every at, found in result {
    if has_blood(world.people, realm, at) { found is not none }
  }

  claim every at, found in result {
    is_answer(world.people, world.realm(realm).law, realm, holder, found, at)
  }

  law = world.realm(realm).law
  generations = generations_up(world, realm, holder)
  var best = List<Route?>()
  for at, person in world.people {
    // Parents come first, so their best routes are known by now.
    invariant every done, found in best { is_answer(world.people, law, realm, holder, found, done) }

    routes = candidates(best, person.parents, PersonId(at), generations[at])
    proof blood_has_candidates(world.people, realm, holder, generations, best, PersonId(at), routes)

    found = nearest(world, law, routes)
    proof nearest_is_the_answer(
      world.people,
      law,
      realm,
      holder,
      generations,
      best,
      PersonId(at),
      routes,
      found,
    )
    best.push(found)
  }

  best
}

// Returns a person's routes: one through each parent who has any, and one as the holder's ancestor.
fn candidates(
  best: [Route?],
  parents: [PersonId],
  id: PersonId,
  generations: Size?,
) -> List<Route> {
  proved require every parent in parents { Int(parent) < best.size }
  claim never panics
  claim are_candidates(result, best, parents, id, generations)

  var routes = parents.filter_map(parent => {
    route = try best[Int(parent)]
    Route { ..route, descent: route.descent + [id] }
  })

  if generations is some(up) { routes.push(Route { up, ancestor: id }) }
  routes
}

fn nearest(world: World, law: Law, routes: [Route]) -> Route? {
  proved require is_sound(world), every route in routes { is_among(world.people, route) }
  claim never panics
  claim is_nearest(result, world.people, law, routes)

  found = try routes.min_by(route => route.rank(world, law))
  prove every route in routes { not is_nearer(world.people, law, route, found) } by {
    ranks_agree(world.people, law, route, found, route.rank(world, law), found.rank(world, law))
  }

  found
}

// For `holder` and each of their ancestors of the blood, the fewest generations between the two.
fn generations_up(world: World, realm: RealmId, holder: PersonId) -> List<Size?> {
  proved require is_family_tree(world.people), world.has_person(holder)
  claim never panics
  claim are_ancestors(result, world.people, realm, holder)
  claim every at in 0..result.size { reaches_parents(result, world.people, realm, at) }

  var generations = List<Size?>.filled(world.people.size, none)
  generations[Int(holder)] = 0
  for at, person in reverse world.people {
    invariant are_ancestors(generations, world.people, realm, holder)

    up = (generations[at] else continue) + 1
    spec before = generations
    for number, parent in person.parents {
      invariant every i in at..generations.size { generations[i] == before[i] }
      invariant every i in 0..generations.size {
        if before[i] is some(was) { is_within(generations, i, was) }
      }

      invariant every done in person.parents[..number] {
        if has_blood(world.people, realm, Int(done)) { is_within(generations, Int(done), up) }
      }

      if not world.person(parent).blood.has(realm) { continue }
      generations[Int(parent)] = min(generations[Int(parent)] else up, up)
    }
  }

  generations
}
