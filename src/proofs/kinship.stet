// Why the search finds each person's best route, and why ranks sort as line_order.stet says.
part of kinship

pub spec fn is_precedence_of(key: Precedence, people: [Person], law: Law, id: PersonId) -> Bool {
  person = people.get(Int(id)) else return false
  key.is_lesser_sex == ((law.sexes, person.sex) is (:men_first, :female) | (:women_first, :male))
    and key.birth_year == (if law.order is :youngest { -person.born } else { person.born })
    and key.birth_number == (if law.order is :youngest { -Int(id) } else { Int(id) })
}

spec fn are_precedences_of(
  keys: [Precedence],
  people: [Person],
  law: Law,
  ids: [PersonId],
) -> Bool {
  keys.size == ids.size
    and every at in 0..ids.size { is_precedence_of(keys[at], people, law, ids[at]) }
}

pub spec fn is_rank_of(rank: RouteRank, people: [Person], law: Law, route: Route) -> Bool {
  rank.up == route.up
    and is_precedence_of(rank.ancestor, people, law, route.ancestor)
    and rank.is_the_ancestor == route.descent.is_empty()
    and are_precedences_of(rank.descent, people, law, route.descent)
}

pub proof fn precedences_agree(
  people: [Person],
  law: Law,
  a: PersonId,
  b: PersonId,
  a_key: Precedence,
  b_key: Precedence,
) {
  require is_precedence_of(a_key, people, law, a), is_precedence_of(b_key, people, law, b)

  claim (a_key < b_key) == is_senior(people, law, a, b) and (a_key == b_key) == (a == b)
}

pub proof fn ranks_agree(
  people: [Person],
  law: Law,
  a: Route,
  b: Route,
  a_rank: RouteRank,
  b_rank: RouteRank,
) {
  require is_rank_of(a_rank, people, law, a), is_rank_of(b_rank, people, law, b)

  claim (a_rank < b_rank) == is_nearer(people, law, a, b)

  // Equally near ancestors are ranked as siblings would be.
  precedences_agree(people, law, a.ancestor, b.ancestor, a_rank.ancestor, b_rank.ancestor)
}

// Each number is the length of a real way up from the holder.
spec fn are_ancestors(
  generations: [Size?],
  people: [Person],
  realm: RealmId,
  holder: PersonId,
) -> Bool {
  generations.size == people.size
    and is_within(generations, Int(holder), 0)
    and every at in 0..generations.size {
      if generations[at] is some(up) { is_ancestor(people, realm, holder, up, at) }
    }
}

spec fn is_within(generations: [Size?], at: Int, most: Int) -> Bool {
  0 <= at < generations.size and generations[at] is some(up) and up <= most
}

spec fn reaches_parents(generations: [Size?], people: [Person], realm: RealmId, at: Int) -> Bool {
  if 0 <= at < generations.size and at < people.size and generations[at] is some(up) {
    every parent in people[at].parents {
      if has_blood(people, realm, Int(parent)) { is_within(generations, Int(parent), up + 1) }
    }
  } else {
    true
  }
}

spec fn are_generations(
  generations: [Size?],
  people: [Person],
  realm: RealmId,
  holder: PersonId,
) -> Bool {
  are_ancestors(generations, people, realm, holder)
    and every at in 0..generations.size { reaches_parents(generations, people, realm, at) }
}

proof fn no_way_up_is_shorter(
  generations: [Size?],
  people: [Person],
  realm: RealmId,
  holder: PersonId,
  up: Int,
  at: Int,
) {
  require are_generations(generations, people, realm, holder),
    is_ancestor(people, realm, holder, up, at)
  decreases up

  claim is_within(generations, at, up)

  if up > 0 {
    prove every child in at + 1..people.size {
      if line_order.is_parent(people, at, child)
          and is_ancestor(people, realm, holder, up - 1, child) {
        is_within(generations, at, up)
      }
    } by {
      no_way_up_is_shorter(generations, people, realm, holder, up - 1, child)
    }
  }
}

// `found` is the best route to position `at`, or none if there's no route at all.
pub spec fn is_answer(
  people: [Person],
  law: Law,
  realm: RealmId,
  holder: PersonId,
  found: Route?,
  at: Int,
) -> Bool {
  if found is some(best) {
    is_best_route(people, law, realm, holder, best, at)
  } else {
    every route: Route { not is_route(people, realm, holder, route, at) }
  }
}

spec fn is_nearest(found: Route?, people: [Person], law: Law, routes: [Route]) -> Bool {
  best = found else return routes.is_empty()
  routes.has(best) and every route in routes { not is_nearer(people, law, route, best) }
}

spec fn comes_through(route: Route, best: [Route?], parent: PersonId, id: PersonId) -> Bool {
  Int(parent) < best.size and best[Int(parent)] is some(above) and extends(route, above, id)
}

spec fn stops_at(route: Route, id: PersonId, generations: Size?) -> Bool {
  generations == route.up and route.ancestor == id and route.descent.is_empty()
}

spec fn are_candidates(
  routes: [Route],
  best: [Route?],
  parents: [PersonId],
  id: PersonId,
  generations: Size?,
) -> Bool {
  (every route in routes {
    stops_at(route, id, generations)
      or any parent in parents { comes_through(route, best, parent, id) }
  })
    and (generations is none or any route in routes { stops_at(route, id, generations) })
    and every parent in parents {
      if Int(parent) < best.size and best[Int(parent)] is not none {
        any route in routes { comes_through(route, best, parent, id) }
      }
    }
}

proof fn nearest_is_the_answer(
  people: [Person],
  law: Law,
  realm: RealmId,
  holder: PersonId,
  generations: [Size?],
  best: [Route?],
  id: PersonId,
  routes: [Route],
  found: Route?,
) {
  require Int(id) == best.size,
    Int(id) < people.size,
    are_generations(generations, people, realm, holder)
  require every done, answer in best { is_answer(people, law, realm, holder, answer, done) }
  require are_candidates(routes, best, people[Int(id)].parents, id, generations[Int(id)])
  require is_nearest(found, people, law, routes)

  claim is_answer(people, law, realm, holder, found, Int(id))

  spec at = Int(id)

  prove every route: Route {
    if is_route(people, realm, holder, route, at) {
      found is some(chosen) and not is_nearer(people, law, route, chosen)
    }
  } by {
    a_candidate_is_as_near(people, law, realm, holder, generations, best, id, routes, route)
    prove every candidate in routes {
      if not is_nearer(people, law, route, candidate) {
        found is some(chosen) and not is_nearer(people, law, route, chosen)
      }
    } by {
      if found is some(chosen) {
        line_order.nearness_is_transitive(people, law, chosen, candidate, route)
      }
    }
  }
}

proof fn a_candidate_is_as_near(
  people: [Person],
  law: Law,
  realm: RealmId,
  holder: PersonId,
  generations: [Size?],
  best: [Route?],
  id: PersonId,
  routes: [Route],
  route: Route,
) {
  require Int(id) == best.size,
    Int(id) < people.size,
    are_generations(generations, people, realm, holder)
  require every done, answer in best { is_answer(people, law, realm, holder, answer, done) }
  require are_candidates(routes, best, people[Int(id)].parents, id, generations[Int(id)])
  require is_route(people, realm, holder, route, Int(id))

  claim any candidate in routes { not is_nearer(people, law, route, candidate) }

  if route.descent.is_empty() {
    no_way_up_is_shorter(generations, people, realm, holder, route.up, Int(id))
    return
  }

  shorter = Route { ..route, descent: route.descent[..route.descent.size - 1] }
  prove every parent in people[Int(id)].parents {
    if Int(parent) < Int(id) and leads_to(people, route.ancestor, shorter.descent, Int(parent)) {
      any candidate in routes { not is_nearer(people, law, route, candidate) }
    }
  } by {
    if best[Int(parent)] is some(above) {
      prove every candidate in routes {
        if extends(candidate, above, id) { not is_nearer(people, law, route, candidate) }
      } by {
        line_order.child_keeps_order(people, law, Int(parent), id, above, shorter, candidate, route)
      }
    }
  }
}

pub spec fn is_among(people: [Person], route: Route) -> Bool {
  Int(route.ancestor) < people.size and every id in route.descent { Int(id) < people.size }
}

// Everyone of the blood has a route: the founder as the holder's ancestor, the rest through a
// parent.
proof fn blood_has_candidates(
  people: [Person],
  realm: RealmId,
  holder: PersonId,
  generations: [Size?],
  best: [Route?],
  id: PersonId,
  routes: [Route],
) {
  require is_family_tree(people), has_blood(people, realm, Int(holder))
  require Int(id) == best.size,
    Int(id) < people.size,
    are_generations(generations, people, realm, holder)
  require every done, found in best {
    if has_blood(people, realm, done) { found is not none }
  }

  require are_candidates(routes, best, people[Int(id)].parents, id, generations[Int(id)])

  claim if has_blood(people, realm, Int(id)) { not routes.is_empty() }

  if is_founder(people, realm, Int(id)) {
    founder_is_reached(generations, people, realm, holder, Int(holder), Int(id))
  }
}

proof fn founder_is_reached(
  generations: [Size?],
  people: [Person],
  realm: RealmId,
  holder: PersonId,
  from: Int,
  founder: Int,
) {
  require is_family_tree(people), is_founder(people, realm, founder), has_blood(people, realm, from)
  require are_generations(generations, people, realm, holder), generations[from] is not none
  decreases from

  claim generations[founder] is not none

  prove every parent in people[from].parents {
    if has_blood(people, realm, Int(parent)) { generations[founder] is not none }
  } by {
    founder_is_reached(generations, people, realm, holder, Int(parent), founder)
  }
}
