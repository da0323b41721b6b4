// The order of a line of succession, as README.md gives it. Only claims use this, and it calls none
// of the code that they're about.
part proofs/line_order

import ./kinship { Route }
import ./law { Law }
import ./lineage { has_blood }
import ./world { Person, PersonId, RealmId }

// How a law ranks siblings: by any sex that it favors, then by age, and twins by their order of
// birth.
pub spec fn is_senior(people: [Person], law: Law, one: PersonId, other: PersonId) -> Bool {
  if is_favored(people, law, one) != is_favored(people, law, other) {
    is_favored(people, law, one)
  } else if law.order is :youngest {
    is_older(people, other, one)
  } else {
    is_older(people, one, other)
  }
}

spec fn is_favored(people: [Person], law: Law, id: PersonId) -> Bool {
  person = people.get(Int(id)) else return false
  (law.sexes, person.sex) is (:men_first, :male) | (:women_first, :female)
}

spec fn is_older(people: [Person], one: PersonId, other: PersonId) -> Bool {
  (first, second) = (people.get(Int(one))?.born else 0, people.get(Int(other))?.born else 0)
  first < second or first == second and Int(one) < Int(other)
}

// Whether the person at position `at` is `up` generations above the holder, by way of the blood.
pub spec fn is_ancestor(
  people: [Person],
  realm: RealmId,
  holder: PersonId,
  up: Int,
  at: Int,
) -> Bool {
  decreases max(up, 0)
  claim if result { 0 <= up and 0 <= at and at + up <= Int(holder) }

  if up <= 0 { return up == 0 and at == Int(holder) }
  has_blood(people, realm, at) and any child in at + 1..people.size {
    is_parent(people, at, child) and is_ancestor(people, realm, holder, up - 1, child)
  }
}

pub spec fn is_parent(people: [Person], at: Int, child: Int) -> Bool {
  person = people.get(child) else return false
  any parent in person.parents { Int(parent) == at }
}

// Whether `descent` goes from parent to child, from below `ancestor` down to position `at`.
pub spec fn leads_to(people: [Person], ancestor: PersonId, descent: [PersonId], at: Int) -> Bool {
  decreases descent.size
  claim if result {
    Int(ancestor) + descent.size <= at and every id in descent { Int(id) <= at }
  }

  last = descent.last() else return at == Int(ancestor)
  person = people.get(at) else return false
  Int(last) == at and any parent in person.parents {
    Int(parent) < at and leads_to(people, ancestor, descent[..descent.size - 1], Int(parent))
  }
}

pub spec fn is_route(
  people: [Person],
  realm: RealmId,
  holder: PersonId,
  route: Route,
  at: Int,
) -> Bool {
  is_ancestor(people, realm, holder, route.up, Int(route.ancestor))
    and leads_to(people, route.ancestor, route.descent, at)
}

// The nearer ancestor's line comes first, and equally near ones are ranked as siblings would be.
// An ancestor follows their own descendants.
pub spec fn is_nearer(people: [Person], law: Law, one: Route, other: Route) -> Bool {
  if one.up != other.up { return one.up < other.up }
  if one.ancestor != other.ancestor { return is_senior(people, law, one.ancestor, other.ancestor) }
  if one.descent.is_empty() or other.descent.is_empty() { return not one.descent.is_empty() }
  is_senior_branch(people, law, one.descent, other.descent)
}

// Each child is followed by their own descendants, and then by the next sibling.
pub spec fn is_senior_branch(
  people: [Person],
  law: Law,
  one: [PersonId],
  other: [PersonId],
) -> Bool {
  if one.is_empty() or other.is_empty() { return not other.is_empty() }
  if one[0] != other[0] { return is_senior(people, law, one[0], other[0]) }
  is_senior_branch(people, law, one[1..], other[1..])
}

// Someone who can be reached twice keeps the better place.
pub spec fn is_best_route(
  people: [Person],
  law: Law,
  realm: RealmId,
  holder: PersonId,
  best: Route,
  at: Int,
) -> Bool {
  is_route(people, realm, holder, best, at) and every route: Route {
    if is_route(people, realm, holder, route, at) { not is_nearer(people, law, route, best) }
  }
}
