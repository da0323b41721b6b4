// Lemmas about the order of routes.
part of line_order

// If `a` is no further than `b`, and `b` than `c`, then `a` is no further than `c`.
pub proof fn nearness_is_transitive(people: [Person], law: Law, a: Route, b: Route, c: Route) {
  require not is_nearer(people, law, b, a), not is_nearer(people, law, c, b)

  claim not is_nearer(people, law, c, a)

  branches_are_transitive(people, law, a.descent, b.descent, c.descent)
}

proof fn branches_are_transitive(
  people: [Person],
  law: Law,
  a: [PersonId],
  b: [PersonId],
  c: [PersonId],
) {
  decreases a.size

  claim if is_senior_branch(people, law, c, a) {
    is_senior_branch(people, law, b, a) or is_senior_branch(people, law, c, b)
  }

  if a.size > 0 and b.size > 0 and c.size > 0 {
    branches_are_transitive(people, law, a[1..], b[1..], c[1..])
  }
}

// No two people tie.
pub proof fn one_is_nearer(people: [Person], law: Law, a: Route, b: Route, a_end: Int, b_end: Int) {
  require leads_to(people, a.ancestor, a.descent, a_end),
    leads_to(people, b.ancestor, b.descent, b_end)
  require a_end != b_end

  claim is_nearer(people, law, a, b) != is_nearer(people, law, b, a)
}

pub spec fn extends(longer: Route, route: Route, child: PersonId) -> Bool {
  longer.up == route.up
    and longer.ancestor == route.ancestor
    and longer.descent == route.descent + [child]
}

// Two routes to a parent keep their order when they go on to a child. That's why the search needs
// only each parent's best route.
pub proof fn child_keeps_order(
  people: [Person],
  law: Law,
  parent: Int,
  child: PersonId,
  a: Route,
  b: Route,
  longer_a: Route,
  longer_b: Route,
) {
  require leads_to(people, a.ancestor, a.descent, parent),
    leads_to(people, b.ancestor, b.descent, parent)
  require extends(longer_a, a, child), extends(longer_b, b, child), not is_nearer(people, law, b, a)

  claim not is_nearer(people, law, longer_b, longer_a)

  if a.ancestor == b.ancestor and a.up == b.up {
    // Both end at the parent, and ids only grow on the way down, so neither is a prefix of the
    // other.
    prove if 0 < a.descent.size < b.descent.size {
      Int(b.descent[a.descent.size - 1]) < Int(a.descent[a.descent.size - 1])
    }

    longer_branches_keep_order(people, law, a.descent, b.descent, child)
  }
}

proof fn longer_branches_keep_order(
  people: [Person],
  law: Law,
  a: [PersonId],
  b: [PersonId],
  child: PersonId,
) {
  require not is_senior_branch(people, law, b, a)
  require a.size >= b.size or a != b[..a.size]
  decreases a.size

  claim not is_senior_branch(people, law, b + [child], a + [child])

  if a.size > 0 and b.size > 0 and a[0] == b[0] {
    longer_branches_keep_order(people, law, a[1..], b[1..], child)
  }
}
