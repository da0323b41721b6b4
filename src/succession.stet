// Who may inherit a title, and in what order.
part proofs/succession

import ./kinship { Route, RouteRank }
import ./law { Law }
import ./line_order { is_best_route, is_nearer, is_senior }
import ./lineage { has_blood }
import ./soundness { is_sound }
import ./world { Person, PersonId, RealmId, World, adult_age }

// Why someone can't inherit in a realm.
pub type Bar = dead | not_of_the_blood | renounced | wrong_sex | under_age

// The least `rank` comes first.
pub data Claimant { person: PersonId, route: Route, rank: RouteRank }

pub spec fn may_inherit(world: World, realm: RealmId, id: PersonId) -> Bool {
  world.people.get(Int(id)) is some(person) and is_eligible(world, realm, person)
}

pub spec fn is_eligible(world: World, realm: RealmId, person: Person) -> Bool {
  law = world.realms.get(Int(realm))?.law else return false
  person.died is none
    and person.blood.has(realm)
    and not person.renounced.has(realm)
    and (law.sexes is not :men_only or person.sex is :male)
    and (law.sexes is not :women_only or person.sex is :female)
    and (not law.adults_only or world.year - person.born >= 16)
}

pub fn bar(world: World, realm: RealmId, id: PersonId) -> Bar? {
  claim (result is none) == may_inherit(world, realm, id)

  person = world.person(id)
  law = world.realm(realm).law
  if not person.is_alive() { return :dead }
  if not person.blood.has(realm) { return :not_of_the_blood }
  if person.renounced.has(realm) { return :renounced }
  if (law.sexes, person.sex) is (:men_only, :female) | (:women_only, :male) { return :wrong_sex }
  if law.adults_only and not world.is_adult(id) { return :under_age }
  none
}

fn rank_of(world: World, law: Law, person: PersonId, route: Route) -> RouteRank {
  proved require is_sound(world), world.has_person(person), kinship.is_among(world.people, route)
  claim never panics

  match law.order {
    :eldest | :youngest => route.rank(world, law)
    :seniority => RouteRank { up: 0, ancestor: kinship.precedence(world, law, person) }
  }
}

// Returns everyone who may follow `holder` in a realm, best claim first.
pub fn claimants(world: World, realm: RealmId, holder: PersonId) -> List<Claimant> {
  proved require is_sound(world), Int(realm) < world.realms.size
  proved require has_blood(world.people, realm, Int(holder))
  claim never panics
  claim result.all_distinct(claimant => claimant.person)
  claim every claimant in result {
    claimant.person != holder and may_inherit(world, realm, claimant.person)
  }

  claim every id: PersonId {
    if id != holder and may_inherit(world, realm, id) {
      any claimant in result { claimant.person == id }
    }
  }

  claim is_ranked(result)

  // Each stands where their best route puts them.
  spec their_law = world.realm(realm).law
  claim every claimant in result {
    is_best_route(world.people, their_law, realm, holder, claimant.route, Int(claimant.person))
  }

  claim is_in_order(world.people, their_law, result)

  law = world.realm(realm).law
  routes = kinship.best_routes(world, realm, holder)
  var found = List<Claimant>()
  for at in 0..world.people.size {
    invariant every claimant in found {
      Int(claimant.person) < at
        and claimant.person != holder
        and may_inherit(world, realm, claimant.person)
        and is_best_route(world.people, law, realm, holder, claimant.route, Int(claimant.person))
        and has_true_rank(world.people, law, claimant)
    }

    invariant every id: PersonId {
      if Int(id) < at and id != holder and may_inherit(world, realm, id) {
        any claimant in found { claimant.person == id }
      }
    }

    person = PersonId(at)
    if person == holder or bar(world, realm, person) is not none { continue }
    route = routes[at] else panic("everyone of the blood descends from the founder")
    found.push(Claimant { person, route, rank: rank_of(world, law, person, route) })
  }

  // Without this step, the proof takes minutes.
  prove found.all_distinct(claimant => claimant.person)
  line = by_rank(found)
  proof ranks_give_the_order(world.people, law, line)
  line
}

fn by_rank(take found: List<Claimant>) -> List<Claimant> {
  claim is_permutation(result, old found) and is_ranked(result)

  found.sorted_by(claimant => claimant.rank)
}

pub spec fn is_ranked(line: [Claimant]) -> Bool {
  every behind in 0..line.size {
    every ahead in 0..behind { line[ahead].rank <= line[behind].rank }
  }
}

// Everyone has a better claim under the law than all who follow them.
pub spec fn is_in_order(people: [Person], law: Law, line: [Claimant]) -> Bool {
  every behind in 0..line.size {
    every ahead in 0..behind { has_better_claim(people, law, line[ahead], line[behind]) }
  }
}

pub spec fn has_better_claim(people: [Person], law: Law, one: Claimant, other: Claimant) -> Bool {
  if law.order is :seniority {
    is_senior(people, law, one.person, other.person)
  } else {
    is_nearer(people, law, one.route, other.route)
  }
}
