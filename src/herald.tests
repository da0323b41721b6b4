// A slow model of a line of succession, worked out as a herald would from the rules in README.md:
// walk every route, and then strike out the repeats. It calls none of the code that it checks, and
// reads stored blood only to tell whose founder is whose.
import ./law { Law }
import ./world { Person, RealmId, Title, World }

// Returns the line for the title at position `at`.
pub fn line(world: World, at: Int) -> List<Int> {
  Title { realm, last_holder, .. } = world.titles[at]
  (law, holder) = (world.realms[Int(realm)].law, Int(last_holder))
  var kept = List<Visit>()
  for visit in visits(world, realm, holder) {
    is_new = visit.person != holder and kept.all(other => other.person != visit.person)
    if is_new and is_eligible(world.people[visit.person], realm, law, world.year) {
      kept.push(visit)
    }
  }

  if law.order is :seniority {
    kept.sort_with((a, b) => goes_before(world, law, a.person, b.person))
  }

  var turn = 0
  for earlier in world.titles[..at] {
    if (earlier.realm, earlier.last_holder) == (realm, last_holder) { turn += 1 }
  }

  if law.lands is :divided and turn > 0 {
    deal(edit kept, turn, id => not is_eligible(world.people[id], realm, law, world.year))
  }

  kept.map(visit => visit.person)
}

// Returns who should hold each title in `now`, which is `was` after some deaths or renunciations.
pub fn holders(was: World, now: World) -> List<Int?> {
  unsettled = World { ..now, titles: was.titles }
  List.filled_by(was.titles.size, at => {
    Title { realm, last_holder, .. } = was.titles[at]
    if is_eligible(now.people[Int(last_holder)], realm, now.realms[Int(realm)].law, now.year) {
      some(Int(last_holder))
    } else {
      line(unsettled, at).first()
    }
  })
}

// Returns a realm's founder and all of their descendants.
pub fn royals(world: World, realm: RealmId) -> Set<Int> {
  founder = world.people.find_where(person => person.parents.is_empty() and person.blood.has(realm))
  top = founder else panic("there's no founder")
  Set.of(subtree(world, world.realms[Int(realm)].law, [top]).map(visit => visit.person))
}

// `path` runs from an ancestor of the holder down to the person, and includes both.
data Visit { person: Int, path: List<Int> }

fn visits(world: World, realm: RealmId, holder: Int) -> List<Visit> {
  (law, of_the_blood) = (world.realms[Int(realm)].law, royals(world, realm))
  var all = List<Visit>(), generation: List<Int> = [holder]
  while not generation.is_empty() {
    generation.sort_with((a, b) => goes_before(world, law, a, b))
    for ancestor in generation {
      family = subtree(world, law, [ancestor])
      all.extend(family[1..])
      all.push(family[0])
    }

    parents = generation.flat_map(at => world.people[at].parents.map(id => Int(id)))
    generation = Set.of(parents).keys().filter(at => of_the_blood.has(at))
  }

  all
}

fn deal(edit line: List<Visit>, turn: Int, is_dead_or_barred: fn(Int) -> Bool) {
  first = line.first() else return
  var above: List<Int> = [first.path[0]]
  while above != first.path {
    sharing = line.filter(visit => is_below(visit, above))
    heads = Set.of(sharing.map(visit => visit.path[above.size])).keys()
    if heads.size > 1 {
      head = heads[turn % heads.size]
      line.sort_by(visit => not (is_below(visit, above) and visit.path[above.size] == head))
      return
    }

    if not is_dead_or_barred(heads[0]) { return }
    above.push(heads[0])
  }
}

fn is_below(visit: Visit, path: [Int]) -> Bool {
  visit.path.size > path.size and visit.path[..path.size] == path
}

// Visits the person at the end of `path`, and then their descendants.
fn subtree(world: World, law: Law, path: [Int]) -> List<Visit> {
  person = path[path.size - 1]
  var all: List<Visit> = [Visit { person, path }]
  for child in children(world, law, person) { all.append(subtree(world, law, path + [child])) }
  all
}

fn children(world: World, law: Law, parent: Int) -> List<Int> {
  var found = List.filled_by(world.people.size, at => Int(at))
  found.retain(at => world.people[at].parents.any(id => Int(id) == parent))
  found.sort_with((a, b) => goes_before(world, law, a, b))
  found
}

fn goes_before(world: World, law: Law, a: Int, b: Int) -> Bool {
  (one, other) = (world.people[a], world.people[b])
  if one.sex != other.sex and law.sexes is :men_first { return one.sex is :male }
  if one.sex != other.sex and law.sexes is :women_first { return one.sex is :female }
  if law.order is :youngest {
    (one.born, a) > (other.born, b)
  } else {
    (one.born, a) < (other.born, b)
  }
}

fn is_eligible(person: Person, realm: RealmId, law: Law, year: Int) -> Bool {
  if person.died is not none or person.renounced.has(realm) { return false }
  if law.adults_only and year < person.born + 16 { return false }
  match law.sexes {
    :men_only => person.sex is :male
    :women_only => person.sex is :female
    :equal | :men_first | :women_first => true
  }
}
