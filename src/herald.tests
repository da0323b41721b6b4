// A slow model of a line of succession, worked out as a herald would from the rules in README.md:
// walk every route, and then strike out the repeats. It calls none of the code that it checks.
import ./law { Law }
import ./world { Person, World }

// Returns the line for the holder's title number `turn`, in a world with one realm.
pub fn line(world: World, holder: Int, turn: Int) -> List<Int> {
  law = world.realms[0].law
  var visits = List<Visit>()
  var generation: List<Int> = [holder]
  while not generation.is_empty() {
    generation.sort_with((a, b) => goes_before(world, a, b))
    for ancestor in generation {
      for child in children(world, ancestor) {
        for person in subtree(world, child) { visits.push(Visit { person, ancestor, child }) }
      }

      visits.push(Visit { person: ancestor, ancestor, child: none })
    }

    parents = generation.flat_map(at => world.people[at].parents.map(id => Int(id)))
    generation = Set.of(parents).keys().filter(at => not world.people[at].blood.is_empty())
  }

  var kept = List<Visit>()
  for visit in visits {
    is_new = visit.person != holder and kept.all(other => other.person != visit.person)
    if is_new and is_eligible(world.people[visit.person], law, world.year) { kept.push(visit) }
  }

  if law.order is :seniority {
    kept.sort_with((a, b) => goes_before(world, a.person, b.person))
  }

  if law.lands is :divided and turn > 0 { deal(edit kept, turn) }
  kept.map(visit => visit.person)
}

data Visit { person: Int, ancestor: Int, child: Int? }

fn deal(edit line: List<Visit>, turn: Int) {
  first = line.first() else return
  if first.child is none { return }
  sharing = line.filter(visit => visit.ancestor == first.ancestor)
  siblings = Set.of(sharing.filter_map(visit => visit.child)).keys()
  if siblings.size == 1 { return }
  sibling = siblings[turn % siblings.size]
  line.sort_by(visit => not (visit.ancestor == first.ancestor and visit.child == sibling))
}

fn subtree(world: World, top: Int) -> List<Int> {
  var all: List<Int> = [top]
  for child in children(world, top) { all.append(subtree(world, child)) }
  all
}

fn children(world: World, parent: Int) -> List<Int> {
  var found = List.filled_by(world.people.size, at => Int(at))
  found.retain(at => world.people[at].parents.any(id => Int(id) == parent))
  found.sort_with((a, b) => goes_before(world, a, b))
  found
}

fn goes_before(world: World, a: Int, b: Int) -> Bool {
  (law, one, other) = (world.realms[0].law, world.people[a], world.people[b])
  if one.sex != other.sex and law.sexes is :men_first { return one.sex is :male }
  if one.sex != other.sex and law.sexes is :women_first { return one.sex is :female }
  if law.order is :youngest {
    (one.born, a) > (other.born, b)
  } else {
    (one.born, a) < (other.born, b)
  }
}

fn is_eligible(person: Person, law: Law, year: Int) -> Bool {
  if person.died is not none or person.blood.is_empty() or person.renounced.size > 0 {
    return false
  }

  if law.adults_only and year < person.born + 16 { return false }
  match law.sexes {
    :men_only => person.sex is :male
    :women_only => person.sex is :female
    :equal | :men_first | :women_first => true
  }
}
