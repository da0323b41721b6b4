import ./charter { Seed }
import ./founding
import ./law { Law }
import ./samples { add, holders, kingdom, named, twin_realms }
import ./world { HouseId, Person, RealmId }

test "a title falls vacant at a death, and is filled as soon as an heir comes of age" {
  var world = kingdom(Law { order: :eldest, adults_only: true })
  world.titles.truncate(1)
  world.person(named(world, "King")).born = 1110  // Nobody outlives 90.
  add(edit world, "Anne", :female, 1186, ["King"])

  expect end(edit world).map(entry => copy entry.text)
    == ["King dies at 90.", "The Crown of Aldmark falls vacant, as King leaves no eligible heir."]

  [filled] = end(edit world) else panic("there should be one entry")
  expect filled.text == "Anne, daughter of King, inherits the Crown of Aldmark."
  expect filled.year == 1202 and holders(world) == "Anne"
}

fn is_dead(person: Person) -> Bool { not person.is_alive() }

test "the chronicle has every birth, death and change of holder" (law: Law, seed: Seed) {
  var world = founding.found(twin_realms(law), seed)
  for _ in 0..20 {
    before = copy world
    entries = end(edit world)
    buried = world.people.count(is_dead) - before.people.count(is_dead)
    expect entries.count(entry => entry.kind is :death) == buried
    born = world.people[before.people.size..].count(person => not person.parents.is_empty())
    expect entries.count(entry => entry.kind is :birth) == born
    for at, title in world.titles {
      has_passed = title.holder() != before.titles[at].holder()
      expect entries.any(entry => entry.text.contains(title.name)) == has_passed
    }
  }
}

test "a couple has children of their chosen house, until the wife is 45 or either dies" {
  (is_widowed, seed) = (each(false, true), each(1..6))
  var world = World { ..kingdom(Law { order: :eldest }), seed }
  wife = world.add_person(Person { name: "Wife", sex: :female, born: 1180, blood: [RealmId(1)] })
  world.join_in_marriage(wife, named(world, "King"), HouseId(0))
  if is_widowed { world.person(named(world, "King")).died = 1199 }

  var children = List<Person>()
  for year in 1200..1300 {
    world.year = year
    for child in births.bear_children(edit world) { children.push(world.person(child)) }
  }

  expect children.is_empty() == is_widowed
  for child in children {
    expect child.born < 1225 and child.name.ends_with("Valmont") and child.house == HouseId(0)
    expect child.blood == [RealmId(1), RealmId(0)]
  }
}
