import ./charter { Seed }
import ./founding
import ./samples { twin_realms }
import ./world { Person }
import ./year

// Whether a reader of `text` can tell that it means `person`. They take a name by itself for
// someone who is alive, if anyone is, and otherwise need a year of birth.
fn singles_out(text: Str, person: Person, people: [Person]) -> Bool {
  var namesakes = people.filter(other => other.name == person.name)
  if text.contains("{person.name} ({person.born}") {
    namesakes.retain(other => other.born == person.born)
  } else if namesakes.any(other => other.is_alive()) {
    namesakes.retain(other => other.is_alive())
  }

  text.contains(person.name) and namesakes == [person]
}

test "each name in a claimant's reason or route can only mean one person" (law: Law, seed: Seed) {
  var world = founding.found(twin_realms(law), seed)
  for _ in 0..60 { _ = year.end(edit world) }

  // The same view with numbers for names says who is meant.
  var numbered = copy world
  for at, edit person in numbered.people { person.name = "<{at}>" }

  key = of_realm(numbered, RealmId(0)).titles.flat_map(title => copy title.line)
  for number, place in of_realm(world, RealmId(0)).titles.flat_map(title => copy title.line) {
    meant = [key[number].why] + key[number].through
    for part, text in [place.why] + place.through {
      for at, person in world.people {
        if meant[part].contains("<{at}>") { expect singles_out(text, person, world.people) }
      }
    }
  }
}
