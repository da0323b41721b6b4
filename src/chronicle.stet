// The entries of a game's history, which all of its players may read.
import json { Json }
import ./explain
import ./soundness { are_settled_from, has_passed, is_sound, is_sound_betrothal }
import ./succession
import ./world { Betrothal, HouseId, PersonId, Proposal, Title, World }

pub type Kind =
  | opening
  | birth
  | death
  | plague
  | succession
  | vacancy
  | wedding
  | rejection
  | wardship
  | renunciation
  | victory
  | betrothal
  | betrothal_ended
  | betrothal_broken
  | renunciation_withdrawn

pub data Entry { year: Int, kind: Kind, text: Text, people: List<PersonId> }
pub Entry is Json

pub fn entry(world: World, kind: Kind, take text: Text, take people: List<PersonId> = []) -> Entry {
  Entry { year: world.year, kind, text, people }
}

pub fn opening(world: World) -> List<Entry> {
  world.titles.filter_map(title => {
    holder = try title.holder()
    entry(world, :opening, "{world.name(holder)} holds the {title.name}.", [holder])
  })
}

pub fn birth(world: World, child: PersonId) -> Entry {
  proved require is_sound(world), world.has_person(child)
  claim never panics

  parents = world.person(child).parents
  names = parents.map(id => world.name(id)).join(" and ")
  entry(world, :birth, "{world.name(child)} is born to {names}.", [child] + parents)
}

pub fn death(world: World, id: PersonId) -> Entry {
  proved require is_sound(world), world.has_person(id)
  claim never panics

  age = if world.age(id) == 0 { "in the cradle" } else { "at {world.age(id)}" }
  entry(world, :death, "{world.name(id)} dies {age}.", [id])
}

pub fn wedding(world: World, one: PersonId, other: PersonId, children_join: HouseId) -> Entry {
  proved require world.has_person(one),
    world.has_person(other),
    Int(children_join) < world.houses.size
  claim never panics

  terms = "Their children will belong to House {world.house(children_join).name}."
  entry(world, :wedding, "{world.name(one)} marries {world.name(other)}. {terms}", [one, other])
}

pub fn betrothal(world: World, promise: Betrothal) -> Entry {
  proved require is_sound(world), is_sound_betrothal(world, promise)
  claim never panics

  Betrothal { suitor, partner, children_join, .. } = promise
  couple = "{world.name(suitor)} is betrothed to {world.name(partner)}"
  terms = "Their children will belong to House {world.house(children_join).name}."
  text = "{couple}, to marry as {world.wedding_year(suitor, partner)} ends. {terms}"
  entry(world, :betrothal, text, [suitor, partner])
}

pub fn betrothal_ended(world: World, promise: Betrothal) -> Entry {
  proved require is_sound_betrothal(world, promise)
  claim never panics

  (suitor, partner) = (promise.suitor, promise.partner)
  text = "Death ends the betrothal of {world.name(suitor)} and {world.name(partner)}."
  entry(world, :betrothal_ended, text, [suitor, partner])
}

pub fn rejection(world: World, proposal: Proposal, reason: Str) -> Entry {
  proved require world.has_person(proposal.suitor), world.has_person(proposal.partner)
  claim never panics

  (suitor, partner) = (proposal.suitor, proposal.partner)
  text = "{world.name(suitor)} is refused the hand of {world.name(partner)}, as {reason}."
  entry(world, :rejection, text, [suitor, partner])
}

pub fn victory(world: World, id: HouseId) -> Entry {
  proved require Int(id) < world.houses.size
  claim never panics

  house = world.house(id)
  entry(world, :victory, "House {house.name} wins, with {house.prestige} prestige.")
}

// Returns an entry for each title that has changed hands since it was as in `before`.
pub fn successions(before: [Title], world: World) -> List<Entry> {
  proved require is_sound(world), are_settled_from(before, world)
  claim never panics

  var entries = List<Entry>()
  for at, title in world.titles {
    if title != before[at] { entries.push(passing(world, title, before[at])) }
  }

  entries
}

fn passing(world: World, title: Title, was: Title) -> Entry {
  proved require is_sound(world), has_passed(world, title, was)
  claim never panics

  from = was.last_holder
  heir = title.holder() else {
    text = "The {title.name} falls vacant, as {world.name(from)} leaves no eligible heir."
    return entry(world, :vacancy, text, [from])
  }

  if heir == from {
    return entry(world, :succession, "{world.name(heir)} regains the {title.name}.", [heir])
  }

  claimants = succession.claimants(world, title.realm, from)
  claimant = claimants.first_where(one => one.person == heir) else panic("an heir is a claimant")
  relation = explain.relation(world, claimant)
  var text = "{world.name(heir)}, {relation} of {world.name(from)}, inherits the {title.name}."
  if world.person(heir).house is some(house) and world.person(from).house != house {
    text += " It passes to House {world.house(house).name}."
  }

  entry(world, :succession, text, [heir, from])
}
