// Who may marry, and how houses propose and answer.
import ./authority
import ./chronicle { Entry }
import ./refusal { Refusal }
import ./soundness { is_free, is_sound, is_sound_proposal, is_year, undoes_nothing }
import ./world { Betrothal, HouseId, Person, PersonId, Proposal, World }

// Returns why two people can't be matched, or none if they can. Their ages only delay the wedding.
pub fn impediment(world: World, one: PersonId, other: PersonId) -> Refusal? {
  proved require is_sound(world), world.has_person(one), world.has_person(other)
  claim never panics
  claim terminates
  claim if result is none { is_free(world, one) and is_free(world, other) }

  couple = [one, other]
  if couple.any(id => not world.person(id).is_alive()) { return :dead }
  if couple.any(id => world.spouse(id) is not none) { return :already_married }
  if couple.any(id => world.is_betrothed(id)) { return :already_betrothed }
  if world.person(one).sex == world.person(other).sex { return :same_sex }
  if is_elder_kin(world, one, other) or is_elder_kin(world, other, one) { return :close_kin }
  none
}

// Whether `elder` is a sibling of `id`, an ancestor, or an ancestor's sibling.
fn is_elder_kin(world: World, elder: PersonId, id: PersonId) -> Bool {
  proved require is_sound(world), world.has_person(elder), world.has_person(id)
  claim never panics
  claim terminates

  // A newcomer with no parents is nobody's kin.
  claim if world.people[max(Int(elder), Int(id))].parents.is_empty() and elder != id { not result }

  var lineage: List<PersonId> = [id], at = 0
  while at < lineage.size {
    invariant at >= 0 and is_lineage_so_far(lineage, world.people, id)
    decreases Int(id) + 1 - at

    proof pigeonhole_in_range(lineage, one => Int(one), 0, Int(id) + 1)
    for parent in world.person(lineage[at]).parents { lineage.push_unique(parent) }

    at += 1
  }

  lineage.has(elder) or world.person(elder).parents.any(parent => lineage.has(parent))
}

spec fn is_lineage_so_far(lineage: [PersonId], people: [Person], id: PersonId) -> Bool {
  lineage.all_distinct(one => Int(one)) and every one in lineage {
    one == id or Int(one) < Int(id) and people.get(Int(id))?.parents.size != 0
  }
}

pub fn propose(edit world: World, house: HouseId, take proposal: Proposal) {
  proved require is_sound(world)
  proved require is_year(proposal.made)
  claim undoes_nothing(old world, world)
  claim if succeeds { world.person(old proposal.suitor).house == house }

  (suitor, partner) = (proposal.suitor, proposal.partner)
  authority.check_member(world, house, suitor)
  authority.check_living(world, partner)
  other_house = world.person(partner).house else fail Refusal.not_noble
  if not [house, other_house].has(proposal.children_join) { fail Refusal.neither_house }
  if impediment(world, suitor, partner) is some(reason) { fail reason }
  if world.proposals.any(open => open.suitor == suitor) { fail Refusal.already_courting }
  world.proposals.push(proposal)
}

// Returns the open proposals that a house has made or received. No others are shown to it.
pub fn proposals_of(world: World, house: HouseId) -> List<Proposal> {
  claim result == world.proposals.filter(open => concerns(world.people, house, open))

  world.proposals.filter(
    open => [open.suitor, open.partner].any(id => world.person(id).house == house)
  )
}

pub spec fn concerns(people: [Person], house: HouseId, proposal: Proposal) -> Bool {
  people.get(Int(proposal.suitor))?.house == house
    or people.get(Int(proposal.partner))?.house == house
}

fn find(world: World, house: HouseId, id: Str) -> Proposal {
  visible = proposals_of(world, house)
  visible.first_where(open => open.id == id) else fail Refusal.no_such_proposal
}

pub fn accept(edit world: World, house: HouseId, id: Str) -> Entry {
  proved require is_sound(world)
  claim undoes_nothing(old world, world)
  claim if succeeds {
    any open in old world.proposals {
      open.id == id and (old world.people).get(Int(open.partner))?.house == house
    }
  }

  proposal = find(world, house, id)
  authority.check_member(world, house, proposal.partner)
  if impediment(world, proposal.suitor, proposal.partner) is not none {
    panic("a proposal lapses once its couple can't marry")
  }

  agree(edit world, proposal)
}

// The couple marry at once, or are betrothed if either is a child.
pub fn agree(edit world: World, proposal: Proposal) -> Entry {
  proved require is_sound(world), is_sound_proposal(world, proposal)
  proved require impediment(world, proposal.suitor, proposal.partner) is none
  proved require is_free(world, proposal.suitor), is_free(world, proposal.partner)
  claim never panics
  claim undoes_nothing(old world, world)

  Proposal { suitor, partner, children_join, .. } = proposal
  if world.is_adult(suitor) and world.is_adult(partner) {
    return wed(edit world, suitor, partner, children_join)
  }

  betrothal = Betrothal { suitor, partner, children_join, made: world.year }
  world.betrothals.push(betrothal)
  drop_lapsed(edit world)
  chronicle.betrothal(world, betrothal)
}

// The suitor's house withdraws a proposal, or the partner's declines it.
pub fn cancel(edit world: World, house: HouseId, id: Str) {
  proved require is_sound(world)
  claim undoes_nothing(old world, world)

  _ = find(world, house, id)
  world.proposals.retain(open => open.id != id)
}

pub fn wed(edit world: World, one: PersonId, other: PersonId, children_join: HouseId) -> Entry {
  proved require is_sound(world), world.has_person(one), world.has_person(other)
  proved require Int(children_join) < world.houses.size, impediment(world, one, other) is none
  proved require world.is_adult(one),
    world.is_adult(other),
    is_free(world, one),
    is_free(world, other)
  claim never panics
  claim undoes_nothing(old world, world)

  world.join_in_marriage(one, other, children_join)
  drop_lapsed(edit world)
  chronicle.wedding(world, one, other, children_join)
}

// A proposal stays open through the year after it's made, unless the match becomes impossible.
pub fn drop_lapsed(edit world: World) {
  proved require is_sound(world)
  claim never panics
  claim undoes_nothing(old world, world)
  claim every open in world.proposals { (old world.proposals).has(open) }

  world.proposals = world.proposals.filter(open => {
    world.year <= open.made + 1 and impediment(world, open.suitor, open.partner) is none
  })
}
