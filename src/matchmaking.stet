// The marriages that no player decides, which are made as a year ends.
import random { Rng }
import ./births
import ./chronicle { Entry }
import ./fate
import ./lines
import ./marriage
import ./soundness { is_free, is_sound, is_sound_proposal, undoes_nothing }
import ./world { HouseId, PersonId, Proposal, World }

const widest_age_gap = 15

// The ages at which nobles look for a match by themselves.
const unplayed_courting_age = 21
const played_courting_age = 26
const last_courting_age = 40

// What an unplayed house thinks of a suitor who has no rival.
pub type Answer = too_far_apart | keeps_children | willing

// What the unplayed houses did with the proposals to them.
data Answers { entries: List<Entry> = [], refused: List<Proposal> = [] }

// `played` lists the houses that have a player.
pub fn make_matches(edit world: World, played: [HouseId]) -> List<Entry> {
  proved require is_sound(world)
  claim never panics except [World.add_person]
  claim undoes_nothing(old world, world)
  claim world.year == old world.year

  heirs = holders_and_heirs(world)
  proposals = copy world.proposals
  answers = answer_proposals(edit world, played, heirs)
  held = held_back(world, proposals, answers.refused)
  answers.entries + marry_the_unmatched(edit world, played, heirs, held)
}

pub fn holders_and_heirs(world: World) -> List<PersonId> {
  proved require is_sound(world)
  claim never panics

  var found = world.titles.filter_map(title => title.holder())
  for at in 0..world.titles.size {
    if lines.of_title(world, at).claimants.first() is some(heir) { found.push(heir.person) }
  }

  found
}

pub inline fn is_unplayed(world: World, played: [HouseId], id: PersonId) -> Bool {
  world.person(id).house is some(house) and not played.has(house)
}

// An unplayed house hears suitors that it raised first, and the rest by lot, so that it doesn't
// matter who proposed earlier in the day.
fn answer_proposals(edit world: World, played: [HouseId], heirs: [PersonId]) -> Answers {
  proved require is_sound(world)
  claim never panics
  claim undoes_nothing(old world, world)

  var waiting = world.proposals.filter(open => is_unplayed(world, played, open.partner))
  waiting.sort_by(open => {
    var rng = fate.dice(world, :lot, open.suitor)
    (not is_trusted(world, open.suitor, open.partner), rng.next())
  })

  world.proposals.retain(open => not waiting.has(open))
  var answers = Answers {}
  for open in waiting {
    invariant undoes_nothing(old world, world) and world.year == old world.year

    prove is_sound_proposal(old world, open)

    // An earlier answer may have matched either of them, even the suitor, if their player has left.
    // The proposal then lapses, though a suitor who lost to a rival is told so.
    is_outbid = world.is_spoken_for(open.partner) and not world.is_spoken_for(open.suitor)
    if not is_outbid and marriage.impediment(world, open.suitor, open.partner) is not none {
      continue
    }

    if objection(world, heirs, open) is some(reason) {
      answers.refused.push(open)
      answers.entries.push(chronicle.rejection(world, open, reason))
    } else {
      answers.entries.push(marriage.agree(edit world, open))
    }
  }

  answers
}

fn is_trusted(world: World, suitor: PersonId, partner: PersonId) -> Bool {
  world.person(suitor).raised_by == world.person(partner).house
}

fn objection(world: World, heirs: [PersonId], proposal: Proposal) -> Text? {
  proved require is_sound(world), is_sound_proposal(world, proposal)
  claim never panics
  claim if world.is_spoken_for(proposal.partner) { result is not none }

  if world.is_spoken_for(proposal.partner) { return "another suitor was chosen" }
  loses_children = world.person(proposal.partner).house != proposal.children_join
  match answer_to(world, heirs, proposal.suitor, proposal.partner) {
    :too_far_apart => "they're too far apart in age"
    :keeps_children if loses_children =>
      "a house gives up its heir's children only to a suitor that it raised"
    :keeps_children | :willing => none
  }
}

pub fn answer_to(world: World, heirs: [PersonId], suitor: PersonId, partner: PersonId) -> Answer {
  if not are_of_an_age(world, suitor, partner) { return :too_far_apart }
  if heirs.has(partner) and not is_trusted(world, suitor, partner) { return :keeps_children }
  :willing
}

fn are_of_an_age(world: World, one: PersonId, other: PersonId) -> Bool {
  (world.age(one) - world.age(other)).abs() <= widest_age_gap
}

// Returns those who don't marry by themselves at this year's end, and aren't picked as a spouse.
// `asked` is the proposals that were open before the unplayed houses answered. It's decided once,
// so a suitor waits until the new year even if their partner then marries by themselves.
fn held_back(world: World, asked: [Proposal], refused: [Proposal]) -> List<PersonId> {
  proved require is_sound(world), every open in asked { is_sound_proposal(world, open) }
  claim never panics
  claim every id in result { world.has_person(id) }
  claim covers_open_proposals(world, result)

  // Only a refusal or a wedding frees a noble at once. A proposal that a betrothal has ended still
  // holds them back.
  ended_by_betrothal = asked.filter(open => {
    (world.is_betrothed(open.suitor) or world.is_betrothed(open.partner)) and not refused.has(open)
  })

  // A proposal holds back only the house that made it, or a rival could keep a house single.
  holding = world.proposals + ended_by_betrothal
  within_a_house = holding.filter(open => {
    world.person(open.suitor).house == world.person(open.partner).house
  })

  holding.map(open => open.suitor) + within_a_house.map(open => open.partner)
}

// Whether `held` has everyone for whom their own house has a proposal open.
spec fn covers_open_proposals(world: World, held: [PersonId]) -> Bool {
  every open in world.proposals {
    (suitor, partner) = (world.people.get(Int(open.suitor)), world.people.get(Int(open.partner)))
    held.has(open.suitor) and (partner?.house != suitor?.house or held.has(open.partner))
  }
}

// Nobles who stay single find their own matches, so a house outlives its player's absence. Those
// of a played house wait longer, and marry only gentry, which gives no rival a claim.
fn marry_the_unmatched(
  edit world: World,
  played: [HouseId],
  heirs: [PersonId],
  held: [PersonId],
) -> List<Entry> {
  proved require is_sound(world), every id in held { world.has_person(id) }
  proved require covers_open_proposals(world, held)
  claim never panics except [World.add_person]
  claim undoes_nothing(old world, world)

  // Nobody marries here while their own house has a proposal open for them.
  claim every open in old world.proposals {
    (suitor, partner) = ((old world).person(open.suitor), (old world).person(open.partner))
    world.person(open.suitor).marriage == suitor.marriage
      and (partner.house != suitor.house or world.person(open.partner).marriage == partner.marriage)
  }

  var entries = List<Entry>()
  for id in world.living() {
    invariant undoes_nothing(old world, world)
    invariant every one in held {
      (old world).has_person(one) and world.person(one).marriage == (old world).person(one).marriage
    }

    house = world.person(id).house else continue
    from_age = if played.has(house) { played_courting_age } else { unplayed_courting_age }
    if not (from_age <= world.age(id) <= last_courting_age) or world.is_spoken_for(id) { continue }

    if held.has(id) { continue }

    var rng = fate.dice(world, :courtship, id)
    if not fate.happens(edit rng, 300) { continue }
    noble = if played.has(house) {
      none
    } else {
      noble_match(world, edit rng, played, heirs, held, id)
    }

    spouse = noble else births.add_gentry(edit world, edit rng, id)
    entries.push(marriage.wed(edit world, id, spouse, house))
  }

  entries
}

// Looks in the other unplayed houses for someone who can be spared.
fn noble_match(
  world: World,
  edit rng: Rng,
  played: [HouseId],
  heirs: [PersonId],
  held: [PersonId],
  id: PersonId,
) -> PersonId? {
  proved require is_sound(world), world.has_person(id)
  claim never panics
  claim if result is some(other) { may_be_picked(world, held, id, other) }

  suitable = world.living().filter(other => {
    is_unplayed(world, played, other)
      and world.person(other).house != world.person(id).house
      and not heirs.has(other)
      and not held.has(other)
      and unplayed_courting_age <= world.age(other) <= last_courting_age
      and are_of_an_age(world, id, other)
      and marriage.impediment(world, id, other) is none
  })

  prove every other in suitable { may_be_picked(world, held, id, other) }
  rng.choice(suitable)
}

// What a wedding needs of the spouse who is found for `id`.
spec fn may_be_picked(world: World, held: [PersonId], id: PersonId, other: PersonId) -> Bool {
  is_sound(world)
    and world.has_person(id)
    and world.has_person(other)
    and not held.has(other)
    and world.is_adult(other)
    and is_free(world, other)
    and marriage.impediment(world, id, other) is none
}
