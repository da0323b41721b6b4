// The list of everyone to whom a player could propose one of their nobles.
import json { Json }
import ./authority
import ./game { Game, refusal_of }
import ./lines
import ./marriage
import ./matchmaking { Answer }
import ./soundness { is_sound }
import ./views { Mention, mention }
import ./world { PersonId, World }

// Only an unplayed house has an `answer`.
pub data Match {
  person: Mention,
  age: Int,
  wedding_year: Int,
  claims: List<Claim>,
  answer: Answer?,
}

pub Match is Json

// A title's holder has position 0.
pub data Claim { title: Int, position: Int }

// Returns the matches with the best claims first, and otherwise in order of id.
pub fn for_noble(game: Game, member: Str, id: PersonId) -> List<Match> {
  proved require game.has_no_secrets_from(member)
  claim succeeds
    == (game.phase is :playing(_)
      and game.world.people.get(Int(id)) is some(noble)
      and noble.is_alive()
      and noble.house == game.player(member).house)

  // It names those to whom a proposal would be taken.
  claim if succeeds {
    every other: PersonId {
      result.any(one => one.person.id == other) == could_propose(game, member, id, other)
    }
  }

  game.check_playing()
  world = game.world
  authority.check_member(world, game.player(member).house, id)

  (claims, heirs) = (claims_by_person(world), matchmaking.holders_and_heirs(world))
  played = game.players.map(player => player.house)
  others = candidates(world, id)
  prove every other: PersonId { others.has(other) == could_propose(game, member, id, other) }

  found = others.map(other => Match {
    person: mention(world, other),
    age: world.age(other),
    wedding_year: world.wedding_year(id, other),
    claims: claims[Int(other)],
    answer: if matchmaking.is_unplayed(world, played, other) {
      matchmaking.answer_to(world, heirs, id, other)
    } else {
      none
    },
  })

  prove every other: PersonId {
    found.any(one => one.person.id == other) == others.has(other)
  }

  found.sorted_by(best_position)
}

// Whether a proposal of `id` to `other` would be taken, if `id` had none open. Having one is the
// last refusal to apply.
spec fn could_propose(game: Game, member: Str, id: PersonId, other: PersonId) -> Bool {
  house = game.players.first_where(player => player.member == member)?.house else return false
  refusal_of(game, member, :propose("", id, other, house)) is none | some(:already_courting)
}

// Those who have no claim come last.
fn best_position(one: Match) -> Int {
  one.claims.map(held => held.position).min() else Int.max_value()
}

fn candidates(world: World, id: PersonId) -> List<PersonId> {
  proved require is_sound(world), world.has_person(id)
  claim every other: PersonId { result.has(other) == may_be_asked(world, id, other) }

  var found = List<PersonId>()
  for at, person in world.people {
    invariant every other: PersonId {
      found.has(other) == (Int(other) < at and may_be_asked(world, id, other))
    }

    if person.house is not none and marriage.impediment(world, id, PersonId(at)) is none {
      found.push(PersonId(at))
    }
  }

  found
}

spec fn may_be_asked(world: World, id: PersonId, other: PersonId) -> Bool {
  is_sound(world)
    and world.has_person(id)
    and world.people.get(Int(other))?.house is not none
    and marriage.impediment(world, id, other) is none
}

fn claims_by_person(world: World) -> List<List<Claim>> {
  proved require is_sound(world)

  var claims = List.filled(world.people.size, List<Claim>())
  for at, title in world.titles {
    if title.holder() is some(holder) { claims[Int(holder)].push(Claim { title: at, position: 0 }) }
    for ahead, claimant in lines.of_title(world, at).claimants {
      claims[Int(claimant.person)].push(Claim { title: at, position: ahead + 1 })
    }
  }

  claims
}
