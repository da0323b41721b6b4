// The list of everyone to whom a player could propose one of their nobles.
import json { Json }
import ./authority
import ./game { Game }
import ./marriage
import ./matchmaking { Answer }
import ./soundness { is_sound }
import ./titles
import ./views { Mention, mention }
import ./world { PersonId, World }

// Only an unplayed house has an `answer`.
pub data Match {
  person: Mention,
  age: Int,
  wedding_year: Int,
  claims: List<Claim>,
  answer: Answer?,
}

pub Match is Json

// A title's holder has position 0.
pub data Claim { title: Int, position: Int }

// Returns the matches with the best claims first, and otherwise in order of id.
pub fn for_noble(game: Game, member: Str, id: PersonId) -> List<Match> {
  proved require game.has_no_secrets_from(member)

  game.check_playing()
  world = game.world
  authority.check_member(world, game.player(member).house, id)

  (claims, heirs) = (claims_by_person(world), matchmaking.holders_and_heirs(world))
  played = game.players.map(player => player.house)
  found = candidates(world, id).map(other => Match {
    person: mention(world, other),
    age: world.age(other),
    wedding_year: world.wedding_year(id, other),
    claims: claims[Int(other)],
    answer: if matchmaking.is_unplayed(world, played, other) {
      matchmaking.answer_to(world, heirs, id, other)
    } else {
      none
    },
  })

  found.sorted_by(best_position)
}

// Those who have no claim come last.
fn best_position(one: Match) -> Int {
  one.claims.map(held => held.position).min() else Int.max_value()
}

fn candidates(world: World, id: PersonId) -> List<PersonId> {
  proved require is_sound(world), world.has_person(id)

  world.living().filter(other => {
    world.person(other).house is not none and marriage.impediment(world, id, other) is none
  })
}

fn claims_by_person(world: World) -> List<List<Claim>> {
  proved require is_sound(world)

  var claims = List.filled(world.people.size, List<Claim>())
  for at, title in world.titles {
    if title.holder() is some(holder) { claims[Int(holder)].push(Claim { title: at, position: 0 }) }
    for ahead, claimant in titles.line(world, at).claimants {
      claims[Int(claimant.person)].push(Claim { title: at, position: ahead + 1 })
    }
  }

  claims
}
