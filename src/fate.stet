// The game's luck. Each person has their own dice for each matter and year, so no roll depends on
// how many others were made before it.
import random { Rng }
import ./world { PersonId, World }

// Changing a stream's number changes the future of every saved game.
pub table Matter | stream: Int {
  plague         | 1
  death          | 2
  birth          | 3
  lot            | 4
  courtship      | 5
}

pub inline fn dice(world: World, matter: Matter, person: PersonId = PersonId(0)) -> Rng {
  random.stream(world.seed, (matter.stream << 48) + (world.year << 32) + Int(person))
}

pub fn happens(edit rng: Rng, per_thousand: Int) -> Bool { rng.below(1000) < per_thousand }
