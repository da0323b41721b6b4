// A game: who is playing, and when its years end.
import ./charter { Charter, Seed }
import ./founding
import ./world { HouseId, World, first_year }

pub data Player { member: Text, name: Text, house: HouseId }

pub data Game {
  name: Text,
  invitation: Text,
  last_year: Int,
  is_seed_chosen: Bool,   // The host knows a seed that they chose, so the others are shown it too.
  players: List<Player>,  // The first is the host.
  world: World,
}

// `spare_seed` is used if the charter has no seed.
pub fn Game.new(charter: Charter, spare_seed: Seed, invitation: Str, take host: Player) -> Game {
  Game {
    name: charter.name,
    invitation,
    last_year: first_year + charter.years - 1,
    is_seed_chosen: charter.seed is not none,
    players: [host],
    world: founding.found(charter.realms, charter.seed else spare_seed),
  }
}

pub fn Game.has_member(self, member: Str) -> Bool {
  @players.any(player => player.member == member)
}

pub fn Game.leave(edit self, member: Str) { @players.retain(player => player.member != member) }
