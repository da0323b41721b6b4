// A game: who is playing, and when its years end.
import ./charter { Charter, Seed }
import ./founding
import ./refusal { Refusal }
import ./world { HouseId, World, first_year }

pub data Player { member: Text, name: Text, house: HouseId }

pub data Game {
  name: Text,
  invitation: Text,
  last_year: Int,
  is_seed_chosen: Bool,   // The host knows a seed that they chose, so the others are shown it too.
  players: List<Player>,  // The first is the host.
  world: World,
}

pub fn Game.new(charter: Charter, seed: Seed, invitation: Str, take host: Player) -> Game {
  Game {
    name: charter.name,
    invitation,
    last_year: first_year + charter.years - 1,
    is_seed_chosen: charter.seed is not none,
    players: [host],
    world: founding.found(charter.realms, seed),
  }
}

pub fn Game.has_member(self, member: Str) -> Bool {
  @players.any(player => player.member == member)
}

pub fn Game.player(self, member: Str) -> edit Player {
  @players.first_where(player => player.member == member) else panic("only players reach a game")
}

pub fn Game.player_of(self, house: HouseId) -> read Player? {
  @players.first_where(player => player.house == house)
}

pub fn Game.host(self) -> read Player { @players[0] }

// Seats a member at the house that they want, or else at the first free one.
pub fn Game.join(edit self, member: Str, name: Str, wanted: HouseId?) {
  if @has_member(member) { fail Refusal.already_joined }
  houses = List.filled_by(@world.houses.size, at => HouseId(at))
  first_free = houses.first_where(house => @player_of(house) is none) else fail Refusal.game_full
  house = wanted else first_free
  if not houses.has(house) { fail Refusal.no_such_house }
  if @player_of(house) is not none { fail Refusal.house_taken }
  @players.push(Player { member, name, house })
}

// Their house plays on without them.
pub fn Game.leave(edit self, member: Str) { @players.retain(player => player.member != member) }
