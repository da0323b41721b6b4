// How games are saved, and how those from earlier releases are read.
part of game

pub Game is store.Row {
  version = 2

  fn upgrade(take old: GameV1) -> Game {
    players = old.players.map(player => Player {
      member: player.member,
      name: player.name,
      house: player.house,
      ready_for: if player.is_ready { old.world.year } else { none },
    })

    GameV1 { name, invitation, last_year, is_seed_chosen, phase, world, players: _ } = take old
    Game { name, invitation, last_year, is_seed_chosen, players, phase, world }
  }
}

// A player's readiness didn't name its year, and was cleared as that ended.
data PlayerV1 { member: Text, name: Text, house: HouseId, is_ready: Bool = false }

type GameV1 {
  name: Text,
  invitation: Text,
  last_year: Int,
  is_seed_chosen: Bool,
  players: List<PlayerV1>,
  phase: Phase = :gathering,
  world: World,
}
  // allow(slow-guard): a game has at most a few hundred betrothals.
  claim is_sound(@world)
  claim @last_year < 1400 and (@world.year <= @last_year or @phase is :over)
  // allow(slow-guard): a game has at most 8 players.
  claim every at, player in @players {
    every other in @players[..at] {
      other.member != player.member and other.house != player.house
    }
  }
  // allow(slow-guard): a game has at most 40 titles.
  claim every title in @world.titles { is_rightly_held(@world, title) }

pub GameV1 is store.Row
