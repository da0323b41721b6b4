// Proves that what a player is sent, and whether their order is refused, doesn't depend on a drawn
// seed or on a proposal between two other houses. None of this runs. The code that makes replies
// has to prove `has_no_secrets_from` of the game that it's given.
part of game

pub proof fn drawn_seed_is_hidden(game: Game, member: Str, seed: Seed) {
  require not game.is_seed_chosen and game.phase is not :over

  claim if game.seen_by(member) returns seen {
    Game { ..game, world: World { ..game.world, seed } }.seen_by(member) == seen
  }
}

// Taking away a proposal changes nothing for a player whose house isn't one of its two.
pub proof fn proposal_is_hidden(game: Game, member: Str, at: Size) {
  require at < game.world.proposals.size
  require not is_party_to(game, member, game.world.proposals[at])

  spec world = World { ..game.world, proposals: game.world.proposals.without(at) }
  claim if game.seen_by(member) returns seen
      and Game { ..game, world }.seen_by(member) returns other {
    seen == other
  }

  spec open = game.world.proposals
  prove open == open[..at] + [open[at]] + open[at + 1..]
}

spec fn is_party_to(game: Game, member: Str, proposal: Proposal) -> Bool {
  any player in game.players {
    player.member == member and concerns(game.world.people, player.house, proposal)
  }
}

pub spec fn Game.has_no_secrets_from(self, member: Str) -> Bool {
  (@world.seed == 0 or @is_seed_chosen or @phase is :over)
    and every open in @world.proposals { is_party_to(self, member, open) }
}

// An order is refused, or not, just as it would be if there were nothing but what its player sees.
pub proof fn refusals_keep_secrets(game: Game, member: Str, command: Command) {
  claim if game.seen_by(member) returns seen {
    refusal_of(seen, member, command) == refusal_of(game, member, command)
  }
}
