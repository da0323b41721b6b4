// What a player's orders may change. `Game.obey` claims these, and `State.rules` holds every route
// to them. They call none of the code that checks an order.
import ./game { Game }
import ./world { Marriage, Person, PersonId, Proposal }

// Whether the person at position `at` is of the house that `member` plays.
fn guides(game: Game, member: Str, at: Int) -> Bool {
  person = game.world.people.get(at) else return false
  game.players.any(player => player.member == member and person.house == player.house)
}

// Each new proposal is for a suitor of the member's house.
pub fn proposes_only_for_own_house(was: Game, now: Game, member: Str) -> Bool {
  now.world.proposals.all(open => {
    was.world.proposals.has(open) or guides(was, member, Int(open.suitor))
  })
}

// Anyone who marries does so on the terms of a proposal that was made to the member's house.
pub fn accepts_only_for_own_house(was: Game, now: Game, member: Str) -> Bool {
  every at, person in now.world.people {
    person.marriage == was.world.people.get(at)?.marriage or was.world.proposals.any(open => {
      guides(was, member, Int(open.partner)) and is_wed_by(open, at, person)
    })
  }
}

fn is_wed_by(proposal: Proposal, at: Int, person: Person) -> Bool {
  Marriage { spouse, house } = person.marriage else return false
  house == proposal.children_join
    and (at == Int(proposal.suitor) and spouse == proposal.partner
      or at == Int(proposal.partner) and spouse == proposal.suitor)
}

// Nobody of another house renounces a claim or gets a guardian.
pub fn commands_only_own_house(was: Game, now: Game, member: Str) -> Bool {
  every at, person in now.world.people {
    was.world.people.get(at) is some(before)
        and person.renounced == before.renounced
        and person.wardship == before.wardship
      or guides(was, member, at)
  }
}

// Every other player is still there, with the same house, and no more or less ready than they were.
pub fn changes_only_own_seat(was: Game, now: Game, member: Str) -> Bool {
  was.players.all(player => player.member == member or now.players.has(player))
    and now.players.all(player => player.member == member or was.players.has(player))
}

pub fn has_no_other_player(game: Game, member: Str) -> Bool {
  game.players.all(player => player.member == member)
}
