// A game: who is playing, and when its years end.
import ./charter { Charter }

pub data Player { member: Text, name: Text }

// The first player is the host.
pub data Game { charter: Charter, invitation: Text, players: List<Player> }

pub fn Game.has_member(self, member: Str) -> Bool {
  @players.any(player => player.member == member)
}

pub fn Game.leave(edit self, member: Str) { @players.retain(player => player.member != member) }
