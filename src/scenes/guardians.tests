// Guardians, and what they bring a ward and a house.
import server/scenarios
import ../main { with_server }
import ./drafts { mixed_charter }
import ./table { begin }

with scenarios

test "a child's own player names their guardian" {
  with_server(() => {
    game = begin(mixed_charter())
    expect game.foster_a_child(game.guest()).status() == 403
    expect game.foster_a_child(game.host).status() == 200
    expect game.members(0).filter_map(person => person.guardian) == [game.members(1)[0].id]
  })
}
