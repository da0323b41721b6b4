// These tests break each rule in `State.rules` on purpose. The routes never do, so nothing else
// would notice if a rule were weakened or removed.
import ./charter { Charter }
import ./game { Player }
import ./law { Law }
import ./samples { twin_realms }
import ./world { HouseId }

fn anns_game() -> Game {
  charter = Charter { name: "Test", realms: twin_realms(Law { order: :eldest }) }
  Game(charter, 7, "code", Player { member: "ann", name: "Ann", house: HouseId(0) })
}

// Returns whether the rules let Ann make this edit, starting from a State that has her game "0".
fn is_allowed(make_edit: fn(edit State)) -> Bool {
  var before = State {}
  before.save("0", anns_game())
  var after = copy before, tx = saved_state.fake_tx("ann", Moment.epoch())
  make_edit(edit after)
  saved_state.run_rules(before, after, edit tx)
  tx.broken_rule is none
}

test "a member is in at most 20 games" {
  expect is_allowed(state => for i in 1..20 { state.save("{i}", anns_game()) })
  expect not is_allowed(state => for i in 1..21 { state.save("{i}", anns_game()) })
}

test "a game's row is owned by that game" {
  expect not is_allowed(state => state.games.put("1", Private("0", anns_game())))
}
