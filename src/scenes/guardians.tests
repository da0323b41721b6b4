// Guardians, and what they bring a ward and a house.
import server/scenarios
import ../main { with_server }
import ../world { HouseId, PersonId }
import ./drafts { mixed_charter, plain_charter }
import ./table { begin }

with scenarios

test "a child's own player names their guardian" {
  with_server(() => {
    game = begin(mixed_charter())
    expect game.foster_a_child(game.guest()).status() == 403
    expect game.foster_a_child(game.host).status() == 200
    expect game.members(0).filter_map(person => person.guardian) == [game.members(1)[0].id]
  })
}

// Ann's Matthias (13) is 10, and her Helena (9) is 13. Melisande (36) and Isolde (37) are Lisles.
test "a ward of four years is raised by the guardian's house, which then prefers him to a rival" {
  has_guardians = each(true, false)
  with_server(() => {
    game = begin(plain_charter(seed: 1))
    if has_guardians {
      for ward in [13, 9] {
        expect game.name_guardian(game.host, ward, 36).status() == 200
      }
    }

    game.play_until(1206)
    expect [13, 9].all(id => game.person(id).guardian is none)
    expect game.person(13).raised_by == if has_guardians { some(HouseId(2)) } else { none }
    expect game.person(9).raised_by is none

    expect game.propose(game.host, (13, 37), children_join: 0).status() == 201
    expect game.propose(game.guest(), (22, 37), children_join: 1).status() == 201
    game.end_year()
    (chosen, refused) = if has_guardians { (13, 22) } else { (22, 13) }
    expect game.person(chosen).spouse == PersonId(37)
    reason = "is refused the hand of Isolde Lisle, as another suitor was chosen."
    expect game.entries(1206).any(entry => entry.text == "{game.person(refused).name} {reason}")
  })
}

// Helena (9) is 13. Ulric (16) is Bo's, and Ivo (5) is Ann's.
test "half of what a child's crown earns goes to her guardian's house, or is lost" {
  (guardian, prestige) =
    each<(Int?, List<Int>)>((none, [24, 48, 48]), (16, [24, 72, 48]), (5, [48, 48, 48]))

  with_server(() => {
    game = begin(plain_charter(seed: 1))
    for id in [4, 5, 6, 8, 2] { expect game.renounce(game.host, id, 0).status() == 200 }
    expect game.ruler(0) == 9
    if guardian is some(id) { expect game.name_guardian(game.host, 9, id).status() == 200 }
    game.end_year()
    expect game.prestige() == prestige
  })
}
