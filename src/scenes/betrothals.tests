// Making, keeping and breaking betrothals.
import tasks
import server/scenarios { kill, start }
import ../main { with_server }
import ../world { PersonId }
import ./drafts { plain_charter }
import ./table { begin, refusal }

with scenarios

// Matthias (13) is Ann's, and is 10. Emma (19) is Bo's.
test "a betrothal is public, and ends in its wedding though a player has left" {
  with_server(() => {
    game = begin(plain_charter(seed: 1))
    (host, guest, path) = (game.host, game.guest(), game.path)
    accepted = game.accept(guest, game.propose(host, (13, 19), children_join: 0))
    expect accepted.int_at("entries.size") == 1
      and accepted.text_at("entries.0.kind") == "betrothal"

    people = host.get("{path}/people")
    terms = `{"to":19,"children_join":0,"made":1200,"wedding_year":1206,"forfeit":24}`
    expect people.json_at("people.13.betrothal") == terms
    expect people.json_at("people.19.betrothal") == terms.replace(`"to":19`, `"to":13`)
    expect people.body.count("betrothal") == 2
    refused = game.propose(guest, (19, 5), children_join: 1)
    expect refused.status() == 409 and refused.text_at("error") == "already_betrothed"

    expect game.leave(guest).status() == 204
    kill()
    start([])
    for year in 1200..1206 { expect game.ready(host, year).int_at("year") == year + 1 }
    expect [13, 19].all(id => game.person(id).betrothal is not none)

    expect game.ready(host, 1206).int_at("year") == 1207
    expect game.entries(1206)[0].text
      == "Matthias Montclair marries Emma Harrow. Their children will belong to House Montclair."
    expect game.spouse_of(13) == "Emma Harrow"
    expect [13, 19].all(id => game.person(id).betrothal is none)
  })
}

test "a child who has come of age since the proposal marries at once" {
  with_server(() => {
    game = begin(plain_charter(seed: 1))
    game.play_until(1202)
    made = game.propose(game.guest(), (22, 9), children_join: 1)
    game.end_year()
    expect game.accept(game.host, made).text_at("entries.0.kind") == "wedding"
    expect game.spouse_of(9) == "Lucan Harrow" and game.person(9).betrothal is none
  })
}

// Helena (9) is Ann's, and is 13. Aldous Lisle (32) is the heir of the house with no player.
test "an unplayed house's heir waits for the child that he's promised to" {
  has_proposed = each(false, true)
  with_server(() => {
    game = begin(plain_charter(seed: 1))
    if has_proposed {
      expect game.propose(game.host, (9, 32), children_join: 2).status() == 201
    }

    game.end_year()
    expect game.person(32).betrothal?.made == if has_proposed { some(1200) } else { none }

    game.play_until(1203)
    expect game.spouse_of(32) == if has_proposed { none } else { some("Eleanor Nash") }
    if not has_proposed { return }
    game.end_year()
    expect game.entries(1203)[0].text.starts_with("Helena Montclair marries Aldous Lisle.")
  })
}

test "an unplayed house keeps its heir's children from a child too" {
  with_server(() => {
    game = begin(plain_charter(seed: 1))
    expect game.propose(game.host, (9, 32), children_join: 0).status() == 201
    game.end_year()
    reason = "as a house gives up its heir's children only to a suitor that it raised."
    expect game.entries(1200)
      .any(entry => entry.kind is :rejection and entry.text.ends_with(reason))
    expect game.person(32).betrothal is none
  })
}

// Ivo (5) is Ann's, and Lucan (22) is Bo's. Isolde Lisle (37) is 15.
test "of two suitors for a child, the lot's winner is betrothed and the other is refused" {
  with_server(() => {
    game = begin(plain_charter(seed: 1))
    expect game.propose(game.host, (5, 37), children_join: 0).status() == 201
    expect game.propose(game.guest(), (22, 37), children_join: 1).status() == 201
    game.end_year()
    expect game.person(22).betrothal?.to == PersonId(37)
    refusal = "Ivo Montclair is refused the hand of Isolde Lisle, as another suitor was chosen."
    expect game.entries(1200).any(entry => entry.text == refusal)

    game.end_year()
    expect game.spouse_of(22) == "Isolde Lisle"
  })
}

test "when two proposals for one child are accepted at once, there's only one betrothal" {
  with_server(() => {
    game = begin(plain_charter(seed: 1))
    offers = [
      (game.guest(), game.propose(game.host, (9, 22), children_join: 0)),
      (game.host, game.propose(game.guest(), (23, 9), children_join: 1)),
    ]
    statuses = simulate(only: [], () => {
      tasks.map_index(2, at => game.accept(offers[at].0, offers[at].1).status())
    })

    expect statuses.sorted() == [200, 404]
    (chosen, other) = if statuses[0] == 200 { (22, 23) } else { (23, 22) }
    expect game.person(9).betrothal?.to == PersonId(chosen) and game.person(other).betrothal is none
  })
}

// With no orders, Ann's Aldous (4) marries as 1203 ends. Bo's Hedwig (27) dies in its plague.
test "a death ends a betrothal at no cost" {
  with_server(() => {
    game = begin(plain_charter(seed: 1))
    expect game.accept(game.guest(), game.propose(game.host, (4, 27), children_join: 0)).status()
      == 200
    game.play_until(1204)
    expect game.person(27).died == 1203 and game.spouse_of(4) is none
    expect [4, 27].all(id => game.person(id).betrothal is none)
    expect game.prestige() == [192, 192, 192]

    kinds = game.entries(1203).map(entry => entry.kind)
    last_death = kinds.find_last_where(kind => kind is :death) else panic("nobody died")
    expect kinds.count(kind => kind is :betrothal_ended) == 1
    expect kinds[last_death + 1] is :betrothal_ended
  })
}

// Matthias (13) is Ann's, and Emma (19) is Bo's.
test "breaking a betrothal pays the other house a forfeit that grows each year" {
  with_server(() => {
    game = begin(plain_charter(seed: 1))
    (host, guest) = (game.host, game.guest())
    expect game.accept(guest, game.propose(host, (13, 19), children_join: 0)).status() == 200
    expect refusal(game.break_off(host, 13)) == "409 cannot_pay"

    game.play_until(1202)
    expect game.person(13).betrothal?.forfeit == 72 and game.prestige() == [96, 96, 96]
    expect refusal(game.break_off(host, 19)) == "403 not_your_house"
    broken = game.break_off(host, 13)
    expect broken.status() == 200 and broken.int_at("entries.size") == 1
    expect broken.text_at("entries.0.kind") == "betrothal_broken"
    expect broken.text_at("entries.0.text")
      == "House Montclair breaks the betrothal of Matthias Montclair to Emma Harrow, and forfeits 72 prestige to House Harrow."
    expect game.prestige() == [24, 168, 96]

    expect refusal(game.break_off(host, 13)) == "409 not_betrothed"
    expect game.propose(guest, (19, 5), children_join: 1).status() == 201
  })
}

// Ivo (5) and Helena (9) are Ann's, and are cousins.
test "the forfeit for a betrothal within one house is lost" {
  with_server(() => {
    game = begin(plain_charter(seed: 1))
    game.end_year()
    expect game.propose(game.guest(), (22, 9), children_join: 1).status() == 201
    expect game.accept(game.host, game.propose(game.host, (5, 9), children_join: 0)).status() == 200
    expect game.proposal_counts() == [0, 0]
    expect game.break_off(game.host, 5).text_at("entries.0.text").ends_with("forfeits 24 prestige.")
    expect game.prestige() == [24, 48, 48]
  })
}

test "an unplayed house is paid its forfeit too" {
  with_server(() => {
    game = begin(plain_charter(seed: 1))
    expect game.propose(game.host, (9, 32), children_join: 2).status() == 201
    game.end_year()
    expect game.break_off(game.host, 9).status() == 200 and game.prestige() == [0, 48, 96]
  })
}

test "when both houses break a betrothal at once, only one of them pays" {
  with_server(() => {
    game = begin(plain_charter(seed: 1))
    game.end_year()
    expect game.accept(game.guest(), game.propose(game.host, (13, 19), children_join: 0)).status()
      == 200
    sides = [(game.host, 13), (game.guest(), 19)]
    statuses = simulate(only: [], () => {
      tasks.map_index(2, at => game.break_off(sides[at].0, sides[at].1).status())
    })

    expect statuses.sorted() == [200, 409]
    expect game.prestige() == if statuses[0] == 200 { [24, 72, 48] } else { [72, 24, 48] }
  })
}
