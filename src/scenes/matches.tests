// The list of a noble's matches.
import server/scenarios
import ../main { with_server }
import ./drafts { plain_charter }
import ./table { begin, gather, refusal }

with scenarios

// Helena (9) is Ann's, and is 13. Clemence (47) is born to Ann's house in 1203.
test "a noble's matches come with their claims, and with an unplayed house's answer" {
  with_server(() => {
    game = begin(plain_charter(seed: 1))
    found = game.matches_for(9)
    expect found.map(one => Int(one.person.id)) == [4, 32, 5, 33, 22, 23, 12, 40, 13, 41]
    expect game.matches(game.host, 9).json_at("matches.1")
      == `{"person":{"id":32,"name":"Aldous Lisle","house":2},"age":22,"wedding_year":1203,"claims":[{"title":2,"position":1}],"answer":"keeps_children"}`
    expect found[3].answer == :willing
    expect found[5].wedding_year == 1205 and found[5].answer is none

    game.play_until(1204)
    (bertram, anselm) = (game.match_with(47, 41), game.match_with(47, 45))
    expect bertram.answer == :too_far_apart
    expect anselm.answer == :willing and anselm.wedding_year == 1219
  })
}

test "the married and the betrothed have no matches, but a suitor still has" {
  with_server(() => {
    game = begin(plain_charter(seed: 1))
    expect game.matches(game.host, 2).body == `{"matches":[]}`
    before = game.matches_for(13)
    made = game.propose(game.host, (13, 19), children_join: 0)
    expect game.matches_for(13) == before
    expect game.accept(game.guest(), made).status() == 200
    expect game.matches_for(13).is_empty()
  })
}

test "a list of matches is refused as an order is" {
  with_server(() => {
    game = gather(plain_charter(seed: 1, years: 1))
    expect refusal(game.matches(game.host, 9)) == "409 not_started"
    expect game.start(game.host).status() == 200
    expect refusal(game.matches(game.guest(), 9)) == "403 not_your_house"
    expect refusal(game.matches(game.host, 0)) == "409 dead"
    expect refusal(game.matches(game.host, 42)) == "404 no_such_person"
    game.end_year()
    expect refusal(game.matches(game.host, 9)) == "409 game_over"
  })
}
