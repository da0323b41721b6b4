// How years pass, what the chronicle keeps of them, and how a game ends.
import tasks
import server/scenarios { day, kill, start, wait }
import ../main { with_server }
import ./drafts { mixed_charter, plain_charter }
import ./table { begin, refusal }

with scenarios

test "a year passes each day until the last, and then a drawn seed is revealed" {
  with_server(() => {
    game = begin(mixed_charter(seed: none, years: 2))
    wait(day - 1m)
    expect game.year() == 1200
    wait(2m)
    expect game.year() == 1201 and not game.host.get(game.path).contains("seed")
    wait(3 * day)
    ended = game.host.get(game.path)
    expect ended.int_at("year") == 1202
      and ended.text_at("status") == "over"
      and ended.contains("seed")
    expect game.ready(game.host, 1202).text_at("error") == "game_over"
  })
}

test "after days of downtime only one year passes, and the next lasts a full day" {
  with_server(() => {
    game = begin(mixed_charter())
    kill()
    wait(4 * day - 2h)
    start([])
    wait(23h)
    expect game.year() == 1201
    wait(2h)
    expect game.year() == 1202
  })
}

test "a year ends early only while every player is ready for that year" {
  with_server(() => {
    game = begin(mixed_charter())
    game.end_year()
    expect game.ready(game.guest(), 1200).text_at("error") == "wrong_year"
    expect game.ready(game.guest(), 1201).status() == 200
    expect game.guest().post("{game.path}/ready", `{"year":1201,"ready":false}`).status() == 200
    expect game.ready(game.host, 1201).int_at("year") == 1201
    expect game.leave(game.guest()).status() == 204 and game.year() == 1202
  })
}

test "whatever fails while both players say they're ready, the year passes once" {
  with_server(() => {
    game = begin(mixed_charter())
    players = game.players()
    replies = simulate(() => tasks.map_index(2, at => game.ready(players[at], 1200)))
    if replies.all(reply => reply.end is :status(200)) { expect game.year() == 1201 }
    for player in players { _ = game.ready(player, 1200) }
    expect game.year() == 1201

    // The same seed gives the same history, with no faults.
    twin = game.twin(mixed_charter())
    twin.end_year()
    expect game.chronicle().body == twin.chronicle().body
  })
}

test "the chronicle comes in pages, from any year" {
  with_server(() => {
    game = begin(mixed_charter())
    for _ in 0..4 { game.end_year() }
    path = "{game.path}/chronicle"
    (all, first) = (game.guest().get(path), game.guest().get("{path}?limit=2"))
    expect all.text_at("entries.0.text").ends_with("holds the Crown of Aldmark.")
    second = game.guest().get("{path}?from={first.text_at("next")}")
    expect first.int_at("entries.size") == 2
      and second.json_at("entries.0") == all.json_at("entries.2")
    expect game.guest().get("{path}?since=1201").int_at("entries.0.year") >= 1201
  })
}

test "the house with the most prestige wins, and then no more orders are taken" {
  with_server(() => {
    game = begin(mixed_charter(years: 1))
    game.end_year()
    ended = game.guest().get(game.path)
    expect ended.int_at("houses.0.prestige") == 48 and ended.json_at("winners") == "[0,1,2]"
    expect game.guest().get("{game.path}/chronicle?since=1201").contains("wins, with 48 prestige.")
    expect game.abdicate(game.host).text_at("error") == "game_over"
  })
}

test "a game with no orders has the history that its seed has always given" {
  with_server(() => {
    game = begin(plain_charter(seed: 1))
    game.play_until(1260)
    ended = game.host.get(game.path)
    expect game.prestige() == [2736, 2880, 2880] and ended.json_at("winners") == "[1,2]"
    expect game.host.get("{game.path}/people").int_at("people.size") == 221
    expect game.host.get("{game.path}/chronicle?limit=500").int_at("entries.size") == 304
    expect game.entries(1260).last_items(2).map(entry => copy entry.text)
      == ["House Harrow wins, with 2880 prestige.", "House Lisle wins, with 2880 prestige."]

    for (year, heir) in [(1201, "Aldous"), (1228, "Clemence"), (1240, "Osric")] {
      expect game.entries(year).any(entry => {
        entry.text.starts_with("{heir} Montclair,") and entry.text.ends_with("the Crown of A.")
      })
    }
  })
}

test "everything that a year's orders left pending outlasts a crash" {
  with_server(() => {
    game = begin(plain_charter(seed: 1))
    (host, guest) = (game.host, game.guest())
    game.end_year()
    expect game.accept(guest, game.propose(host, (13, 19), children_join: 0)).status() == 200
    made = game.propose(host, (8, 22), children_join: 0)
    for _ in 0..9 {
      expect game.renounce(host, 4, 0).status() == 200
      expect game.take_back(host, 4, 0).status() == 200
    }

    for id in [4, 5] { expect game.renounce(host, id, 0).status() == 200 }
    expect game.ready(host, 1201).status() == 200
    kill()
    start([])

    expect game.take_back(host, 4, 0).status() == 200
    expect refusal(game.take_back(host, 5, 0)) == "409 too_many"
    expect host.get("{game.path}/people").json_at("people.13.betrothal")
      == `{"to":19,"children_join":0,"made":1201,"wedding_year":1206,"forfeit":24}`
    accepted = game.accept(guest, made)
    expect accepted.int_at("entries.size") == 1 and accepted.text_at("entries.0.kind") == "wedding"
    expect game.ready(guest, 1201).int_at("year") == 1202 and game.ruler(0) == 4
  })
}
