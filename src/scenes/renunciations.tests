// Renouncing a claim, and taking that back.
import tasks
import server/scenarios { day, kill, start, wait }
import ../main { with_server }
import ../world { RealmId }
import ./drafts { LawDraft, plain_charter }
import ./table { begin, refusal }

with scenarios

// Tristan (2) rules realm 0 until he dies as 1201 ends. Aldous (4) and Ivo (5) are next in line.
test "a noble who takes back a renunciation is in line again, and inherits" {
  with_server(() => {
    game = begin(plain_charter(seed: 1))
    expect game.renounce(game.host, 4, 0).status() == 200
    expect game.line(0) == [5, 6, 8, 9, 10, 12, 13]

    reply = game.take_back(game.host, 4, 0)
    expect reply.status() == 200 and reply.int_at("entries.size") == 1
    expect reply.json_at("entries.0")
      == `{"year":1200,"kind":"renunciation_withdrawn","text":"Aldous Montclair takes back their renunciation of A.","people":[4]}`
    expect game.line(0) == [4, 5, 6, 8, 9, 10, 12, 13] and game.person(4).renounced.is_empty()
    expect game.entries(1200).last_items(2).map(entry => entry.kind)
      == [:renunciation, :renunciation_withdrawn]
    expect refusal(game.take_back(game.host, 4, 0)) == "409 not_renounced"

    game.play_until(1202)
    expect game.person(2).died == 1201 and game.ruler(0) == 4
  })
}

test "only its own house takes a renunciation back, even when ready and after a restart" {
  with_server(() => {
    game = begin(plain_charter(seed: 1))
    expect game.renounce(game.host, 4, 0).status() == 200
    expect refusal(game.take_back(game.guest(), 4, 0)) == "403 not_your_house"
    for (id, realm) in [(5, 0), (4, 1), (4, 7)] {
      expect refusal(game.take_back(game.host, id, realm)) == "409 not_renounced"
    }

    expect refusal(game.take_back(game.host, 0, 0)) == "409 dead"
    expect refusal(game.take_back(game.host, 999, 0)) == "404 no_such_person"

    expect game.ready(game.host, 1200).int_at("year") == 1200
    kill()
    start([])
    expect game.take_back(game.host, 4, 0).status() == 200
  })
}

// Judith (18) is Bo's.
test "taking back one noble's renunciation leaves another's, and they may renounce again" {
  with_server(() => {
    game = begin(plain_charter(seed: 1))
    for id in [4, 5] { expect game.renounce(game.host, id, 0).status() == 200 }
    expect game.take_back(game.host, 5, 0).status() == 200
    expect game.line(0) == [5, 6, 8, 9, 10, 12, 13]

    found = game.matches(game.guest(), 18)
    last = "matches.{found.int_at("matches.size") - 1}"
    expect found.int_at("matches.0.person.id") == 5
    expect found.json_at("matches.0.claims") == `[{"title":0,"position":1}]`
    expect found.int_at("{last}.person.id") == 4 and found.json_at("{last}.claims") == "[]"

    expect game.renounce(game.host, 5, 0).status() == 200
    expect game.take_back(game.host, 5, 0).status() == 200
  })
}

// Emma (6) rules, and only Adela (8) and Mabel (10) could follow her.
test "a ruler who left the crown vacant takes it back" {
  with_server(() => {
    var charter = plain_charter(seed: 1)
    charter.realms[0].law = LawDraft { order: "eldest", sexes: "women_only", adults_only: true }
    game = begin(charter)
    for id in [8, 10] { expect game.renounce(game.host, id, 0).status() == 200 }
    expect game.renounce(game.host, 6, 0).text_at("entries.1.kind") == "vacancy"

    reply = game.take_back(game.host, 6, 0)
    expect reply.int_at("entries.size") == 2
    expect reply.text_at("entries.0.kind") == "renunciation_withdrawn"
    expect reply.text_at("entries.1.kind") == "succession"
    expect game.ruler(0) == 6 and game.line(0).is_empty()
    game.end_year()
    expect game.prestige() == [48, 48, 48]
  })
}

test "a ruler can't take back a crown that has passed to an heir" {
  with_server(() => {
    game = begin(plain_charter(seed: 1))
    expect game.renounce(game.host, 2, 0).status() == 200
    expect refusal(game.take_back(game.host, 2, 0)) == "409 too_late"
    expect game.ruler(0) == 4 and game.person(2).renounced == [RealmId(0)]
  })
}

// Emma (6) is the sister of Tristan (2).
test "a house chooses its heir, and loses only the old ruler's claim" {
  with_server(() => {
    game = begin(plain_charter(seed: 1))
    for id in [4, 5, 2] { expect game.renounce(game.host, id, 0).status() == 200 }
    for id in [4, 5] { expect game.take_back(game.host, id, 0).status() == 200 }
    expect game.ruler(0) == 6 and game.line(0) == [8, 9, 4, 5, 10, 12, 13]
    expect refusal(game.take_back(game.host, 2, 0)) == "409 too_late"
  })
}

test "a renunciation lasts for good once its year has ended" {
  by_deadline = each(false, true)
  with_server(() => {
    game = begin(plain_charter(seed: 1))
    expect game.renounce(game.host, 4, 0).status() == 200
    if by_deadline { wait(day + 1m) } else { game.end_year() }
    expect game.year() == 1201 and refusal(game.take_back(game.host, 4, 0)) == "409 too_late"
    game.end_year()
    expect game.ruler(0) == 5
  })
}

// Agnes (45) is born to Ivo (5) and Bo's Emma (19), so she has the blood of both realms.
test "a noble takes back this year's renunciation, but not last year's of another realm" {
  with_server(() => {
    game = begin(plain_charter(seed: 1))
    expect game.accept(game.guest(), game.propose(game.host, (5, 19), children_join: 0)).status()
      == 200
    game.play_until(1218)
    expect game.person(45).born == 1202 and game.renounce(game.host, 45, 0).status() == 200
    game.end_year()
    expect game.renounce(game.host, 45, 1).status() == 200

    expect refusal(game.take_back(game.host, 45, 0)) == "409 too_late"
    expect game.take_back(game.host, 45, 1).status() == 200
    expect game.person(45).renounced == [RealmId(0)]
    expect game.line(1).has(45) and not game.line(0).has(45)
  })
}

test "nothing is taken back once the game is over" {
  with_server(() => {
    game = begin(plain_charter(seed: 1, years: 1))
    expect game.renounce(game.host, 4, 0).status() == 200
    game.end_year()
    expect refusal(game.take_back(game.host, 4, 0)) == "409 game_over"
  })
}

test "a renunciation that's taken back as the year ends is lifted in that year, or not at all" {
  with_server(() => {
    game = begin(plain_charter(seed: 1))
    expect game.renounce(game.host, 4, 0).status() == 200
    expect game.ready(game.host, 1200).status() == 200
    replies = simulate(only: [], () => {
      tasks.map_index(3, at => {
        if at == 0 { game.ready(game.guest(), 1200) } else { game.take_back(game.host, 4, 0) }
      })
    })

    is_lifted = game.person(4).renounced.is_empty()
    expect game.year() == 1201
    expect replies[1..].map(reply => reply.status()).sorted()
      == if is_lifted { [200, 409] } else { [409, 409] }
    expect game.entries(1200).any(entry => entry.kind is :renunciation_withdrawn) == is_lifted
  })
}

// Judith (18), Emma (19) and Lucan (22) are Bo's.
test "a house takes back ten renunciations a year, even across a restart" {
  with_server(() => {
    game = begin(plain_charter(seed: 1))
    (host, guest) = (game.host, game.guest())
    for id in List.filled(6, 18) + List.filled(4, 19) {
      expect game.renounce(guest, id, 1).status() == 200
      expect game.take_back(guest, id, 1).status() == 200
      expect refusal(game.take_back(guest, id, 1)) == "409 not_renounced"
    }

    expect game.renounce(guest, 22, 1).status() == 200
    kill()
    start([])
    entries = game.entries(1200)
    expect refusal(game.take_back(guest, 22, 1)) == "409 too_many"
    expect game.entries(1200) == entries and game.line(1) == [18, 19, 20, 23, 24, 26, 27]
    expect refusal(game.take_back(guest, 18, 1)) == "409 not_renounced"
    expect game.renounce(host, 4, 0).status() == 200 and game.take_back(host, 4, 0).status() == 200

    game.end_year()
    expect refusal(game.take_back(guest, 22, 1)) == "409 too_late"
    expect game.renounce(guest, 18, 1).status() == 200
    expect game.take_back(guest, 18, 1).status() == 200
  })
}

test "of three take-backs at once, only one is a house's tenth, and other refusals come first" {
  with_server(() => {
    game = begin(plain_charter(seed: 1))
    for _ in 0..9 {
      expect game.renounce(game.host, 4, 0).status() == 200
      expect game.take_back(game.host, 4, 0).status() == 200
    }

    ids = [4, 5, 8]
    for id in ids { expect game.renounce(game.host, id, 0).status() == 200 }
    statuses = simulate(only: [], () => {
      tasks.map_index(3, at => game.take_back(game.host, ids[at], 0).status())
    })

    expect statuses.sorted() == [200, 409, 409]
    expect game.renounce(game.host, 2, 0).status() == 200
    expect refusal(game.take_back(game.host, 2, 0)) == "409 too_late"
    expect refusal(game.take_back(game.host, 18, 1)) == "403 not_your_house"
  })
}
