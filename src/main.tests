// These tests run the real server on a simulated network, disk and clock.
import tasks
import server/access_test { Customer }
import server/request_search
import server/scenarios { Reply, anonymous, becomes_true, day, kill, start, wait }
import server/two_worlds
import ./chronicle { Entry }
import ./drafts {
  Draft, LawDraft, Named, divided_charter, divided_realm, mixed_charter, plain_charter,
}
import ./game { tamper }
import ./matches { Match }
import ./scenes { Table, begin, create, gather, log_in, sign_up }
import ./world { PersonId, RealmId }

with scenarios

fn with_server(scenario: fn()) { scenarios.run(main, scenario) }

// A customer is the players of one game. The tests that use this find each route by themselves. If
// one of them can't make a request work, send that route one here.
fn set_up_customer(name: Str) -> Customer {
  charter = mixed_charter()
    .renamed(:game, name)
    .renamed(:first_realm, "North {name}")
    .renamed(:second_realm, "South {name}")
  game = gather(charter, [name, "{name}2"])
  (host, guest, leaver, path) = (game.host, game.guest(), sign_up("{name}3"), game.path)
  expect game.join(leaver, house: 2).status() == 201
  expect game.start(host).status() == 200

  // A house has no prestige for a forfeit until a year has passed.
  for player in [host, guest, leaver] { expect game.ready(player, 1200).status() == 200 }
  expect host.post("{path}/ready", `{"year":1201,"ready":false}`).status() == 200
  expect game.break_off(host, game.betroth_a_child()).status() == 200
  _ = game.betroth_a_child()
  expect game.matches(host, 5).int_at("matches.size") > 0

  couple = game.couple(with_house: 1)
  expect game.cancel(host, game.propose(host, couple, children_join: 0)).status() == 204
  expect game.accept(guest, game.propose(host, couple, children_join: 0)).status() == 200
  expect game.propose(host, game.couple(with_house: 1), children_join: 1).status() == 201
  expect game.abdicate(host).status() == 200
  expect game.renounce(host, 5, 0).status() == 200 and game.take_back(host, 5, 0).status() == 200
  expect game.renounce(host, 5, 0).status() == 200
  expect game.foster_a_child(host).status() == 200
  Customer {
    people: [host, guest, leaver],
    leavers: [(leaver, leaver.new_request("DELETE", "{path}/players/me", ""))],
  }
}

test "each route keeps customers apart" {
  set_time_limit(5m)
  access_test.run(with_server, set_up_customer, [
    :shared_input("POST /games/:id/players", "invitation"),
  ])
}

test "no sequence of requests breaks a rule" (seed: request_search.Seed) {
  request_search.run(with_server, seed, set_up_customer)
}

// The two tests below send this write themselves. With two numbers in its path, making it up takes
// so many requests that the runner gives up.
const taking_back = "DELETE /games/:id/renunciations/:person/:realm"

test "without its invitation, nobody else can tell that Ann has a game" {
  set_time_limit(5m)
  two_worlds.run(
    with_server,
    worlds => {
      for name in ["ann", "bo"] { _ = sign_up(name) }

      // Without a login of his own to copy, Bo would be handed Ann's password.
      (ann, bo) = (log_in("ann"), log_in("bo"))
      outsiders = [bo, anonymous()]
      created = worlds.secretly(owner: ann, outsiders, () => create(ann, mixed_charter()))

      // The test can't make up orders by itself.
      game = Table.of(ann, created)
      for outsider in outsiders {
        _ = game.propose(outsider, (4, 18), children_join: 0)
        _ = outsider.post("{game.path}/proposals/p/accept", "")
        _ = outsider.delete("{game.path}/proposals/p")
        _ = game.break_off(outsider, 4)
        _ = game.matches(outsider, 4)
        _ = game.name_guardian(outsider, ward: 5, guardian: 2)
        _ = game.renounce(outsider, 2, 0)
        _ = game.take_back(outsider, 2, 0)
      }
    },
    except: ["POST /games/:id/players", taking_back],
  )
}

test "a third house can't tell that there's a proposal" {
  set_time_limit(5m)
  two_worlds.run(with_server, except: [taking_back], worlds => {
    game = begin(plain_charter())
    (host, guest) = (game.host, game.guest())
    made = worlds.secretly(owner: guest, outsiders: [host], () => {
      game.propose(guest, (18, 32), children_join: 2)
    })

    // Ann asks for it by its id, courts its suitor, and gives each other kind of order.
    expect game.accept(host, made).status() == 404
    expect game.cancel(host, made).status() == 404
    expect game.matches(host, 4).contains(`"id":18`)
    expect game.cancel(host, game.propose(host, (4, 18), children_join: 1)).status() == 204
    expect game.break_off(host, 4).text_at("error") == "not_betrothed"
    expect game.name_guardian(host, ward: 13, guardian: 18).status() == 200
    expect game.renounce(host, 4, 0).status() == 200
    expect game.take_back(host, 4, 0).status() == 200
  })
}

test "no reply shows a drawn seed until the game is over, and then it replays the game" {
  with_server(() => {
    game = begin(mixed_charter(seed: none, years: 1))
    (host, guest, path) = (game.host, game.guest(), game.path)
    var replies: List<Reply> = [game.ready(host, 1200), host.get("/games")]
    replies.push(game.abdicate(guest))
    for page in [
      "", "/people", "/people/4/matches", "/realms/0/succession", "/chronicle", "/proposals",
    ] {
      replies.push(host.get("{path}{page}"))
    }

    seed = game.ready(guest, 1200).int_at("seed")
    expect replies.all(reply => not reply.contains("{seed}"))

    twin = game.twin(mixed_charter(seed, years: 1))
    twin.end_year()
    expect twin.chronicle().body == game.chronicle().body
  })
}

test "logging out ends only that session" {
  with_server(() => {
    (first, second) = (sign_up("ann"), log_in("ann"))
    expect second.post("/logout", "").status() == 204
    expect second.get("/games").status() == 401 and first.get("/games").status() == 200
  })
}

test "an old session needs the password to delete the account" {
  with_server(() => {
    ann = sign_up("ann")
    wait(day)
    expect ann.delete("/me").status() == 403
    expect ann.call("DELETE", "/me", `{"password":"ann password"}`).status() == 204
  })
}

test "a game is created once for each idempotency key, even across a crash" {
  with_server(() => {
    ann = sign_up("ann").with_header("idempotency-key", "k")
    id = create(ann, mixed_charter()).text_at("id")
    kill()
    start([])
    expect create(ann, mixed_charter()).text_at("id") == id
    expect scenarios.stored_rows("games").size == 1
  })
}

test "a bad charter is refused" {
  with_server(() => {
    ann = sign_up("ann")
    expect create(anonymous(), mixed_charter()).status() == 401
    expect create(ann, mixed_charter(years: 201)).text_at("field") == "years"
    expect create(ann, Draft { name: "Empty", seed: none, years: none, realms: [] })
        .text_at("field")
      == "realms"

    var unknown_law = mixed_charter()
    unknown_law.realms[1].law.order = "tallest"
    expect create(ann, unknown_law).text_at("field") == "realms[1].law.order"

    repeated = create(ann, mixed_charter().renamed(:land, "brevia"))
    expect repeated.status() == 400 and repeated.text_at("error") == "repeated_name"
  })
}

test "a game shows its houses, its rulers and its people" {
  with_server(() => {
    game = gather(mixed_charter())
    (guest, path) = (game.guest(), game.path)
    shown = guest.get(path)
    expect shown.text_at("host") == "ann" and shown.text_at("houses.1.player") == "bo"
    expect shown.text_at("realms.2.titles.1.name") == "Duchy of Fenmoor"
    expect shown.int_at("realms.2.titles.1.holder.house") == 2
    expect guest.get("/games").json_at("games.0") == shown.body

    expect guest.get("{path}/people").int_at("people.size") == 42
    expect guest.get("{path}/people?house=1&alive=true").int_at("people.size") == 9
    expect guest.get("{path}/people?alive=false").int_at("people.size") == 6
  })
}

test "joining takes the invitation and a free house" {
  with_server(() => {
    (game, cy) = (gather(mixed_charter()), sign_up("cy"))
    uninvited = Table { ..game, invitation: "" }
    expect uninvited.join(cy).status() == 404 and cy.get(game.path).status() == 404
    expect game.join(game.guest()).text_at("error") == "already_joined"
    expect game.join(cy, house: 1).text_at("error") == "house_taken"
    expect game.join(cy, house: 3).text_at("error") == "no_such_house"
  })
}

test "when two members ask for the last house at once, only one gets it" {
  with_server(() => {
    game = gather(mixed_charter())
    rivals = [sign_up("cy"), sign_up("di")]
    statuses =
      simulate(only: [], () => { tasks.map_index(2, at => game.join(rivals[at]).status()) })

    expect statuses.sorted() == [201, 409]
  })
}

test "the next player takes over from a host who leaves, and the last to leave ends the game" {
  with_server(() => {
    game = begin(mixed_charter())
    (host, guest, path) = (game.host, game.guest(), game.path)
    expect host.delete("/me").status() == 204
    expect becomes_true(1m, () => guest.get(path).text_at("host") == "bo")
    expect game.leave(guest).status() == 204
    expect scenarios.stored_rows("games").is_empty()
    expect becomes_true(1s, () => scenarios.stored_rows("chronicle").is_empty())
  })
}

test "a realm's succession has an explained line for each title, and says who is passed over" {
  with_server(() => {
    game = gather(mixed_charter())
    (guest, path) = (game.guest(), game.path)
    corvane = guest.get("{path}/realms/2/succession")
    expect corvane.int_at("titles.size") == 3 and corvane.int_at("titles.2.line.size") == 8
    expect corvane.int_at("titles.0.line.0.position") == 1
    expect corvane.text_at("titles.0.line.0.through.0") == corvane.text_at("titles.0.holder.name")
    first = corvane.text_at("titles.0.line.0.person.name")
    second = corvane.text_at("titles.0.line.1.person.name")
    expect corvane.text_at("titles.0.line.1.why")
      == "After {first}, as {first} is older than {second}."

    aldmark = guest.get("{path}/realms/0/succession")
    expect aldmark.text_at("passed_over.0.bar") == "under_age"
    expect aldmark.int_at("titles.0.line.size") + aldmark.int_at("passed_over.size") == 8
    expect guest.get("{path}/realms/3/succession").status() == 404
  })
}

test "only the host starts a game, and nobody joins after that" {
  with_server(() => {
    game = gather(mixed_charter())
    (host, guest) = (game.host, game.guest())
    expect game.ready(host, 1200).text_at("error") == "not_started"
    expect game.start(guest).status() == 403
    expect game.start(host).status() == 200
    expect game.start(host).text_at("error") == "already_started"
    expect game.join(sign_up("cy")).text_at("error") == "already_started"
  })
}

test "a year passes each day until the last, and then a drawn seed is revealed" {
  with_server(() => {
    game = begin(mixed_charter(seed: none, years: 2))
    wait(day - 1m)
    expect game.year() == 1200
    wait(2m)
    expect game.year() == 1201 and not game.host.get(game.path).contains("seed")
    wait(3 * day)
    ended = game.host.get(game.path)
    expect ended.int_at("year") == 1202
      and ended.text_at("status") == "over"
      and ended.contains("seed")
    expect game.ready(game.host, 1202).text_at("error") == "game_over"
  })
}

test "after days of downtime only one year passes, and the next lasts a full day" {
  with_server(() => {
    game = begin(mixed_charter())
    kill()
    wait(4 * day - 2h)
    start([])
    wait(23h)
    expect game.year() == 1201
    wait(2h)
    expect game.year() == 1202
  })
}

test "a year ends early only while every player is ready for that year" {
  with_server(() => {
    game = begin(mixed_charter())
    game.end_year()
    expect game.ready(game.guest(), 1200).text_at("error") == "wrong_year"
    expect game.ready(game.guest(), 1201).status() == 200
    expect game.guest().post("{game.path}/ready", `{"year":1201,"ready":false}`).status() == 200
    expect game.ready(game.host, 1201).int_at("year") == 1201
    expect game.leave(game.guest()).status() == 204 and game.year() == 1202
  })
}

test "whatever fails while both players say they're ready, the year passes once" {
  with_server(() => {
    game = begin(mixed_charter())
    players = game.players()
    replies = simulate(() => tasks.map_index(2, at => game.ready(players[at], 1200)))
    if replies.all(reply => reply.end is :status(200)) { expect game.year() == 1201 }
    for player in players { _ = game.ready(player, 1200) }
    expect game.year() == 1201

    // The same seed gives the same history, with no faults.
    twin = game.twin(mixed_charter())
    twin.end_year()
    expect game.chronicle().body == twin.chronicle().body
  })
}

test "the chronicle comes in pages, from any year" {
  with_server(() => {
    game = begin(mixed_charter())
    for _ in 0..4 { game.end_year() }
    path = "{game.path}/chronicle"
    (all, first) = (game.guest().get(path), game.guest().get("{path}?limit=2"))
    expect all.text_at("entries.0.text").ends_with("holds the Crown of Aldmark.")
    second = game.guest().get("{path}?from={first.text_at("next")}")
    expect first.int_at("entries.size") == 2
      and second.json_at("entries.0") == all.json_at("entries.2")
    expect game.guest().get("{path}?since=1201").int_at("entries.0.year") >= 1201
  })
}

test "a proposal outlasts a crash, and only the other player can accept it" {
  with_server(() => {
    game = begin(mixed_charter())
    made = game.propose(game.host, game.couple(with_house: 1), children_join: 0)
    kill()
    start([])
    expect game.guest().get("{game.path}/proposals").int_at("proposals.0.partner.house") == 1
    expect game.accept(game.host, made).status() == 403

    wedding = game.accept(game.guest(), made)
    expect wedding.text_at("entries.0.kind") == "wedding"
    expect game.chronicle().contains(wedding.text_at("entries.0.text"))
    expect game.host.get("{game.path}/proposals").int_at("proposals.size") == 0
  })
}

test "a proposal is hidden from a third house" {
  with_server(() => {
    game = begin(mixed_charter())
    made = game.propose(game.host, game.couple(with_house: 2), children_join: 0)
    expect game.guest().get("{game.path}/proposals").int_at("proposals.size") == 0
    expect game.cancel(game.guest(), made).status() == 404
  })
}

test "a proposal that's accepted and withdrawn at once is only one of those" {
  with_server(() => {
    game = begin(mixed_charter())
    made = game.propose(game.host, game.couple(with_house: 1), children_join: 1)
    replies = simulate(only: [], () => {
      tasks.map_index(2, at => {
        if at == 0 { game.accept(game.guest(), made) } else { game.cancel(game.host, made) }
      })
    })

    is_wed = game.chronicle().contains("marries")
    expect replies.map(reply => reply.status()) == if is_wed { [200, 404] } else { [404, 204] }
  })
}

test "when a ruler abdicates, the crown goes to whoever was shown first in line" {
  with_server(() => {
    game = begin(mixed_charter())
    heir = game.host.get("{game.path}/realms/0/succession").json_at("titles.0.line.0.person")
    expect game.abdicate(game.guest()).status() == 403
    reply = game.abdicate(game.host)
    expect reply.text_at("entries.1.kind") == "succession"

    after = game.host.get("{game.path}/realms/0/succession")
    expect after.json_at("titles.0.holder") == heir
      and after.text_at("passed_over.0.bar") == "renounced"
  })
}

test "the house with the most prestige wins, and then no more orders are taken" {
  with_server(() => {
    game = begin(mixed_charter(years: 1))
    game.end_year()
    ended = game.guest().get(game.path)
    expect ended.int_at("houses.0.prestige") == 48 and ended.json_at("winners") == "[0,1,2]"
    expect game.guest().get("{game.path}/chronicle?since=1201").contains("wins, with 48 prestige.")
    expect game.abdicate(game.host).text_at("error") == "game_over"
  })
}

test "a child's own player names their guardian" {
  with_server(() => {
    game = begin(mixed_charter())
    expect game.foster_a_child(game.guest()).status() == 403
    expect game.foster_a_child(game.host).status() == 200
    expect game.members(0).filter_map(person => person.guardian) == [game.members(1)[0].id]
  })
}

test "an outsider's orders are answered as if the game didn't exist" {
  with_server(() => {
    (game, cy) = (begin(mixed_charter()), sign_up("cy"))
    couple = game.couple(with_house: 1)
    made = game.propose(game.host, couple, children_join: 0)
    replies = [
      game.propose(cy, couple, children_join: 0),
      game.accept(cy, made),
      game.cancel(cy, made),
      game.break_off(cy, 4),
      game.matches(cy, 4),
      game.foster_a_child(cy),
      game.abdicate(cy),
      game.take_back(cy, 4, 0),
    ]

    missing = Table { ..game, path: "/games/missing" }.propose(cy, couple, children_join: 0)
    expect replies.all(reply => reply.status() == 404 and reply.body == missing.body)
  })
}

test "the year ends after a player leaves a suitor who is also being courted" {
  with_server(() => {
    game = begin(plain_charter())
    expect game.propose(game.host, (4, 18), children_join: 1).status() == 201
    expect game.propose(game.guest(), (18, 32), children_join: 2).status() == 201
    expect game.leave(game.guest()).status() == 204

    expect game.ready(game.host, 1200).int_at("year") == 1201
    expect game.members(1).first_where(person => Int(person.id) == 18)?.spouse == PersonId(4)
    expect game.leave(game.host).status() == 204
  })
}

// With this seed, the third house looks for a match in the first year, and person 19 would suit.
test "a proposal can still be accepted the year after its player has left" {
  children_join = each(0, 1)
  with_server(() => {
    game = begin(plain_charter(seed: 13))
    made = game.propose(game.guest(), (19, 5), children_join)
    expect game.leave(game.guest()).status() == 204

    expect game.ready(game.host, 1200).int_at("year") == 1201
    wedding = game.accept(game.host, made)
    expect wedding.status() == 200 and wedding.contains("Odo Orsay marries Mabel Thorne.")
  })
}

// With this seed and no orders, Ann's Aldous (4) marries as 1203 ends. Emma (19) is Bo's.
test "a noble marries by themselves though a rival has proposed to them" {
  year_made = each(1203, 1202)
  with_server(() => {
    game = begin(plain_charter(seed: 1))
    game.play_until(year_made)
    made = game.propose(game.guest(), (19, 4), children_join: 1)
    game.play_until(1203)
    expect game.proposal_counts() == [1, 1]

    game.end_year()
    expect game.spouse_of(4) == "Elspeth Greaves" and game.spouse_of(19) is none
    expect game.proposal_counts() == [0, 0]
    expect game.accept(game.host, made).status() == 404

    chronicle = game.chronicle()
    expect chronicle.contains("Elspeth Greaves. Their children will belong to House Montclair.")

    // It's just as if nobody had proposed, so there's no entry for the lapse.
    twin = game.twin(plain_charter(seed: 1))
    twin.play_until(1204)
    expect chronicle.body == twin.chronicle().body
  })
}

// Aldous is the suitor of Bo's Emma, or the partner of his cousin Adela (8).
test "a noble waits for the answer to their own house's proposal" {
  (couple, counts) = each(((4, 19), [1, 1]), ((8, 4), [1, 0]))
  with_server(() => {
    game = begin(plain_charter(seed: 1))
    game.play_until(1203)
    expect game.propose(game.host, couple, children_join: 0).status() == 201
    game.end_year()
    expect game.spouse_of(4) is none and game.proposal_counts() == counts
  })
}

// Emeric (4) is Ann's, and Petra (18) is Bo's.
test "a suitor whose partner marries by themselves stays single for that year" {
  has_proposed = each(false, true)
  with_server(() => {
    game = begin(plain_charter(seed: 84))
    game.play_until(1204)
    if has_proposed {
      expect game.propose(game.guest(), (18, 4), children_join: 1).status() == 201
    }

    game.end_year()
    expect game.spouse_of(4) == "Hedwig Holt" and game.proposal_counts() == [0, 0]
    expect game.spouse_of(18) == if has_proposed { none } else { some("Anselm Pell") }
  })
}

test "a finished game lists no proposals, and still refuses to answer one" {
  with_server(() => {
    game = begin(plain_charter(seed: 1, years: 1))
    made = game.propose(game.guest(), (18, 4), children_join: 1)
    game.end_year()
    expect game.host.get(game.path).text_at("status") == "over"

    for player in game.players() {
      expect player.get("{game.path}/proposals").body == `{"proposals":[]}`
      for reply in [game.accept(player, made), game.cancel(player, made)] {
        expect reply.status() == 409 and reply.text_at("error") == "game_over"
      }
    }
  })
}

// Matthias (13) is Ann's, and is 10. Emma (19) is Bo's.
test "a betrothal is public, and ends in its wedding though a player has left" {
  with_server(() => {
    game = begin(plain_charter(seed: 1))
    (host, guest, path) = (game.host, game.guest(), game.path)
    accepted = game.accept(guest, game.propose(host, (13, 19), children_join: 0))
    expect accepted.int_at("entries.size") == 1
      and accepted.text_at("entries.0.kind") == "betrothal"

    people = host.get("{path}/people")
    terms = `{"to":19,"children_join":0,"made":1200,"wedding_year":1206,"forfeit":24}`
    expect people.json_at("people.13.betrothal") == terms
    expect people.json_at("people.19.betrothal") == terms.replace(`"to":19`, `"to":13`)
    expect people.body.count("betrothal") == 2
    refused = game.propose(guest, (19, 5), children_join: 1)
    expect refused.status() == 409 and refused.text_at("error") == "already_betrothed"

    expect game.leave(guest).status() == 204
    kill()
    start([])
    for year in 1200..1206 { expect game.ready(host, year).int_at("year") == year + 1 }
    expect [13, 19].all(id => game.person(id).betrothal is not none)

    expect game.ready(host, 1206).int_at("year") == 1207
    expect game.entries(1206)[0].text
      == "Matthias Montclair marries Emma Harrow. Their children will belong to House Montclair."
    expect game.spouse_of(13) == "Emma Harrow"
    expect [13, 19].all(id => game.person(id).betrothal is none)
  })
}

// Helena (9) is Ann's, and is 13. Aldous Lisle (32) is the heir of the house with no player.
test "an unplayed house's heir waits for the child that he's promised to" {
  has_proposed = each(false, true)
  with_server(() => {
    game = begin(plain_charter(seed: 1))
    if has_proposed {
      expect game.propose(game.host, (9, 32), children_join: 2).status() == 201
    }

    game.end_year()
    expect game.person(32).betrothal?.made == if has_proposed { some(1200) } else { none }

    game.play_until(1203)
    expect game.spouse_of(32) == if has_proposed { none } else { some("Eleanor Nash") }
    if not has_proposed { return }
    game.end_year()
    expect game.entries(1203)[0].text.starts_with("Helena Montclair marries Aldous Lisle.")
  })
}

test "an unplayed house keeps its heir's children from a child too" {
  with_server(() => {
    game = begin(plain_charter(seed: 1))
    expect game.propose(game.host, (9, 32), children_join: 0).status() == 201
    game.end_year()
    reason = "as a house gives up its heir's children only to a suitor that it raised."
    expect game.entries(1200)
      .any(entry => entry.kind is :rejection and entry.text.ends_with(reason))
    expect game.person(32).betrothal is none
  })
}

// Ivo (5) is Ann's, and Lucan (22) is Bo's. Isolde Lisle (37) is 15.
test "of two suitors for a child, the lot's winner is betrothed and the other is refused" {
  with_server(() => {
    game = begin(plain_charter(seed: 1))
    expect game.propose(game.host, (5, 37), children_join: 0).status() == 201
    expect game.propose(game.guest(), (22, 37), children_join: 1).status() == 201
    game.end_year()
    expect game.person(22).betrothal?.to == PersonId(37)
    refusal = "Ivo Montclair is refused the hand of Isolde Lisle, as another suitor was chosen."
    expect game.entries(1200).any(entry => entry.text == refusal)

    game.end_year()
    expect game.spouse_of(22) == "Isolde Lisle"
  })
}

// With no orders, Ann's Aldous (4) marries as 1203 ends. Bo's Hedwig (27) dies in its plague.
test "a death ends a betrothal at no cost" {
  with_server(() => {
    game = begin(plain_charter(seed: 1))
    expect game.accept(game.guest(), game.propose(game.host, (4, 27), children_join: 0)).status()
      == 200
    game.play_until(1204)
    expect game.person(27).died == 1203 and game.spouse_of(4) is none
    expect [4, 27].all(id => game.person(id).betrothal is none)
    expect game.prestige() == [192, 192, 192]

    kinds = game.entries(1203).map(entry => entry.kind)
    last_death = kinds.find_last_where(kind => kind is :death) else panic("nobody died")
    expect kinds.count(kind => kind is :betrothal_ended) == 1
    expect kinds[last_death + 1] is :betrothal_ended
  })
}

test "a child who has come of age since the proposal marries at once" {
  with_server(() => {
    game = begin(plain_charter(seed: 1))
    game.play_until(1202)
    made = game.propose(game.guest(), (22, 9), children_join: 1)
    game.end_year()
    expect game.accept(game.host, made).text_at("entries.0.kind") == "wedding"
    expect game.spouse_of(9) == "Lucan Harrow" and game.person(9).betrothal is none
  })
}

// Matthias (13) is Ann's, and Emma (19) is Bo's.
test "breaking a betrothal pays the other house a forfeit that grows each year" {
  with_server(() => {
    game = begin(plain_charter(seed: 1))
    (host, guest) = (game.host, game.guest())
    expect game.accept(guest, game.propose(host, (13, 19), children_join: 0)).status() == 200
    expect refusal(game.break_off(host, 13)) == "409 cannot_pay"

    game.play_until(1202)
    expect game.person(13).betrothal?.forfeit == 72 and game.prestige() == [96, 96, 96]
    expect refusal(game.break_off(host, 19)) == "403 not_your_house"
    broken = game.break_off(host, 13)
    expect broken.status() == 200 and broken.int_at("entries.size") == 1
    expect broken.text_at("entries.0.kind") == "betrothal_broken"
    expect broken.text_at("entries.0.text")
      == "House Montclair breaks the betrothal of Matthias Montclair to Emma Harrow, and forfeits 72 prestige to House Harrow."
    expect game.prestige() == [24, 168, 96]

    expect refusal(game.break_off(host, 13)) == "409 not_betrothed"
    expect game.propose(guest, (19, 5), children_join: 1).status() == 201
  })
}

fn refusal(reply: Reply) -> Text { "{reply.status()} {reply.text_at("error")}" }

// Ivo (5) and Helena (9) are Ann's, and are cousins.
test "the forfeit for a betrothal within one house is lost" {
  with_server(() => {
    game = begin(plain_charter(seed: 1))
    game.end_year()
    expect game.propose(game.guest(), (22, 9), children_join: 1).status() == 201
    expect game.accept(game.host, game.propose(game.host, (5, 9), children_join: 0)).status() == 200
    expect game.proposal_counts() == [0, 0]
    expect game.break_off(game.host, 5).text_at("entries.0.text").ends_with("forfeits 24 prestige.")
    expect game.prestige() == [24, 48, 48]
  })
}

test "an unplayed house is paid its forfeit too" {
  with_server(() => {
    game = begin(plain_charter(seed: 1))
    expect game.propose(game.host, (9, 32), children_join: 2).status() == 201
    game.end_year()
    expect game.break_off(game.host, 9).status() == 200 and game.prestige() == [0, 48, 96]
  })
}

test "when both houses break a betrothal at once, only one of them pays" {
  with_server(() => {
    game = begin(plain_charter(seed: 1))
    game.end_year()
    expect game.accept(game.guest(), game.propose(game.host, (13, 19), children_join: 0)).status()
      == 200
    sides = [(game.host, 13), (game.guest(), 19)]
    statuses = simulate(only: [], () => {
      tasks.map_index(2, at => game.break_off(sides[at].0, sides[at].1).status())
    })

    expect statuses.sorted() == [200, 409]
    expect game.prestige() == if statuses[0] == 200 { [24, 72, 48] } else { [72, 24, 48] }
  })
}

test "when two proposals for one child are accepted at once, there's only one betrothal" {
  with_server(() => {
    game = begin(plain_charter(seed: 1))
    offers = [
      (game.guest(), game.propose(game.host, (9, 22), children_join: 0)),
      (game.host, game.propose(game.guest(), (23, 9), children_join: 1)),
    ]
    statuses = simulate(only: [], () => {
      tasks.map_index(2, at => game.accept(offers[at].0, offers[at].1).status())
    })

    expect statuses.sorted() == [200, 404]
    (chosen, other) = if statuses[0] == 200 { (22, 23) } else { (23, 22) }
    expect game.person(9).betrothal?.to == PersonId(chosen) and game.person(other).betrothal is none
  })
}

// Helena (9) is Ann's, and is 13. Clemence (47) is born to Ann's house in 1203.
test "a noble's matches come with their claims, and with an unplayed house's answer" {
  with_server(() => {
    game = begin(plain_charter(seed: 1))
    found = game.matches_for(9)
    expect found.map(one => Int(one.person.id)) == [4, 32, 5, 33, 22, 23, 12, 40, 13, 41]
    expect game.matches(game.host, 9).json_at("matches.1")
      == `{"person":{"id":32,"name":"Aldous Lisle","house":2},"age":22,"wedding_year":1203,"claims":[{"title":2,"position":1}],"answer":"keeps_children"}`
    expect found[3].answer == :willing
    expect found[5].wedding_year == 1205 and found[5].answer is none

    game.play_until(1204)
    (bertram, anselm) = (match_with(game, 47, 41), match_with(game, 47, 45))
    expect bertram.answer == :too_far_apart
    expect anselm.answer == :willing and anselm.wedding_year == 1219
  })
}

fn match_with(game: Table, id: Int, other: Int) -> Match {
  game.matches_for(id).first_where(one => Int(one.person.id) == other) else panic("no such match")
}

test "the married and the betrothed have no matches, but a suitor still has" {
  with_server(() => {
    game = begin(plain_charter(seed: 1))
    expect game.matches(game.host, 2).body == `{"matches":[]}`
    before = game.matches_for(13)
    made = game.propose(game.host, (13, 19), children_join: 0)
    expect game.matches_for(13) == before
    expect game.accept(game.guest(), made).status() == 200
    expect game.matches_for(13).is_empty()
  })
}

test "a list of matches is refused as an order is" {
  with_server(() => {
    game = gather(plain_charter(seed: 1, years: 1))
    expect refusal(game.matches(game.host, 9)) == "409 not_started"
    expect game.start(game.host).status() == 200
    expect refusal(game.matches(game.guest(), 9)) == "403 not_your_house"
    expect refusal(game.matches(game.host, 0)) == "409 dead"
    expect refusal(game.matches(game.host, 42)) == "404 no_such_person"
    game.end_year()
    expect refusal(game.matches(game.host, 9)) == "409 game_over"
  })
}

// Tristan (2) rules realm 0 until he dies as 1201 ends. Aldous (4) and Ivo (5) are next in line.
test "a noble who takes back a renunciation is in line again, and inherits" {
  with_server(() => {
    game = begin(plain_charter(seed: 1))
    expect game.renounce(game.host, 4, 0).status() == 200
    expect game.line(0) == [5, 6, 8, 9, 10, 12, 13]

    reply = game.take_back(game.host, 4, 0)
    expect reply.status() == 200 and reply.int_at("entries.size") == 1
    expect reply.json_at("entries.0")
      == `{"year":1200,"kind":"renunciation_withdrawn","text":"Aldous Montclair takes back their renunciation of A.","people":[4]}`
    expect game.line(0) == [4, 5, 6, 8, 9, 10, 12, 13] and game.person(4).renounced.is_empty()
    expect game.entries(1200).last_items(2).map(entry => entry.kind)
      == [:renunciation, :renunciation_withdrawn]
    expect refusal(game.take_back(game.host, 4, 0)) == "409 not_renounced"

    game.play_until(1202)
    expect game.person(2).died == 1201 and game.ruler(0) == 4
  })
}

test "a renunciation lasts for good once its year has ended" {
  by_deadline = each(false, true)
  with_server(() => {
    game = begin(plain_charter(seed: 1))
    expect game.renounce(game.host, 4, 0).status() == 200
    if by_deadline { wait(day + 1m) } else { game.end_year() }
    expect game.year() == 1201 and refusal(game.take_back(game.host, 4, 0)) == "409 too_late"
    game.end_year()
    expect game.ruler(0) == 5
  })
}

test "only its own house takes a renunciation back, even when ready and after a restart" {
  with_server(() => {
    game = begin(plain_charter(seed: 1))
    expect game.renounce(game.host, 4, 0).status() == 200
    expect refusal(game.take_back(game.guest(), 4, 0)) == "403 not_your_house"
    for (id, realm) in [(5, 0), (4, 1), (4, 7)] {
      expect refusal(game.take_back(game.host, id, realm)) == "409 not_renounced"
    }

    expect refusal(game.take_back(game.host, 0, 0)) == "409 dead"
    expect refusal(game.take_back(game.host, 999, 0)) == "404 no_such_person"

    expect game.ready(game.host, 1200).int_at("year") == 1200
    kill()
    start([])
    expect game.take_back(game.host, 4, 0).status() == 200
  })
}

// Judith (18) is Bo's.
test "taking back one noble's renunciation leaves another's, and they may renounce again" {
  with_server(() => {
    game = begin(plain_charter(seed: 1))
    for id in [4, 5] { expect game.renounce(game.host, id, 0).status() == 200 }
    expect game.take_back(game.host, 5, 0).status() == 200
    expect game.line(0) == [5, 6, 8, 9, 10, 12, 13]

    found = game.matches(game.guest(), 18)
    last = "matches.{found.int_at("matches.size") - 1}"
    expect found.int_at("matches.0.person.id") == 5
    expect found.json_at("matches.0.claims") == `[{"title":0,"position":1}]`
    expect found.int_at("{last}.person.id") == 4 and found.json_at("{last}.claims") == "[]"

    expect game.renounce(game.host, 5, 0).status() == 200
    expect game.take_back(game.host, 5, 0).status() == 200
  })
}

// Agnes (45) is born to Ivo (5) and Bo's Emma (19), so she has the blood of both realms.
test "a noble takes back this year's renunciation, but not last year's of another realm" {
  with_server(() => {
    game = begin(plain_charter(seed: 1))
    expect game.accept(game.guest(), game.propose(game.host, (5, 19), children_join: 0)).status()
      == 200
    game.play_until(1218)
    expect game.person(45).born == 1202 and game.renounce(game.host, 45, 0).status() == 200
    game.end_year()
    expect game.renounce(game.host, 45, 1).status() == 200

    expect refusal(game.take_back(game.host, 45, 0)) == "409 too_late"
    expect game.take_back(game.host, 45, 1).status() == 200
    expect game.person(45).renounced == [RealmId(0)]
    expect game.line(1).has(45) and not game.line(0).has(45)
  })
}

// Emma (6) rules, and only Adela (8) and Mabel (10) could follow her.
test "a ruler who left the crown vacant takes it back" {
  with_server(() => {
    var charter = plain_charter(seed: 1)
    charter.realms[0].law = LawDraft { order: "eldest", sexes: "women_only", adults_only: true }
    game = begin(charter)
    for id in [8, 10] { expect game.renounce(game.host, id, 0).status() == 200 }
    expect game.renounce(game.host, 6, 0).text_at("entries.1.kind") == "vacancy"

    reply = game.take_back(game.host, 6, 0)
    expect reply.int_at("entries.size") == 2
    expect reply.text_at("entries.0.kind") == "renunciation_withdrawn"
    expect reply.text_at("entries.1.kind") == "succession"
    expect game.ruler(0) == 6 and game.line(0).is_empty()
    game.end_year()
    expect game.prestige() == [48, 48, 48]
  })
}

test "a ruler can't take back a crown that has passed to an heir" {
  with_server(() => {
    game = begin(plain_charter(seed: 1))
    expect game.renounce(game.host, 2, 0).status() == 200
    expect refusal(game.take_back(game.host, 2, 0)) == "409 too_late"
    expect game.ruler(0) == 4 and game.person(2).renounced == [RealmId(0)]
  })
}

test "nothing is taken back once the game is over" {
  with_server(() => {
    game = begin(plain_charter(seed: 1, years: 1))
    expect game.renounce(game.host, 4, 0).status() == 200
    game.end_year()
    expect refusal(game.take_back(game.host, 4, 0)) == "409 game_over"
  })
}

test "a renunciation that's taken back as the year ends is lifted in that year, or not at all" {
  with_server(() => {
    game = begin(plain_charter(seed: 1))
    expect game.renounce(game.host, 4, 0).status() == 200
    expect game.ready(game.host, 1200).status() == 200
    replies = simulate(only: [], () => {
      tasks.map_index(3, at => {
        if at == 0 { game.ready(game.guest(), 1200) } else { game.take_back(game.host, 4, 0) }
      })
    })

    is_lifted = game.person(4).renounced.is_empty()
    expect game.year() == 1201
    expect replies[1..].map(reply => reply.status()).sorted()
      == if is_lifted { [200, 409] } else { [409, 409] }
    expect game.entries(1200).any(entry => entry.kind is :renunciation_withdrawn) == is_lifted
  })
}

// Hedwig (20) holds two duchies. Ida (47), Lambert (58) and Clemence (68) are her dead son's.
test "a dead only son's children share the divided lands, as their lines had shown" {
  with_server(() => {
    game = begin(divided_charter(seed: 40), ["ann"])
    game.play_until(1212)
    expect [1, 4].all(at => game.holders(1)[at] == 20)
    others: List<Int> = [68, 18, 43, 50, 67, 19, 59, 26, 27, 77]
    expect game.line(1, title: 1) == [47, 58] + others
    expect game.line(1, title: 4) == [58, 47] + others

    lines = game.host.get("{game.path}/realms/1/succession")
    dealt =
      "as the titles are divided among siblings, and this one falls to the line of Lambert Ravenel."
    expect lines.text_at("titles.4.line.0.why") == "First, {dealt}"
    expect lines.text_at("titles.4.line.1.why") == "After Lambert Ravenel, {dealt}"

    game.play_until(1213)
    expect game.person(20).died == 1212
    expect game.holders(1)[1] == 47 and game.holders(1)[4] == 58
  })
}

// Eleanor (2) and her son Casimir (4) die as Lucan (55) is born, who is Elspeth's (53) brother. So
// does Eleanor's childless sister Clemence (6), whose other heir is Matthias (10).
test "a newborn shares with his sister, but a branch's share isn't divided again" {
  with_server(() => {
    game = begin(divided_charter(seed: 195), ["ann"])
    game.play_until(1206)
    expect [0, 3, 1, 4].map(at => game.holders(0)[at]) == [2, 2, 6, 6]

    game.play_until(1207)
    expect game.person(55).born == 1206 and [2, 4, 6].all(id => game.person(id).died == 1206)
    expect [0, 3, 1, 4].map(at => game.holders(0)[at]) == [53, 55, 53, 10]
  })
}

// Tristan (2) has the sons Aldous (4) and Ivo (5). Alaric (12) and Matthias (13) are his sister's.
test "the sons of a barred sister share the divided lands" {
  with_server(() => {
    var charter = plain_charter(seed: 1)
    charter.realms[0] = divided_realm("A")
    charter.realms[0].law.sexes = "men_only"
    game = begin(charter, ["ann"])
    expect game.holders(0) == [2, 12, 2, 12, 2]
    for id in [4, 5] { expect game.renounce(game.host, id, 0).status() == 200 }
    expect [0, 2, 4].map(title => game.line(0, title)) == [[12, 13], [13, 12], [12, 13]]
    expect match_with(game, 9, 13).claims.map(one => (one.title, one.position)).has((2, 1))

    expect game.renounce(game.host, 2, 0).status() == 200
    expect game.holders(0) == [12, 12, 13, 12, 12]
  })
}

fn lengthen_chronicle(game: Table, count: Size) {
  entry = Entry { year: 1200, kind: :betrothal_broken, text: "It's broken.", people: [] }
  game.restart_with(_ => List.filled(count, entry))
}

test "the last player leaves a game with a very long chronicle" {
  with_server(() => {
    game = begin(plain_charter(seed: 1))
    (host, guest, path) = (game.host, game.guest(), game.path)
    lengthen_chronicle(game, 50_000)
    for player in [guest, host] { expect game.leave(player).status() == 204 }

    kill()
    start([])
    expect host.get("/games").body == `{"games":[]}`
    expect host.get(path).status() == 404 and host.get("{path}/chronicle").status() == 404
    expect becomes_true(1m, () => scenarios.stored_rows("chronicle").is_empty())
  })
}

type Hundreds = Int where 0 <= it <= 30

test "everyone can leave a game or delete their account, and then just that game's chronicle goes" (
  hundreds: Hundreds,
  is_over: Bool,
  deletes_account: [Bool; 2],
) {
  with_server(() => {
    game = begin(plain_charter(years: 1))
    other = begin(plain_charter(), ["cy", "di"])
    lengthen_chronicle(game, 100 * hundreds)
    if is_over { game.end_year() }

    for at, player in [game.guest(), game.host] {
      path = if deletes_account[at] { "/me" } else { "{game.path}/players/me" }
      expect player.delete(path).status() == 204
    }

    expect becomes_true(1m, () => scenarios.stored_rows("chronicle").size == 3)
    expect scenarios.stored_rows("games").size == 1 and other.entries(1200).size == 3
  })
}

test "whatever fails as the last player leaves, the game stays whole, or goes with its chronicle" {
  with_server(() => {
    game = begin(plain_charter(), ["ann"])
    lengthen_chronicle(game, 1500)
    reply = simulate(() => {
      left = game.leave(game.host)
      wait(1s)
      left
    })

    status = game.host.get(game.path).status()
    if reply.end is :status(204) { expect status == 404 }
    kept = if status == 404 { 0 } else { 1503 }
    expect becomes_true(5m, () => scenarios.stored_rows("chronicle").size == kept)
    expect scenarios.stored_rows("leftovers").is_empty()
  })
}

// Judith (18), Emma (19) and Lucan (22) are Bo's.
test "a house takes back ten renunciations a year, even across a restart" {
  with_server(() => {
    game = begin(plain_charter(seed: 1))
    (host, guest) = (game.host, game.guest())
    for id in List.filled(6, 18) + List.filled(4, 19) {
      expect game.renounce(guest, id, 1).status() == 200
      expect game.take_back(guest, id, 1).status() == 200
      expect refusal(game.take_back(guest, id, 1)) == "409 not_renounced"
    }

    expect game.renounce(guest, 22, 1).status() == 200
    kill()
    start([])
    entries = game.entries(1200)
    expect refusal(game.take_back(guest, 22, 1)) == "409 too_many"
    expect game.entries(1200) == entries and game.line(1) == [18, 19, 20, 23, 24, 26, 27]
    expect refusal(game.take_back(guest, 18, 1)) == "409 not_renounced"
    expect game.renounce(host, 4, 0).status() == 200 and game.take_back(host, 4, 0).status() == 200

    game.end_year()
    expect refusal(game.take_back(guest, 22, 1)) == "409 too_late"
    expect game.renounce(guest, 18, 1).status() == 200
    expect game.take_back(guest, 18, 1).status() == 200
  })
}

test "of three take-backs at once, only one is a house's tenth, and other refusals come first" {
  with_server(() => {
    game = begin(plain_charter(seed: 1))
    for _ in 0..9 {
      expect game.renounce(game.host, 4, 0).status() == 200
      expect game.take_back(game.host, 4, 0).status() == 200
    }

    ids = [4, 5, 8]
    for id in ids { expect game.renounce(game.host, id, 0).status() == 200 }
    statuses = simulate(only: [], () => {
      tasks.map_index(3, at => game.take_back(game.host, ids[at], 0).status())
    })

    expect statuses.sorted() == [200, 409, 409]
    expect game.renounce(game.host, 2, 0).status() == 200
    expect refusal(game.take_back(game.host, 2, 0)) == "409 too_late"
    expect refusal(game.take_back(game.host, 18, 1)) == "403 not_your_house"
  })
}

test "a name that nobody can see is refused" {
  (place, blank) = (
    each(Named.game, Named.first_realm, Named.land),
    each("\u{200b}", "\u{3164}", "\u{200b} \u{feff}"),
  )

  with_server(() => {
    expect refusal(create(sign_up("ann"), mixed_charter().renamed(place, blank)))
      == "400 bad_request"
  })
}

test "names that differ only invisibly are repeats" {
  (place, repeat) = each((Named.second_realm, "Ald\u{200b}mark"), (Named.land, "ald\u{ad}mark"))
  with_server(() => {
    expect refusal(create(sign_up("ann"), mixed_charter().renamed(place, repeat)))
      == "400 repeated_name"
  })
}

test "other names are kept as they were typed, even if they look alike" {
  (at, place, typed) =
    each((0, Named.first_realm, "Ald\u{200c}mark"), (1, Named.second_realm, "\u{410}ldmark"))
  with_server(() => {
    created = create(sign_up("ann"), mixed_charter().renamed(place, typed))
    expect created.status() == 201 and created.text_at("realms.{at}.name") == typed
  })
}

test "a game that was saved with an invisible name still opens, and its year ends" {
  with_server(() => {
    game = begin(mixed_charter())
    game.restart_with(saved => {
      tamper(edit saved, world => world.realms[0].name = "\u{200b}")
      []
    })

    expect game.host.get(game.path).text_at("realms.0.name") == "\u{200b}"
    game.end_year()
  })
}
