// These tests run the real server on a simulated network, disk and clock. They ask who may reach a
// game or learn its secrets, by any route. scenes/ has a file for each other subject.
import server/access_test { Customer }
import server/request_search
import server/scenarios { Reply, anonymous }
import server/two_worlds
import ./scenes/drafts { mixed_charter, plain_charter }
import ./scenes/table { Table, begin, create, gather, log_in, sign_up }

with scenarios

pub fn with_server(scenario: fn()) { scenarios.run(main, scenario) }

// A customer is the players of one game. The tests that use this find each route by themselves. If
// one of them can't make a request work, send that route one here.
fn set_up_customer(name: Str) -> Customer {
  charter = mixed_charter()
    .renamed(:game, name)
    .renamed(:first_realm, "North {name}")
    .renamed(:second_realm, "South {name}")
  game = gather(charter, [name, "{name}2"])
  (host, guest, leaver, path) = (game.host, game.guest(), sign_up("{name}3"), game.path)
  expect game.join(leaver, house: 2).status() == 201
  expect game.start(host).status() == 200

  // A house has no prestige for a forfeit until a year has passed.
  for player in [host, guest, leaver] { expect game.ready(player, 1200).status() == 200 }
  expect host.post("{path}/ready", `{"year":1201,"ready":false}`).status() == 200
  expect game.break_off(host, game.betroth_a_child()).status() == 200
  _ = game.betroth_a_child()
  expect game.matches(host, 5).int_at("matches.size") > 0

  couple = game.couple(with_house: 1)
  expect game.cancel(host, game.propose(host, couple, children_join: 0)).status() == 204
  expect game.accept(guest, game.propose(host, couple, children_join: 0)).status() == 200
  expect game.propose(host, game.couple(with_house: 1), children_join: 1).status() == 201
  expect game.abdicate(host).status() == 200
  expect game.renounce(host, 5, 0).status() == 200 and game.take_back(host, 5, 0).status() == 200
  expect game.renounce(host, 5, 0).status() == 200
  expect game.foster_a_child(host).status() == 200
  Customer {
    people: [host, guest, leaver],
    leavers: [(leaver, leaver.new_request("DELETE", "{path}/players/me", ""))],
  }
}

test "each route keeps customers apart" {
  set_time_limit(5m)
  access_test.run(with_server, set_up_customer, [
    :shared_input("POST /games/:id/players", "invitation"),
  ])
}

test "no sequence of requests breaks a rule" (seed: request_search.Seed) {
  request_search.run(with_server, seed, set_up_customer)
}

// The two tests below send this write themselves. With two numbers in its path, making it up takes
// so many requests that the runner gives up.
const taking_back = "DELETE /games/:id/renunciations/:person/:realm"

test "without its invitation, nobody else can tell that Ann has a game" {
  set_time_limit(5m)
  two_worlds.run(
    with_server,
    worlds => {
      for name in ["ann", "bo"] { _ = sign_up(name) }

      // Without a login of his own to copy, Bo would be handed Ann's password.
      (ann, bo) = (log_in("ann"), log_in("bo"))
      outsiders = [bo, anonymous()]
      created = worlds.secretly(owner: ann, outsiders, () => create(ann, mixed_charter()))

      // The test can't make up orders by itself.
      game = Table.of(ann, created)
      for outsider in outsiders {
        _ = game.propose(outsider, (4, 18), children_join: 0)
        _ = outsider.post("{game.path}/proposals/p/accept", "")
        _ = outsider.delete("{game.path}/proposals/p")
        _ = game.break_off(outsider, 4)
        _ = game.matches(outsider, 4)
        _ = game.name_guardian(outsider, ward: 5, guardian: 2)
        _ = game.renounce(outsider, 2, 0)
        _ = game.take_back(outsider, 2, 0)
      }
    },
    except: ["POST /games/:id/players", taking_back],
  )
}

test "a third house can't tell that there's a proposal" {
  set_time_limit(5m)
  two_worlds.run(with_server, except: [taking_back], worlds => {
    game = begin(plain_charter())
    (host, guest) = (game.host, game.guest())
    made = worlds.secretly(owner: guest, outsiders: [host], () => {
      game.propose(guest, (18, 32), children_join: 2)
    })

    // Ann asks for it by its id, courts its suitor, and gives each other kind of order.
    expect game.accept(host, made).status() == 404
    expect game.cancel(host, made).status() == 404
    expect game.matches(host, 4).contains(`"id":18`)
    expect game.cancel(host, game.propose(host, (4, 18), children_join: 1)).status() == 204
    expect game.break_off(host, 4).text_at("error") == "not_betrothed"
    expect game.name_guardian(host, ward: 13, guardian: 18).status() == 200
    expect game.renounce(host, 4, 0).status() == 200
    expect game.take_back(host, 4, 0).status() == 200
  })
}

test "an outsider's orders are answered as if the game didn't exist" {
  with_server(() => {
    (game, cy) = (begin(mixed_charter()), sign_up("cy"))
    couple = game.couple(with_house: 1)
    made = game.propose(game.host, couple, children_join: 0)
    replies = [
      game.propose(cy, couple, children_join: 0),
      game.accept(cy, made),
      game.cancel(cy, made),
      game.break_off(cy, 4),
      game.matches(cy, 4),
      game.foster_a_child(cy),
      game.abdicate(cy),
      game.take_back(cy, 4, 0),
    ]

    missing = Table { ..game, path: "/games/missing" }.propose(cy, couple, children_join: 0)
    expect replies.all(reply => reply.status() == 404 and reply.body == missing.body)
  })
}

test "a proposal is hidden from a third house" {
  with_server(() => {
    game = begin(mixed_charter())
    made = game.propose(game.host, game.couple(with_house: 2), children_join: 0)
    expect game.guest().get("{game.path}/proposals").int_at("proposals.size") == 0
    expect game.cancel(game.guest(), made).status() == 404
  })
}

test "no reply shows a drawn seed until the game is over, and then it replays the game" {
  with_server(() => {
    game = begin(mixed_charter(seed: none, years: 1))
    (host, guest, path) = (game.host, game.guest(), game.path)
    var replies: List<Reply> = [game.ready(host, 1200), host.get("/games")]
    replies.push(game.abdicate(guest))
    for page in [
      "", "/people", "/people/4/matches", "/realms/0/succession", "/chronicle", "/proposals",
    ] {
      replies.push(host.get("{path}{page}"))
    }

    seed = game.ready(guest, 1200).int_at("seed")
    expect replies.all(reply => not reply.contains("{seed}"))

    twin = game.twin(mixed_charter(seed, years: 1))
    twin.end_year()
    expect twin.chronicle().body == game.chronicle().body
  })
}
