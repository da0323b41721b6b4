// These tests run the real server on a simulated network, disk and clock.
import tasks
import server/access_test { Customer }
import server/request_search
import server/scenarios { anonymous, becomes_true, day, kill, start, wait }
import server/two_worlds
import ./scenes { Table, charter, gather, log_in, sign_up }

with scenarios

fn with_server(scenario: fn()) { scenarios.run(main, scenario) }

// A customer is the players of one game. The tests that use this find each route by themselves. If
// one of them can't make a request work, send that route one here.
fn set_up_customer(name: Str) -> Customer {
  body = charter(name).replace("Aldmark", "North {name}").replace("Brevia", "South {name}")
  Table { host, guest, path, invitation } = gather(sign_up(name), sign_up("{name}2"), body)
  leaver = sign_up("{name}3")
  expect leaver.post("{path}/players", invitation.replace("}", `,"house":2}`)).status() == 201
  Customer {
    people: [host, guest],
    leavers: [(leaver, leaver.new_request("DELETE", "{path}/players/me", ""))],
  }
}

test "each route keeps customers apart" {
  set_time_limit(5m)
  access_test.run(with_server, set_up_customer, [
    :shared_input("POST /games/:id/players", "invitation"),
  ])
}

test "no sequence of requests breaks a rule" (seed: request_search.Seed) {
  request_search.run(with_server, seed, set_up_customer)
}

test "without its invitation, nobody else can tell that Ann has a game" {
  set_time_limit(5m)
  two_worlds.run(
    with_server,
    worlds => {
      for name in ["ann", "bo"] { _ = sign_up(name) }

      // Without a login of his own to copy, Bo would be handed Ann's password.
      (ann, bo) = (log_in("ann"), log_in("bo"))
      _ = worlds.secretly(
        owner: ann,
        outsiders: [bo, anonymous()],
        () => ann.post("/games", charter()),
      )
    },
    except: ["POST /games/:id/players"],
  )
}

test "logging out ends only that session" {
  with_server(() => {
    (first, second) = (sign_up("ann"), log_in("ann"))
    expect second.post("/logout", "").status() == 204
    expect second.get("/games").status() == 401 and first.get("/games").status() == 200
  })
}

test "an old session needs the password to delete the account" {
  with_server(() => {
    ann = sign_up("ann")
    wait(day)
    expect ann.delete("/me").status() == 403
    expect ann.call("DELETE", "/me", `{"password":"ann password"}`).status() == 204
  })
}

test "a game is created once for each idempotency key, even across a crash" {
  with_server(() => {
    ann = sign_up("ann").with_header("idempotency-key", "k")
    id = ann.post("/games", charter()).text_at("id")
    kill()
    start([])
    expect ann.post("/games", charter()).text_at("id") == id
    expect scenarios.stored_rows("games").size == 1
  })
}

test "a bad charter is refused" {
  with_server(() => {
    ann = sign_up("ann")
    expect anonymous().post("/games", charter()).status() == 401
    expect ann.post("/games", charter(years: 201)).text_at("field") == "years"
    expect ann.post("/games", `{"name":"Empty","realms":[]}`).text_at("field") == "realms"

    unknown_law = ann.post("/games", charter().replace("youngest", "tallest"))
    expect unknown_law.text_at("field") == "realms[1].law.order"

    repeated = ann.post("/games", charter().replace("Fenmoor", "brevia"))
    expect repeated.status() == 400 and repeated.text_at("error") == "repeated_name"
  })
}

test "a game shows its houses, its rulers and its people" {
  with_server(() => {
    Table { guest, path, .. } = gather(sign_up("ann"), sign_up("bo"), charter())
    game = guest.get(path)
    expect game.text_at("host") == "ann" and game.text_at("houses.1.player") == "bo"
    expect game.text_at("realms.2.titles.1.name") == "Duchy of Fenmoor"
    expect game.int_at("realms.2.titles.1.holder.house") == 2
    expect guest.get("/games").json_at("games.0") == game.body

    expect guest.get("{path}/people").int_at("people.size") == 42
    expect guest.get("{path}/people?house=1&alive=true").int_at("people.size") == 9
    expect guest.get("{path}/people?alive=false").int_at("people.size") == 6
  })
}

test "joining takes the invitation and a free house" {
  with_server(() => {
    Table { guest, path, invitation, .. } = gather(sign_up("ann"), sign_up("bo"), charter())
    (cy, players) = (sign_up("cy"), "{path}/players")
    expect cy.post(players, `{"invitation":""}`).status() == 404 and cy.get(path).status() == 404
    expect guest.post(players, invitation).text_at("error") == "already_joined"
    for (house, code) in [(1, "house_taken"), (3, "no_such_house")] {
      expect cy.post(players, invitation.replace("}", ",\"house\":{house}}")).text_at("error")
        == code
    }
  })
}

test "when two members ask for the last house at once, only one gets it" {
  with_server(() => {
    Table { path, invitation, .. } = gather(sign_up("ann"), sign_up("bo"), charter())
    rivals = [sign_up("cy"), sign_up("di")]
    statuses = simulate(only: [], () => {
      tasks.map_index(2, at => rivals[at].post("{path}/players", invitation).status())
    })

    expect statuses.sorted() == [201, 409]
  })
}

test "the next player takes over from a host who leaves, and the last to leave ends the game" {
  with_server(() => {
    Table { host, guest, path, .. } = gather(sign_up("ann"), sign_up("bo"), charter())
    expect host.delete("/me").status() == 204
    expect becomes_true(1m, () => guest.get(path).text_at("host") == "bo")
    expect guest.delete("{path}/players/me").status() == 204
    expect scenarios.stored_rows("games").is_empty()
  })
}

test "a realm's succession has an explained line for each title, and says who is passed over" {
  with_server(() => {
    Table { guest, path, .. } = gather(sign_up("ann"), sign_up("bo"), charter())
    corvane = guest.get("{path}/realms/2/succession")
    expect corvane.int_at("titles.size") == 3 and corvane.int_at("titles.2.line.size") == 8
    expect corvane.int_at("titles.0.line.0.position") == 1
    expect corvane.text_at("titles.0.line.0.through.0") == corvane.text_at("titles.0.holder.name")
    first = corvane.text_at("titles.0.line.0.person.name")
    second = corvane.text_at("titles.0.line.1.person.name")
    expect corvane.text_at("titles.0.line.1.why")
      == "After {first}, as {first} is older than {second}."

    aldmark = guest.get("{path}/realms/0/succession")
    expect aldmark.text_at("passed_over.0.bar") == "under_age"
    expect aldmark.int_at("titles.0.line.size") + aldmark.int_at("passed_over.size") == 8
    expect guest.get("{path}/realms/3/succession").status() == 404
  })
}
