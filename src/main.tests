// These tests run the real server on a simulated network, disk and clock.
import server/access_test { Customer }
import server/request_search
import server/scenarios { anonymous, day, kill, start, wait }
import ./scenes { charter, log_in, sign_up }

with scenarios

fn with_server(scenario: fn()) { scenarios.run(main, scenario) }

// A customer is the players of one game. The tests that use this find each route by themselves. If
// one of them can't make a request work, send that route one here.
fn set_up_customer(name: Str) -> Customer {
  (host, spare) = (sign_up(name), log_in(name))
  expect host.post("/games", charter(name)).status() == 201
  Customer { people: [host], leavers: [(spare, spare.new_request("POST", "/logout", ""))] }
}

test "each route keeps customers apart" {
  set_time_limit(5m)
  access_test.run(with_server, set_up_customer)
}

test "no sequence of requests breaks a rule" (seed: request_search.Seed) {
  request_search.run(with_server, seed, set_up_customer)
}

test "an old session needs the password to delete the account" {
  with_server(() => {
    ann = sign_up("ann")
    wait(day)
    expect ann.delete("/me").status() == 403
    expect ann.call("DELETE", "/me", `{"password":"ann password"}`).status() == 204
  })
}

test "a game is created once for each idempotency key, even across a crash" {
  with_server(() => {
    ann = sign_up("ann").with_header("idempotency-key", "k")
    id = ann.post("/games", charter()).text_at("id")
    kill()
    start([])
    expect ann.post("/games", charter()).text_at("id") == id
    expect scenarios.stored_rows("games").size == 1
  })
}

test "a bad charter is refused" {
  with_server(() => {
    ann = sign_up("ann")
    expect anonymous().post("/games", charter()).status() == 401
    expect ann.post("/games", charter(years: 201)).text_at("field") == "years"
    expect ann.post("/games", `{"name":"Empty","realms":[]}`).text_at("field") == "realms"

    unknown_law = ann.post("/games", charter().replace("youngest", "tallest"))
    expect unknown_law.text_at("field") == "realms[1].law.order"

    repeated = ann.post("/games", charter().replace("Fenmoor", "brevia"))
    expect repeated.status() == 400 and repeated.text_at("error") == "repeated_name"
  })
}
