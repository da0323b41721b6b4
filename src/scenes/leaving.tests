// Leaving a game, and what becomes of the player's house, the game and its chronicle.
import server/scenarios { becomes_true, kill, start, wait }
import ../chronicle { Entry }
import ../main { with_server }
import ../world { PersonId }
import ./drafts { mixed_charter, plain_charter }
import ./table { Table, begin }

with scenarios

type Hundreds = Int where 0 <= it <= 30

fn lengthen_chronicle(game: Table, count: Size) {
  entry = Entry { year: 1200, kind: :betrothal_broken, text: "It's broken.", people: [] }
  game.restart_with(_ => List.filled(count, entry))
}

test "the next player takes over from a host who leaves, and the last to leave ends the game" {
  with_server(() => {
    game = begin(mixed_charter())
    (host, guest, path) = (game.host, game.guest(), game.path)
    expect host.delete("/me").status() == 204
    expect becomes_true(1m, () => guest.get(path).text_at("host") == "bo")
    expect game.leave(guest).status() == 204
    expect scenarios.stored_rows("games").is_empty()
    expect becomes_true(1s, () => scenarios.stored_rows("chronicle").is_empty())
  })
}

test "the year ends after a player leaves a suitor who is also being courted" {
  with_server(() => {
    game = begin(plain_charter())
    expect game.propose(game.host, (4, 18), children_join: 1).status() == 201
    expect game.propose(game.guest(), (18, 32), children_join: 2).status() == 201
    expect game.leave(game.guest()).status() == 204

    expect game.ready(game.host, 1200).int_at("year") == 1201
    expect game.members(1).first_where(person => Int(person.id) == 18)?.spouse == PersonId(4)
    expect game.leave(game.host).status() == 204
  })
}

// With this seed, the third house looks for a match in the first year, and person 19 would suit.
test "a proposal can still be accepted the year after its player has left" {
  children_join = each(0, 1)
  with_server(() => {
    game = begin(plain_charter(seed: 13))
    made = game.propose(game.guest(), (19, 5), children_join)
    expect game.leave(game.guest()).status() == 204

    expect game.ready(game.host, 1200).int_at("year") == 1201
    wedding = game.accept(game.host, made)
    expect wedding.status() == 200 and wedding.contains("Odo Orsay marries Mabel Thorne.")
  })
}

test "the last player leaves a game with a very long chronicle" {
  with_server(() => {
    game = begin(plain_charter(seed: 1))
    (host, guest, path) = (game.host, game.guest(), game.path)
    lengthen_chronicle(game, 50_000)
    for player in [guest, host] { expect game.leave(player).status() == 204 }

    kill()
    start([])
    expect host.get("/games").body == `{"games":[]}`
    expect host.get(path).status() == 404 and host.get("{path}/chronicle").status() == 404
    expect becomes_true(1m, () => scenarios.stored_rows("chronicle").is_empty())
  })
}

test "everyone can leave a game or delete their account, and then just that game's chronicle goes" (
  hundreds: Hundreds,
  is_over: Bool,
  deletes_account: [Bool; 2],
) {
  with_server(() => {
    game = begin(plain_charter(years: 1))
    other = begin(plain_charter(), ["cy", "di"])
    lengthen_chronicle(game, 100 * hundreds)
    if is_over { game.end_year() }

    for at, player in [game.guest(), game.host] {
      path = if deletes_account[at] { "/me" } else { "{game.path}/players/me" }
      expect player.delete(path).status() == 204
    }

    expect becomes_true(1m, () => scenarios.stored_rows("chronicle").size == 3)
    expect scenarios.stored_rows("games").size == 1 and other.entries(1200).size == 3
  })
}

test "whatever fails as the last player leaves, the game stays whole, or goes with its chronicle" {
  with_server(() => {
    game = begin(plain_charter(), ["ann"])
    lengthen_chronicle(game, 1500)
    reply = simulate(() => {
      left = game.leave(game.host)
      wait(1s)
      left
    })

    status = game.host.get(game.path).status()
    if reply.end is :status(204) { expect status == 404 }
    kept = if status == 404 { 0 } else { 1503 }
    expect becomes_true(5m, () => scenarios.stored_rows("chronicle").size == kept)
    expect scenarios.stored_rows("leftovers").is_empty()
  })
}
