// Joining a game, and starting it.
import tasks
import server/scenarios
import ../main { with_server }
import ./drafts { mixed_charter, plain_charter }
import ./table { Table, gather, refusal, sign_up }

with scenarios

test "joining takes the invitation and a free house" {
  with_server(() => {
    (game, cy) = (gather(mixed_charter()), sign_up("cy"))
    uninvited = Table { ..game, invitation: "" }
    expect uninvited.join(cy).status() == 404 and cy.get(game.path).status() == 404
    expect game.join(game.guest()).text_at("error") == "already_joined"
    expect game.join(cy, house: 1).text_at("error") == "house_taken"
    expect game.join(cy, house: 3).text_at("error") == "no_such_house"
  })
}

test "when two members ask for the last house at once, only one gets it" {
  with_server(() => {
    game = gather(mixed_charter())
    rivals = [sign_up("cy"), sign_up("di")]
    statuses =
      simulate(only: [], () => { tasks.map_index(2, at => game.join(rivals[at]).status()) })

    expect statuses.sorted() == [201, 409]
  })
}

test "only the host starts a game, and nobody joins after that" {
  with_server(() => {
    game = gather(mixed_charter())
    (host, guest) = (game.host, game.guest())
    expect game.ready(host, 1200).text_at("error") == "not_started"
    expect game.start(guest).status() == 403
    expect game.start(host).status() == 200
    expect game.start(host).text_at("error") == "already_started"
    expect game.join(sign_up("cy")).text_at("error") == "already_started"
  })
}

test "a player who names no house gets the first free one, and a host who returns isn't host" {
  with_server(() => {
    game = gather(plain_charter(seed: 1), ["ann"])
    (ann, bo, cy) = (game.host, sign_up("bo"), sign_up("cy"))
    expect game.join(bo, house: 2).int_at("your_house") == 2
    expect game.join(cy).int_at("your_house") == 1
    expect game.leave(ann).status() == 204 and bo.get(game.path).text_at("host") == "bo"
    expect game.join(ann).int_at("your_house") == 0
    for player in [cy, ann] { expect refusal(game.start(player)) == "403 not_host" }
    expect game.start(bo).status() == 200
  })
}
