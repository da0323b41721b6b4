// Joining a game, and starting it.
import tasks
import server/scenarios
import ../main { with_server }
import ./drafts { mixed_charter }
import ./table { Table, gather, sign_up }

with scenarios

test "joining takes the invitation and a free house" {
  with_server(() => {
    (game, cy) = (gather(mixed_charter()), sign_up("cy"))
    uninvited = Table { ..game, invitation: "" }
    expect uninvited.join(cy).status() == 404 and cy.get(game.path).status() == 404
    expect game.join(game.guest()).text_at("error") == "already_joined"
    expect game.join(cy, house: 1).text_at("error") == "house_taken"
    expect game.join(cy, house: 3).text_at("error") == "no_such_house"
  })
}

test "when two members ask for the last house at once, only one gets it" {
  with_server(() => {
    game = gather(mixed_charter())
    rivals = [sign_up("cy"), sign_up("di")]
    statuses =
      simulate(only: [], () => { tasks.map_index(2, at => game.join(rivals[at]).status()) })

    expect statuses.sorted() == [201, 409]
  })
}

test "only the host starts a game, and nobody joins after that" {
  with_server(() => {
    game = gather(mixed_charter())
    (host, guest) = (game.host, game.guest())
    expect game.ready(host, 1200).text_at("error") == "not_started"
    expect game.start(guest).status() == 403
    expect game.start(host).status() == 200
    expect game.start(host).text_at("error") == "already_started"
    expect game.join(sign_up("cy")).text_at("error") == "already_started"
  })
}
