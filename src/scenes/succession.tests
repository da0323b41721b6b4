// Lines of succession, and how titles pass along them.
import server/scenarios
import ../main { with_server }
import ./drafts { divided_charter, divided_realm, mixed_charter, plain_charter }
import ./table { begin, gather }

with scenarios

test "a realm's succession has an explained line for each title, and says who is passed over" {
  with_server(() => {
    game = gather(mixed_charter())
    (guest, path) = (game.guest(), game.path)
    corvane = guest.get("{path}/realms/2/succession")
    expect corvane.int_at("titles.size") == 3 and corvane.int_at("titles.2.line.size") == 8
    expect corvane.int_at("titles.0.line.0.position") == 1
    expect corvane.text_at("titles.0.line.0.through.0") == corvane.text_at("titles.0.holder.name")
    first = corvane.text_at("titles.0.line.0.person.name")
    second = corvane.text_at("titles.0.line.1.person.name")
    expect corvane.text_at("titles.0.line.1.why")
      == "After {first}, as {first} is older than {second}."

    aldmark = guest.get("{path}/realms/0/succession")
    expect aldmark.text_at("passed_over.0.bar") == "under_age"
    expect aldmark.int_at("titles.0.line.size") + aldmark.int_at("passed_over.size") == 8
    expect guest.get("{path}/realms/3/succession").status() == 404
  })
}

test "when a ruler abdicates, the crown goes to whoever was shown first in line" {
  with_server(() => {
    game = begin(mixed_charter())
    heir = game.host.get("{game.path}/realms/0/succession").json_at("titles.0.line.0.person")
    expect game.abdicate(game.guest()).status() == 403
    reply = game.abdicate(game.host)
    expect reply.text_at("entries.1.kind") == "succession"

    after = game.host.get("{game.path}/realms/0/succession")
    expect after.json_at("titles.0.holder") == heir
      and after.text_at("passed_over.0.bar") == "renounced"
  })
}

// Hedwig (20) holds two duchies. Ida (47), Lambert (58) and Clemence (68) are her dead son's.
test "a dead only son's children share the divided lands, as their lines had shown" {
  with_server(() => {
    game = begin(divided_charter(seed: 40), ["ann"])
    game.play_until(1212)
    expect [1, 4].all(at => game.holders(1)[at] == 20)
    others: List<Int> = [68, 18, 43, 50, 67, 19, 59, 26, 27, 77]
    expect game.line(1, title: 1) == [47, 58] + others
    expect game.line(1, title: 4) == [58, 47] + others

    lines = game.host.get("{game.path}/realms/1/succession")
    dealt =
      "as the titles are divided among siblings, and this one falls to the line of Lambert Ravenel."
    expect lines.text_at("titles.4.line.0.why") == "First, {dealt}"
    expect lines.text_at("titles.4.line.1.why") == "After Lambert Ravenel, {dealt}"

    game.play_until(1213)
    expect game.person(20).died == 1212
    expect game.holders(1)[1] == 47 and game.holders(1)[4] == 58
  })
}

// Eleanor (2) and her son Casimir (4) die as Lucan (55) is born, who is Elspeth's (53) brother. So
// does Eleanor's childless sister Clemence (6), whose other heir is Matthias (10).
test "a newborn shares with his sister, but a branch's share isn't divided again" {
  with_server(() => {
    game = begin(divided_charter(seed: 195), ["ann"])
    game.play_until(1206)
    expect [0, 3, 1, 4].map(at => game.holders(0)[at]) == [2, 2, 6, 6]

    game.play_until(1207)
    expect game.person(55).born == 1206 and [2, 4, 6].all(id => game.person(id).died == 1206)
    expect [0, 3, 1, 4].map(at => game.holders(0)[at]) == [53, 55, 53, 10]
  })
}

// Tristan (2) has the sons Aldous (4) and Ivo (5). Alaric (12) and Matthias (13) are his sister's.
test "the sons of a barred sister share the divided lands" {
  with_server(() => {
    var charter = plain_charter(seed: 1)
    charter.realms[0] = divided_realm("A")
    charter.realms[0].law.sexes = "men_only"
    game = begin(charter, ["ann"])
    expect game.holders(0) == [2, 12, 2, 12, 2]
    for id in [4, 5] { expect game.renounce(game.host, id, 0).status() == 200 }
    expect [0, 2, 4].map(title => game.line(0, title)) == [[12, 13], [13, 12], [12, 13]]
    expect game.match_with(9, 13).claims.map(one => (one.title, one.position)).has((2, 1))

    expect game.renounce(game.host, 2, 0).status() == 200
    expect game.holders(0) == [12, 12, 13, 12, 12]
  })
}
