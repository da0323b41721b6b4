// Creating a game, and what its charter may say.
import server/scenarios { anonymous, kill, start }
import ../game { tamper }
import ../main { with_server }
import ./drafts { Draft, Named, mixed_charter }
import ./table { begin, create, gather, refusal, sign_up }

with scenarios

test "a game is created once for each idempotency key, even across a crash" {
  with_server(() => {
    ann = sign_up("ann").with_header("idempotency-key", "k")
    id = create(ann, mixed_charter()).text_at("id")
    kill()
    start([])
    expect create(ann, mixed_charter()).text_at("id") == id
    expect scenarios.stored_rows("games").size == 1
  })
}

test "a game shows its houses, its rulers and its people" {
  with_server(() => {
    game = gather(mixed_charter())
    (guest, path) = (game.guest(), game.path)
    shown = guest.get(path)
    expect shown.text_at("host") == "ann" and shown.text_at("houses.1.player") == "bo"
    expect shown.text_at("realms.2.titles.1.name") == "Duchy of Fenmoor"
    expect shown.int_at("realms.2.titles.1.holder.house") == 2
    expect guest.get("/games").json_at("games.0") == shown.body

    expect guest.get("{path}/people").int_at("people.size") == 42
    expect guest.get("{path}/people?house=1&alive=true").int_at("people.size") == 9
    expect guest.get("{path}/people?alive=false").int_at("people.size") == 6
  })
}

test "a bad charter is refused" {
  with_server(() => {
    ann = sign_up("ann")
    expect create(anonymous(), mixed_charter()).status() == 401
    expect create(ann, mixed_charter(years: 201)).text_at("field") == "years"
    expect create(ann, Draft { name: "Empty", seed: none, years: none, realms: [] })
        .text_at("field")
      == "realms"

    var unknown_law = mixed_charter()
    unknown_law.realms[1].law.order = "tallest"
    expect create(ann, unknown_law).text_at("field") == "realms[1].law.order"

    repeated = create(ann, mixed_charter().renamed(:land, "brevia"))
    expect repeated.status() == 400 and repeated.text_at("error") == "repeated_name"
  })
}

test "a name that nobody can see is refused" {
  (place, blank) = (
    each(Named.game, Named.first_realm, Named.land),
    each("\u{200b}", "\u{3164}", "\u{200b} \u{feff}"),
  )

  with_server(() => {
    expect refusal(create(sign_up("ann"), mixed_charter().renamed(place, blank)))
      == "400 bad_request"
  })
}

test "names that differ only invisibly are repeats" {
  (place, repeat) = each((Named.second_realm, "Ald\u{200b}mark"), (Named.land, "ald\u{ad}mark"))
  with_server(() => {
    expect refusal(create(sign_up("ann"), mixed_charter().renamed(place, repeat)))
      == "400 repeated_name"
  })
}

test "other names are kept as they were typed, even if they look alike" {
  (at, place, typed) =
    each((0, Named.first_realm, "Ald\u{200c}mark"), (1, Named.second_realm, "\u{410}ldmark"))
  with_server(() => {
    created = create(sign_up("ann"), mixed_charter().renamed(place, typed))
    expect created.status() == 201 and created.text_at("realms.{at}.name") == typed
  })
}

test "a game that was saved with an invisible name still opens, and its year ends" {
  with_server(() => {
    game = begin(mixed_charter())
    game.restart_with(saved => {
      tamper(edit saved, world => world.realms[0].name = "\u{200b}")
      []
    })

    expect game.host.get(game.path).text_at("realms.0.name") == "\u{200b}"
    game.end_year()
  })
}
