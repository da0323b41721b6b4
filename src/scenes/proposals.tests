// Proposals, and whom they hold back from marrying by themselves.
import tasks
import server/scenarios { kill, start }
import ../main { with_server }
import ../world { PersonId }
import ./drafts { mixed_charter, plain_charter }
import ./table { begin, refusal }

with scenarios

test "a proposal outlasts a crash, and only the other player can accept it" {
  with_server(() => {
    game = begin(mixed_charter())
    made = game.propose(game.host, game.couple(with_house: 1), children_join: 0)
    kill()
    start([])
    expect game.guest().get("{game.path}/proposals").int_at("proposals.0.partner.house") == 1
    expect game.accept(game.host, made).status() == 403

    wedding = game.accept(game.guest(), made)
    expect wedding.text_at("entries.0.kind") == "wedding"
    expect game.chronicle().contains(wedding.text_at("entries.0.text"))
    expect game.host.get("{game.path}/proposals").int_at("proposals.size") == 0
  })
}

test "a proposal that's accepted and withdrawn at once is only one of those" {
  with_server(() => {
    game = begin(mixed_charter())
    made = game.propose(game.host, game.couple(with_house: 1), children_join: 1)
    replies = simulate(only: [], () => {
      tasks.map_index(2, at => {
        if at == 0 { game.accept(game.guest(), made) } else { game.cancel(game.host, made) }
      })
    })

    is_wed = game.chronicle().contains("marries")
    expect replies.map(reply => reply.status()) == if is_wed { [200, 404] } else { [404, 204] }
  })
}

test "a finished game lists no proposals, and still refuses to answer one" {
  with_server(() => {
    game = begin(plain_charter(seed: 1, years: 1))
    made = game.propose(game.guest(), (18, 4), children_join: 1)
    game.end_year()
    expect game.host.get(game.path).text_at("status") == "over"

    for player in game.players() {
      expect player.get("{game.path}/proposals").body == `{"proposals":[]}`
      for reply in [game.accept(player, made), game.cancel(player, made)] {
        expect reply.status() == 409 and reply.text_at("error") == "game_over"
      }
    }
  })
}

// With this seed and no orders, Ann's Aldous (4) marries as 1203 ends. Emma (19) is Bo's.
test "a noble marries by themselves though a rival has proposed to them" {
  year_made = each(1203, 1202)
  with_server(() => {
    game = begin(plain_charter(seed: 1))
    game.play_until(year_made)
    made = game.propose(game.guest(), (19, 4), children_join: 1)
    game.play_until(1203)
    expect game.proposal_counts() == [1, 1]

    game.end_year()
    expect game.spouse_of(4) == "Elspeth Greaves" and game.spouse_of(19) is none
    expect game.proposal_counts() == [0, 0]
    expect game.accept(game.host, made).status() == 404

    chronicle = game.chronicle()
    expect chronicle.contains("Elspeth Greaves. Their children will belong to House Montclair.")

    // It's just as if nobody had proposed, so there's no entry for the lapse.
    twin = game.twin(plain_charter(seed: 1))
    twin.play_until(1204)
    expect chronicle.body == twin.chronicle().body
  })
}

// Aldous is the suitor of Bo's Emma, or the partner of his cousin Adela (8).
test "a noble waits for the answer to their own house's proposal" {
  (couple, counts) = each(((4, 19), [1, 1]), ((8, 4), [1, 0]))
  with_server(() => {
    game = begin(plain_charter(seed: 1))
    game.play_until(1203)
    expect game.propose(game.host, couple, children_join: 0).status() == 201
    game.end_year()
    expect game.spouse_of(4) is none and game.proposal_counts() == counts
  })
}

// Emeric (4) is Ann's, and Petra (18) is Bo's.
test "a suitor whose partner marries by themselves stays single for that year" {
  has_proposed = each(false, true)
  with_server(() => {
    game = begin(plain_charter(seed: 84))
    game.play_until(1204)
    if has_proposed {
      expect game.propose(game.guest(), (18, 4), children_join: 1).status() == 201
    }

    game.end_year()
    expect game.spouse_of(4) == "Hedwig Holt" and game.proposal_counts() == [0, 0]
    expect game.spouse_of(18) == if has_proposed { none } else { some("Anselm Pell") }
  })
}

// Bo's Hedwig (27) is betrothed to Bertram Lisle (41) as 1203 ends, and then dies in the plague.
test "a suitor whose partner is betrothed to another stays single for that year" {
  with_server(() => {
    game = begin(plain_charter(seed: 1))
    game.play_until(1203)
    expect game.propose(game.host, (4, 27), children_join: 0).status() == 201
    expect game.propose(game.guest(), (27, 41), children_join: 1).status() == 201
    game.end_year()
    expect game.entries(1203)
      .any(entry => entry.kind is :betrothal and entry.people == [PersonId(27), PersonId(41)])
    expect game.person(27).died == 1203
    expect game.spouse_of(4) is none and game.proposal_counts() == [0, 0]
  })
}

test "a suitor is free at once if another proposal's wedding takes their partner" {
  with_server(() => {
    game = begin(plain_charter(seed: 1))
    game.play_until(1203)
    expect game.propose(game.host, (4, 19), children_join: 0).status() == 201
    expect game.propose(game.guest(), (19, 33), children_join: 1).status() == 201
    game.end_year()
    weddings = game.entries(1203).filter(entry => entry.kind is :wedding)
    expect weddings[0].text.starts_with("Emma Harrow marries Edmund Lisle.")
    expect weddings[1].text.starts_with("Aldous Montclair marries Elspeth Greaves.")
  })
}

test "a proposal lapses at the end of the year after it's made" {
  year = each(1201, 1202)
  with_server(() => {
    game = begin(plain_charter(seed: 1))
    made = game.propose(game.host, (5, 19), children_join: 0)
    game.play_until(year)
    if year == 1201 {
      expect game.proposal_counts() == [1, 1] and game.accept(game.guest(), made).status() == 200
    } else {
      expect game.proposal_counts() == [0, 0]
      expect refusal(game.accept(game.guest(), made)) == "404 no_such_proposal"
    }
  })
}
