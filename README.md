# Heirs and Marriages

A dynasty game, served as a JSON API. Each player guides the ruling house of one invented realm, and
a year passes every day. Marry well, and other realms' crowns will fall to your house. The service
runs the houses that nobody takes.

## Running it

    stet build
    tmp/main

It listens on `HOST`:`PORT` (127.0.0.1:8080), and keeps its data in the folder `DATA` (data). Behind
a domain name, set `HOSTS` to that name.

**The server is meant for a circle of friends.** Anyone who can reach it may sign up. Orders have no
rate limit, though each one saves its whole game, of up to about 300 KB. Two houses together can
lengthen a chronicle without end, by making and breaking a betrothal. Games never expire.

This plays the first year of a solo game, and proposes person 4 to the best match who is willing:

```sh
field() { python3 -c "import json, sys; print(json.load(sys.stdin)['$1'])"; }
TOKEN=$(curl -s 127.0.0.1:8080/join --json '{"name": "ann", "password": "a long password"}' | field token)
api() { route=$1; shift; curl -s "127.0.0.1:8080$route" -H "Authorization: Bearer $TOKEN" "$@"; echo; }

GAME=/games/$(api /games --json '{"name": "Two Crowns", "seed": 7, "realms": [
  {"name": "Aldmark", "law": {"order": "youngest"}},
  {"name": "Brevia", "law": {"order": "eldest", "lands": "divided"}, "lands": ["Fenmoor"]}]}' | field id)
api $GAME/start -X POST
api "$GAME/people?alive=true"
api $GAME/realms/1/succession
PARTNER=$(api $GAME/people/4/matches | python3 -c "import json, sys
print(next(m['person']['id'] for m in json.load(sys.stdin)['matches'] if m.get('answer') == 'willing'))")
api $GAME/proposals --json '{"suitor": 4, "partner": '$PARTNER', "children_join": 0}'
api $GAME/ready --json '{"year": 1200}'
api $GAME/chronicle
```

## The game

**Winning.** The house with the most prestige after the last year wins. A realm's titles earn 48 a
year for their holders' houses: all for the crown, or 24 for it and 24 among its lands. A holder's
spouse from another house earns that house half as much again.

**A year** ends after 24 hours, and sooner only if every player is ready. Betrothed couples who are
of age marry, houses with no player answer their proposals, single nobles may marry by themselves,
children are born, people die, titles pass, and prestige is counted, in that order.

**Luck** comes from the game's seed. If the host doesn't choose one, a 53-bit number is drawn. It's
hidden from the players until the game is over, but wouldn't withstand a determined offline search,
which could find it from the starting families and foretell every death.

**Laws.** The host gives each realm one. Only descendants of its founder, who are *of the blood*, can
inherit there.

| Field | Values, with the default first |
|-|-|
| `order` (required) | `eldest` or `youngest` sibling first, or `seniority`: the oldest of the blood |
| `sexes` | `equal`, `men_first`, `women_first`, `men_only`, `women_only` |
| `lands` | `together`, or `divided` among siblings |
| `adults_only` | `false`, or `true` to pass over anyone under 16 |

**A line of succession** starts with the holder's children, each followed by their own descendants.
Then it takes the holder's ancestors of the blood, nearest first, and lists each one's other
descendants and then the ancestor. Equally near ancestors are ranked as siblings would be. Someone
who can be reached twice keeps the better place. A claim passes through anyone who is dead or barred.
Seniority ranks the same people by age instead, after any preference of sex.

**Divided lands.** Each land is a title with its own line. A holder's first title follows the line
above. A *branch* is an ancestor's child, its *head*, with those who claim through them. If the heir's
branch has sibling branches with claimants, the other titles are dealt to the branches in turn. If it
has none, and its head is dead or barred, they're dealt among the branches of that head's children,
and so on down. A title's line has its branch first, and then everyone else in the usual order.
**A branch's share isn't divided again,** and a lone branch isn't divided if its head is in the line.

**Marriages** join a single man and woman of 16 or over, no closer than cousins. The proposal says
which of their houses the children join. A house with no player refuses a gap of over 15 years, and
gives up the children of a holder or a first in line only to a suitor that it raised.

**Betrothals.** A proposal may name a child. If either is under 16 when it's accepted, the two are
betrothed, and every other proposal that names them lapses. They marry on its terms at the end of the
first year in which both are 16, and nobody is asked again. Until then they marry nobody else, and
earn nothing as spouses. A death ends a betrothal at no cost. The people list shows every player each
one's `betrothal`, with `to`, `children_join`, `made`, `wedding_year` and `forfeit`.

**Breaking a betrothal** costs your house 24 prestige in the year that it was made, and 24 more for
each year since, and you need to have that much. It goes to the other house, or is lost if both are
yours. A house with no player never breaks one.

**A noble's matches** are everyone to whom you could propose them now, if their own open proposal
were withdrawn. Each has a `person`, an `age`, a `wedding_year`, and `claims`: a `title` and a
`position` for each title that they hold (0) or are in line for. The best position comes first. If
their house has no player, `answer` says what it would do as things stand, with no rival suitor:
`too_far_apart` in age, `keeps_children` if it only agrees to the children joining it, or `willing`.

**Don't put off an answer for a noble of 26 or over, or you may lose the match.** From that age until
40, your single nobles may marry gentry by themselves as a year ends, so that your house outlives
your absence. Only a betrothal or your own house's proposal holds them back. Other houses' proposals
to them lapse with the wedding.

**Guardians.** A child's guardian may be an adult of any house, and serves until one of them dies or
the child is 16. A child counts as raised by that house after four years or more with the guardian,
and only if the guardian is alive when the child turns 16. But half of what a child's titles earn
goes to the guardian's house. With no guardian, it's lost.

**Renouncing** bars an adult in one realm, and passes on any titles that they hold there. Their
children keep their claims. Once the year has ended, it lasts for good.

**Taking back a renunciation** is free until then. Your noble has their claim in that realm again,
gains its titles if they're vacant and the law allows, and may renounce again. Nobody is unseated, so
**an abdication can't be taken back while someone else holds the title.** The reply's `entries` are a
`renunciation_withdrawn`, and then a `succession` for each title gained. It's refused with 409
`not_renounced` if no renunciation of theirs stands in that realm. It gets 409 `too_late` if its year
has ended, if someone else holds a title that it gave up, or if it was saved by a release without
this route.

**A house may take back ten renunciations a year,** over all its nobles and realms. After that, one
that isn't refused for another reason gets 409 `too_many`, and the renunciation stands. Refused
requests don't count, and renouncing has no limit.

**You can choose your heir this way.** Have your nobles who stand ahead of them renounce, let the
ruler abdicate, and then take the others' renunciations back. The new holder stays, and only the old
ruler's claim is lost. The same steps can keep divided lands together.

## Routes

Sign up with `POST /join` or log in with `POST /login`, and send the token with every other request.
`POST /logout` ends a session, and `DELETE /me` deletes the account. People, houses and realms have
numbers for ids. A refusal has an `error` code and a `message`.

| Route | Body or query | |
|-|-|-|
| `POST /games` | `name`, `realms`, and optionally `years` (60), `seed` | Host a game, as house 0 |
| `GET /games`, `GET /games/:id` | | Standings, titles, the deadline and the invitation |
| `POST /games/:id/players` | `invitation`, and optionally `house` | Join before it starts |
| `DELETE /games/:id/players/me` | | Leave |
| `POST /games/:id/start` | | Start it, as the host |
| `POST /games/:id/ready` | `year`, and `ready: false` to take it back | Agree to end the year |
| `GET /games/:id/people` | `house`, `alive` | The family trees |
| `GET /games/:id/people/:person/matches` | | To whom you could propose your own noble |
| `GET /games/:id/realms/:realm/succession` | | Each title's line, with reasons |
| `GET /games/:id/chronicle` | `since` a year, `limit`, `from` a page's `next` | What has happened |
| `GET /games/:id/proposals` | | Your house's open proposals. A finished game has none |
| `POST /games/:id/proposals` | `suitor`, `partner`, `children_join` | Propose |
| `POST /games/:id/proposals/:proposal/accept` | | Hold the wedding at once, or betroth them |
| `DELETE /games/:id/proposals/:proposal` | | Withdraw or decline |
| `DELETE /games/:id/betrothals/:person` | | Break your own noble's betrothal |
| `POST /games/:id/wardships` | `ward`, `guardian` | Name a guardian |
| `POST /games/:id/renunciations` | `person`, `realm` | Renounce or abdicate |
| `DELETE /games/:id/renunciations/:person/:realm` | | Take back your own noble's renunciation of this year |

A game has 2 to 8 realms with up to 4 lands each, and lasts up to 200 years. A member can be in 20
games at once, including finished ones that they haven't left.

A name can't be blank, and two of a game's realms or lands can't have the same one, which gets 400
`repeated_name`. Invisible characters (Unicode's default ignorables) count for nothing in either
test, but a name is kept as it was typed, and they count toward its limit of 40 characters. Marks of
text direction are refused. Letters that only look alike, such as a Latin and a Cyrillic A, count as
different.

## What's proved, and what's tested

Proved of the game's own code. A proof doesn't rule out a panic, unless it says so.
- **Who is in line.** A line of succession has every living, eligible person but the holder, once
  each, and nobody else. To be of the blood is to descend from the realm's founder, and nobody's
  parents or blood ever change.
- **In what order.** A line is in the order that its law gives above, with each person at the best of
  all their routes, and divided lands are dealt as described. `src/line_order.stet` and
  `src/dealing_spec.stet` state those rules for the prover.
- **Who holds a title.** In every saved game, each holder is living and eligible, and no title is
  vacant while anyone could hold it. The step that passes titles on gives each to the first in its
  line, or gives a vacant one back to its last holder if they're eligible again. That no other step
  picks an heir is only tested.
- **Deaths** that are handled together give the same heirs in any order. That all of a year's deaths
  are handled together is only tested.
- **A year can always end.** Once its day is up or everyone is ready, working out the next year
  finishes and can't panic, whatever was ordered and whoever has left. This leaves out a game with
  over four billion people or 2^63 prestige, and running out of memory or time. That the daily job
  runs, and saves the year with its chronicle, is only tested.
- **Orders.** The game refuses an order exactly when one of its listed reasons applies. The list is
  `refusal_of`, in `src/order_refusals.stet`.
- **Waiting for an answer.** If your house's proposal for a noble is still open once the unplayed
  houses have answered theirs, that noble doesn't marry by themselves at that year's end, and isn't
  picked as anyone's spouse. That's proved of the step in which nobles find their own matches. That
  no other step marries them unasked, or drops the proposal without a refusal, a wedding or a
  betrothal, is only tested.
- **Betrothals.** In every saved game, nobody has two betrothals, or both a betrothal and a living
  spouse. That the wedding comes in the right year, and that a death does end one, is only tested.
- **Prestige** is never below 0.
- **Taking back a renunciation** lifts that one, and leaves every other standing.
- **Who is in a list of matches.** You get one for your own living noble in a game that's under way,
  and for nobody else. It names exactly those to whom you could propose that noble, if their own open
  proposal were withdrawn.
- **Who sees a game.** Only its players, someone with its invitation, and the server's own year ends
  and checks can open it.
- **Secrets.** A player's view of a game doesn't depend on a drawn seed before the game is over, or
  on a proposal between two other houses. Nor does whether or why their order is refused. A player
  may still draw conclusions, since the starting families and each year's events come from the seed,
  and a noble whom a proposal holds back won't marry by themselves.
- **Open proposals.** A player's view has just the proposals that they could withdraw or decline, and
  so none once the game is over.

Those proofs rest on three things that are only tested:
- Who may marry. The proofs about orders and matches take that from the code.
- That a request is carried out as it was sent, as for the noble and the realm that it names.
- That every reply is made from the player's view, and that the chronicle entries from an order give
  no secret away.

Proved for every route and job, and also checked on every save:
- A holder keeps a title until they die or renounce it.
- A renunciation is only taken back by the player of that noble's house, and never once the year in
  which it was made has ended.
- No house takes back more than ten renunciations in a year.
- Years pass one at a time, and before their deadline only if every remaining player, the caller
  included, has agreed to end that year. That each deadline is a day away is only tested.
- A player joins, leaves and is ready only for themselves, and no game is deleted while anyone else
  is in it.
- A player proposes, renounces and names guardians only for their own house, and can only wed or
  betroth a couple by accepting a proposal that was made to it. **This doesn't cover what happens as
  a year ends.** It's only tested that a year's end makes nobody renounce, and makes no match for a
  played house but to gentry, or as the player proposed or promised.
- A betrothal ends only in its wedding, on its terms, or in a death, or when the player of one of its
  houses pays the whole forfeit. That goes to the other house, if there is one. No house loses
  prestige in any other way.
- A game's seed never changes.

The proofs trust the server library's sign-in and store. What they assume of a saved game is checked
as it's read from disk.

Only checked on every save: the chronicle isn't rewritten, a deleted game's is queued to be cleared,
no change clears over 1,000 entries, and a member is in at most 20 games.

Only tested:
- The replies that show a line, and the heirs in whole games. They're compared with a separate, slow
  model, as are lines in heavily intermarried families of several realms.
- A match's claims, answer and wedding year, and the order of the list. Claims are compared with the
  slow model, and answers with what the house then does.
- That a renunciation can be taken back all through its year, that a ruler then regains the titles
  that they left vacant, and that an abdication is too late once a title has passed.
- That a house gets its full ten take-backs each year.
- That you can leave a game however long its chronicle is, and that the chronicle is then cleared.
  `slow/flood.stet`, which the gate doesn't run, tries that at full size and with the server's memory
  full.
- Which names are blank or repeated.
- The explanations, and the chronicle's words.
- That orders and reads never panic.
- That another house's proposal never decides whether your noble marries by themselves.
- That an open proposal isn't dropped by a third house, or by a year's end before its time.
- Who is born and who dies, guardians' effects and what titles earn.
- That the same seed and orders give the same history, and that games survive crashes and races.
