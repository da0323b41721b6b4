# Heirs and Marriages

Heirs and Marriages is a dynasty game for a group of friends, and this is its server, which has a
JSON API. Each player guides the ruling house of one invented realm, and a year passes every day.
Marry well, and other realms' crowns will fall to your house. The server runs the houses that nobody
takes.

## Running it

Build the server, and start it:

    stet build
    tmp/main

It listens on `HOST`:`PORT` (127.0.0.1:8080), and keeps its data in the folder `DATA` (data). Behind
a domain name, set `HOSTS` to that name.

### A first game

Run this in another terminal, while the server is new. It signs Ann up, starts a solo game, proposes
her person 4 to the best match who is willing, and ends the first year.

```sh
field() { python3 -c "import json, sys; print(json.load(sys.stdin)['$1'])"; }
TOKEN=$(curl -s 127.0.0.1:8080/join --json '{"name": "ann", "password": "a long password"}' | field token)
api() { route=$1; shift; curl -s "127.0.0.1:8080$route" -H "Authorization: Bearer $TOKEN" "$@"; echo; }

GAME=/games/$(api /games --json '{"name": "Two Crowns", "seed": 7, "realms": [
  {"name": "Aldmark", "law": {"order": "youngest"}},
  {"name": "Brevia", "law": {"order": "eldest", "lands": "divided"}, "lands": ["Fenmoor"]}]}' | field id)
api $GAME/start -X POST
api "$GAME/people?alive=true"
api $GAME/realms/1/succession
PARTNER=$(api $GAME/people/4/matches | python3 -c "import json, sys
print(next(m['person']['id'] for m in json.load(sys.stdin)['matches'] if m.get('answer') == 'willing'))")
api $GAME/proposals --json '{"suitor": 4, "partner": '$PARTNER', "children_join": 0}'
api $GAME/ready --json '{"year": 1200}'
api $GAME/chronicle
```

It prints six replies, each as a line of JSON:

1. The game has started in 1200. Ann plays House Montclair, and nobody plays House Corwen.
2. The living people include person 4, Bertram Montclair, who is 23 and single.
3. Edmund Corwen holds the Crown of Brevia, and his daughter Theodora is "First, ahead of Leopold
   Corwen, as Theodora Corwen is older than Leopold Corwen."
4. Bertram has been proposed to Edith Corwen, who is person 23.
5. Ann is the only player, so the year ends once she's ready. It's 1201, and each house has 48
   prestige.
6. The chronicle tells of 1200. Edith is under 16, so she and Bertram are betrothed, to marry as
   1202 ends. Theodora marries, Edmund dies, and she inherits his crown.

### Limits for whoever runs a server

- **Anyone who can reach the server may sign up,** so keep it to people whom you trust. Orders have
  no rate limit, though each one saves its whole game, of up to about 300 KB. Games never expire.
- **A flooded chronicle can fill the server's memory,** which blocks new orders in every game until
  that game is deleted. Two houses together can lengthen a chronicle without end, by making and
  breaking a betrothal.
- **Leaving can still fail on a server that has too little memory for its data,** with 507 or 503,
  though the server keeps a small reserve for it.

## The game

**Winning.** The house with the most prestige after the last year wins. A realm's titles earn 48 a
year for their holders' houses: all for the crown, or 24 for it and 24 among its lands. A holder's
spouse from another house earns that house half as much again.

**A year** ends after 24 hours, and sooner only if every player is ready. Betrothed couples who are
of age marry, houses with no player answer their proposals, single nobles may marry by themselves,
children are born, people die, titles pass, and prestige is counted, in that order.

**Luck** comes from the game's seed. If the host doesn't choose one, a 53-bit number is drawn. It's
hidden from the players until the game is over, but wouldn't withstand a determined offline search,
which could find it from the starting families and foretell every death.

**Laws.** The host gives each realm one. Only descendants of its founder, who are *of the blood*, can
inherit there.

| Field | Values, with the default first |
|-|-|
| `order` (required) | `eldest` or `youngest` sibling first, or `seniority`: the oldest of the blood |
| `sexes` | `equal`, `men_first`, `women_first`, `men_only`, `women_only` |
| `lands` | `together`, or `divided` among siblings |
| `adults_only` | `false`, or `true` to pass over anyone under 16 |

**A line of succession** starts with the holder's children, each followed by their own descendants.
Then it takes the holder's ancestors of the blood, nearest first, and lists each one's other
descendants and then the ancestor. Equally near ancestors are ranked as siblings would be. Someone
who can be reached twice keeps the better place. A claim passes through anyone who is dead or barred.
Seniority ranks the same people by age instead, after any preference of sex.

**Divided lands.** Each land is a title with its own line. A holder's first title follows the line
above. A *branch* is an ancestor's child, its *head*, with those who claim through them. If the heir's
branch has sibling branches with claimants, the other titles are dealt to the branches in turn. If it
has none, and its head is dead or barred, they're dealt among the branches of that head's children,
and so on down. A title's line has its branch first, and then everyone else in the usual order.
**A branch's share isn't divided again,** and a lone branch isn't divided if its head is in the line.

**Marriages** join a single man and woman of 16 or over, no closer than cousins. The proposal says
which of their houses the children join. A house with no player refuses a gap of over 15 years, and
gives up the children of a holder or a first in line only to a suitor that it raised.

**Betrothals.** A proposal may name a child. If either is under 16 when it's accepted, the two are
betrothed, and every other proposal that names them lapses. They marry on its terms at the end of the
first year in which both are 16, and nobody is asked again. Until then they marry nobody else, and
earn nothing as spouses. A death ends a betrothal at no cost. The people list shows every player each
one's `betrothal`, with `to`, `children_join`, `made`, `wedding_year` and `forfeit`.

**Breaking a betrothal** costs your house 24 prestige in the year that it was made, and 24 more for
each year since, and you need to have that much. It goes to the other house, or is lost if both are
yours. A house with no player never breaks one.

**A noble's matches** are everyone to whom you could propose them now, if their own open proposal
were withdrawn. Each has a `person`, an `age`, a `wedding_year`, and `claims`: a `title` and a
`position` for each title that they hold (0) or are in line for. The best position comes first. If
their house has no player, `answer` says what it would do as things stand, with no rival suitor:
`too_far_apart` in age, `keeps_children` if it only agrees to the children joining it, or `willing`.

**Don't put off an answer for a noble of 26 or over, or you may lose the match.** From that age until
40, your single nobles may marry gentry by themselves as a year ends, so that your house outlives
your absence. Only a betrothal or your own house's proposal holds them back. Other houses' proposals
to them lapse with the wedding.

**Guardians.** A child's guardian may be an adult of any house, and serves until one of them dies or
the child is 16. A child counts as raised by that house after four years or more with the guardian,
and only if the guardian is alive when the child turns 16. But half of what a child's titles earn
goes to the guardian's house. With no guardian, it's lost.

**Renouncing** bars an adult in one realm, and passes on any titles that they hold there. Their
children keep their claims. Once the year has ended, it lasts for good.

**Taking back a renunciation** is free until then. Your noble has their claim in that realm again,
gains its titles if they're vacant and the law allows, and may renounce again. Nobody is unseated, so
**an abdication can't be taken back while someone else holds the title.** The reply's `entries` are a
`renunciation_withdrawn`, and then a `succession` for each title gained. It's refused with 409
`not_renounced` if no renunciation of theirs stands in that realm. It gets 409 `too_late` if its year
has ended, if someone else holds a title that it gave up, or if it was saved by a release without
this route.

**A house may take back ten renunciations a year,** over all its nobles and realms. After that, one
that isn't refused for another reason gets 409 `too_many`, and the renunciation stands. Refused
requests don't count, and renouncing has no limit.

**You can choose your heir this way.** Have your nobles who stand ahead of them renounce, let the
ruler abdicate, and then take the others' renunciations back. The new holder stays, and only the old
ruler's claim is lost. The same steps can keep divided lands together.

## Routes

Sign up with `POST /join` or log in with `POST /login`, and send the token with every other request.
`POST /logout` ends a session, and `DELETE /me` deletes the account. People, houses and realms have
numbers for ids. A refusal has an `error` code and a `message`.

| Route | Body or query | |
|-|-|-|
| `POST /games` | `name`, `realms`, and optionally `years` (60), `seed` | Host a game, as house 0 |
| `GET /games`, `GET /games/:id` | | Standings, titles, the deadline and the invitation |
| `POST /games/:id/players` | `invitation`, and optionally `house` | Join before it starts |
| `DELETE /games/:id/players/me` | | Leave |
| `POST /games/:id/start` | | Start it, as the host |
| `POST /games/:id/ready` | `year`, and `ready: false` to take it back | Agree to end the year |
| `GET /games/:id/people` | `house`, `alive` | The family trees |
| `GET /games/:id/people/:person/matches` | | To whom you could propose your own noble |
| `GET /games/:id/realms/:realm/succession` | | Each title's line, with reasons |
| `GET /games/:id/chronicle` | `since` a year, `limit`, `from` a page's `next` | What has happened |
| `GET /games/:id/proposals` | | Your house's open proposals. A finished game has none |
| `POST /games/:id/proposals` | `suitor`, `partner`, `children_join` | Propose |
| `POST /games/:id/proposals/:proposal/accept` | | Hold the wedding at once, or betroth them |
| `DELETE /games/:id/proposals/:proposal` | | Withdraw or decline |
| `DELETE /games/:id/betrothals/:person` | | Break your own noble's betrothal |
| `POST /games/:id/wardships` | `ward`, `guardian` | Name a guardian |
| `POST /games/:id/renunciations` | `person`, `realm` | Renounce or abdicate |
| `DELETE /games/:id/renunciations/:person/:realm` | | Take back your own noble's renunciation of this year |

A game has 2 to 8 realms with up to 4 lands each, and lasts up to 200 years. A member can be in 20
games at once, including finished ones that they haven't left.

A name can't be blank, and two of a game's realms or lands can't have the same one, which gets 400
`repeated_name`. Invisible characters (Unicode's default ignorables) count for nothing in either
test, but a name is kept as it was typed, and they count toward its limit of 40 characters. Marks of
text direction are refused. Letters that only look alike, such as a Latin and a Cyrillic A, count as
different.

## How sure each rule is

The rules are listed from the surest to the least sure. These commands run the proofs and the tests:

    stet prove --thorough
    stet test --thorough --scripts

### Proved for every route and job, and also checked on every save

- A holder keeps a title until they die or renounce it.
- Only a noble's own player takes back their renunciation, and only in the year that it was made. No
  house takes back more than ten in a year.
- A betrothal ends only in its wedding, on its terms, in a death, or when one of its players pays
  the whole forfeit, which goes to any other house in it. No house loses prestige in another way.
- Within a year, a player proposes, accepts, renounces and names guardians only for their own house.
- Years pass one at a time, and early only if every remaining player is ready.
- A player joins, leaves and is ready only for themselves, and no game is deleted while anyone else
  is in it.
- A game's seed never changes.

### Proved of the game's code

The proofs trust the library's sign-in and store, and rule out a panic only where that's said. What
they assume of a saved game is checked as it's read from disk.

- **Lines.** A line has just the living, eligible people other than the holder, once each, in its
  law's order. Divided lands are dealt as described. To be of the blood is to descend from the
  founder.
- **Titles.** Each holder is living and eligible, and no title is vacant while anyone could hold it.
  The step that passes titles on picks the first in line, unless a vacant title's last holder is
  eligible again. Deaths that are handled together give the same heirs in any order.
- **Marriages.** Nobody has two betrothals, or a betrothal and a living spouse. The step in which
  nobles marry by themselves leaves out anyone for whom their own house still has a proposal open.
- **Orders.** The game refuses one exactly when `src/order_refusals.stet` gives a reason. Taking
  back a renunciation lifts only that one. Prestige is never below 0.
- **Lists.** You get matches for just your own living nobles, and they're exactly those to whom you
  could propose that noble, with any open proposal of theirs withdrawn. Your view of a game has just
  the proposals that you could withdraw or decline.
- **Years.** Working out the next year always finishes and can't panic, short of four billion
  people, 2^63 prestige, or running out of memory or time.
- **Secrets.** Only its players, someone with its invitation and the server's own year ends and
  checks can open a game. Your view of it, and your orders' refusals, don't depend on a hidden seed
  or on a proposal between two other houses. You may still guess at those from what happens.

### Only checked on every save

- A member is in at most 20 games.
- A chronicle isn't rewritten. A deleted game's is queued to be cleared, 1,000 entries at a time.

### Only tested

Any rule that isn't above is only tested, including these:

- **Requests.** Each is carried out as it was sent, and none panics. Games survive crashes and
  races.
- **Lines and titles.** The lines in replies and the heirs in whole games agree with a separate,
  slow model. A year's deaths are all handled together, and no other step picks an heir.
- **Marriages.** The right people may marry, which the proofs on orders and matches take from the
  code. Weddings come in the right year, and a death ends a betrothal. No other step marries a
  held-back noble unasked, a rival's proposal holds nobody back, and no proposal is dropped too
  soon.
- **Orders.** A year's end makes nobody renounce, and marries a player's noble only to gentry or as
  that player proposed or promised. A house gets all ten take-backs, all through the year. A ruler
  regains titles that they left vacant, and is too late for one that has passed.
- **Lists.** Each match has the right claims, answer, wedding year and place.
- **Years.** The daily job ends and saves each year, and deadlines are a day apart. The same seed
  and orders give the same history. Births, deaths, guardians and earnings follow their rules.
- **Secrets.** Every reply is made from the player's view, and an order's chronicle entries give no
  secret away.
- **Words.** Blank and repeated names are refused, and the explanations and the chronicle read
  rightly.
- **Leaving.** You can leave however long the chronicle is, and it's then cleared.

`slow/flood.stet` also tries leaving at full size, and with the server's memory full. It takes about
a quarter of an hour, so the commands above leave it out. Run it from the project's top:

    stet build
    DATA=$(mktemp -d) PROGRAM=$PWD/tmp/main PORT=8091 URL=http://127.0.0.1:8091 stet run slow/flood.stet
