import random { Rng }
import ./charter { RealmCharter }
import ./herald
import ./law { Law }
import ./line_views
import ./samples { twin_realms }
import ./world { Marriage }

// When each game of these tests starts.
pub const noon = Moment.epoch() + 12h

// Ann and Bo play, and the third house has no player.
pub fn new_game(law: Law, other_law: Law, seed: Seed) -> Game {
  realms = twin_realms(law) + [RealmCharter { name: "Corvane", law: other_law }]
  host = Player { member: "ann", name: "Ann", house: HouseId(0) }
  var game = Game(Charter { name: "Test", realms }, seed, "code", host)
  game.join("bo", "Bo", none)
  _ = game.start("ann", noon)
  game
}

// Lets a test of the store's rules make a change that no method of Game would.
pub fn tamper(edit game: Game, change: fn(edit World)) { change(edit game.world) }

fn random_command(world: World, edit rng: Rng) -> Command {
  living = world.living()
  (one, other) = (rng.choice(living) else PersonId(0), rng.choice(living) else PersonId(0))
  proposal = rng.choice(world.proposals)?.id else "missing"
  betrothed = rng.choice(world.betrothals.flat_map(promise => [promise.suitor, promise.partner]))
  recent = rng.choice(world.recent_renunciations)
  match rng.below(30) {
    0 => :renounce(one, RealmId(rng.below(4)))
    1 => :cancel(proposal)
    2..=4 => :accept(proposal)
    5..=7 => :name_guardian(one, other)
    8 => :break_betrothal(betrothed else one)
    9 => :take_back(recent?.person else one, recent?.realm else RealmId(0))
    else => :propose("{rng.next()}", one, other, HouseId(rng.below(3)))
  }
}

pub fn give_orders(edit game: Game, edit rng: Rng) -> List<Entry> {
  var entries = List<Entry>()
  for turn in 0..60 {
    command = random_command(game.world, edit rng)
    entries += game.obey(["ann", "bo"][turn % 2], command) catch _ { [] }
  }

  entries
}

// Plays to the end with random commands, and returns the chronicle. After each year it calls
// `inspect` with the world before that year's end and after it.
fn play_out(edit game: Game, inspect: fn(World, World)) -> List<Entry> {
  var rng = random.new(game.world.seed), entries = List<Entry>()
  while game.year_ends() is some(deadline) {
    entries += give_orders(edit game, edit rng)
    before = copy game.world
    entries += game.end_year_if_due(deadline)
    inspect(before, game.world)
  }

  entries
}

// Has each player try to propose everyone in their house, so that many proposals overlap.
fn court_everyone(edit game: Game, edit rng: Rng) {
  singles = game.world.living().filter(id => game.world.spouse(id) is none)
  for player in copy game.players {
    for suitor in singles {
      for partner in rng.sample(singles, min(singles.size, 4)) {
        house = game.world.person(partner).house else continue
        _ = game.obey(player.member, :propose("{rng.next()}", suitor, partner, house)) catch _ {
          []
        }
      }
    }
  }
}

test "a year ends whoever leaves, and whatever they had proposed" (law: Law, seed: Seed) {
  var game = new_game(law, law, seed), rng = random.new(seed)
  for _ in 0..10 {
    court_everyone(edit game, edit rng)
    deadline = game.year_ends() else panic("the game ended early")
    for leavers in [["ann"][..], ["bo"][..], ["ann", "bo"][..]] {
      var deserted = copy game
      for member in leavers { deserted.leave(member) }
      _ = deserted.end_year_if_due(deadline)
      expect deserted.world.year == game.world.year + 1
    }

    _ = game.end_year_if_due(deadline)
  }
}

// Calls `inspect` with games that are full of proposals, and that one player may have just left.
fn with_courtships(law: Law, seed: Seed, inspect: fn(Game)) {
  var game = new_game(law, law, seed), rng = random.new(seed)
  for _ in 0..10 {
    for leavers in [["ann"][..], ["bo"][..], []] {
      var trial = copy game
      court_everyone(edit trial, edit rng)
      for member in leavers { trial.leave(member) }
      inspect(trial)
    }

    _ = pass_day(edit game)
  }
}

pub fn pass_day(edit game: Game) -> List<Entry> {
  game.end_year_if_due(game.year_ends() else panic("the game ended early"))
}

fn next_world(take game: Game) -> World {
  _ = pass_day(edit game)
  game.world
}

// Whether `id` has married since the world was `was`, as one of its proposals asked.
fn wed_as_proposed(was: World, now: World, id: PersonId) -> Bool {
  spouse = now.person(id).marriage?.spouse
  was.proposals.any(open => {
    open.suitor == id and open.partner == spouse or open.partner == id and open.suitor == spouse
  })
}

fn wed_unasked(was: World, now: World, id: PersonId) -> Bool {
  now.person(id).marriage != was.person(id).marriage and not wed_as_proposed(was, now, id)
}

test "a proposal to a player outlasts its year, but for a death, a wedding or a betrothal" (
  law: Law,
  seed: Seed,
) {
  with_courtships(law, seed, game => {
    var later = copy game
    entries = pass_day(edit later)
    betrothed =
      entries.filter(entry => entry.kind is :betrothal).flat_map(entry => copy entry.people)
    (was, now) = (game.world, later.world)
    for open in was.proposals {
      if not game.players.any(player => was.person(open.partner).house == player.house) { continue }

      is_ended = [open.suitor, open.partner].any(id => {
        not now.person(id).is_alive() or wed_as_proposed(was, now, id) or betrothed.has(id)
      })

      is_between_houses = was.person(open.suitor).house != was.person(open.partner).house
      has_lapsed = is_between_houses and wed_unasked(was, now, open.partner)
      expect now.proposals.has(open) == not (is_ended or has_lapsed)
    }
  })
}

test "other houses' proposals don't change which of a player's nobles marry by themselves" (
  law: Law,
  seed: Seed,
) {
  with_courtships(law, seed, game => {
    (was, now) = (game.world, next_world(game))
    for player in game.players {
      nobles = was.living().filter(id => was.person(id).house == player.house)
      var left_alone = copy game
      left_alone.world.proposals.retain(open => {
        nobles.has(open.suitor) or not nobles.has(open.partner)
      })

      otherwise = next_world(left_alone)
      expect nobles.filter(id => wed_unasked(was, now, id))
        == nobles.filter(id => wed_unasked(was, otherwise, id))
    }
  })
}

test "nobody marries unasked while their own house's proposal awaits its answer" (
  law: Law,
  seed: Seed,
) {
  with_courtships(law, seed, game => {
    var later = copy game
    entries = pass_day(edit later)
    (was, now) = (game.world, later.world)
    for open in was.proposals {
      couple = [open.suitor, open.partner]
      is_refused = entries.any(entry => entry.kind is :rejection and entry.people == couple)
      if is_refused or couple.any(id => wed_as_proposed(was, now, id)) { continue }
      for id in couple.filter(id => was.person(id).house == was.person(open.suitor).house) {
        expect now.person(id).marriage == was.person(id).marriage
      }
    }
  })
}

test "random play leaves a sound world, and repeats exactly" (
  law: Law,
  other_law: Law,
  seed: Seed,
) {
  var game = new_game(law, other_law, seed), again = new_game(law, other_law, seed)
  entries = play_out(edit game, (_, _) => {})
  expect entries == play_out(edit again, (_, _) => {}) and game == again
  expect entries.map(entry => entry.year).is_sorted() and entries.last()?.kind == :victory

  world = game.world
  for id in world.living() {
    if world.spouse(id) is some(spouse) { expect world.spouse(spouse) == id }
  }

  // Everyone of the blood is accounted for, as the holder, in line or passed over.
  for at in 0..world.realms.size {
    view = line_views.of_realm(world, RealmId(at))
    royals = world.living().filter(id => world.person(id).blood.has(RealmId(at)))
    for title in view.titles {
      var shown =
        title.line.map(place => place.person.id) + view.passed_over.map(one => one.person.id)
      if title.holder is some(holder) { shown.push(holder.id) }
      expect shown.sorted() == royals
    }
  }
}

test "in real games, the heirs and the lines that players are shown are the herald's" (
  law: Law,
  other_law: Law,
  seed: Seed,
) {
  var game = new_game(law, other_law, seed)
  _ = play_out(edit game, (was, now) => {
    // Titles pass in the old year, and any that are then vacant are tried again in the new one.
    heirs = herald.holders(was, World { ..now, year: was.year })
    for at, title in now.titles {
      expect title.holder().map(id => Int(id)) == (heirs[at] else herald.holders(was, now)[at])
    }

    if now.year % 20 == 0 { expect_the_heralds_lines(now) }
  })
}

fn expect_the_heralds_lines(world: World) {
  for at in 0..world.realms.size {
    realm = RealmId(at)
    of_the_blood = world.everyone().filter(id => world.person(id).blood.has(realm))
    expect Set.of(of_the_blood.map(id => Int(id))) == herald.royals(world, realm)
    for title in line_views.of_realm(world, realm).titles {
      expect title.line.map(place => Int(place.person.id)) == herald.line(world, title.id)
    }
  }
}

// The rule in conditions.stet leaves out a year's end, when unplayed houses give their answers.
test "a year's end marries a player's noble only to gentry, or as that player proposed or promised" (
  law: Law,
  seed: Seed,
) {
  var game = new_game(law, law, seed)
  played = game.players.map(player => some(player.house))
  _ = play_out(edit game, (was, now) => {
    for id in was.living().filter(id => played.has(was.person(id).house)) {
      if now.person(id).marriage == was.person(id).marriage { continue }
      wed = now.person(id).marriage else panic("there's no divorce")
      house = now.person(wed.spouse).house
      is_proposed = was.proposals.any(
        open => (open.suitor, open.partner, open.children_join) == (id, wed.spouse, wed.house)
      )

      is_promised = was.betrothals.any(
        promise => promise.binds(id)
          and promise.binds(wed.spouse)
          and promise.children_join == wed.house
      )

      expect house is none or is_promised or is_proposed and not played.has(house)
    }
  })
}

test "in real games, each betrothal lasts until its wedding is due or one of its two dies" (
  law: Law,
  seed: Seed,
) {
  var game = new_game(law, law, seed)
  _ = play_out(edit game, (was, now) => {
    for promise in was.betrothals {
      couple = [promise.suitor, promise.partner]
      is_due = couple.all(id => was.year - was.person(id).born >= 16)
      stands = not is_due and couple.all(id => now.person(id).is_alive())
      expect now.betrothals.has(promise) == stands
      for at, id in couple {
        wedding = Marriage { spouse: couple[1 - at], house: promise.children_join }
        expect now.person(id).marriage
          == if is_due { some(wedding) } else { was.person(id).marriage }
      }
    }

    betrothed = now.betrothals.flat_map(promise => [promise.suitor, promise.partner])
    expect Set.of(betrothed).size == betrothed.size
    expect betrothed.all(id => now.person(id).is_alive() and now.spouse(id) is none)
    expect now.proposals.all(
      open => not betrothed.has(open.suitor) and not betrothed.has(open.partner)
    )
    for at, house in was.houses { expect 0 <= house.prestige <= now.houses[at].prestige }
  })
}

// A renunciation as a player would remember it, with the positions of the titles that it gave up.
data GivenUp { id: PersonId, realm: RealmId, year: Int, titles: List<Int> }

fn answer_to_taking_back(
  world: World,
  standing: [GivenUp],
  id: PersonId,
  realm: RealmId,
  taken_back: Int,
) -> Refusal? {
  given =
    standing.first_where(one => one.id == id and one.realm == realm) else return :not_renounced
  has_passed = given.titles.any(at => world.titles[at].holder() is not none)
  if given.year < world.year or has_passed { return :too_late }
  if taken_back == 10 { :too_many } else { none }
}

// Checks what a successful order to take back a renunciation did.
fn expect_taken_back(was: World, now: World, given: GivenUp, entries: [Entry]) {
  var gained = 0
  for at, title in now.titles {
    if was.titles[at].holder() is not none { expect title == was.titles[at] }
    if given.titles.has(at) { expect title.holder() == given.id }
    if title.holder() != was.titles[at].holder() { gained += 1 }
  }

  expect entries.map(entry => entry.kind)
    == [chronicle.Kind.renunciation_withdrawn] + List.filled(gained, chronicle.Kind.succession)
  expect entries.all(entry => entry.people[0] == given.id) and now.houses == was.houses
  expect_the_heralds_lines(now)
}

// Most of these orders are renunciations, so that titles often pass and fall vacant.
test "renunciations are taken back as a player would expect, and unseat nobody" (
  law: Law,
  seed: Seed,
) {
  var game = new_game(law, law, seed), rng = random.new(seed), standing = List<GivenUp>()
  var taken_back = 0
  for _ in 0..80 {
    if rng.below(30) == 0 {
      _ = pass_day(edit game)
      taken_back = 0
    }

    was = copy game.world
    nobles = was.living().filter(id => was.person(id).house == HouseId(0) and was.is_adult(id))
    (id, realm) = (rng.choice(nobles) else break, RealmId(0))
    if rng.below(4) > 0 {
      _ = game.obey("ann", :renounce(id, realm)) catch :no_claim { continue }
      held =
        List.filled_by(was.titles.size, at => Int(at)).filter(at => was.titles[at].holder() == id)
      standing.push(GivenUp { id, realm, year: was.year, titles: held })
    } else if answer_to_taking_back(was, standing, id, realm, taken_back) is some(reason) {
      expect game.obey("ann", :take_back(id, realm)) fails Refusal(given) and given == reason
      expect game.world == was
    } else {
      entries = game.obey("ann", :take_back(id, realm))
      given = standing.remove(standing.find_where(one => one.id == id) else panic("it stands"))
      expect_taken_back(was, game.world, given, entries)
      taken_back += 1
    }

    now = game.world
    expect now.titles.map(title => title.holder().map(one => Int(one))) == herald.holders(was, now)
    expect now.everyone().filter(one => not now.person(one).renounced.is_empty())
      == standing.map(one => one.id).sorted()
  }
}

// Here one founder is the others' parent, so every noble has a claim in each realm. Nobody who
// holds a title renounces.
test "each house takes back ten renunciations a year, over all its nobles and realms" (seed: Seed) {
  var game = new_game(Law { order: :eldest }, Law { order: :eldest }, seed), rng = random.new(seed)
  for at, edit person in game.world.people {
    if person.blood.is_empty() { continue }
    person.blood = [RealmId(0), RealmId(1), RealmId(2)]
    if at > 0 and person.parents.is_empty() { person.parents = [PersonId(0)] }
  }

  for _ in 0..3 {
    var withdrawn = [0, 0]
    for _ in 0..40 {
      (house, realm, world) = (rng.below(2), RealmId(rng.below(3)), copy game.world)
      nobles = world.living().filter(id => {
        world.person(id).house == HouseId(house)
          and world.is_adult(id)
          and not world.person(id).renounced.has(realm)
          and world.titles.all(title => title.holder() != id)
      })

      (member, id) = (["ann", "bo"][house], rng.choice(nobles) else continue)
      _ = game.obey(member, :renounce(id, realm))
      before = copy game
      entries = game.obey(member, :take_back(id, realm)) catch Refusal(reason) {
        expect reason is :too_many and withdrawn[house] == 10 and game == before
        continue
      }

      withdrawn[house] += entries.count(entry => entry.kind is :renunciation_withdrawn)
      expect withdrawn[house] <= 10
    }

    _ = pass_day(edit game)
  }
}

test "years keep their time of day, unless one ends early or over an hour late" {
  expect next_deadline(noon, noon + each(0s, 5s, 1h)) == noon + 24h
  off = each(-3h, 61m, 240h)
  expect next_deadline(noon, noon + off) == noon + off + 24h
}

test "a game that was saved before readiness had a year keeps who was ready" {
  var game = new_game(Law { order: :eldest }, Law { order: :eldest }, 7)
  _ = game.end_year_if_due(noon + 24h)
  game.set_ready("bo", 1201, true)
  Game { name, invitation, last_year, is_seed_chosen, phase, world, .. } = game
  players: List<PlayerV1> = [
    PlayerV1 { member: "ann", name: "Ann", house: HouseId(0) },
    PlayerV1 { member: "bo", name: "Bo", house: HouseId(1), is_ready: true },
  ]

  expect Game.upgrade(GameV1 { name, invitation, last_year, is_seed_chosen, players, phase, world })
    == game
}
