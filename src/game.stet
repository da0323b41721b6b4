// A game: who is playing, and when its years end.
part order_refusals, privacy, old_games

import server/store
import ./betrothals
import ./charter { Charter, Seed }
import ./chronicle { Entry }
import ./conditions
import ./founding
import ./marriage { concerns }
import ./prestige
import ./refusal { Refusal }
import ./renunciation
import ./soundness { is_sound, keeps_history, keeps_holders, keeps_promises }
import ./titles { is_rightly_held }
import ./wardship
import ./world { HouseId, Person, PersonId, Proposal, RealmId, World, first_year }
import ./year

// `ready_for` is the year that they've agreed to end. It stays after that year has ended, so that
// the store's rules can tell who agreed.
pub data Player { member: Text, name: Text, house: HouseId, ready_for: Int? = none }

pub type Phase = gathering | playing(year_ends: Moment) | over

pub type Command =
  | propose(id: Text, suitor: PersonId, partner: PersonId, children_join: HouseId)
  | accept(proposal: Text)
  | cancel(proposal: Text)
  | break_betrothal(person: PersonId)
  | name_guardian(ward: PersonId, guardian: PersonId)
  | renounce(person: PersonId, realm: RealmId)
  | take_back(person: PersonId, realm: RealmId)

pub type Game {
  pub name: Text,
  pub invitation: Text,
  pub readonly last_year: Int,
  // The host knows a seed that they chose, so the others are shown it too.
  pub is_seed_chosen: Bool,
  pub readonly players: List<Player>,  // The first is the host.
  pub readonly phase: Phase = :gathering,
  pub readonly world: World,
}
  // These are also tested on each saved game as it's read, so a new one has to hold of old games.
  // allow(slow-guard): a game has at most a few hundred betrothals.
  claim is_sound(@world)
  claim @last_year < 1400 and (@world.year <= @last_year or @phase is :over)
  // allow(slow-guard): a game has at most 8 players.
  claim every at, player in @players {
    every other in @players[..at] {
      other.member != player.member and other.house != player.house
    }
  }
  claim every player in @players { (player.ready_for else 0) <= @world.year }
  // allow(slow-guard): a game has at most 40 titles.
  claim every title in @world.titles { is_rightly_held(@world, title) }
  // Nobody's parents or blood ever change, and no holder is unseated.
  claim every method { keeps_history(old @world, @world) }

pub fn Game.new(charter: Charter, seed: Seed, invitation: Str, take host: Player) -> Game {
  proved require host.ready_for is none

  Game {
    name: charter.name,
    invitation,
    last_year: first_year + charter.years - 1,
    is_seed_chosen: charter.seed is not none,
    players: [host],
    world: founding.found(charter.realms, seed),
  }
}

pub fn Game.has_member(self, member: Str) -> Bool {
  @players.any(player => player.member == member)
}

pub fn Game.player(self, member: Str) -> read Player {
  @players.first_where(player => player.member == member) else panic("only players reach a game")
}

pub fn Game.player_of(self, house: HouseId) -> read Player? {
  @players.first_where(player => player.house == house)
}

pub fn Game.is_ready(self, player: Player) -> Bool { player.ready_for == @world.year }

pub fn Game.host(self) -> read Player { @players[0] }

pub fn Game.is_seed_shown(self) -> Bool { @is_seed_chosen or @phase is :over }

// Returns the game without what's hidden from a player: a drawn seed, other houses' proposals, and
// any that were left when the game ended. Replies are made from this, so they can't give those
// away. It isn't for saving.
pub fn Game.seen_by(take self, member: Str) -> Game {
  claim result.has_no_secrets_from(member)

  // A player is shown just the proposals that they could withdraw or decline.
  claim if (old self).has_member(member) {
    every id: Text {
      result.world.proposals.any(open => open.id == id)
        == (refusal_of(old self, member, :cancel(id)) is none)
    }
  }

  if not @is_seed_shown() { @world.seed = 0 }
  if @phase is not :playing(_) { @world.proposals = [] }
  player = @players.first_where(player => player.member == member)
  @world.proposals = if player is some(one) { marriage.proposals_of(@world, one.house) } else { [] }
  self
}

// Seats a member at the house that they want, or else at the first free one.
pub fn Game.join(edit self, member: Str, name: Str, wanted: HouseId?) {
  if @has_member(member) { fail Refusal.already_joined }
  if @phase is not :gathering { fail Refusal.already_started }
  houses = @world.house_ids()
  first_free = houses.first_where(house => @player_of(house) is none) else fail Refusal.game_full
  house = wanted else first_free
  if not houses.has(house) { fail Refusal.no_such_house }
  if @player_of(house) is not none { fail Refusal.house_taken }
  @players.push(Player { member, name, house })
}

// Their house plays on without them.
pub fn Game.leave(edit self, member: Str) {
  claim not @has_member(member) and conditions.changes_only_own_seat(old self, self, member)

  @players.retain(player => player.member != member)
}

pub fn Game.start(edit self, member: Str, now: Moment) -> List<Entry> {
  if @host().member != member { fail Refusal.not_host }
  if @phase is not :gathering { fail Refusal.already_started }
  @phase = :playing(now + 24h)
  chronicle.opening(@world)
}

pub fn Game.year_ends(self) -> Moment? {
  if @phase is :playing(time) { time } else { none }
}

pub fn Game.check_playing(self) {
  match @phase {
    :gathering => fail Refusal.not_started
    :playing(_) => {}
    :over => fail Refusal.game_over
  }
}

// Carries out a player's command for their house, and returns what to add to the chronicle.
pub fn Game.obey(edit self, member: Str, command: Command) -> List<Entry> {
  // Nobody renounces a claim, takes that back or gets a guardian on another house's orders.
  claim @world.people.size == old @world.people.size
  claim every at, was in old @world.people {
    if not (old @players).any(player => player.member == member and player.house == was.house) {
      @world.people[at].renounced == was.renounced and @world.people[at].wardship == was.wardship
    }
  }

  claim keeps_holders(old @world, @world)
  claim conditions.proposes_only_for_own_house(old self, self, member)
  claim conditions.accepts_only_for_own_house(old self, self, member)
  claim conditions.commands_only_own_house(old self, self, member)
  claim conditions.keeps_final_renunciations(old @world, @world)
  claim conditions.limits_take_backs(old @world, @world)
  claim if command is :break_betrothal(_) and succeeds {
    conditions.pays_forfeit(old self, self, member)
  } else {
    keeps_promises(old @world, @world)
  }

  // It's carried out unless there's a reason to refuse it, and order_refusals.stet lists those.
  claim if refusal_of(old self, member, command) is some(reason) {
    fails Refusal(given) and given == reason
  } else {
    succeeds
  }

  @check_playing()
  house = @player(member).house
  var entries = List<Entry>()
  match command {
    :propose(id, suitor, partner, children_join) => {
      proposal = Proposal { id, suitor, partner, children_join, made: @world.year }
      marriage.propose(edit @world, house, proposal)
    }
    :accept(proposal) => entries.push(marriage.accept(edit @world, house, proposal))
    :cancel(proposal) => marriage.cancel(edit @world, house, proposal)
    :break_betrothal(person) => entries.push(betrothals.break_off(edit @world, house, person))
    :name_guardian(ward, guardian) =>
      entries.push(wardship.name_guardian(edit @world, house, ward, guardian))
    :renounce(person, realm) => entries = renunciation.renounce(edit @world, house, person, realm)
    :take_back(person, realm) => entries = renunciation.take_back(edit @world, house, person, realm)
  }

  entries
}

pub fn Game.set_ready(edit self, member: Str, for_year: Int, is_ready: Bool) {
  claim if succeeds {
    every player in @players {
      if player.member == member {
        player.ready_for == if is_ready { some(for_year) } else { none }
      }
    }
  }

  claim conditions.changes_only_own_seat(old self, self, member)

  @check_playing()
  if for_year != @world.year { fail Refusal.wrong_year }
  at = @players.find_where(player => player.member == member)
    else panic("only players reach a game")
  @players[at].ready_for = if is_ready { for_year } else { none }
}

// Ends the year if its day is up, or if every player is ready.
pub fn Game.end_year_if_due(edit self, now: Moment) -> List<Entry> {
  spec is_due = old @phase is :playing(ends)
    and (ends <= now or every player in old @players { player.ready_for == old @world.year })
  claim if is_due { @world.year == old @world.year + 1 } else { identical(self, old self) }
  claim if is_due {
    every player in @players { not @is_ready(player) }
  }

  claim keeps_holders(old @world, @world) and @players == old @players
  claim keeps_promises(old @world, @world)
  claim conditions.keeps_final_renunciations(old @world, @world)

  // A year can always end, short of having over four billion people or 2^63 prestige.
  claim never panics except [World.add_person, prestige.award]
  claim terminates

  deadline = @year_ends() else return []
  if now < deadline and not @players.all(player => @is_ready(player)) { return [] }

  entries = year.end(edit @world, @players.map(player => player.house))
  if @world.year > @last_year {
    @phase = :over
    return entries + prestige.leaders(@world).map(house => chronicle.victory(@world, house))
  }

  @phase = :playing(next_deadline(deadline, now))
  entries
}

// Years end at the same time each day. But one that ended early, or late because the server was
// down, starts a new schedule, so that no year goes by before the players can act in it.
fn next_deadline(deadline: Moment, now: Moment) -> Moment {
  if deadline <= now <= deadline + 1h { deadline + 24h } else { now + 24h }
}
