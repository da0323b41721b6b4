// What players are sent about a game and its people. These are apart from the stored types, so that
// a hidden seed or a new field isn't sent by accident.
import json { Json }
import ./betrothals
import ./game { Game }
import ./law { Law }
import ./prestige
import ./world { HouseId, PersonId, Proposal, RealmId, Sex, World }

pub data Mention { id: PersonId, name: Text, house: HouseId? }

pub fn mention(world: World, id: PersonId) -> Mention {
  Mention { id, name: world.person(id).name, house: world.person(id).house }
}

pub data GameView {
  id: Text,
  name: Text,
  host: Text,
  status: Status,
  invitation: Text?,
  seed: Int?,
  year: Int,
  year_ends: Moment?,
  last_year: Int,
  your_house: HouseId,
  winners: List<HouseId>?,
  houses: List<HouseView>,
  realms: List<RealmView>,
}

pub GameView is Json

type Status = gathering | playing | over

data HouseView {
  id: HouseId,
  name: Text,
  seat: RealmId,
  prestige: Int,
  player: Text?,
  ready: Bool?,
}

data RealmView { id: RealmId, name: Text, law: Law, titles: List<TitleView> }
data TitleView { id: Int, name: Text, worth: Int, holder: Mention? }

pub fn of_game(id: Str, game: Game, member: Str) -> GameView {
  proved require game.has_no_secrets_from(member)

  GameView {
    id,
    name: game.name,
    host: game.host().name,
    status: match game.phase {
      :gathering => :gathering
      :playing(_) => :playing
      :over => :over
    },
    invitation: if game.phase is :gathering { game.invitation } else { none },
    seed: if game.is_seed_shown() { game.world.seed } else { none },
    year: game.world.year,
    year_ends: game.year_ends(),
    last_year: game.last_year,
    your_house: game.player(member).house,
    winners: if game.phase is :over { prestige.leaders(game.world) } else { none },
    houses: game.world.house_ids().map(house => of_house(game, house)),
    realms: List.filled_by(game.world.realms.size, at => of_realm(game.world, RealmId(at))),
  }
}

fn of_house(game: Game, id: HouseId) -> HouseView {
  house = game.world.house(id)
  player = game.player_of(id)
  HouseView {
    id,
    name: house.name,
    seat: house.seat,
    prestige: house.prestige,
    player: player?.name,
    ready: player.map(one => game.is_ready(one)),
  }
}

fn of_realm(world: World, id: RealmId) -> RealmView {
  var titles = List<TitleView>()
  for at, title in world.titles {
    if title.realm != id { continue }
    holder = title.holder().map(person => mention(world, person))
    titles.push(TitleView { id: at, name: title.name, worth: title.worth, holder })
  }

  RealmView { id, name: world.realm(id).name, law: world.realm(id).law, titles }
}

pub data PersonView {
  id: PersonId,
  name: Text,
  house: HouseId?,
  sex: Sex,
  age: Int,
  born: Int,
  died: Int?,
  parents: List<PersonId>,
  spouse: PersonId?,
  betrothal: BetrothalView?,
  guardian: PersonId?,
  raised_by: HouseId?,
  titles: List<Text>,
  blood: List<RealmId>,
  renounced: List<RealmId>,
}

pub PersonView is Json

pub fn of_person(world: World, id: PersonId) -> PersonView {
  person = world.person(id)
  PersonView {
    id,
    name: person.name,
    house: person.house,
    sex: person.sex,
    age: world.age(id),
    born: person.born,
    died: person.died,
    parents: person.parents,
    spouse: world.spouse(id),
    betrothal: of_betrothal(world, id),
    guardian: world.guardian(id),
    raised_by: person.raised_by,
    titles: world.titles.filter(title => title.holder() == id).map(title => copy title.name),
    blood: person.blood,
    renounced: person.renounced,
  }
}

pub data BetrothalView {
  to: PersonId,
  children_join: HouseId,
  made: Int,
  wedding_year: Int,
  forfeit: Int,
}

fn of_betrothal(world: World, id: PersonId) -> BetrothalView? {
  betrothal = try world.betrothal(id)
  BetrothalView {
    to: betrothal.other(id),
    children_join: betrothal.children_join,
    made: betrothal.made,
    wedding_year: world.wedding_year(betrothal.suitor, betrothal.partner),
    forfeit: betrothals.forfeit(world, betrothal),
  }
}

pub data ProposalView {
  id: Text,
  suitor: Mention,
  partner: Mention,
  children_join: HouseId,
  made: Int,
}

pub ProposalView is Json

pub fn of_proposal(world: World, proposal: Proposal) -> ProposalView {
  ProposalView {
    id: proposal.id,
    suitor: mention(world, proposal.suitor),
    partner: mention(world, proposal.partner),
    children_join: proposal.children_join,
    made: proposal.made,
  }
}
