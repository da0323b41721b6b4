// Every reason for which an order is refused, in the order in which they apply. None of this runs.
// Claims in game.stet, matches.stet and privacy.stet rest on it, so it calls none of the code that
// checks an order, but for `marriage.impediment`.
part of game

// Why `Game.obey` refuses an order, or none if it has to carry it out.
pub spec fn refusal_of(game: Game, member: Str, command: Command) -> Refusal? {
  if game.phase is :gathering { return :not_started }
  if game.phase is :over { return :game_over }
  player = try game.players.first_where(player => player.member == member)
  (world, house) = (game.world, player.house)
  visible = world.proposals.filter(open => concerns(world.people, house, open))
  match command {
    :propose(_, suitor, partner, children_join) => {
      if not_theirs(world.people, house, suitor) is some(reason) { return reason }
      if not_living(world.people, partner) is some(reason) { return reason }
      other_house = world.people[Int(partner)].house else return :not_noble
      if children_join != house and children_join != other_house { return :neither_house }
      if marriage.impediment(world, suitor, partner) is some(reason) { return reason }
      if world.proposals.any(open => open.suitor == suitor) { :already_courting } else { none }
    }
    :accept(id) => {
      open = visible.first_where(open => open.id == id) else return :no_such_proposal
      not_theirs(world.people, house, open.partner)
    }
    :cancel(id) => if visible.any(open => open.id == id) { none } else { :no_such_proposal }
    :break_betrothal(id) => {
      if not_theirs(world.people, house, id) is some(reason) { return reason }
      betrothal = world.betrothals.first_where(one => one.suitor == id or one.partner == id)
        else return :not_betrothed
      prestige = try world.houses.get(Int(house))?.prestige
      if prestige < 24 + 24 * (world.year - betrothal.made) { :cannot_pay } else { none }
    }
    :name_guardian(ward, guardian) => {
      if not_theirs(world.people, house, ward) is some(reason) { return reason }
      if not_living(world.people, guardian) is some(reason) { return reason }
      if world.year - world.people[Int(ward)].born >= 16 { return :of_age }
      if world.year - world.people[Int(guardian)].born < 16 { return :under_age }
      if world.people[Int(guardian)].house is none { return :not_noble }
      wardship = try world.people[Int(ward)].wardship
      if not_living(world.people, wardship.guardian) is none { :has_guardian } else { none }
    }
    :renounce(id, realm) => {
      if not_theirs(world.people, house, id) is some(reason) { return reason }
      person = world.people[Int(id)]
      if world.year - person.born < 16 { return :under_age }
      if person.blood.has(realm) and not person.renounced.has(realm) { none } else { :no_claim }
    }
    :take_back(id, realm) => {
      if not_theirs(world.people, house, id) is some(reason) { return reason }
      if not world.people[Int(id)].renounced.has(realm) { return :not_renounced }
      made = world.recent_renunciations.first_where(one => one.person == id and one.realm == realm)
        else return :too_late
      is_vacant = every title in world.titles { title.realm != realm or title.is_vacant }
      if made.is_abdication and not is_vacant { return :too_late }
      if world.take_backs.count(other => other == house) >= 10 { :too_many } else { none }
    }
  }
}

spec fn not_living(people: [Person], id: PersonId) -> Refusal? {
  person = people.get(Int(id)) else return :no_such_person
  if person.died is none { none } else { :dead }
}

spec fn not_theirs(people: [Person], house: HouseId, id: PersonId) -> Refusal? {
  if not_living(people, id) is some(reason) { return reason }
  if people[Int(id)].house == house { none } else { :not_your_house }
}
