// Each title's line of succession, and how titles pass along it.
import ./soundness { are_settled_from, follows, has_passed, is_sound }
import ./succession { Claimant, is_eligible, is_ranked, may_inherit }
import ./world { Person, PersonId, Title, World }

// A child of an ancestor, with those who claim through that child.
pub data Branch { ancestor: PersonId, head: PersonId }

// Where lands are divided, `share_of` is the branch that this title is dealt to.
pub data Line { claimants: List<Claimant>, share_of: Branch? = none }

pub fn Branch.has(self, claimant: Claimant) -> Bool { branch_of(claimant, @ancestor) == self }

// Returns the branch of one of `ancestor`'s children that the claimant is in, if there is one.
fn branch_of(claimant: Claimant, ancestor: PersonId) -> Branch? {
  descent = claimant.route.descent
  at = if claimant.route.ancestor == ancestor { 0 } else { (try descent.find(ancestor)) + 1 }
  Branch { ancestor, head: try descent.get(at) }
}

// Returns who would inherit the title at position `at` if its holder died now, in order.
pub fn line(world: World, at: Size) -> Line {
  proved require is_sound(world), at < world.titles.size
  claim never panics
  spec held = world.titles[at]
  claim result.claimants.all_distinct(claimant => claimant.person)
  claim every id: PersonId {
    (any claimant in result.claimants { claimant.person == id })
      == (id != held.last_holder and may_inherit(world, held.realm, id))
  }

  claim if world.realm(held.realm).law.lands is :together { result.share_of is none }
  claim if result.share_of is none { is_ranked(result.claimants) }

  // The line is the usual one, but for a branch that this title is dealt to, which goes first.
  spec usual = succession.claimants(world, held.realm, held.last_holder)
  claim if world.realm(held.realm).law.lands is :divided {
    result.share_of == share(usual, turn_of(world.titles, at))
  }

  claim result.claimants
    == if result.share_of is some(branch) {
      usual.filter(one => is_in_branch(one, branch))
        + usual.filter(one => not is_in_branch(one, branch))
    } else {
      usual
    }

  title = world.titles[at]
  claimants = succession.claimants(world, title.realm, title.last_holder)
  if world.realm(title.realm).law.lands is :together { return Line { claimants } }

  earlier_titles = world.titles[..at].count(
    other => other.realm == title.realm and other.last_holder == title.last_holder
  )
  branch = branch_dealt(claimants, earlier_titles) else return Line { claimants }
  Line { claimants: with_branch_first(claimants, branch), share_of: branch }
}

// A holder's titles are dealt in turn to the first heir's branch and to those of its siblings. If
// it has none, and its head is dead or barred, they're dealt a generation further down. Returns
// none where the usual line stands: for the first title, or if there are no siblings to share.
fn branch_dealt(claimants: [Claimant], turn: Size) -> Branch? {
  claim result == share(claimants, turn)

  if turn == 0 { return none }
  route = (try claimants.first()).route
  var ancestor = route.ancestor
  for at, head in route.descent {
    invariant share(claimants, turn) == share_under(ancestor, route.descent[at..], claimants, turn)

    branches = branches_of(claimants, ancestor)
    if branches.size >= 2 { return branches[turn % branches.size] }
    if claimants.any(claimant => claimant.person == head) { return none }
    ancestor = head
  }

  none
}

fn branches_of(claimants: [Claimant], ancestor: PersonId) -> List<Branch> {
  claim result == branches_under(ancestor, claimants)

  var branches = List<Branch>()
  for claimant in claimants {
    branches.push_unique(branch_of(claimant, ancestor) else continue)
  }

  branches
}

fn with_branch_first(claimants: [Claimant], branch: Branch) -> List<Claimant> {
  claim is_permutation(result, claimants)
  claim result
    == claimants.filter(one => is_in_branch(one, branch))
      + claimants.filter(one => not is_in_branch(one, branch))

  claimants.filter(claimant => branch.has(claimant))
    + claimants.filter(claimant => not branch.has(claimant))
}

// How many of its holder's titles in the realm come before the one at position `at`.
spec fn turn_of(titles: [Title], at: Int) -> Int {
  title = titles.get(at) else return 0
  titles[..at].count(other => (other.realm, other.last_holder) == (title.realm, title.last_holder))
}

// The first title follows the usual line. The rest go round the branches of the heir's family.
spec fn share(usual: [Claimant], turn: Int) -> Branch? {
  heir = try usual.first()
  if turn <= 0 {
    none
  } else {
    share_under(heir.route.ancestor, heir.route.descent, usual, turn)
  }
}

// `descent` leads from `ancestor` to the heir. A lone branch is divided among its head's children,
// unless that head is in the line.
spec fn share_under(
  ancestor: PersonId,
  descent: [PersonId],
  usual: [Claimant],
  turn: Int,
) -> Branch? {
  decreases descent.size

  head = try descent.first()
  branches = branches_under(ancestor, usual)
  if branches.size >= 2 { return branches.get(turn % branches.size) }
  if any one in usual { one.person == head } { return none }
  share_under(head, descent[1..], usual, turn)
}

// The branches of an ancestor's children that have claimants, in the order of their best ones.
spec fn branches_under(ancestor: PersonId, line: [Claimant]) -> [Branch] {
  last = line.last() else return []
  before = branches_under(ancestor, line[..line.size - 1])
  head = head_under(ancestor, last) else return before
  branch = Branch { ancestor, head }
  if before.has(branch) { before } else { before + [branch] }
}

spec fn is_in_branch(claimant: Claimant, branch: Branch) -> Bool {
  head_under(branch.ancestor, claimant) == branch.head
}

// Who comes after `ancestor` on the way down to the claimant.
spec fn head_under(ancestor: PersonId, claimant: Claimant) -> PersonId? {
  path = [claimant.route.ancestor] + claimant.route.descent
  path.get((try path.find(ancestor)) + 1)
}

// Returns the title at position `at` as it is once it has passed, if it has to.
fn settled(world: World, at: Size) -> Title {
  proved require is_sound(world), at < world.titles.size
  claim never panics
  spec held = world.titles[at]
  claim result.name == held.name and result.realm == held.realm and result.worth == held.worth
  claim result.holder()
    == if may_inherit(world, held.realm, held.last_holder) {
      some(held.last_holder)
    } else {
      line(world, at).claimants.first()?.person
    }

  claim is_rightly_held(world, result)
  claim result.last_holder == held.last_holder or may_inherit(world, held.realm, result.last_holder)
  claim result == held or has_passed(world, result, held)

  title = world.titles[at]
  if succession.bar(world, title.realm, title.last_holder) is none {
    return Title { ..title, is_vacant: false }
  }

  claimants = line(world, at).claimants
  heir = claimants.first() else return Title { ..title, is_vacant: true }
  Title { ..title, last_holder: heir.person, is_vacant: false }
}

// Nobody dead or barred holds the title, and it isn't vacant while anyone at all could hold it.
pub spec fn is_rightly_held(world: World, title: Title) -> Bool {
  if title.is_vacant {
    every person in world.people { not is_eligible(world, title.realm, person) }
  } else {
    may_inherit(world, title.realm, title.last_holder)
  }
}

// Passes on each title that's vacant, or whose holder has died or renounced it. They're all decided
// before any moves, so one title's passing can't affect another's.
pub fn settle(edit world: World) {
  proved require is_sound(world)
  claim never panics
  claim follows(old world, world) and are_settled_from(old world.titles, world)
  claim identical(world, World { ..old world, titles: world.titles })
  claim world.titles.size == old world.titles.size
  claim every at, title in world.titles { title == settled(old world, at) }
  claim every title in world.titles { is_rightly_held(world, title) }

  world.titles = List.filled_by(world.titles.size, at => settled(world, at))
}

// Returns the world after a year's deaths. Everyone is buried before any title moves, so no title
// passes through someone who dies in the same year.
pub fn after_deaths(world: World, deaths: [PersonId]) -> World {
  proved require is_sound(world)
  claim never panics
  claim follows(world, result) and are_settled_from(world.titles, result)
  claim result.year == world.year

  var after = buried(world, deaths)
  settle(edit after)
  after
}

fn buried(world: World, deaths: [PersonId]) -> World {
  claim identical(result, World { ..world, people: result.people })
  claim result.people.size == world.people.size
  claim every at, person in world.people {
    result.people[at]
      == if deaths.any(id => Int(id) == at) {
        Person { ..person, died: world.year }
      } else {
        person
      }
  }

  var after = copy world
  for at, edit person in after.people {
    if deaths.any(id => Int(id) == at) { person.died = world.year }
  }

  after
}

pub proof fn order_of_deaths_is_ignored(world: World, deaths: [PersonId], reordered: [PersonId]) {
  require is_sound(world), is_permutation(deaths, reordered)

  claim if after_deaths(world, deaths) returns after { after_deaths(world, reordered) == after }

  // Titles are settled from the same world either way.
  prove identical(buried(world, deaths), buried(world, reordered))
}
