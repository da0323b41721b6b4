// How divided lands are dealt, as README.md gives it. Only claims use this, and it calls none of
// the code that they're about, which is in dealing.stet and lines.stet.
import ./dealing { Branch }
import ./succession { Claimant }
import ./world { PersonId, Title }

// How many of its holder's titles in the realm come before the one at position `at`.
pub spec fn turn_of(titles: [Title], at: Int) -> Int {
  title = titles.get(at) else return 0
  titles[..at].count(other => (other.realm, other.last_holder) == (title.realm, title.last_holder))
}

// The first title follows the usual line. The rest go round the branches of the heir's family.
pub spec fn expected_branch(usual: [Claimant], turn: Int) -> Branch? {
  heir = try usual.first()
  if turn <= 0 {
    none
  } else {
    expected_branch_under(heir.route.ancestor, heir.route.descent, usual, turn)
  }
}

// `descent` leads from `ancestor` to the heir. A lone branch is divided among its head's children,
// unless that head is in the line.
pub spec fn expected_branch_under(
  ancestor: PersonId,
  descent: [PersonId],
  usual: [Claimant],
  turn: Int,
) -> Branch? {
  decreases descent.size

  head = try descent.first()
  branches = expected_branches(ancestor, usual)
  if branches.size >= 2 { return branches.get(turn % branches.size) }
  if any one in usual { one.person == head } { return none }
  expected_branch_under(head, descent[1..], usual, turn)
}

// The branches of an ancestor's children that have claimants, in the order of their best ones.
pub spec fn expected_branches(ancestor: PersonId, line: [Claimant]) -> [Branch] {
  last = line.last() else return []
  before = expected_branches(ancestor, line[..line.size - 1])
  head = head_under(ancestor, last) else return before
  branch = Branch { ancestor, head }
  if before.has(branch) { before } else { before + [branch] }
}

pub spec fn is_in_branch(claimant: Claimant, branch: Branch) -> Bool {
  head_under(branch.ancestor, claimant) == branch.head
}

// Who comes after `ancestor` on the way down to the claimant.
spec fn head_under(ancestor: PersonId, claimant: Claimant) -> PersonId? {
  path = [claimant.route.ancestor] + claimant.route.descent
  path.get((try path.find(ancestor)) + 1)
}
