// How divided lands are dealt among the branches of a family. dealing_spec.stet says what this code
// has to give.
import ./dealing_spec { expected_branch, expected_branch_under, expected_branches, is_in_branch }
import ./succession { Claimant }
import ./world { PersonId }

// A child of an ancestor, with those who claim through that child.
pub data Branch { ancestor: PersonId, head: PersonId }

pub fn Branch.has(self, claimant: Claimant) -> Bool { branch_of(claimant, @ancestor) == self }

// Returns the branch of one of `ancestor`'s children that the claimant is in, if there is one.
fn branch_of(claimant: Claimant, ancestor: PersonId) -> Branch? {
  descent = claimant.route.descent
  at = if claimant.route.ancestor == ancestor { 0 } else { (try descent.find(ancestor)) + 1 }
  Branch { ancestor, head: try descent.get(at) }
}

// A holder's titles are dealt in turn to the first heir's branch and to those of its siblings. If
// it has none, and its head is dead or barred, they're dealt a generation further down. Returns
// none where the usual line stands: for the first title, or if there are no siblings to share.
pub fn branch_dealt(claimants: [Claimant], turn: Size) -> Branch? {
  claim result == expected_branch(claimants, turn)

  if turn == 0 { return none }
  route = (try claimants.first()).route
  var ancestor = route.ancestor
  for at, head in route.descent {
    invariant expected_branch(claimants, turn)
      == expected_branch_under(ancestor, route.descent[at..], claimants, turn)

    branches = branches_of(claimants, ancestor)
    if branches.size >= 2 { return branches[turn % branches.size] }
    if claimants.any(claimant => claimant.person == head) { return none }
    ancestor = head
  }

  none
}

fn branches_of(claimants: [Claimant], ancestor: PersonId) -> List<Branch> {
  claim result == expected_branches(ancestor, claimants)

  var branches = List<Branch>()
  for claimant in claimants {
    branches.push_unique(branch_of(claimant, ancestor) else continue)
  }

  branches
}

pub fn with_branch_first(claimants: [Claimant], branch: Branch) -> List<Claimant> {
  claim is_permutation(result, claimants)
  claim result
    == claimants.filter(one => is_in_branch(one, branch))
      + claimants.filter(one => not is_in_branch(one, branch))

  claimants.filter(claimant => branch.has(claimant))
    + claimants.filter(claimant => not branch.has(claimant))
}
