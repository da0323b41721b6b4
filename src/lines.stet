// Each title's line of succession: its realm's usual order, unless the title is dealt to a branch.
import ./dealing { Branch }
import ./dealing_spec { expected_branch, is_in_branch, turn_of }
import ./soundness { is_sound }
import ./succession { Claimant, is_ranked, may_inherit }
import ./world { PersonId, World }

// Where lands are divided, `dealt_to` is the branch that this title is dealt to.
pub data Line { claimants: List<Claimant>, dealt_to: Branch? = none }

// Returns who would inherit the title at position `at` if its holder died now, in order.
pub fn of_title(world: World, at: Size) -> Line {
  proved require is_sound(world), at < world.titles.size
  claim never panics
  spec held = world.titles[at]
  claim result.claimants.all_distinct(claimant => claimant.person)
  claim every id: PersonId {
    (any claimant in result.claimants { claimant.person == id })
      == (id != held.last_holder and may_inherit(world, held.realm, id))
  }

  claim if world.realm(held.realm).law.lands is :together { result.dealt_to is none }
  claim if result.dealt_to is none { is_ranked(result.claimants) }

  // The line is the usual one, but for a branch that this title is dealt to, which goes first.
  spec usual = succession.claimants(world, held.realm, held.last_holder)
  claim if world.realm(held.realm).law.lands is :divided {
    result.dealt_to == expected_branch(usual, turn_of(world.titles, at))
  }

  claim result.claimants
    == if result.dealt_to is some(branch) {
      usual.filter(one => is_in_branch(one, branch))
        + usual.filter(one => not is_in_branch(one, branch))
    } else {
      usual
    }

  title = world.titles[at]
  claimants = succession.claimants(world, title.realm, title.last_holder)
  if world.realm(title.realm).law.lands is :together { return Line { claimants } }

  earlier_titles = world.titles[..at].count(
    other => other.realm == title.realm and other.last_holder == title.last_holder
  )
  branch = dealing.branch_dealt(claimants, earlier_titles) else return Line { claimants }
  Line { claimants: dealing.with_branch_first(claimants, branch), dealt_to: branch }
}
