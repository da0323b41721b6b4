// How titles pass along their lines of succession.
import ./lines
import ./soundness { are_settled_from, has_passed, is_sound, undoes_nothing }
import ./succession { is_eligible, may_inherit }
import ./world { Title, World }

// Returns the title at position `at` as it is once it has passed, if it has to.
fn settled(world: World, at: Size) -> Title {
  proved require is_sound(world), at < world.titles.size
  claim never panics
  spec held = world.titles[at]
  claim result.name == held.name and result.realm == held.realm and result.worth == held.worth
  claim result.holder()
    == if may_inherit(world, held.realm, held.last_holder) {
      some(held.last_holder)
    } else {
      lines.of_title(world, at).claimants.first()?.person
    }

  claim is_rightly_held(world, result)
  claim result.last_holder == held.last_holder or may_inherit(world, held.realm, result.last_holder)
  claim result == held or has_passed(world, result, held)

  title = world.titles[at]
  if succession.bar(world, title.realm, title.last_holder) is none {
    return Title { ..title, is_vacant: false }
  }

  claimants = lines.of_title(world, at).claimants
  heir = claimants.first() else return Title { ..title, is_vacant: true }
  Title { ..title, last_holder: heir.person, is_vacant: false }
}

// Nobody dead or barred holds the title, and it isn't vacant while anyone at all could hold it.
pub spec fn is_rightly_held(world: World, title: Title) -> Bool {
  if title.is_vacant {
    every person in world.people { not is_eligible(world, title.realm, person) }
  } else {
    may_inherit(world, title.realm, title.last_holder)
  }
}

// Passes on each title that's vacant, or whose holder has died or renounced it. They're all decided
// before any moves, so one title's passing can't affect another's.
pub fn settle(edit world: World) {
  proved require is_sound(world)
  claim never panics
  claim undoes_nothing(old world, world) and are_settled_from(old world.titles, world)
  claim identical(world, World { ..old world, titles: world.titles })
  claim world.titles.size == old world.titles.size
  claim every at, title in world.titles { title == settled(old world, at) }
  claim every title in world.titles { is_rightly_held(world, title) }

  world.titles = List.filled_by(world.titles.size, at => settled(world, at))
}
