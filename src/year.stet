// What happens when a year ends.
import ./betrothals
import ./births
import ./chronicle { Entry }
import ./deaths
import ./marriage
import ./matchmaking
import ./prestige
import ./soundness { is_sound, is_year, undoes_nothing }
import ./titles { is_rightly_held }
import ./wardship
import ./world { HouseId, World }

// Moves the world on to the next year, and returns what happened. `played` lists the houses that
// have a player.
pub fn end(edit world: World, played: [HouseId] = []) -> List<Entry> {
  proved require is_sound(world)
  proved require is_year(world.year + 1)
  claim never panics except [World.add_person, prestige.award]
  claim undoes_nothing(old world, world)
  claim world.year == old world.year + 1 and world.recent_renunciations.is_empty()
  claim world.take_backs.is_empty()
  claim every title in world.titles { is_rightly_held(world, title) }

  var entries = betrothals.hold_weddings(edit world)
  entries += matchmaking.make_matches(edit world, played)
  newborns = births.bear_children(edit world)
  entries += newborns.map(child => chronicle.birth(world, child))
  entries += bury_and_inherit(edit world)
  prestige.award(edit world)

  world.year += 1
  world.recent_renunciations = []
  world.take_backs = []
  marriage.drop_lapsed(edit world)
  entries += wardship.release_adults(edit world)

  // Someone who has just come of age may fill a vacant title.
  before = copy world.titles
  titles.settle(edit world)
  entries + chronicle.successions(before, world)
}

fn bury_and_inherit(edit world: World) -> List<Entry> {
  proved require is_sound(world)
  claim never panics
  claim undoes_nothing(old world, world)
  claim world.year == old world.year

  var entries = List<Entry>()
  if deaths.is_plague_year(world) {
    entries.push(chronicle.entry(world, :plague, "Plague sweeps the realms."))
  }

  (dead, before) = (deaths.doomed(world), copy world.titles)
  world = deaths.after_deaths(world, dead)
  entries += dead.map(id => chronicle.death(world, id))
  entries += betrothals.end_by_deaths(edit world)
  entries + chronicle.successions(before, world)
}
