// What's true of every game's world. `Game` claims it, so each change to a world has to keep it.
import ./lineage { has_blood, is_family_tree, keeps_lineage }
import ./world { World }

pub spec fn is_sound(world: World) -> Bool {
  is_family_tree(world.people)
    and every title in world.titles { has_blood(world.people, title.realm, Int(title.last_holder)) }
}

// What every step of a game claims of the world that it leaves.
pub spec fn follows(was: World, now: World) -> Bool {
  is_sound(now)
    and keeps_lineage(was.people, now.people)
    and now.seed == was.seed
    and now.realms == was.realms
}
