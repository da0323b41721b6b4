// The score, which titles earn for houses each year.
import ./soundness { is_sound, undoes_nothing }
import ./world { HouseId, World }

// Every realm is worth the same, so that no house starts ahead. If it has lands, the crown is worth
// half, and they share the rest.
const realm_worth = 48

pub fn crown_worth(lands: Size) -> Int {
  if lands == 0 { realm_worth } else { realm_worth / 2 }
}

pub fn land_worth(lands: Size) -> Int {
  require lands > 0

  realm_worth / 2 / lands
}

pub fn award(edit world: World) {
  proved require is_sound(world)
  claim never panics except [award]
  claim undoes_nothing(old world, world)

  for (earner, amount) in earnings(world) {
    if earner is some(house) { world.house(house).prestige += amount }
  }
}

// What gentry would earn goes to no house.
fn earnings(world: World) -> List<(HouseId?, Int)> {
  proved require is_sound(world)
  claim never panics
  claim every (earner, _) in result { earner is not some(house) or Int(house) < world.houses.size }

  var earned = List<(HouseId?, Int)>()
  for title in world.titles {
    holder = title.holder() else continue
    house = world.person(holder).house
    regent = if world.is_adult(holder) { some(holder) } else { world.guardian(holder) }

    // Half is for holding the title, and half for governing it.
    earned.push((house, title.worth / 2))
    if regent is some(id) { earned.push((world.person(id).house, title.worth / 2)) }
    if world.spouse(holder) is some(consort) and world.person(consort).house != house {
      earned.push((world.person(consort).house, title.worth / 2))
    }
  }

  earned
}

// Houses that tie share the win.
pub fn leaders(world: World) -> List<HouseId> {
  world.house_ids()
    .filter(id => world.houses.all(other => other.prestige <= world.house(id).prestige))
}
