import ./herald
import ./law { Law }
import ./samples { tangled_realms }

test "every line matches the herald's" (laws: [Law; 3], seed: Int) {
  world = tangled_realms(laws, seed)
  for at in 0..world.titles.size {
    expect of_title(world, at).claimants.map(claimant => Int(claimant.person))
      == herald.line(world, at)
  }
}
