import ../life/world { World }
import ../rules/flora { Species }

test "every growing sprig is drawn once, as its own flower" {
  world = World(1)
  stalks = growing(world.ledger, world.exact_day())
  for species in Species.all {
    plants = world.ledger.plants.filter(plant => plant.species == species)
    expect stalks.count(stalk => stalk.species == species) == plants.sum(plant => Int(plant.sprigs))
  }
}
