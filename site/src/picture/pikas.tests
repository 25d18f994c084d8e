test "a mouthful is drawn sprig for sprig, ahead of the pika that carries it" {
  world = World(1)
  expect world.ledger.tally().carried > 0
  chewing = world.pikas.count(pika => pika.stomach.bite is not none)
  expect mouthfuls(world).size == world.ledger.tally().carried + chewing

  for pika in world.pikas {
    stalk = figure_of(pika, world.exact_day()).holding(:daisy, 0, 1)
    expect (stalk.head.x < pika.at.x) == pika.is_facing_west
  }
}
