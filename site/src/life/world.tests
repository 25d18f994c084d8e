fn World.run_to(edit self, month: Str) {
  while calendar.month_of(@ledger.today) != month { @run_days(1) }
}

test "haypiles fill with thousands of sprigs by autumn, and dwindle by spring" {
  var world = World.new(1)
  world.run_to("November")
  expect world.ledger.tally().stored > 2500
  world.run_to("April")
  expect world.ledger.tally().stored < 900
}

test "mild flowers are kept for the start of winter, and bitter ones for the end" {
  var world = World.new(1)
  world.run_to("November")
  hay = world.ledger.larders.flat_map(larder => larder.pile)
  mean_weeks = Species.all.map(species => {
    weeks = hay.filter(item => item.sprig.species == species).map(item => item.week)
    weeks.sum() * 10 / weeks.size
  })

  expect mean_weeks == mean_weeks.sorted()
}

test "a pika only sets out for a plant that it knows and can reach, and keeps to its own bank" {
  var world = World.new(2)
  for _ in 0..200 * steps_per_day {
    tasks = world.pikas.map(pika => pika.task)
    snow_row = world.snow_row()
    world.step()
    for index, pika in world.pikas {
      expect (pika.at.x < place.stream_x(pika.at.y)) == slope.is_west_of_stream(pika.door())
      if pika.task != tasks[index] and pika.task is :gather(plot) | :graze(plot) {
        expect pika.known.has(plot) and slope.is_reachable(plot, pika.door(), snow_row)
      }
    }
  }
}

test "under the snow a pika eats six sprigs a week, and a seventh if it came in hungry" {
  var world = World.new(1)
  world.run_to("January")
  before = world.ledger.eaten.count
  energy = world.pikas.sum(pika => pika.energy)
  world.run_days(7)
  regained = (world.pikas.sum(pika => pika.energy) - energy) / 7
  expect world.ledger.eaten.count - before == 6 * world.pikas.size + regained
  expect 0 <= regained <= world.pikas.size
}
