test "a portrait has every sprig, in its week, and marks the first of the leanest weeks" {
  world = World(1)
  portrait = Portrait(world, 1)
  larder = world.ledger.larders[1]
  counts = portrait.weeks.map(week => week.portions.size)
  expect portrait.name == "Pebble" and portrait.weeks.size == 27

  // A leftover from the winter before is in the pile, and not in the plan.
  expect counts.sum() == (larder.pile + larder.mouth).count(hay => hay.week > 52)
  expect portrait.weeks.count(week => week.is_leanest) == 1
  expect portrait.weeks.find_where(week => week.is_leanest) == counts.find(counts.min() else -1)
}

test "hay that's all bitter in June has mostly mellowed by March" {
  var world = World(1)
  june = Portrait(world, 5)
  expect june.ready == 0 and june.bitter == world.ledger.larders[5].pile.size and june.bitter > 0
  world.run_days(290)
  march = Portrait(world, 5)
  expect march.ready + march.bitter == world.ledger.larders[5].pile.size
  expect march.ready > 4 * march.bitter and march.doing == "Snowed in, and wide awake."
}

test "an empty den has no pika to describe" {
  var world = World(1)
  world.obey(:put_snow_line(slope.rows))
  world.run_days(40)
  expect Portrait(world, 5).name == "An empty den" and Portrait(world, 5).fullness is none
}

test "a portion is shown as bitter until the day that it mellows" {
  var larder = Larder()
  expect larder.carry(flora.Sprig { species: :avens, picked_on: 3 }, 25)
  expect portions_for(larder, 25, 135) == [Portion { species: :avens, is_bitter: true }]
  expect portions_for(larder, 25, 136) == [Portion { species: :avens, is_bitter: false }]
}

test "the meter is the share of four weeks that a pika could last" {
  world = World(1)
  for pika in world.pikas {
    expect Portrait(world, pika.den).fullness == pika.stomach.energy * 100 / (28 * 6)
  }
}

test "in the last week of a winter, the card shows the plan for the next" {
  var world = World(1)
  world.run_days(311)
  expect calendar.month_of(world.ledger.today) == "April"
  expect Portrait(world, 5).weeks.size == 23
}
