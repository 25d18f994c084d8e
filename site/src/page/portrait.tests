import ../helpers/worlds {
  doomed_in, run_to_day, tansy_with_room_for, with_no_hay_to_give, world_on,
}
import ../rules/snow

test "a portrait has every sprig, in its week, and marks the first of the leanest weeks" {
  world = World(1)
  portrait = Portrait(world, 1)
  larder = world.ledger.larders[1]
  counts = portrait.weeks.map(week => week.portions.size)
  expect portrait.name == "Pebble" and portrait.weeks.size == 27

  // A leftover from the winter before is in the pile, and not in the plan.
  expect counts.sum() == (larder.pile + larder.mouth).count(hay => hay.week > 52)
  expect portrait.weeks.count(week => week.is_leanest) == 1
  expect portrait.weeks.find_where(week => week.is_leanest) == counts.find(counts.min() else -1)
}

test "hay that's all bitter in June has mostly mellowed by March" {
  var world = World(1)
  june = Portrait(world, 5)
  expect june.ready == 0 and june.bitter == world.ledger.larders[5].pile.size and june.bitter > 0
  world.run_days(290)
  march = Portrait(world, 5)
  expect march.ready + march.bitter == world.ledger.larders[5].pile.size
  expect march.ready > 4 * march.bitter and march.doing == "Snowed in, and wide awake."
}

test "an empty den has no pika to describe" {
  var world = World(1)
  world.obey(:put_snow_line(slope.rows))
  world.run_days(40)
  expect Portrait(world, 5).name == "An empty den" and Portrait(world, 5).fullness is none
}

test "a portion is shown as bitter until the day that it mellows" {
  var larder = Larder()
  expect larder.carry(flora.Sprig { species: :avens, picked_on: 3 }, 25)
  expect portions_for(larder, 25, 135) == [Portion { species: :avens, is_bitter: true }]
  expect portions_for(larder, 25, 136) == [Portion { species: :avens, is_bitter: false }]
}

test "the meter is the share of four weeks that a pika could last" {
  world = World(1)
  for pika in world.pikas {
    expect Portrait(world, pika.den).fullness == pika.stomach.energy * 100 / (28 * 6)
  }
}

test "in the last week of a winter, the card shows the plan for the next" {
  var world = World(1)
  world.run_days(311)
  expect calendar.month_of(world.ledger.today) == "April"
  expect Portrait(world, 5).weeks.size == 23
}

test "a portrait says when and why its pika will starve, or that it will live" {
  world = World(1)
  doomed = doomed_in(world)
  (sorrel, pebble) = (Portrait(world, 0, doomed), Portrait(world, 1, doomed))
  expect sorrel.fate == "Left alone, it will starve in February, year 1, with no hay left."
  expect pebble.fate == "Left alone, it will live another year."
  expect sorrel.is_doomed and not pebble.is_doomed
  expect Portrait(world, 0, none).fate == "Looking ahead…"
    and not Portrait(world, 0, none).is_doomed
}

test "an empty den tells of its last pika, until another settles" {
  var world = world_on(575)
  for day in 575..646 {
    run_to_day(edit world, day)
    expect Portrait(world, 0).fate == "Sorrel starved in February, year 1, with no hay left."
  }

  run_to_day(edit world, 646)
  slate = Portrait(world, 0, doomed_in(world))
  expect slate.name == "Slate" and slate.fate?.starts_with("Left alone, it will") == true

  world.obey(:shift_snow(snow.most_shift))
  world.run_days(40)
  expect Portrait(world, 0).fate?.starts_with("Slate starved in June, year 2") == true
}

test "a pika has no leanest week from the moment that the snow covers its door" {
  var world = World(1)

  // Its door is in row 16.
  for (snow_row, leanest) in [(16, 1), (17, 0), (16, 1)] {
    world.obey(:put_snow_line(snow_row))
    portrait = Portrait(world, 5)
    expect portrait.weeks.count(week => week.is_leanest) == leanest and not portrait.has_plenty
  }
}

test "a feed is told of on its day and the six after, and only on the fed pika's card" {
  var world = world_on(570)
  for _ in 0..2 { world.obey(:feed(0)) }
  while world.ledger.today <= 576 {
    expect Portrait(world, 0).doing == "Fed 20 sprigs from Pebble's haypile."
    expect Portrait(world, 1).doing == "Snowed in, and wide awake."
    world.step()
  }

  expect Portrait(world, 0).doing == "Snowed in, and wide awake."
}

test "a card says when the hay was an empty den's, and when there was none" {
  for (start, words) in [
    (tansy_with_room_for(5), "Fed 3 sprigs from an empty den's haypile."),
    (tansy_with_room_for(1), "Fed 1 sprig from an empty den's haypile."),
    (with_no_hay_to_give(), "There's no hay to give."),
  ] {
    var world = copy start
    world.obey(:feed(5))
    expect Portrait(world, 5).doing == words
  }
}

test "a card says when the hay was too bitter, and goes on naming a neighbor that has since died" {
  var world = World(1)
  world.obey(:shift_snow(snow.most_shift))
  world.run_days(12)
  world.obey(:feed(1))
  world.run_days(3)
  expect world.deaths.any(death => death.name == "Thistle")
  expect Portrait(world, 1).doing == "The hay in Thistle's haypile is still too bitter."
}

test "a card names each pile that it's fed from, and the biggest once all the rest is bitter" {
  var world = World(1)
  world.obey(:shift_snow(20))
  run_to_day(edit world, 330)
  for words in [
    "Fed 5 sprigs from Cairn's haypile.",
    "Fed 6 sprigs from Burr's haypile.",
    "Fed 4 sprigs from Tansy's haypile.",
    "The hay in Thistle's haypile is still too bitter.",
  ] {
    world.obey(:feed(2))
    expect Portrait(world, 2).doing == words
  }
}
