import ../helpers/ledgers { bloom }
import ../helpers/worlds { Meddling, barren, run_to_month, sow_at, world_on }
import ../rules/ledger { Tally }

pub fn world_of(take ledger: Ledger, take pikas: List<Pika>, step_of_day: Int = 0) -> World {
  World { ledger, pikas, step_of_day, rng: random.new(1) }
}

// Every plant on the slope becomes this one.
pub fn replant(edit world: World, species: Species) {
  for plot in 0..slope.plot_count {
    if world.ledger.plants[plot].species is not none { world.ledger.sow(plot, species) }
  }
}

test "haypiles fill with thousands of sprigs by autumn, and dwindle by spring" {
  var world = World.new(1)
  run_to_month(edit world, "November")
  expect world.ledger.tally().stored > 2500
  run_to_month(edit world, "April")
  expect world.ledger.tally().stored < 900
}

test "mild flowers are kept for the start of winter, and bitter ones for the end" {
  var world = World.new(1)
  run_to_month(edit world, "November")
  hay = world.ledger.larders.flat_map(larder => larder.pile)
  mean_weeks = Species.all.map(species => {
    weeks = hay.filter(item => item.sprig.species == species).map(item => item.week)
    weeks.sum() * 10 / weeks.size
  })

  expect mean_weeks == mean_weeks.sorted()
}

// One that's starving may run to a plant that it has never seen, as starving.tests shows.
test "a pika that isn't starving only sets out for plants that it knows and can reach, on its bank" {
  var world = World.new(2)
  for _ in 0..200 * steps_per_day {
    tasks = world.pikas.map(pika => pika.task)
    snow_row = world.snow_row()
    world.step()
    for index, pika in world.pikas {
      expect (pika.at.x < place.stream_x(pika.at.y)) == slope.is_west_of_stream(pika.door())
      if pika.task != tasks[index] and pika.task is :gather(plot) | :graze(plot) {
        expect pika.known.has(plot) and slope.is_reachable(plot, pika.door(), snow_row)
      }
    }
  }
}

test "under the snow a pika eats six sprigs a week, and a seventh if it came in hungry" {
  var world = World.new(1)
  run_to_month(edit world, "January")
  before = world.ledger.eaten.count
  energy = world.pikas.sum(pika => pika.stomach.energy)
  world.run_days(7)
  regained = (world.pikas.sum(pika => pika.stomach.energy) - energy) / 7
  expect world.ledger.eaten.count - before == 6 * world.pikas.size + regained
  expect 0 <= regained <= world.pikas.size
}

test "left alone, most of the colony lives through each of three winters" {
  var world = World.new(1)
  for _ in 0..3 {
    run_to_month(edit world, "November")
    run_to_month(edit world, "May")
    expect world.pikas.size >= 16
  }
}

test "a winter that never ends starves everyone, and pikas return once it does end" {
  var world = World.new(1)
  world.shift = snow.most_shift
  world.run_days(calendar.days_per_year)
  expect world.pikas.is_empty() and world.deaths.size == slope.den_count
  expect world.ledger.tally().carried == 0

  world.shift = 0
  world.run_days(calendar.days_per_year + 30)
  expect world.pikas.size >= 16
  expect Set.of(world.pikas.map(pika => pika.den)).size == world.pikas.size
}

test "a pika with only clover wishes for more, and gathers what the viewer sows" {
  var world = World.new(1)
  replant(edit world, :clover)
  world.run_days(21)
  expect world.pikas[5].wish(world.snow_row()) is some(:paintbrush | :avens | :gentian)

  sown_on = world.ledger.today
  world.obey(:sow(place.door_of(5) + vec2(0, 9), :gentian))
  world.run_days(28)
  expect world.ledger.larders[5].pile.any(
    hay => hay.sprig.species == :gentian and hay.sprig.picked_on >= sown_on
  )
}

test "the snow line can be put at any row in any season, and then moves on with the season" {
  var world = World.new(1)
  run_to_month(edit world, each("August", "January"))
  row = each(0, 20, slope.rows)
  world.obey(:put_snow_line(row))
  expect world.snow_row() == row
  world.run_days(80)
  expect world.snow_row() != row
}

test "the pikas with no bitter flowers starve, unless the viewer sows what they wish for" {
  is_helped = each(false, true)
  var world = World.new(1)
  for week in 0..46 {
    for den in meadow.poor_dens {
      wish = world.pika_in(den)?.wish(world.snow_row()) else continue

      // Each kind has a bed of its own, below the door.
      bed = place.door_of(den) + vec2(F32(Int(wish)) * 7 - 16, 8)
      if is_helped and week % 2 == 0 { world.obey(:sow(bed, wish)) }
    }

    world.run_days(7)
  }

  expect world.deaths.size == (if is_helped { 0 } else { meadow.poor_dens.size })
}

test "whatever the viewer does, pikas stay on the slope and no spoiled hay is kept" (
  steps: [Meddling; 8],
) {
  var world = World.new(3)
  for step in steps {
    match step {
      :sow(spot, species) => world.obey(sow_at(spot, species))
      :move_snow(shift) => world.shift = shift
      :wait(days) => world.run_days(days % 40)
    }
  }

  expect world.pikas.all(pika => 0 <= pika.at.x <= place.width and pika.at.y >= place.slope_top)
  for larder in world.ledger.larders {
    expect larder.pile.all(hay => hay.sprig.taste(world.ledger.today) != :spoiled)
  }
}

test "a pika that's running to graze doesn't eat the gentian that's sown in its plant's place" {
  var world = World.new(1), tricked = Set<Int>()
  for _ in 0..10 * steps_per_day {
    for task in world.pikas.map(pika => pika.task) {
      :graze(plot) = task else continue
      if tricked.has(plot) { continue }
      world.obey(:sow(place.root_of(plot), :gentian))
      tricked.add(plot)
    }

    world.step()
    expect world.pikas.all(pika => pika.stomach.bite?.sprig.taste(world.ledger.today) != :bitter)
  }

  expect tricked.size > 30
}

test "when the snow falls on pikas that are out, they drop their errands and take their hay home" {
  var world = World.new(1)
  world.run_days(each(0, 40, 80, 120))
  expect world.pikas.any(pika => pika.task is :gather(_))
  before = world.ledger.tally()
  world.obey(:shift_snow(snow.most_shift))
  world.step()
  expect world.pikas.all(pika => pika.task is :rest | :go_home)

  // The flowers aren't frozen until the next morning, so they're still there to be taken.
  for _ in 2..steps_per_day { world.step() }
  expect world.ledger.tally().growing == before.growing

  world.run_days(4)
  expect world.pikas.all(pika => pika.is_at_home()) and world.ledger.tally().carried == 0
}

test "a pika whose plant is snowed over on the way goes on with its day below the snow" {
  var world = World.new(1), cut_off = 0
  for _ in 0..20 {
    world.run_days(3)
    for index, pika in world.pikas {
      (:gather(plot) | :graze(plot)) = pika.task else continue
      door_row = slope.row_of(pika.door())
      if slope.row_of(plot) >= door_row or pika.stomach.bite is not none { continue }
      var snowed = copy world
      snowed.obey(:put_snow_line(door_row))
      for _ in 0..6 { snowed.step() }
      expect snowed.pikas[index].task != pika.task and snowed.pikas[index].task != :rest
      expect snowed.ledger.plants[plot].sprigs == world.ledger.plants[plot].sprigs
      cut_off += 1
    }
  }

  expect cut_off > 20
}

test "a young pika from the trees starts on its den's side of the stream, and gets home" {
  var world = World.new(1)
  world.pikas.clear()
  den = each(0..slope.den_count)
  world.resettle(den)
  at = world.pikas[0].at
  expect (at.x < place.stream_x(at.y)) == slope.is_west_of_stream(slope.door_of(den))
  for _ in 0..7 * steps_per_day {
    if world.pikas[0].is_at_home() { break }
    world.step()
  }

  expect world.pikas[0].is_at_home()
}

test "a pika with nothing to graze wishes for clover" {
  var world = barren(5)
  world.run_days(14)
  expect world.pikas[0].wish(world.snow_row()) == :clover
}

test "what a pika was carrying when it starved is left in its den" {
  var world = barren(5)
  plot = slope.door_of(5) + 6
  bloom(edit world.ledger, plot, :gentian)
  expect world.ledger.pick(plot, 5, 52 + 30, 0)
  for _ in 0..28 { world.pikas[0].live_a_day(edit world.ledger, 0) }
  world.remove_starved()
  expect world.pikas.is_empty()
  expect world.ledger.larders[5].mouth.is_empty() and world.ledger.larders[5].pile.size == 1
}

test "nobody settles until there's a mild flower in reach" {
  var world = barren(0)
  for (east, species, is_enough) in [
    (6, Species.gentian, false),
    (13, Species.daisy, false),
    (7, Species.daisy, true),
  ] {
    bloom(edit world.ledger, slope.door_of(5) + east, species)
    world.resettle(5)
    expect (world.pika_in(5) is not none) == is_enough
  }
}

test "seed that the viewer sows on the snow doesn't come up" {
  var world = barren(5)
  world.obey(:put_snow_line(slope.rows))
  world.obey(:sow(vec2(52, 66), :clover))
  expect world.ledger.plants.any(plant => plant.species == :clover) and world.ledger.sprouted == 0
}

test "every pika that has nothing to gather but clover in July wishes for a bitter flower" {
  var world = World.new(1)
  replant(edit world, :clover)
  world.run_days(21)
  expect world.pikas.all(
    pika => pika.wish(world.snow_row()) is some(:paintbrush | :avens | :gentian)
  )
}

// One number that stands for every sprig on a plant or in a den, and for every pika.
fn World.fingerprint(self) -> Int {
  var numbers: List<Int> = [@ledger.sprouted, @ledger.eaten.count, @ledger.spoiled]
  for plant in @ledger.plants { numbers.extend([plant.sprigs, plant.sprouted_on]) }
  for hay in @ledger.larders.flat_map(larder => larder.pile + larder.mouth) {
    numbers.extend([Int(hay.sprig.species), hay.sprig.picked_on, hay.week])
  }

  for pika in @pikas {
    numbers.extend([pika.den, pika.born_on, pika.stomach.energy, pika.task.plot() else -1])
    for plot in pika.known { numbers.push(plot) }
  }

  var hash = 0
  for number in numbers { hash = (hash * 31 + number) % 1_000_000_007 }

  hash
}

// The numbers are from before there was an outlook. Only a change to the rules should move them.
test "the world runs as it always has, sprig for sprig" {
  set_time_limit(3m)
  var world = World.new(1)
  world.run_days(400)
  expect world.fingerprint() == 588_243_622
  world.obey(:shift_snow(10))
  for den in 0..slope.den_count {
    world.obey(:sow(place.door_of(den) + vec2(3, 9), Species.all[den % 5]))
    for _ in 0..50 { world.step() }
  }

  world.run_days(300)
  expect world.fingerprint() == 211_590_776
}

test "left alone for 1,100 days, the counts and the deaths are what they've always been" {
  set_time_limit(3m)
  world = world_on(312 + 1100)
  expect world.ledger.tally()
    == Tally { growing: 4457, carried: 15, stored: 862, eaten: 10_204, spoiled: 15_234 }
  expect world.deaths.map(death => death.day) == [575, 615, 933, 973, 1319, 1343]
}

test "with the snow 200 m higher for 1,100 days, just three starve" {
  set_time_limit(3m)
  var world = World.new(1)
  world.obey(:shift_snow(-20))
  world.run_days(1100)
  expect world.deaths.map(death => "{death.name} {death.day}")
    == ["Sorrel 606", "Rowan 970", "Slate 1330"]
  expect world.ledger.tally()
    == Tally { growing: 4711, carried: 4, stored: 325, eaten: 8157, spoiled: 11_344 }
}
