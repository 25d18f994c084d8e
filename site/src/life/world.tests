import ../helpers/ledgers { bloom }
import ../helpers/worlds { Meddling, barren, run_to_day, run_to_month, sow_at }
import ../rules/slope { Plot }
import ./pika { Task, stranded }

pub fn world_of(take ledger: Ledger, take pikas: List<Pika>, step_of_day: Int = 0) -> World {
  World { ledger, pikas, step_of_day, rng: random.new(1) }
}

// Every plant on the slope becomes this one.
pub fn replant(edit world: World, species: Species) {
  for plot in 0..slope.plot_count {
    if world.ledger.plants[plot].species is not none { world.ledger.sow(plot, species) }
  }
}

test "haypiles fill with thousands of sprigs by autumn, and dwindle by spring" {
  var world = World.new(1)
  run_to_month(edit world, "November")
  expect world.ledger.tally().stored > 2500
  run_to_month(edit world, "April")
  expect world.ledger.tally().stored < 900
}

test "mild flowers are kept for the start of winter, and bitter ones for the end" {
  var world = World.new(1)
  run_to_month(edit world, "November")
  hay = world.ledger.larders.flat_map(larder => larder.pile)
  mean_weeks = Species.all.map(species => {
    weeks = hay.filter(item => item.sprig.species == species).map(item => item.week)
    weeks.sum() * 10 / weeks.size
  })

  expect mean_weeks == mean_weeks.sorted()
}

test "a pika only sets out for a plant that it knows and can reach, and keeps to its own bank" {
  var world = World.new(2)
  for _ in 0..200 * steps_per_day {
    tasks = world.pikas.map(pika => pika.task)
    snow_row = world.snow_row()
    world.step()
    for index, pika in world.pikas {
      expect (pika.at.x < place.stream_x(pika.at.y)) == slope.is_west_of_stream(pika.door())
      if pika.task != tasks[index] and pika.task is :gather(plot) | :graze(plot) {
        expect pika.known.has(plot) and slope.is_reachable(plot, pika.door(), snow_row)
      }
    }
  }
}

test "under the snow a pika eats six sprigs a week, and a seventh if it came in hungry" {
  var world = World.new(1)
  run_to_month(edit world, "January")
  before = world.ledger.eaten.count
  energy = world.pikas.sum(pika => pika.stomach.energy)
  world.run_days(7)
  regained = (world.pikas.sum(pika => pika.stomach.energy) - energy) / 7
  expect world.ledger.eaten.count - before == 6 * world.pikas.size + regained
  expect 0 <= regained <= world.pikas.size
}

test "left alone, most of the colony lives through each of three winters" {
  var world = World.new(1)
  for _ in 0..3 {
    run_to_month(edit world, "November")
    run_to_month(edit world, "May")
    expect world.pikas.size >= 16
  }
}

test "a winter that never ends starves everyone, and pikas return once it does end" {
  var world = World.new(1)
  world.shift = snow.most_shift
  world.run_days(calendar.days_per_year)
  expect world.pikas.is_empty() and world.deaths.size == slope.den_count
  expect world.ledger.tally().carried == 0

  world.shift = 0
  world.run_days(calendar.days_per_year + 30)
  expect world.pikas.size >= 16
  expect Set.of(world.pikas.map(pika => pika.den)).size == world.pikas.size
}

test "snow in June starves pikas beside hay that's too bitter to eat" {
  var world = World.new(1)
  world.shift = snow.most_shift
  world.run_days(35)
  expect world.pikas.is_empty() and world.ledger.tally().stored > 300
}

test "a pika with only clover wishes for more, and gathers what the viewer sows" {
  var world = World.new(1)
  replant(edit world, :clover)
  world.run_days(21)
  expect world.pikas[5].wish(world.snow_row()) is some(:paintbrush | :avens | :gentian)

  sown_on = world.ledger.today
  world.obey(:sow(place.door_of(5) + vec2(0, 9), :gentian))
  world.run_days(28)
  expect world.ledger.larders[5].pile.any(
    hay => hay.sprig.species == :gentian and hay.sprig.picked_on >= sown_on
  )
}

test "the snow line can be put at any row in any season, and then moves on with the season" {
  var world = World.new(1)
  run_to_month(edit world, each("August", "January"))
  row = each(0, 20, slope.rows)
  world.obey(:put_snow_line(row))
  expect world.snow_row() == row
  world.run_days(80)
  expect world.snow_row() != row
}

test "the pikas with no bitter flowers starve, unless the viewer sows what they wish for" {
  is_helped = each(false, true)
  var world = World.new(1)
  for week in 0..46 {
    for den in meadow.poor_dens {
      wish = world.pika_in(den)?.wish(world.snow_row()) else continue

      // Each kind has a bed of its own, below the door.
      bed = place.door_of(den) + vec2(F32(Int(wish)) * 7 - 16, 8)
      if is_helped and week % 2 == 0 { world.obey(:sow(bed, wish)) }
    }

    world.run_days(7)
  }

  expect world.deaths.size == (if is_helped { 0 } else { meadow.poor_dens.size })
}

// Returns how many pikas are alive after 150 days with nothing to graze.
fn live_on_hay_alone(seed: Int) -> Int {
  var world = World.new(seed)
  run_to_month(edit world, "October")
  replant(edit world, :gentian)
  world.obey(:shift_snow(-snow.most_shift))
  for day in 0..150 {
    // Hay alone keeps half of the colony alive for four months.
    if day == 120 { expect world.pikas.size >= 10 }
    dens = world.pikas.map(pika => pika.den)
    world.run_days(1)
    for den in dens.filter(den => world.pika_in(den) is none) {
      yesterday = world.ledger.today - 1
      expect world.ledger.larders[den].pile.all(hay => hay.sprig.taste(yesterday) != :good)
    }
  }

  expect 0 < world.pikas.size < slope.den_count
  world.pikas.size
}

test "with nothing to graze, no pika starves while it has hay that's good to eat" {
  set_time_limit(3m)

  // One seed's count is luck, so this judges 120 pikas together.
  expect [1, 2, 3, 4, 5, 6].sum(live_on_hay_alone) >= 54
}

test "whatever the viewer does, pikas stay on the slope and no spoiled hay is kept" (
  steps: [Meddling; 8],
) {
  var world = World.new(3)
  for step in steps {
    match step {
      :sow(spot, species) => world.obey(sow_at(spot, species))
      :move_snow(shift) => world.shift = shift
      :wait(days) => world.run_days(days % 40)
    }
  }

  expect world.pikas.all(pika => 0 <= pika.at.x <= place.width and pika.at.y >= place.slope_top)
  for larder in world.ledger.larders {
    expect larder.pile.all(hay => hay.sprig.taste(world.ledger.today) != :spoiled)
  }
}

test "a pika that's running to graze doesn't eat the gentian that's sown in its plant's place" {
  var world = World.new(1), tricked = Set<Int>()
  for _ in 0..10 * steps_per_day {
    for task in world.pikas.map(pika => pika.task) {
      :graze(plot) = task else continue
      if tricked.has(plot) { continue }
      world.obey(:sow(place.root_of(plot), :gentian))
      tricked.add(plot)
    }

    world.step()
    expect world.pikas.all(pika => pika.stomach.bite?.sprig.taste(world.ledger.today) != :bitter)
  }

  expect tricked.size > 30
}

test "when the snow falls on pikas that are out, they drop their errands and take their hay home" {
  var world = World.new(1)
  world.run_days(each(0, 40, 80, 120))
  expect world.pikas.any(pika => pika.task is :gather(_))
  before = world.ledger.tally()
  world.obey(:shift_snow(snow.most_shift))
  world.step()
  expect world.pikas.all(pika => pika.task is :rest | :go_home)

  // The flowers aren't frozen until the next morning, so they're still there to be taken.
  for _ in 2..steps_per_day { world.step() }
  expect world.ledger.tally().growing == before.growing

  world.run_days(4)
  expect world.pikas.all(pika => pika.is_at_home()) and world.ledger.tally().carried == 0
}

test "a pika whose plant is snowed over on the way goes on with its day below the snow" {
  var world = World.new(1), cut_off = 0
  for _ in 0..20 {
    world.run_days(3)
    for index, pika in world.pikas {
      (:gather(plot) | :graze(plot)) = pika.task else continue
      door_row = slope.row_of(pika.door())
      if slope.row_of(plot) >= door_row or pika.stomach.bite is not none { continue }
      var snowed = copy world
      snowed.obey(:put_snow_line(door_row))
      for _ in 0..6 { snowed.step() }
      expect snowed.pikas[index].task != pika.task and snowed.pikas[index].task != :rest
      expect snowed.ledger.plants[plot].sprigs == world.ledger.plants[plot].sprigs
      cut_off += 1
    }
  }

  expect cut_off > 20
}

test "a young pika from the trees starts on its den's side of the stream, and gets home" {
  var world = World.new(1)
  world.pikas.clear()
  den = each(0..slope.den_count)
  world.resettle(den)
  at = world.pikas[0].at
  expect (at.x < place.stream_x(at.y)) == slope.is_west_of_stream(slope.door_of(den))
  for _ in 0..7 * steps_per_day {
    if world.pikas[0].is_at_home() { break }
    world.step()
  }

  expect world.pikas[0].is_at_home()
}

test "a pika with no food starves after four weeks, to the day" {
  var world = barren(each(0..slope.den_count))
  world.run_days(27)
  expect world.pikas.size == 1 and world.deaths.is_empty()
  world.run_days(1)
  expect world.pikas.is_empty() and world.deaths.size == 1
}

test "a pika with nothing to graze wishes for clover" {
  var world = barren(5)
  world.run_days(14)
  expect world.pikas[0].wish(world.snow_row()) == :clover
}

test "what a pika was carrying when it starved is left in its den" {
  var world = barren(5)
  plot = slope.door_of(5) + 6
  bloom(edit world.ledger, plot, :gentian)
  expect world.ledger.pick(plot, 5, 52 + 30, 0)
  for _ in 0..28 { world.pikas[0].live_a_day(edit world.ledger, 0) }
  world.remove_starved()
  expect world.pikas.is_empty()
  expect world.ledger.larders[5].mouth.is_empty() and world.ledger.larders[5].pile.size == 1
}

test "nobody settles until there's a mild flower in reach" {
  var world = barren(0)
  for (east, species, is_enough) in [
    (6, Species.gentian, false),
    (13, Species.daisy, false),
    (7, Species.daisy, true),
  ] {
    bloom(edit world.ledger, slope.door_of(5) + east, species)
    world.resettle(5)
    expect (world.pika_in(5) is not none) == is_enough
  }
}

test "seed that the viewer sows on the snow doesn't come up" {
  var world = barren(5)
  world.obey(:put_snow_line(slope.rows))
  world.obey(:sow(vec2(52, 66), :clover))
  expect world.ledger.plants.any(plant => plant.species == :clover) and world.ledger.sprouted == 0
}

test "every pika that has nothing to gather but clover in July wishes for a bitter flower" {
  var world = World.new(1)
  replant(edit world, :clover)
  world.run_days(21)
  expect world.pikas.all(
    pika => pika.wish(world.snow_row()) is some(:paintbrush | :avens | :gentian)
  )
}

test "a pika that keeps losing its meal goes home to its hay before it starves" {
  var world = World.new(1)
  run_to_month(edit world, "October")
  world.obey(:shift_snow(-snow.most_shift))
  for plot in slope.plots_near(slope.door_of(5), slope.range) {
    world.obey(:sow(place.root_of(plot), :clover))
  }

  // The viewer sows gentian over each plant just as the pika gets to it.
  for _ in 0..30 * steps_per_day {
    pika = copy (world.pika_in(5) else break)
    if pika.task is :graze(plot) and (pika.destination() - pika.at).length() < 2 {
      world.obey(:sow(place.root_of(plot), :gentian))
    }

    world.step()
  }

  expect world.ledger.larders[5].pile.any(hay => hay.sprig.taste(world.ledger.today) == :good)
  expect world.pika_in(5) is not none and world.deaths.is_empty()
}

test "Tansy runs to the clover that's sown for her, and eats it though hay mellows meanwhile" {
  var world = World.new(1)
  run_to_day(edit world, 379)
  for den in 0..slope.den_count {
    for plot in slope.plots_near(slope.door_of(den), 12) {
      world.obey(:sow(place.root_of(plot), :gentian))
    }
  }

  run_to_day(edit world, 400)
  expect world.pika_in(5)?.stomach.energy == 3 * 6 and not world.ledger.has_meal(5)
  world.obey(:sow(place.door_of(5) - vec2(12 * place.plot_size, 0), :clover))
  world.run_days(2)
  expect world.ledger.has_meal(5)
  world.run_days(1)
  expect world.pika_in(5)?.stomach.bite?.sprig.species == :clover
  world.run_days(3)
  expect world.pika_in(5)?.name == "Tansy"
}

// A slope where nothing grows, and one sprig of paintbrush in the den has just become good. The
// den's pika is standing at the plot, and knows just that one. It's October, so nobody will settle.
fn far_from_hay(den: Den, plot: Plot, days_left: Int) -> World {
  var world = World { ledger: Ledger(0), rng: random.new(1) }
  bloom(edit world.ledger, slope.door_of(den), :paintbrush)
  expect world.ledger.pick(slope.door_of(den), den, Species.paintbrush.mellows, 0)
  world.ledger.store(den)
  world.ledger.sow(slope.door_of(den), none)
  while not world.ledger.has_meal(den) { world.ledger.next_day() }
  world.pikas.push(stranded(den, place.root_of(plot), days_left, [plot]))
  world
}

// Runs until the only pika eats, or has starved.
fn World.first_meal(edit self) -> Species? {
  loop {
    if (try @pikas.first()).stomach.bite is some(bite) { return bite.sprig.species }
    @step()
  }
}

test "twelve plots out, a pika with one day left eats the clover, and one with eight goes home" {
  (days_left, meal) = each((1, Species.clover), (8, Species.paintbrush))
  plot = slope.door_of(5) - 12
  var world = far_from_hay(5, plot, days_left)
  bloom(edit world.ledger, plot, :clover)
  expect world.first_meal() == meal
  world.run_days(3)
  expect world.pikas.size == 1 and world.deaths.is_empty()
}

test "with one day left and no flower, a pika twelve plots from its hay starves away from home" {
  var world = far_from_hay(5, slope.door_of(5) - 12, days_left: 1)
  tomorrow = world.ledger.today + 1
  world.run_days(1)
  expect world.deaths == [Death { name: "Tansy", den: 5, born_on: 0, day: tomorrow, cause: :away }]
}

test "a cause goes by the last evening, though the hay mellows or spoils overnight" {
  (species, last_day, cause) =
    each((Species.paintbrush, 69, fate.Cause.bitter_hay), (Species.clover, 76, fate.Cause.away))
  var world = World { ledger: Ledger(0), rng: random.new(1) }
  bloom(edit world.ledger, slope.door_of(5), species)
  expect world.ledger.pick(slope.door_of(5), 5, 10, 0)
  while world.ledger.today < last_day { world.ledger.next_day() }
  world.pikas.push(stranded(5, place.root_of(slope.door_of(5) - 12), 1, []))
  world.run_days(1)
  expect world.deaths.map(death => (death.day, death.cause)) == [(last_day + 1, cause)]
  expect fate.cause_of(world.ledger.larders[5], last_day + 1) != cause
}

fn ground_of(den: Den) -> List<Plot> {
  door = slope.door_of(den)
  slope.plots_near(door, 12)
    .filter(plot => slope.is_fertile(plot) and slope.is_reachable(plot, door, 0))
}

// The same pika, with no flower to turn to, shows whether it could have got home.
test "a starving pika leaves the meal at its feet just when it would live to eat its hay" (
  den: Den,
  spot: u16,
) {
  ground = ground_of(den)
  plot = ground[spot % ground.size]
  for days_left in [0, 1, 2, 3, 9] {
    start = far_from_hay(den, plot, days_left)

    // It takes one step to make up its mind, and another to eat.
    for step_of_day in 0..steps_per_day - 1 {
      var bare = World { ..start, step_of_day }
      var sown = copy bare
      bloom(edit sown.ledger, plot, :clover)
      expect sown.first_meal() == (bare.first_meal() else :clover)
    }
  }
}

test "a pika that can't get home makes for the nearest mild flower it knows, if that's nearer" (
  den: Den,
  spot: u16,
  flowers: List<(u16, Species, Bool)>,
  snow_row: u8,
) {
  (door, ground) = (slope.door_of(den), ground_of(den))
  start = ground[spot % ground.size]
  var world = far_from_hay(den, start, 1), known = List<Plot>()

  // Some of these are out of reach, and some of them it has never seen.
  around = slope.plots_near(start, 13)
  for (where_it_is, species, is_known) in flowers {
    plot = around[where_it_is % around.size]
    bloom(edit world.ledger, plot, species)
    if is_known { known.push(plot) }
  }

  // It will starve in three steps, and is on its way home already or has stopped to think.
  at = place.root_of(start)
  world.pikas[0] = stranded(den, at, 0, known, task: each(Task.rest, Task.go_home))
  world.step_of_day = steps_per_day - 3
  world.obey(:put_snow_line(snow_row % (slope.row_of(door) + 1)))
  world.step()

  here = world.pikas[0].at
  meals = known.filter(plot => {
    world.ledger.plants[plot].species is some(:clover | :daisy)
      and slope.is_reachable(plot, door, world.snow_row())
      and (place.root_of(plot) - here).length() < (place.door_of(den) - here).length()
  })

  nearest = meals.min_by(plot => (place.root_of(plot) - here).length())
  expect world.pikas[0].task == (nearest.map(plot => Task.graze(plot)) else :go_home)
}

// One number that stands for every sprig on a plant or in a den, and for every pika.
fn World.fingerprint(self) -> Int {
  var numbers: List<Int> = [@ledger.sprouted, @ledger.eaten.count, @ledger.spoiled]
  for plant in @ledger.plants { numbers.extend([plant.sprigs, plant.sprouted_on]) }
  for hay in @ledger.larders.flat_map(larder => larder.pile + larder.mouth) {
    numbers.extend([Int(hay.sprig.species), hay.sprig.picked_on, hay.week])
  }

  for pika in @pikas {
    numbers.extend([pika.den, pika.born_on, pika.stomach.energy, pika.task.plot() else -1])
    for plot in pika.known { numbers.push(plot) }
  }

  var hash = 0
  for number in numbers { hash = (hash * 31 + number) % 1_000_000_007 }

  hash
}

// The numbers are from before there was an outlook. Only a change to the rules should move them.
test "the world runs as it always has, sprig for sprig" {
  set_time_limit(3m)
  var world = World.new(1)
  world.run_days(400)
  expect world.fingerprint() == 588_243_622
  world.obey(:shift_snow(10))
  for den in 0..slope.den_count {
    world.obey(:sow(place.door_of(den) + vec2(3, 9), Species.all[den % 5]))
    for _ in 0..50 { world.step() }
  }

  world.run_days(300)
  expect world.fingerprint() == 211_590_776
}
