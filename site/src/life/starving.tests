// Starving pikas: when they die, and how they get to the hay or the flowers that could save them.
import random
import shading { vec2 }
import ../helpers/ledgers { bloom, give_mouthful, stock }
import ../helpers/worlds { barren, doomed_in, run_to_day, run_to_month, sow_below }
import ../rules/calendar
import ../rules/fate { Death }
import ../rules/flora { Species }
import ../rules/ledger { Tally }
import ../rules/slope { Den }
import ../rules/snow { Shift }
import ./pika { Task, stranded }
import ./world { World, replant, steps_per_day, world_of }

// ## Dying

test "a pika with no food starves after four weeks, to the day" {
  var world = barren(each(0..slope.den_count))
  world.run_days(27)
  expect world.pikas.size == 1 and world.deaths.is_empty()
  world.run_days(1)
  expect world.pikas.is_empty() and world.deaths.size == 1
}

test "snow in June starves pikas beside hay that's too bitter to eat" {
  var world = World(1)
  world.obey(:shift_snow(snow.most_shift))
  world.run_days(35)
  expect world.pikas.is_empty() and world.ledger.tally().stored > 300
}

test "a cause goes by the last evening, though the hay mellows or spoils overnight" {
  (species, last_day, cause) =
    each((Species.paintbrush, 69, fate.Cause.bitter_hay), (Species.clover, 76, fate.Cause.away))
  var ledger = Ledger(0)
  bloom(edit ledger, slope.door_of(5), species)
  expect ledger.pick(slope.door_of(5), 5, 10, 0)
  while ledger.today < last_day { ledger.next_day() }
  var world = world_of(ledger, [stranded(5, place.root_of(slope.door_of(5) - 12), 1, [])])
  world.run_days(1)
  expect world.deaths.map(death => (death.day, death.cause)) == [(last_day + 1, cause)]
  expect fate.cause_of(world.ledger.larders[5], last_day + 1) != cause
}

// ## With good hay at home

// Returns how many pikas are alive after 150 days with nothing to graze.
fn live_on_hay_alone(seed: Int) -> Int {
  var world = World(seed)
  run_to_month(edit world, "October")
  replant(edit world, :gentian)
  world.obey(:shift_snow(-snow.most_shift))
  for day in 0..150 {
    // Hay alone keeps half of the colony alive for four months.
    if day == 120 { expect world.pikas.size >= 10 }
    dens = world.pikas.map(pika => pika.den)
    world.run_days(1)
    for den in dens.filter(den => world.pika_in(den) is none) {
      yesterday = world.ledger.today - 1
      expect world.ledger.larders[den].pile.all(hay => hay.sprig.taste(yesterday) != :good)
    }
  }

  expect 0 < world.pikas.size < slope.den_count
  world.pikas.size
}

test "with nothing to graze, no pika starves while it has hay that's good to eat" {
  set_time_limit(3m)

  // One seed's count is luck, so this judges 120 pikas together.
  expect [1, 2, 3, 4, 5, 6].sum(live_on_hay_alone) >= 54
}

test "a pika that keeps losing its meal goes home to its hay before it starves" {
  var world = World(1)
  run_to_month(edit world, "October")
  world.obey(:shift_snow(-snow.most_shift))
  for plot in slope.plots_near(slope.door_of(5), slope.range) {
    world.obey(:sow(place.root_of(plot), :clover))
  }

  // The viewer sows gentian over each plant just as the pika gets to it.
  for _ in 0..30 * steps_per_day {
    pika = copy (world.pika_in(5) else break)
    if pika.task is :graze(plot) and (pika.destination() - pika.at).length() < 2 {
      world.obey(:sow(place.root_of(plot), :gentian))
    }

    world.step()
  }

  expect world.ledger.larders[5].pile.any(hay => hay.sprig.taste(world.ledger.today) == :good)
  expect world.pika_in(5) is not none and world.deaths.is_empty()
}

// ## With good hay that may be too far

// Nothing grows, and a sprig of paintbrush in the den has just become good. It's October, so nobody
// will settle.
fn with_one_good_sprig(den: Den) -> Ledger {
  var ledger = Ledger(0)
  bloom(edit ledger, slope.door_of(den), :paintbrush)
  expect ledger.pick(slope.door_of(den), den, Species.paintbrush.mellows, 0)
  ledger.store(den)
  ledger.sow(slope.door_of(den), none)
  while not ledger.has_meal(den) { ledger.next_day() }
  ledger
}

// It knows just that one plot.
fn standing_at(plot: Plot, den: Den, days_left: Int) -> Pika {
  stranded(den, place.root_of(plot), days_left, [plot])
}

// Runs until the only pika eats, or has starved.
fn first_meal(edit world: World) -> Species? {
  loop {
    if (try world.pikas.first()).stomach.bite is some(bite) { return bite.sprig.species }
    world.step()
  }
}

test "twelve plots out, a pika with one day left eats the clover, and one with eight goes home" {
  (days_left, meal) = each((1, Species.clover), (8, Species.paintbrush))
  plot = slope.door_of(5) - 12
  var ledger = with_one_good_sprig(5)
  bloom(edit ledger, plot, :clover)
  var world = world_of(ledger, [standing_at(plot, 5, days_left)])
  expect first_meal(edit world) == meal
  world.run_days(3)
  expect world.pikas.size == 1 and world.deaths.is_empty()
}

test "with one day left and no flower, a pika twelve plots from its hay starves away from home" {
  var world = world_of(with_one_good_sprig(5), [standing_at(slope.door_of(5) - 12, 5, 1)])
  tomorrow = world.ledger.today + 1
  world.run_days(1)
  expect world.deaths == [Death { name: "Tansy", den: 5, born_on: 0, day: tomorrow, cause: :away }]
}

fn ground_of(den: Den) -> List<Plot> {
  door = slope.door_of(den)
  slope.plots_near(door, 12)
    .filter(plot => slope.is_fertile(plot) and slope.is_reachable(plot, door, 0))
}

// The same pika, with no flower to turn to, shows whether it could have got home.
test "a starving pika leaves the meal at its feet just when it would live to eat its hay" (
  den: Den,
  spot: u16,
) {
  ground = ground_of(den)
  plot = ground[spot % ground.size]
  no_flowers = with_one_good_sprig(den)
  var clover = copy no_flowers
  bloom(edit clover, plot, :clover)
  for days_left in [0, 1, 2, 3, 9] {
    pika = standing_at(plot, den, days_left)

    // It takes one step to make up its mind, and another to eat.
    for step_of_day in 0..steps_per_day - 1 {
      var bare = world_of(no_flowers, [pika], step_of_day)
      var sown = world_of(clover, [pika], step_of_day)
      expect first_meal(edit sown) == (first_meal(edit bare) else :clover)
    }
  }
}

test "a pika that can't get home makes for the nearest mild flower it knows, if that's nearer" (
  den: Den,
  spot: u16,
  flowers: List<(u16, Species, Bool)>,
  snow_row: u8,
) {
  (door, ground) = (slope.door_of(den), ground_of(den))
  start = ground[spot % ground.size]
  var ledger = with_one_good_sprig(den), known = List<Plot>()

  // Some of these are out of reach, and some of them it has never seen.
  around = slope.plots_near(start, 13)
  for (where_it_is, species, is_known) in flowers {
    plot = around[where_it_is % around.size]
    bloom(edit ledger, plot, species)
    if is_known { known.push(plot) }
  }

  // It will starve in three steps, and is on its way home already or has stopped to think.
  pika = stranded(den, place.root_of(start), 0, known, task: each(Task.rest, Task.go_home))
  var world = world_of(ledger, [pika], step_of_day: steps_per_day - 3)
  world.obey(:put_snow_line(snow_row % (slope.row_of(door) + 1)))
  world.step()

  here = world.pikas[0].at
  meals = known.filter(plot => {
    world.ledger.plants[plot].species is some(:clover | :daisy)
      and slope.is_reachable(plot, door, world.snow_row())
      and (place.root_of(plot) - here).length() < (place.door_of(den) - here).length()
  })

  nearest = meals.min_by(plot => (place.root_of(plot) - here).length())
  expect world.pikas[0].task == (nearest.map(plot => Task.graze(plot)) else :go_home)
}

// ## With no good hay

// It's doing anything but grazing, and has only bitter hay. It knows none of the flowers, and some
// of them are out of its reach.
test "a starving pika drops everything for the nearest mild flower, and eats as it gets there" (
  den: Den,
  spot: u16,
  flowers: List<(u16, Species)>,
  pause: u8,
  snow_row: u8,
) {
  door = slope.door_of(den)
  var ledger = Ledger(calendar.opening_day), rng = random.new(1)
  shift = Shift(snow_row % (slope.row_of(door) + 1) - snow.line(ledger.today, 0))
  line = snow.line(ledger.today, shift)
  stock(edit ledger, den, [:gentian])
  give_mouthful(edit ledger, den, :avens)

  around = slope.plots_near(door, 13).filter(slope.is_fertile)
  ground = around.filter(plot => slope.is_reachable(plot, door, line))
  start = ground[spot % ground.size]
  for (where_it_is, species) in flowers + [(spot / 7, Species.daisy)] {
    bloom(edit ledger, around[where_it_is % around.size], species)
  }

  task = each(Task.rest, Task.go_home, Task.explore(ground[0]), Task.gather(ground[0]))
  var pika = stranded(den, place.root_of(start), 9, [], task, pause)
  meal = ground
      .filter(plot => ledger.plants[plot].species is some(:clover | :daisy))
      .min_by(plot => (place.root_of(plot) - pika.at).length())
    else return
  larders = ledger.larders
  for _ in 0..2 { pika.step(edit ledger, edit rng, shift, step_of_day: 0) }
  expect pika.task == :graze(meal)
  while pika.is_running { pika.step(edit ledger, edit rng, shift, step_of_day: 0) }
  expect pika.at == place.root_of(meal) and pika.stomach.energy == 9 * 6 + 28
  expect ledger.larders == larders
}

test "Tansy runs to the clover that's sown for her, and eats it though hay mellows meanwhile" {
  var world = World(1)
  run_to_day(edit world, 379)
  for den in 0..slope.den_count {
    for plot in slope.plots_near(slope.door_of(den), 12) {
      world.obey(:sow(place.root_of(plot), :gentian))
    }
  }

  run_to_day(edit world, 400)
  expect world.pika_in(5)?.stomach.energy == 3 * 6 and not world.ledger.has_meal(5)
  world.obey(:sow(place.door_of(5) - vec2(12 * place.plot_size, 0), :clover))
  world.run_days(2)
  expect world.ledger.has_meal(5)
  world.run_days(1)
  expect world.pika_in(5)?.stomach.bite?.sprig.species == :clover
  world.run_days(3)
  expect world.pika_in(5)?.name == "Tansy"
}

const burr: Den = 6

fn all_gentian() -> World {
  var world = World(1)
  for plot in 0..slope.plot_count { world.obey(:sow(place.root_of(plot), :gentian)) }
  world
}

test "Burr sets off at once for the clover that's sown on day 328, and lives" {
  var world = all_gentian()
  run_to_day(edit world, 328)
  world.obey(sow_below(burr, :clover))
  energy = world.pikas[burr].stomach.energy
  world.step()
  expect world.pikas[burr].task is :graze(_)
  for _ in 1..steps_per_day { world.step() }
  expect world.pikas[burr].stomach.energy > energy
  world.run_days(5)
  expect world.ledger.today == 334 and world.pika_in(burr)?.name == "Burr"
}

test "each of the twenty is saved by clover that's sown on the last day that it would be alive" {
  set_time_limit(3m)
  start = all_gentian()
  doomed = doomed_in(start)
  expect doomed.size == 20
  for death in doomed {
    var world = copy start
    run_to_day(edit world, death.day - 1)
    world.obey(sow_below(death.den, :clover))
    world.run_days(1)
    expect world.pika_in(death.den)?.name == death.name
  }
}

test "clover that's sown at every den on day 326 is too late for just Thistle and Lichen" {
  set_time_limit(3m)
  var world = all_gentian()
  run_to_day(edit world, 326)
  for den in 0..slope.den_count { world.obey(sow_below(den, :clover)) }
  run_to_day(edit world, 400)
  expect world.deaths.map(death => "{death.name} {death.day}") == ["Thistle 326", "Lichen 326"]
  expect world.pikas.size == 20
  expect world.ledger.tally()
    == Tally { growing: 9383, carried: 8, stored: 1585, eaten: 509, spoiled: 3979 }
}
