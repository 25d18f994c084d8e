import ../helpers/ledgers { bloom, give_mouthful, stock }
import ../rules/calendar
import ./world { World, steps_per_day }

// A pika that's out on the slope, with only so many days left.
pub fn stranded(den: Den, at: Vec2, days_left: Int, known: [Plot], task: Task = :rest) -> Pika {
  var pika = Pika { ..Pika(den, "Tansy", 0, at), known, task }
  for _ in days_left..28 { pika.stomach.burn_a_day() }
  pika
}

test "a lower snow line makes a pika plan for a longer winter" {
  ledger = Ledger(calendar.opening_day)
  den = each(0, 9, 19)
  weeks = [-8, 0, 8].map(shift => planned_winter(den, ledger, shift).sprigs.size)
  expect weeks[0] < weeks[1] < weeks[2]
}

test "each sprig that a pika clips is set aside for the first of the leanest weeks that it covers" {
  var world = World(1), clipped = 0
  world.obey(:shift_snow(each(-8, 0, 8)))
  for _ in 0..30 * steps_per_day {
    today = world.ledger.today
    mouthfuls = world.ledger.larders.map(larder => larder.mouth.size)
    world.step()
    for den, larder in world.ledger.larders {
      if larder.mouth.size <= mouthfuls[den] { continue }
      newest = larder.mouth.last() else continue
      earlier = larder.pile + larder.mouth[..mouthfuls[den]]
      winter = snow.winter_ahead(today, slope.door_of(den), world.shift)
      weeks = List
        .filled_by(winter.end - winter.first, index => winter.first + index)
        .filter(week => week > today / 7 and newest.sprig.covers(week))
      expect weeks.min_by(week => (earlier.count(hay => hay.week == week), week)) == newest.week
      clipped += 1
    }
  }

  expect clipped > 200
}

test "a pika whose plant is sown over leaves it for another that covers its first shortage" {
  var ledger = Ledger(calendar.opening_day), rng = random.new(1)
  (near, far) = (Plot(slope.door_of(5) + 6), Plot(slope.door_of(5) + 9))
  for (plot, species) in [(near, Species.gentian), (far, Species.avens)] {
    bloom(edit ledger, plot, species)
  }

  // It set out for avens. The gentian that's there now will be bitter when its winter begins.
  var pika = Pika {
    ..Pika(5, "Tansy", 0, place.door_of(5)),
    known: [near, far],
    task: :gather(near),
  }

  first_week = planned_winter(5, ledger, 0).first
  while ledger.larders[5].mouth.is_empty() { pika.step(edit ledger, edit rng, 0, step_of_day: 0) }
  hay = ledger.larders[5].mouth[0]
  expect hay.sprig.species == :avens and hay.week == first_week
}

// It's doing anything but grazing, and has only bitter hay. It knows none of the flowers, and some
// of them are out of its reach.
test "a starving pika drops everything for the nearest mild flower, and eats as it gets there" (
  den: Den,
  spot: u16,
  flowers: List<(u16, Species)>,
  pause: u8,
  snow_row: u8,
) {
  door = slope.door_of(den)
  var ledger = Ledger(calendar.opening_day), rng = random.new(1)
  shift = Shift(snow_row % (slope.row_of(door) + 1) - snow.line(ledger.today, 0))
  line = snow.line(ledger.today, shift)
  stock(edit ledger, den, [:gentian])
  give_mouthful(edit ledger, den, :avens)

  around = slope.plots_near(door, 13).filter(slope.is_fertile)
  ground = around.filter(plot => slope.is_reachable(plot, door, line))
  start = ground[spot % ground.size]
  for (where_it_is, species) in flowers + [(spot / 7, Species.daisy)] {
    bloom(edit ledger, around[where_it_is % around.size], species)
  }

  task = each(Task.rest, Task.go_home, Task.explore(ground[0]), Task.gather(ground[0]))
  var pika = Pika { ..stranded(den, place.root_of(start), 9, [], task), pause }
  meal = ground
      .filter(plot => ledger.plants[plot].species is some(:clover | :daisy))
      .min_by(plot => (place.root_of(plot) - pika.at).length())
    else return
  larders = ledger.larders
  for _ in 0..2 { pika.step(edit ledger, edit rng, shift, step_of_day: 0) }
  expect pika.task == :graze(meal)
  while pika.is_running { pika.step(edit ledger, edit rng, shift, step_of_day: 0) }
  expect pika.at == place.root_of(meal) and pika.stomach.energy == 9 * 6 + 28
  expect ledger.larders == larders
}
