import ../helpers/ledgers { bloom }
import ../rules/calendar
import ./world { World, steps_per_day }

// A pika that's out on the slope, with only so many days left.
pub fn stranded(
  den: Den,
  at: Vec2,
  days_left: Int,
  known: [Plot],
  task: Task = :rest,
  pause: Int = 0,
) -> Pika {
  var pika = Pika { ..Pika(den, "Tansy", 0, at), known, task, pause }
  for _ in days_left..28 { pika.stomach.burn_a_day() }
  pika
}

test "a lower snow line makes a pika plan for a longer winter" {
  ledger = Ledger(calendar.opening_day)
  den = each(0, 9, 19)
  weeks = [-8, 0, 8].map(shift => plan_for(den, ledger, shift).sprigs.size)
  expect weeks[0] < weeks[1] < weeks[2]
}

test "each sprig that a pika clips is set aside for the first of the leanest weeks that it covers" {
  var world = World(1), clipped = 0
  world.obey(:shift_snow(each(-8, 0, 8)))
  for _ in 0..30 * steps_per_day {
    today = world.ledger.today
    mouthfuls = world.ledger.larders.map(larder => larder.mouth.size)
    world.step()
    for den, larder in world.ledger.larders {
      if larder.mouth.size <= mouthfuls[den] { continue }
      newest = larder.mouth.last() else continue
      earlier = larder.pile + larder.mouth[..mouthfuls[den]]
      winter = snow.winter_ahead(today, slope.door_of(den), world.shift)
      weeks = List
        .filled_by(winter.end - winter.first, index => winter.first + index)
        .filter(week => week > today / 7 and newest.sprig.covers(week))
      expect weeks.min_by(week => (earlier.count(hay => hay.week == week), week)) == newest.week
      clipped += 1
    }
  }

  expect clipped > 200
}

test "a pika whose plant is sown over leaves it for another that covers its first shortage" {
  var ledger = Ledger(calendar.opening_day), rng = random.new(1)
  (near, far) = (Plot(slope.door_of(5) + 6), Plot(slope.door_of(5) + 9))
  for (plot, species) in [(near, Species.gentian), (far, Species.avens)] {
    bloom(edit ledger, plot, species)
  }

  // It set out for avens. The gentian that's there now will be bitter when its winter begins.
  var pika = Pika {
    ..Pika(5, "Tansy", 0, place.door_of(5)),
    known: [near, far],
    task: :gather(near),
  }

  first_week = plan_for(5, ledger, 0).first
  while ledger.larders[5].mouth.is_empty() { pika.step(edit ledger, edit rng, 0, step_of_day: 0) }
  hay = ledger.larders[5].mouth[0]
  expect hay.sprig.species == :avens and hay.week == first_week
}
