// A wish shows in three places: over the den, in the news and on the card.
import ../life/world { World, steps_per_day }
import ../picture/marks
import ../rules/calendar
import ../rules/fate { Death }
import ../rules/slope { Den }
import ./portrait { Portrait }
import ./report { Report }

fn is_clear(world: World, den: Den) -> Bool { slope.row_of(slope.door_of(den)) >= world.snow_row() }

fn dens_with_bubbles(world: World) -> List<Den> {
  bubbles = marks.wishes(world).filter(mark => mark.shape is :wish)
  world.pikas
    .map(pika => pika.den)
    .filter(den => bubbles.any(bubble => bubble.at == marks.wish_place(den)))
}

// Returns the dens that have a bubble.
fn check_wishes(world: World) -> List<Den> {
  wishing = dens_with_bubbles(world)
  expect wishing.all(den => is_clear(world, den))
  recent = world.deaths.filter(death => world.ledger.today - death.day <= 13)

  // The news favors the doomed, so it's tried with none of them and with every pika.
  everyone = world.pikas.map(pika => Death {
    name: pika.name,
    den: pika.den,
    born_on: pika.born_on,
    day: 999,
    cause: :away,
  })

  for doomed in [none, some(everyone)] {
    if Report(world, doomed).trouble is some(trouble) {
      expect wishing.has(trouble.den)
        or trouble.text.contains("is starving")
        or recent.any(death => trouble.text == death.epitaph())
    } else {
      expect wishing.is_empty()
    }
  }

  for pika in world.pikas {
    if is_clear(world, pika.den) { continue }
    expect not Portrait(world, pika.den).doing.contains("Searching for")
  }

  wishing
}

test "left alone for a year, no den under snow shows a wish at any step" {
  set_time_limit(3m)
  var world = World(1), shown = 0
  for _ in 0..calendar.days_per_year * steps_per_day {
    world.step()
    shown += check_wishes(world).size
  }

  expect shown > 1000
}

test "wherever the line is put in a pause, just the wishes that are under the snow go" (
  seed: u8,
  steps: u16,
) {
  set_time_limit(3m)
  var world = World(seed)
  for _ in 0..steps % (150 * steps_per_day) { world.step() }
  wishing = check_wishes(world)
  for row in max(world.snow_row(), 0)..=slope.rows {
    world.obey(:put_snow_line(row))
    expect check_wishes(world) == wishing.filter(den => is_clear(world, den))
  }
}
