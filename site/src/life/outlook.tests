import random
import ../helpers/worlds { doomed_in, forecast_of, run_to_day, sow_below, told, world_on }
import ../rules/fate { Cause }
import ../rules/flora { Species }
import ../rules/slope { Den, Plot }
import ../rules/snow { Shift }
import ./place
import ./world { Order }

const sorrel: Den = 0

test "at the opening, Sorrel and Wren are doomed" {
  expect told(doomed_in(World(1))) == ["Sorrel 575 no_hay", "Wren 615 no_hay"]
}

test "a young pika joins the outlook on the day that it settles" {
  var world = World(1)
  forecast = forecast_of(world, 630 + 364)
  run_to_day(edit world, 629)
  expect forecast.doomed(world)?.size == 0
  run_to_day(edit world, 630)
  expect forecast.doomed(world).map(doomed => told(doomed)) == ["Rowan 973 no_hay"]

  // Tomorrow's outlook would have to see a day further.
  run_to_day(edit world, 631)
  expect forecast.doomed(world) is none
}

test "a handful of paintbrush saves Sorrel, and one of gentian only puts its death off" {
  var saved = World(1), delayed = World(1)
  saved.obey(sow_below(sorrel, :paintbrush))
  expect told(doomed_in(saved)) == ["Wren 616 no_hay"]
  delayed.obey(sow_below(sorrel, :gentian))
  expect told(doomed_in(delayed)) == ["Wren 609 no_hay", "Sorrel 620 bitter_hay"]
}

test "with the snow 200 m lower ten are doomed, and a reset brings back the first outlook" {
  var world = World(1)
  world.obey(:shift_snow(20))
  expect told(doomed_in(world)) == [
    "Sorrel 331 no_hay",
    "Juniper 331 bitter_hay",
    "Flint 331 bitter_hay",
    "Moss 331 bitter_hay",
    "Sedge 331 bitter_hay",
    "Pebble 333 bitter_hay",
    "Tansy 522 bitter_hay",
    "Cairn 522 bitter_hay",
    "Wren 595 no_hay",
    "Burr 612 no_hay",
  ]
  world.obey(:shift_snow(0))
  expect doomed_in(world) == doomed_in(World(1))
}

test "with the snow 100 m lower six are doomed, and each dies as was said" {
  var world = World(1)
  world.obey(:shift_snow(10))
  doomed = doomed_in(world)
  expect doomed.size == 6
  expect told([doomed[0], doomed[5]]) == ["Pebble 469 bitter_hay", "Moss 641 no_hay"]
  expect watch_for_a_year(copy world) == doomed

  // Flint's hay mellows on the very morning that it's gone.
  run_to_day(edit world, 525)
  expect told(doomed).has("Flint 525 bitter_hay") and world.ledger.has_meal(3)
}

test "the outlook reaches the morning 364 days off, and no further" {
  var world = world_on(500)
  world.obey(:shift_snow(10))
  forecast = forecast_of(world, 1000)
  expect doomed_in(world).map(death => "{death.name} {death.day}")
    == ["Sorrel 575", "Wren 615", "Flint 662", "Pebble 685"]
  for (day, juniper_dies) in [(590, none), (591, some(955))] {
    run_to_day(edit world, day)
    expect forecast.doomed(world) == doomed_in(world)
    expect doomed_in(world).first_where(death => death.name == "Juniper")?.day == juniper_dies
  }
}

test "all will live if the snow is lifted off the slope on day 500" {
  var world = world_on(500)
  world.obey(:shift_snow(-snow.most_shift))
  expect doomed_in(world).is_empty()
}

test "any order ends an outlook for good, even one that's undone" {
  var world = World(1)
  forecast = forecast_of(world, 700)
  expect forecast.doomed(world)?.size == 2
  world.obey(
    each(sow_below(sorrel, :clover), Order.shift_snow(1), Order.put_snow_line(3), Order.feed(0))
  )
  expect forecast.doomed(world) is none
  world.obey(:shift_snow(0))
  world.run_days(1)
  expect forecast.doomed(world) is none
}

// The slow model. It watches each pika that's alive now, and never reads the world's own record.
fn watch_for_a_year(take world: World) -> List<Death> {
  var watched = world.pikas.sorted_by(pika => pika.den), deaths = List<Death>()
  for _ in 0..364 {
    evening = world.ledger.today
    var larders = world.ledger.larders
    while world.ledger.today == evening {
      larders = world.ledger.larders
      world.step()
    }

    for pika in watched {
      if world.pika_in(pika.den)?.born_on == pika.born_on { continue }
      held = larders[pika.den].pile + larders[pika.den].mouth
      bitter = held.count(hay => evening - hay.sprig.picked_on < hay.sprig.species.mellows * 7)
      cause: Cause = if held.size == 0 {
        :no_hay
      } else if bitter == held.size {
        :bitter_hay
      } else {
        :away
      }

      deaths.push(Death {
        name: pika.name,
        den: pika.den,
        born_on: pika.born_on,
        day: evening + 1,
        cause,
      })
    }

    watched.retain(pika => not deaths.any(death => death.den == pika.den))
  }

  deaths
}

test "whatever the viewer has done, at any time of day, the outlook comes true" {
  set_time_limit(3m)
  seed = each(0..12)
  var world = World(seed), rng = random.new(seed)
  for _ in 0..3 {
    for _ in 0..rng.below(150 * 36) { world.step() }
    world.obey(:shift_snow(Shift(rng.between(-15, 25))))
    for _ in 0..rng.below(30) {
      world.obey(:sow(place.root_of(Plot(rng.below(slope.plot_count))), Species.all[rng.below(5)]))
    }

    for den in seed % 3..slope.den_count by 3 { world.obey(:feed(den)) }
  }

  // The page looks ahead in stages, and past the horizon.
  var future = copy world
  _ = look_ahead(edit future, world.ledger.today + 100)
  forecast = look_ahead(edit future, world.ledger.today + 420)
  world.run_days(rng.below(50))
  expect forecast.doomed(world) == watch_for_a_year(world)
}
