// What tests use to set up a world, run it and meddle with it. `world_of`, `replant` and
// `stranded` need private fields, so they're at the top of life/world.tests and life/pika.tests.
import shading { vec2 }
import ../life/outlook { Forecast, horizon, look_ahead }
import ../life/pika { Pika, stranded }
import ../life/place
import ../life/world { Order, World, world_of }
import ../rules/calendar
import ../rules/fate { Death }
import ../rules/flora { Species }
import ../rules/ledger { Ledger }
import ../rules/slope { Den, Plot }
import ../rules/snow { Shift }
import ./ledgers { give_mouthful, stock }

// ## Running a world

// The page's world, left alone until the very start of this day.
pub fn world_on(day: Int) -> World {
  var world = World(1)
  run_to_day(edit world, day)
  world
}

pub fn run_to_day(edit world: World, day: Int) { world.run_days(day - world.ledger.today) }

pub fn run_to_month(edit world: World, month: Str) {
  while calendar.month_of(world.ledger.today) != month { world.run_days(1) }
}

pub fn forecast_of(world: World, until: Int) -> Forecast {
  var future = copy world
  look_ahead(edit future, until)
}

pub fn doomed_in(world: World) -> List<Death> {
  forecast_of(world, horizon(world)).doomed(world) else panic("a year's forecast has an outlook")
}

pub fn told(deaths: [Death]) -> List<Text> {
  deaths.map(death => "{death.name} {death.day} {death.cause.name}")
}

// ## Meddling

// A handful four plots below the den's door.
pub fn sow_below(den: Den, species: Species) -> Order {
  :sow(place.door_of(den) + vec2(0, 4 * place.plot_size), species)
}

// A point may be in the sky, or off the edge of the picture.
pub type Spot = plant(Plot) | point(u8, u8)

// A step of a generated visit. Each test says how long its waits are.
pub type Meddling = sow(Spot, Species) | move_snow(Shift) | wait(u8)

pub fn sow_at(spot: Spot, species: Species) -> Order {
  match spot {
    :plant(plot) => :sow(place.root_of(plot), species)
    :point(x, y) => :sow(vec2(F32(x), F32(y)), species)
  }
}

// ## Worlds that are made by hand

// One pika at its door, on a slope where nothing grows.
pub fn barren(den: Den) -> World {
  world_of(Ledger(calendar.opening_day), [Pika(den, "Sorrel", 0, place.door_of(den))])
}

// Tansy is out on the slope, and has the biggest haypile. The next is three daisies in an empty
// den, picked on days 0, 1 and 2. Pebble has two clovers.
pub fn tansy_with_room_for(sprigs: Int) -> World {
  var ledger = Ledger(0)
  for _ in 0..3 {
    give_mouthful(edit ledger, 7, :daisy)
    ledger.next_day()
  }

  ledger.store(7)
  stock(edit ledger, 5, List.filled(6, Species.clover))
  stock(edit ledger, 1, [:clover, :clover])
  plot = slope.door_of(5) - 12
  tansy = stranded(5, place.root_of(plot), 27 - sprigs, [], task: :explore(plot + 3))
  world_of(ledger, [Pika(1, "Pebble", 0, place.door_of(1)), tansy])
}

// Tansy is hungry, and the only hay is her own.
pub fn with_no_hay_to_give() -> World {
  var ledger = Ledger(0)
  stock(edit ledger, 5, [:clover, :clover])
  give_mouthful(edit ledger, 1, :daisy)
  world_of(ledger, [Pika(1, "Pebble", 0, place.door_of(1)), stranded(5, place.door_of(5), 20, [])])
}
