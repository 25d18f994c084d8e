// Who will starve if the viewer does nothing more. A world keeps its own random numbers, so a copy
// that's run ahead meets just the deaths that the real one will.
import ../rules/calendar { days_per_year }
import ../rules/fate { Death }
import ./world { World }

// The last morning that today's outlook covers.
pub fn horizon(world: World) -> Int { world.ledger.today + days_per_year }

// The deaths up to the morning of `until`, in a world that the viewer has changed so many times.
pub type Forecast { pub readonly changes: Int, pub readonly until: Int, deaths: List<Death> }

// Leaves a copy of the world alone until that morning, and tells what became of it.
pub fn look_ahead(edit future: World, until: Int) -> Forecast {
  while future.ledger.today < until { future.step() }

  Forecast { changes: future.changes, until: future.ledger.today, deaths: future.deaths }
}

// The outlook: how each doomed pika will die, soonest first. It's none if the forecast can't say.
pub fn Forecast.doomed(self, world: World) -> List<Death>? {
  // There's never an outlook from before the last change, or one that stops short of a year.
  claim (result is none) == (@changes != world.changes or @until < world.ledger.today + 364)

  // It has just the deaths of pikas that are alive now, within the year.
  claim if result is some(doomed) {
    is_permutation(doomed, @deaths.filter(death => is_coming(death, world)))
  }

  claim if result is some(doomed) {
    every i in 1..doomed.size {
      doomed[i - 1].day < doomed[i].day
        or (doomed[i - 1].day == doomed[i].day and doomed[i - 1].den <= doomed[i].den)
    }
  }

  if @changes != world.changes or @until < horizon(world) { return none }
  @deaths
    .filter(death => death.day <= horizon(world) and is_alive(death, world))
    .sorted_by(death => (death.day, death.den))
}

fn is_alive(death: Death, world: World) -> Bool {
  world.pikas.any(pika => pika.den == death.den and pika.born_on == death.born_on)
}

spec fn is_coming(death: Death, world: World) -> Bool {
  death.day - world.ledger.today <= 364
    and any pika in world.pikas { pika.den == death.den and pika.born_on == death.born_on }
}
