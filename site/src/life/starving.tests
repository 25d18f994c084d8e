// A starving pika with no good hay, and the flowers that could save it.
import ../helpers/worlds { doomed_in, run_to_day, sow_below }
import ../rules/flora { Species }
import ../rules/slope { Den, Plot }
import ./place
import ./world { World, steps_per_day }

const burr: Den = 6

fn all_gentian() -> World {
  var world = World(1)
  for plot in 0..slope.plot_count { world.obey(:sow(place.root_of(plot), :gentian)) }
  world
}

test "Burr sets off at once for the clover that's sown on day 328, and lives" {
  var world = all_gentian()
  run_to_day(edit world, 328)
  world.obey(sow_below(burr, :clover))
  energy = world.pikas[burr].stomach.energy
  world.step()
  expect world.pikas[burr].task is :graze(_)
  for _ in 1..steps_per_day { world.step() }
  expect world.pikas[burr].stomach.energy > energy
  world.run_days(5)
  expect world.ledger.today == 334 and world.pika_in(burr)?.name == "Burr"
}

test "each of the twenty is saved by clover that's sown on the last day that it would be alive" {
  set_time_limit(3m)
  start = all_gentian()
  doomed = doomed_in(start)
  expect doomed.size == 20
  for death in doomed {
    var world = copy start
    run_to_day(edit world, death.day - 1)
    world.obey(sow_below(death.den, :clover))
    world.run_days(1)
    expect world.pika_in(death.den)?.name == death.name
  }
}
