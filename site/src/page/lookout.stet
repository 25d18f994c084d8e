// Keeps a forecast that's over a year long. A worker makes it, so the picture never has to wait.
import worker
import ../life/outlook { Forecast }
import ../life/world { World }

// The worker looks this many days further at a time, and hears of a change in between.
const stage = 100

// It goes on when the horizon is this near the forecast's end, which is three seconds in a hurry.
const lead = 25

// It may be from before a change, which is why only `Forecast.doomed` can read its deaths.
pub var forecast: Forecast? = none
var horizon = 0

// The world as the viewer has just left it, until the worker takes it.
var changed: World? = none

pub fn start_again_from(world: World) { @changed = world }

pub fn keep_ahead_of(world: World) { @horizon = outlook.horizon(world) }

pub action start(opening: World) {
  skip if running

  // There's no worker if its script couldn't be fetched, so that's tried again.
  loop {
    var future = await worker.keep(() => opening) else {
      await sleep(1s)
      continue
    }

    loop {
      restart = @changed.take()
      @forecast = await future.run((edit world) => {
        if restart is some(present) { world = present }
        outlook.look_ahead(edit world, world.ledger.today + stage)
      })

      await until @changed is not none or (@forecast?.until else 0) < @horizon + lead
    }
  }
}
