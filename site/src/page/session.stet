// Runs the world 60 steps a second, and draws it on each frame.
import browser
import gpu
import graphics
import shading { vec2 }
import ../life/world { World }
import ../picture/scene { Scene }
import ./controls
import ./input
import ./lookout
import ./orders
import ./portrait { Portrait }
import ./report { Report }
import ./viewpoint

const step_seconds = 1.0 / 60.0
const report_gap_ms = 150.0
pub const seed = 1

var screen: HTMLCanvasElement? = none
pub var has_gpu: Bool? = none
pub var report: Report? = none
pub var portrait: Portrait? = none

pub fn attach(canvas: HTMLCanvasElement) { @screen = canvas }

// A browser may take its GPU away, as after a long sleep, and then have none for a while.
task find_gpu {
  loop {
    @has_gpu = await gpu.start()
    if @has_gpu == true {
      await gpu.lost()
      @has_gpu = none
    }

    await sleep(2s)
  }
}

task play {
  run while @screen is some(canvas)

  var world = World(seed)
  var scene = Scene(world)
  lookout.start(world)

  // Starting a little way into a step keeps uneven frames from taking none and then two.
  var last_frame = await Window.next_frame(), unspent = step_seconds / 4.0, next_report = 0.0
  loop {
    now = await Window.next_frame()

    // A hidden tab gets no frames, so the gap is limited.
    seconds = min((now - last_frame) / 1000.0, 0.25)
    last_frame = now

    // The card is measured as the last frame left it, since the news and the window can move it.
    viewpoint.resize(vec2(F32(canvas.client_width), F32(canvas.client_height)))
    if @portrait is some(portrait) { viewpoint.follow(portrait.den) }

    scene.advance(world, seconds)
    changes = world.changes
    for order in orders.take_all() {
      world.obey(order)
      scene.show_order(order)
    }

    // A feed that the world refuses is no change, so the outlook stays.
    has_changed = world.changes != changes
    if has_changed { lookout.start_again_from(world) }

    today = world.ledger.today
    unspent += seconds * controls.pace.speed
    while unspent >= step_seconds {
      world.step()
      unspent -= step_seconds
    }

    lookout.keep_ahead_of(world)
    doomed = lookout.forecast?.doomed(world)

    // The words never lag behind the outlook, the choice of a den, or a morning's snow and deaths.
    // Nor does the Feed button lag behind its pika's appetite.
    is_stale = @report?.doomed != doomed
      or @portrait?.den != viewpoint.chosen_den
      or @portrait?.can_feed != viewpoint.chosen_den.map(den => world.can_feed(den))
      or world.ledger.today != today
    if has_changed or is_stale or now >= next_report {
      @report = Report(world, doomed)
      @portrait = viewpoint.chosen_den.map(den => Portrait(world, den, doomed))
      next_report = now + report_gap_ms
    }

    if @has_gpu == true {
      graphics.resize_to_display(canvas, most_pixels: 3_000_000)
      scene.draw(canvas, world, doomed else [], viewpoint.camera.view(), input.focus())
    }
  }
}
