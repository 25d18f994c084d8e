// Holds the world, and on each frame moves it on and shows it.
import browser
import gpu
import graphics
import shading { vec2 }
import ../life/world { World }
import ../picture/scene { Scene }
import ../rules/fate { Death }
import ./controls
import ./input
import ./lookout
import ./orders
import ./ticker { Ticker }
import ./viewpoint
import ./words

pub const seed = 1

var screen: HTMLCanvasElement? = none
pub var has_gpu: Bool? = none

pub fn attach(canvas: HTMLCanvasElement) { @screen = canvas }

// A browser may take its GPU away, as after a long sleep, and then have none for a while.
task find_gpu {
  loop {
    @has_gpu = await gpu.start()
    if @has_gpu == true {
      await gpu.lost()
      @has_gpu = none
    }

    await sleep(2s)
  }
}

task play {
  run while @screen is some(canvas)

  var world = World(seed)
  var scene = Scene(world)
  lookout.start(world)

  var ticker = Ticker(await Window.next_frame())
  loop {
    now = await Window.next_frame()
    steps = ticker.tick(now, controls.pace.speed)

    // This comes before the words change, so that the card is measured as the last frame left it.
    fit_view(canvas)

    // Orders are obeyed before the world moves on, since they were aimed at the last picture. The
    // scene's time moves first, so that their seed is drawn from the start of its throw.
    scene.advance(world, ticker.seconds)
    obey_orders(edit world, edit scene)
    for _ in 0..steps { world.step() }

    // The words and the flags come last, and share one outlook, so all show the same moment.
    lookout.keep_ahead_of(world)
    doomed = lookout.forecast?.doomed(world)
    words.keep_up_with(world, doomed, now)
    if @has_gpu == true { draw(canvas, scene, world, doomed else []) }
  }
}

// The news and the window can move the card, so the view makes room for it on every frame.
fn fit_view(canvas: HTMLCanvasElement) {
  viewpoint.resize(vec2(F32(canvas.client_width), F32(canvas.client_height)))
  if words.portrait is some(portrait) { viewpoint.follow(portrait.den) }
}

fn obey_orders(edit world: World, edit scene: Scene) {
  changes = world.changes
  for order in orders.take_all() {
    world.obey(order)
    scene.show_order(order)
  }

  // A feed that the world refuses is no change, so the outlook stays.
  if world.changes != changes { lookout.start_again_from(world) }
}

fn draw(canvas: HTMLCanvasElement, scene: Scene, world: World, doomed: [Death]) {
  graphics.resize_to_display(canvas, most_pixels: 3_000_000)
  scene.draw(canvas, world, doomed, viewpoint.camera.view(), input.focus())
}
