// Draws the world, from far to near.
import browser
import graphics { Frame }
import shading { Camera2d, black }
import ../life/world { World }
import ../rules/snow
import ./air { Air }
import ./land

// What the picture keeps from frame to frame. None of it is on the GPU, so it outlasts a lost one.
pub type Scene { snow_line: F32, time: F64 = 0.0 }

pub fn Scene.new(world: World) -> Scene { Scene { snow_line: snow_line_of(world) } }

fn snow_line_of(world: World) -> F32 { snow.exact_line(world.ledger.today, world.shift) }

// The world's snow line moves in jumps, and the picture's glides after it.
pub fn Scene.advance(edit self, world: World, seconds: F64) {
  @time += seconds
  @snow_line += (snow_line_of(world) - @snow_line) * F32(1.0 - (-5.0 * seconds).exp())
}

pub fn Scene.draw(self, canvas: HTMLCanvasElement, world: World, view: Camera2d) {
  frame = Frame.new(canvas)
  air = Air(world.exact_day(), @snow_line, F32(@time % 3600.0), view.size.y / F32(frame.height))
  frame.render_to_screen(black, (edit pass) => {
    pass.camera = view
    pass.fill(pixel => land.color_at(pixel.position_2d(), air))
  })
}
