// The part of the world that the window shows. It always fills the window, and never leaves the
// world.
import shading { Camera2d, Vec2, clamp, vec2 }
import ../life/place

const most_zoom: F32 = 6
const world_size = vec2(place.width, place.height)

// `window` is in CSS pixels, as are the points that the methods take.
pub type Camera {
  pub readonly window: Vec2 = vec2(960, 600),
  center: Vec2 = world_size / 2,
  zoom: F32 = 1,
}

pub fn Camera.new() -> Camera { Camera {} }

fn Camera.units_per_pixel(self) -> F32 {
  min(world_size.x / @window.x, world_size.y / @window.y) / @zoom
}

pub fn Camera.view(self) -> Camera2d {
  size = @window * @units_per_pixel()
  Camera2d { top_left: @center - size / 2, size }
}

pub fn Camera.to_world(self, point: Vec2) -> Vec2 {
  @center + (point - @window / 2) * @units_per_pixel()
}

pub fn Camera.resize(edit self, window: Vec2) {
  @window = window.max(vec2(1, 1))
  @keep_inside()
}

// What was under `from` comes to be under `to`, and everything grows by `scale`.
pub fn Camera.drag(edit self, from: Vec2, to: Vec2, scale: F32) {
  held = @to_world(from)
  @zoom = clamp(@zoom * scale, 1, most_zoom)
  @center += held - @to_world(to)
  @keep_inside()
}

fn Camera.keep_inside(edit self) {
  half = @view().size / 2
  @center = @center.max(half).min(world_size - half)
}
