// The part of the world that the window shows. The world always fills the window.
import shading { Camera2d, Vec2, clamp, vec2 }
import ../life/place

const most_zoom: F32 = 6

// A wide window shows the margins, so that it can keep this much of the height in view.
const least_height: F32 = 114
const world_size = vec2(place.width, place.height)

// `window` is in CSS pixels, as are the points that the methods take. `aim` is the point of the
// world that the keyboard acts on. It's in the middle of the view, until that meets an edge.
pub type Camera {
  pub readonly window: Vec2 = vec2(960, 600),
  pub readonly aim: Vec2 = world_size / 2,
  zoom: F32 = 1,
}

pub fn Camera.new() -> Camera { Camera {} }

fn Camera.units_per_pixel(self) -> F32 {
  wanted = max(place.width / @window.x, least_height / @window.y)
  available = min((place.width + 2 * place.margin) / @window.x, place.height / @window.y)
  min(wanted, available) / @zoom
}

pub fn Camera.center(self) -> Vec2 {
  half = (@window * @units_per_pixel()).min(world_size) / 2
  @aim.max(half).min(world_size - half)
}

pub fn Camera.view(self) -> Camera2d {
  size = @window * @units_per_pixel()
  Camera2d { top_left: @center() - size / 2, size }
}

pub fn Camera.to_world(self, point: Vec2) -> Vec2 {
  @center() + (point - @window / 2) * @units_per_pixel()
}

pub fn Camera.resize(edit self, window: Vec2) { @window = window.max(vec2(1, 1)) }

// What was under `from` comes to be under `to`, and everything grows by `scale`.
pub fn Camera.drag(edit self, from: Vec2, to: Vec2, scale: F32) {
  held = @to_world(from)
  @zoom_by(scale)
  @aim = held - (to - @window / 2) * @units_per_pixel()
  @aim = @center()
}

// What a key does: it pushes the picture by so many pixels, and everything grows by `scale`. The
// aim goes on where the picture can't, as far as the middle of the last plot.
pub fn Camera.steer(edit self, push: Vec2, scale: F32) {
  @zoom_by(scale)
  inset = vec2(place.plot_size, place.plot_size) / 2
  @aim = (@aim - push * @units_per_pixel()).max(inset).min(world_size - inset)
}

pub fn Camera.center_on(edit self, at: Vec2) { @aim = at }

// A rectangle, from its top left corner to its bottom right.
pub data Area { low: Vec2, high: Vec2 }

// Moves and zooms as little as it can, to show a part of the world in a clear part of the window.
pub fn Camera.reveal(edit self, part: Area, clearing: Area) {
  spare = @room_to_spare(part, clearing)
  if spare.x >= 0 and spare.y >= 0 { return }

  // These are in pixels to a unit. The view can't leave the world, so a part that's near an edge
  // only gets as far as the clearing if it's magnified enough.
  most = (clearing.high - clearing.low) / (part.high - part.low)
  least = (clearing.low / part.low).max((@window - clearing.high) / (world_size - part.high))

  // If it still can't get across, zooming right out takes it to its own side of the window. The
  // card then changes sides.
  for pixels in [max(1 / @units_per_pixel(), least.y), least.x, 0] {
    @aim = @center()
    @zoom_by(min(pixels, min(most.x, most.y)) * @units_per_pixel())
    @aim = @center() + (part.high - @to_world(clearing.high)).max(Vec2.zero())
    @aim = @center() + (part.low - @to_world(clearing.low)).min(Vec2.zero())
    @aim = @center()
    if @room_to_spare(part, clearing).x >= 0 { return }
  }
}

// It's negative, across or down, if the part sticks out of the clearing by over half a pixel.
fn Camera.room_to_spare(self, part: Area, clearing: Area) -> Vec2 {
  (part.low - @to_world(clearing.low - 0.5)).min(@to_world(clearing.high + 0.5) - part.high)
}

fn Camera.zoom_by(edit self, scale: F32) { @zoom = clamp(@zoom * scale, 1, most_zoom) }
