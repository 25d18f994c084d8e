// Where the slope's plots are in the picture. x runs east, and y runs down from the top of the sky.
import shading { Vec2, random, vec2 }
import ../rules/slope { Den, Plot }

pub const width: F32 = 192
pub const height: F32 = 120

// The picture has this much forest past each side of the slope, for wide windows.
pub const margin: F32 = 36

pub const plot_size: F32 = 2
pub const slope_top: F32 = 27

pub fn y_of_row(row: F32) -> F32 { slope_top + row * plot_size }

pub fn row_at(y: F32) -> F32 { (y - slope_top) / plot_size }

pub fn center_of(plot: Plot) -> Vec2 {
  vec2((F32(slope.column_of(plot)) + 0.5) * plot_size, y_of_row(F32(slope.row_of(plot)) + 0.5))
}

// Each plant stands a little off the middle of its plot, so that the grid doesn't show.
pub fn root_of(plot: Plot) -> Vec2 {
  center_of(plot) + (vec2(random(2 * plot), random(2 * plot + 1)) - 0.5) * (0.9 * plot_size)
}

pub fn door_of(den: Den) -> Vec2 { center_of(slope.door_of(den)) }

pub fn plot_at(at: Vec2) -> Plot? {
  slope.plot_at((at.x / plot_size).floor().to_int_clamped(), row_at(at.y).floor().to_int_clamped())
}

pub fn stream_x(y: F32) -> F32 { (slope.stream_at(row_at(y) - 0.5) + 0.5) * plot_size }

// The point itself, unless that's in the stream or across it from the door. Then it's on the bank.
pub fn on_bank_of(door: Plot, at: Vec2) -> Vec2 {
  stream = stream_x(at.y)
  x = if slope.is_west_of_stream(door) { min(at.x, stream - 1) } else { max(at.x, stream + 1) }
  vec2(x, at.y)
}
