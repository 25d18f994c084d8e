// A press can move the card or the view, so the second of a double tap may land where the viewer
// never aimed. This says which presses are close enough to be one.
import shading { Vec2, vec2 }

pub const repeat_ms = 500.0
const repeat_pixels: F32 = 30

// Where in the window a pointer went down, and when.
pub type Press { at: Vec2, time: F64 }

pub fn Press.new(event: PointerEvent) -> Press {
  Press { at: vec2(F32(event.client_x), F32(event.client_y)), time: event.time_stamp }
}

pub fn Press.follows(self, other: Press?) -> Bool {
  before = other else return false
  @time - before.time <= repeat_ms and (@at - before.at).length() <= repeat_pixels
}
