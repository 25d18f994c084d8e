// What the viewer is looking at: the chosen den, and the camera that keeps it in sight.
import page
import shading { Vec2, vec2 }
import extra/gestures { Motion }
import ../life/haypile
import ../life/place
import ../rules/slope { Den }
import ./camera { Area, Camera }

pub var chosen_den: Den? = none
pub var camera = Camera()

// Whether the view keeps the chosen den in sight. It does until the viewer moves it.
var is_following = false

pub fn choose_den(den: Den?) { (@chosen_den, @is_following) = (den, true) }

pub fn visit_den(den: Den) {
  choose_den(den)
  @camera.center_on(place.door_of(den))
}

// Shows a den's haypile in the room that its card leaves.
pub fn follow(den: Den) {
  if not @is_following or @chosen_den != den { return }
  page.Rect { x, y, width, height } = page.rect(".clearing") else return
  door = place.door_of(den)
  @camera.reveal(
    Area { low: door + haypile.frame_low, high: door + haypile.frame_high },
    Area { low: point(x, y), high: point(x + width, y + height) },
  )
}

pub fn resize(window: Vec2) { @camera.resize(window) }

// This is for a drag, a pinch or the wheel.
pub fn drag(motion: Motion) {
  to = point(motion.x, motion.y)
  @camera.drag(to - point(motion.dx, motion.dy), to, F32(motion.scale))
  @is_following = false
}

// This is for a key.
pub fn steer(motion: Motion) {
  @camera.steer(point(motion.dx, motion.dy), F32(motion.scale))
  @is_following = false
}

// The point of the world that's at this pixel of the window.
pub fn world_at(x: F64, y: F64) -> Vec2 { @camera.to_world(point(x, y)) }

fn point(x: F64, y: F64) -> Vec2 { vec2(F32(x), F32(y)) }
