// What the pointer and the keys do to the slope. press.stet says which presses act.
import shading { Vec2 }
import extra/gestures
import ../life/haypile
import ../life/place
import ../picture/scene { Focus }
import ../rules/flora { Species }
import ../rules/snow { Shift }
import ./controls
import ./orders
import ./press { Press, Presses, Target }
import ./viewpoint

// A drag sows a handful this often, in the world's units, so that a quick one leaves no gaps.
const sowing_gap: F32 = 3

pub var has_touched = false

// Where the pointer is in the window, if it's over the picture.
var hover: (F64, F64)? = none

// Whether the keyboard has been used on the picture since the pointer was.
var is_aiming = false

var pointers = gestures.Pointers.new()
var is_panning = false
var presses = Presses()

pub fn focus() -> Focus {
  Focus {
    den: viewpoint.chosen_den,
    aim: if @is_aiming { viewpoint.camera.aim } else { none },
    handful: handful(),
    is_on_snow_line: controls.tool is :snow,
  }
}

fn handful() -> (Vec2, Species)? {
  :sow(species) = controls.tool else return none
  at = if @is_aiming { viewpoint.camera.aim } else { try under_pointer() }
  if place.plot_at(at) is none or haypile.den_at(at) is not none { none } else { (at, species) }
}

fn under_pointer() -> Vec2? { @hover.map(((x, y)) => viewpoint.world_at(x, y)) }

// A tap on a haypile chooses its den, whatever tool is in hand.
fn tap(at: Vec2, target: Target) {
  match target {
    :haypile(den) => viewpoint.choose_den(den)
    :ground if controls.tool is :look => viewpoint.choose_den(none)
    :ground => controls.use_tool(at)
    :repeat => {}
  }
}

// ## The pointer on the picture

pub fn press_picture(event: PointerEvent) {
  @pointers.press(event)
  (@has_touched, @is_aiming) = (true, false)
  @presses.press_picture(Press(event), haypile.den_at(viewpoint.world_at(event.x, event.y)))

  // A finger that's left over from a pinch goes on panning, and doesn't start to sow.
  is_looking = controls.tool is :look and @presses.target is not :repeat
  @is_panning = is_looking or event.button != 0 or @pointers.count() > 1
}

pub fn move(event: PointerEvent) {
  (@hover, @is_aiming) = ((event.x, event.y), false)
  motion = @pointers.move(event) else return
  if @is_panning { return viewpoint.drag(motion) }
  if @presses.target is not :ground { return }

  from = viewpoint.world_at(motion.x - motion.dx, motion.y - motion.dy)
  to = viewpoint.world_at(motion.x, motion.y)
  handfuls = ((to - from).length() / sowing_gap).to_int_clamped(0, 100) + 1
  for k in 0..=handfuls { controls.use_tool(from.mix(to, F32(k) / F32(handfuls))) }
}

pub fn lift(event: PointerEvent) {
  if @pointers.lift(event) and event.button == 0 {
    at = viewpoint.world_at(event.x, event.y)
    tap(at, @presses.tap(haypile.den_at(at)))
  }

  if event.touch { leave() }
}

pub fn cancel(event: PointerEvent) {
  @pointers.cancel(event)
  leave()
}

pub fn leave() { @hover = none }

// ## The keyboard on the picture

// The arrows move the aim, + and - zoom, and Enter taps where it's aimed.
pub fn press_key(event: KeyEvent) {
  if event.key == "Enter" {
    aim = viewpoint.camera.aim
    tap(aim, @presses.press_enter(event.time_stamp, event.repeat, haypile.den_at(aim)))
  } else {
    @presses.press_other_key()
    size = viewpoint.camera.window
    motion = gestures.key(event, F64(size.x), F64(size.y)) else return
    event.prevent_default()
    viewpoint.steer(motion)
  }

  (@has_touched, @is_aiming) = (true, true)
}

pub fn stop_aiming() { @is_aiming = false }

// ## The panels, and the snow line's slider

pub fn press_panel(event: PointerEvent) { @presses.press_panel(Press(event)) }

pub fn press_slider(event: PointerEvent) { @presses.press_slider(Press(event)) }

pub fn press_slider_key() { @presses.press_slider_key() }

pub fn shift_snow(rows: Shift) {
  if not @presses.is_slider_repeat { orders.give(:shift_snow(rows)) }
}
