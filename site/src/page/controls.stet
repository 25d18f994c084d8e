// What the viewer is doing: the tool in hand, the pace, the camera, and orders for the world.
import page
import shading { Vec2, vec2 }
import extra/gestures { Motion }
import ../life/place
import ../life/world { Order }
import ../picture/scene { Focus }
import ../rules/flora { Species }
import ../rules/slope { Den }
import ../rules/snow { Shift }
import ./camera { Area, Camera }
import ./press { Press, Presses, Target }

pub type Tool = look | sow(Species) | snow

pub table Pace | label: Str | speed: F64 {
  paused       | "Pause"    | 0.0
  normal       | "Play"     | 1.0
  fast         | "Hurry"    | 5.0
}

// A drag sows a handful this often, in the world's units, so that a quick one leaves no gaps.
const sowing_gap: F32 = 3

pub var tool = Tool.sow(:paintbrush)
pub var pace = Pace.normal
pub var chosen_den: Den? = none
pub var shows_guide = false
pub var shows_roll = false
pub var has_touched = false
pub var camera = Camera()

// Where the pointer is in the window, if it's over the picture.
var pointer: Vec2? = none

// Whether the keyboard has been used on the picture since the pointer was.
var is_aiming = false

// Whether the view keeps the chosen den in sight. It does until the viewer moves it.
var is_following = false

var pointers = gestures.Pointers.new()
var is_panning = false
var presses = Presses()

var orders: List<Order> = []

pub fn choose_tool(tool: Tool) { @tool = tool }

pub fn choose_den(den: Den?) { (@chosen_den, @is_following) = (den, true) }

pub fn visit_den(den: Den) {
  choose_den(den)
  @camera.center_on(place.door_of(den))
}

// Shows a den's haypile, and a little ground above and below, in the room that its card leaves.
pub fn follow(den: Den) {
  if not @is_following or @chosen_den != den { return }
  page.Rect { x, y, width, height } = page.rect(".clearing") else return
  door = place.door_of(den)
  @camera.reveal(
    Area { low: door - vec2(8.5, 9), high: door + vec2(8.5, 4) },
    Area { low: point(x, y), high: point(x + width, y + height) },
  )
}

pub fn show_guide(is_shown: Bool) { @shows_guide = is_shown }

pub fn show_roll(is_shown: Bool) { @shows_roll = is_shown }

pub fn set_pace(pace: Pace) { @pace = pace }

pub fn resize(window: Vec2) { @camera.resize(window) }

pub fn give(order: Order) { @orders.push(order) }

pub fn feed() { give(:feed(@chosen_den else return)) }

pub fn take_orders() -> List<Order> { replace(edit @orders, []) }

pub fn focus() -> Focus {
  aim = if @is_aiming { @camera.aim } else { none }
  Focus { den: @chosen_den, aim, handful: handful(), is_on_snow_line: @tool is :snow }
}

fn handful() -> (Vec2, Species)? {
  :sow(species) = @tool else return none
  at = if @is_aiming { @camera.aim } else { @camera.to_world(try @pointer) }
  if place.plot_at(at) is none or place.den_at(at) is not none { none } else { (at, species) }
}

fn point(x: F64, y: F64) -> Vec2 { vec2(F32(x), F32(y)) }

// ## The pointer

pub fn press_panel(event: PointerEvent) { @presses.press_panel(Press(event)) }

pub fn press_picture(event: PointerEvent) {
  @pointers.press(event)
  (@has_touched, @is_aiming) = (true, false)
  @presses.press_picture(Press(event), place.den_at(@camera.to_world(point(event.x, event.y))))

  // A finger that's left over from a pinch goes on panning, and doesn't start to sow.
  is_looking = @tool is :look and @presses.target is not :repeat
  @is_panning = is_looking or event.button != 0 or @pointers.count() > 1
}

pub fn move(event: PointerEvent) {
  (@pointer, @is_aiming) = (point(event.x, event.y), false)
  motion = @pointers.move(event) else return
  if @is_panning { return move_camera(motion) }
  if @presses.target is not :ground { return }

  from = @camera.to_world(point(motion.x - motion.dx, motion.y - motion.dy))
  to = @camera.to_world(point(motion.x, motion.y))
  handfuls = ((to - from).length() / sowing_gap).to_int_clamped(0, 100) + 1
  for k in 0..=handfuls { use_tool(from.mix(to, F32(k) / F32(handfuls))) }
}

pub fn lift(event: PointerEvent) {
  if @pointers.lift(event) and event.button == 0 {
    at = @camera.to_world(point(event.x, event.y))
    tap(at, @presses.tap(place.den_at(at)))
  }

  if event.touch { @pointer = none }
}

pub fn cancel(event: PointerEvent) {
  @pointers.cancel(event)
  leave()
}

pub fn leave() { @pointer = none }

pub fn move_camera(motion: Motion) {
  to = point(motion.x, motion.y)
  @camera.drag(to - point(motion.dx, motion.dy), to, F32(motion.scale))
  @is_following = false
}

// A tap on a haypile chooses its den, whatever tool is in hand.
fn tap(at: Vec2, target: Target) {
  match target {
    :haypile(den) => choose_den(den)
    :ground => if @tool is :look { choose_den(none) } else { use_tool(at) }
    :repeat => {}
  }
}

fn use_tool(at: Vec2) {
  match @tool {
    :look => {}
    :sow(species) => give(:sow(at, species))
    :snow => give(:put_snow_line(place.row_at(at.y).round().to_int_clamped(-99, 99)))
  }
}

// ## The keyboard

// The arrows move the aim, + and - zoom, and Enter taps where it's aimed.
pub fn press_key(event: KeyEvent) {
  if event.key == "Enter" {
    aim = @camera.aim
    tap(aim, @presses.press_enter(event.time_stamp, event.repeat, place.den_at(aim)))
  } else {
    @presses.press_other_key()
    motion = gestures.key(event, F64(@camera.window.x), F64(@camera.window.y)) else return
    event.prevent_default()
    @camera.steer(point(motion.dx, motion.dy), F32(motion.scale))
    @is_following = false
  }

  (@has_touched, @is_aiming) = (true, true)
}

pub fn stop_aiming() { @is_aiming = false }

// ## The snow line's slider, and its Reset

pub fn press_slider(event: PointerEvent) { @presses.press_slider(Press(event)) }

pub fn press_slider_key() { @presses.press_slider_key() }

pub fn shift_snow(rows: Shift) {
  if not @presses.is_slider_repeat { give(:shift_snow(rows)) }
}
