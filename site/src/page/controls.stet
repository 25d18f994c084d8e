// What the viewer is doing: the tool in hand, the pace, the camera, and orders for the world.
import page
import shading { Vec2, vec2 }
import extra/gestures { Motion }
import ../life/place
import ../life/world { Order }
import ../picture/scene { Focus }
import ../rules/flora { Species }
import ../rules/slope { Den }
import ./camera { Area, Camera }
import ./press { Press, repeat_ms }

pub type Tool = look | sow(Species) | snow

pub table Pace | label: Str | speed: F64 {
  paused       | "Pause"    | 0.0
  normal       | "Play"     | 1.0
  fast         | "Hurry"    | 5.0
}

// A drag sows a handful this often, in the world's units, so that a quick one leaves no gaps.
const sowing_gap: F32 = 3

pub var tool = Tool.sow(:paintbrush)
pub var pace = Pace.normal
pub var chosen_den: Den? = none
pub var shows_guide = false
pub var shows_roll = false
pub var has_touched = false
pub var camera = Camera()

// Where the pointer is in the window, if it's over the picture.
var pointer: Vec2? = none

// Whether the keyboard has been used on the picture since the pointer was.
var is_aiming = false

// Whether the view keeps the chosen den in sight. It does until the viewer moves it.
var is_following = false

var pointers = gestures.Pointers.new()
var is_panning = false

// The latest press on the picture, and the haypile that it began on.
var pressed: Press? = none
var pressed_den: Den? = none
var is_repeat = false

// The latest press anywhere, if it chose a den, was on a control or a panel, or was a repeat.
pub var repeatable: Press? = none

// When Enter last chose a den or was a repeat, unless another key has been pressed since.
var repeatable_enter: F64? = none

var orders: List<Order> = []

pub fn choose_tool(tool: Tool) { @tool = tool }

pub fn choose_den(den: Den?) { (@chosen_den, @is_following) = (den, true) }

pub fn visit_den(den: Den) {
  choose_den(den)
  @camera.center_on(place.door_of(den))
}

// Shows a den's haypile, and a little ground above and below, in the room that its card leaves.
pub fn follow(den: Den) {
  if not @is_following or @chosen_den != den { return }
  page.Rect { x, y, width, height } = page.rect(".clearing") else return
  door = place.door_of(den)
  @camera.reveal(
    Area { low: door - vec2(8.5, 9), high: door + vec2(8.5, 4) },
    Area { low: point(x, y), high: point(x + width, y + height) },
  )
}

pub fn show_guide(is_shown: Bool) { @shows_guide = is_shown }

pub fn show_roll(is_shown: Bool) { @shows_roll = is_shown }

pub fn set_pace(pace: Pace) { @pace = pace }

pub fn resize(window: Vec2) { @camera.resize(window) }

pub fn give(order: Order) { @orders.push(order) }

pub fn feed() { give(:feed(@chosen_den else return)) }

pub fn take_orders() -> List<Order> { replace(edit @orders, []) }

pub fn focus() -> Focus {
  aim = if @is_aiming { @camera.aim } else { none }
  Focus { den: @chosen_den, aim, handful: handful(), is_on_snow_line: @tool is :snow }
}

fn handful() -> (Vec2, Species)? {
  :sow(species) = @tool else return none
  at = if @is_aiming { @camera.aim } else { @camera.to_world(try @pointer) }
  if place.plot_at(at) is none or place.den_at(at) is not none { none } else { (at, species) }
}

fn point(x: F64, y: F64) -> Vec2 { vec2(F32(x), F32(y)) }

// ## The pointer

pub fn press_panel(event: PointerEvent) { @repeatable = Press(event) }

pub fn press_picture(event: PointerEvent) {
  @pointers.press(event)
  (@has_touched, @is_aiming) = (true, false)
  @pressed = Press(event)
  @pressed_den = place.den_at(@camera.to_world(point(event.x, event.y)))
  @is_repeat = Press(event).follows(@repeatable)
  @repeatable = if @is_repeat { @pressed } else { none }

  // A finger that's left over from a pinch goes on panning, and doesn't start to sow.
  @is_panning = (@tool is :look and not @is_repeat) or event.button != 0 or @pointers.count() > 1
}

pub fn move(event: PointerEvent) {
  (@pointer, @is_aiming) = (point(event.x, event.y), false)
  motion = @pointers.move(event) else return
  if @is_panning { return move_camera(motion) }
  if @is_repeat or @pressed_den is not none { return }

  from = @camera.to_world(point(motion.x - motion.dx, motion.y - motion.dy))
  to = @camera.to_world(point(motion.x, motion.y))
  handfuls = ((to - from).length() / sowing_gap).to_int_clamped(0, 100) + 1
  for k in 0..=handfuls { use_tool(from.mix(to, F32(k) / F32(handfuls))) }
}

pub fn lift(event: PointerEvent) {
  if @pointers.lift(event) and event.button == 0 and not @is_repeat {
    at = @camera.to_world(point(event.x, event.y))
    den = place.den_at(at) else @pressed_den
    if den is not none { @repeatable = @pressed }
    tap(at, den)
  }

  if event.touch { @pointer = none }
}

pub fn cancel(event: PointerEvent) {
  @pointers.cancel(event)
  leave()
}

pub fn leave() { @pointer = none }

pub fn move_camera(motion: Motion) {
  to = point(motion.x, motion.y)
  @camera.drag(to - point(motion.dx, motion.dy), to, F32(motion.scale))
  @is_following = false
}

// A tap on a haypile chooses its den, whatever tool is in hand.
fn tap(at: Vec2, den: Den?) {
  if den is not none or @tool is :look { choose_den(den) } else { use_tool(at) }
}

fn use_tool(at: Vec2) {
  match @tool {
    :look => {}
    :sow(species) => give(:sow(at, species))
    :snow => give(:put_snow_line(place.row_at(at.y).round().to_int_clamped(-99, 99)))
  }
}

// ## The keyboard

// The arrows move the aim, + and - zoom, and Enter taps where it's aimed.
pub fn press_key(event: KeyEvent) {
  if event.key == "Enter" {
    press_enter(event)
  } else {
    @repeatable_enter = none
    motion = gestures.key(event, F64(@camera.window.x), F64(@camera.window.y)) else return
    event.prevent_default()
    @camera.steer(point(motion.dx, motion.dy), F32(motion.scale))
    @is_following = false
  }

  (@has_touched, @is_aiming) = (true, true)
}

// The ring moves with the view, so only the time says whether this is a repeat.
fn press_enter(event: KeyEvent) {
  den = place.den_at(@camera.aim)
  is_again =
    @repeatable_enter is some(time) and (event.repeat or event.time_stamp - time <= repeat_ms)
  @repeatable_enter = if is_again or den is not none { event.time_stamp } else { none }
  if not is_again { tap(@camera.aim, den) }
}

pub fn stop_aiming() { @is_aiming = false }
