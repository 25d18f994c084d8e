// Whether a press acts. A press can move the card or the view, or close a dialog, so the second of
// a double tap may land where the viewer never aimed. That one is a *repeat*, and the picture and
// the snow line's slider ignore it. Other buttons don't ask.
import shading { Vec2, vec2 }
import ../rules/slope { Den }

const repeat_ms = 500.0
const repeat_pixels: F32 = 30

// Where in the window a pointer went down, and when.
pub type Press { at: Vec2, time: F64 }

pub fn Press.new(event: PointerEvent) -> Press {
  Press { at: vec2(F32(event.client_x), F32(event.client_y)), time: event.time_stamp }
}

fn Press.follows(self, other: Press?) -> Bool {
  before = other else return false
  @time - before.time <= repeat_ms and (@at - before.at).length() <= repeat_pixels
}

// What a press on the picture is meant for. Only one that's meant for the ground uses the tool.
pub type Target = ground | haypile(Den) | repeat

fn target_at(den: Den?) -> Target {
  if den is some(found) { :haypile(found) } else { :ground }
}

// All that has to be remembered of the presses so far.
pub type Presses {
  // The latest press anywhere, if it chose a den, was on a control or a panel, or was a repeat.
  repeatable: Press? = none,
  // The latest press on the picture, and what it was meant for as it went down.
  on_picture: Press? = none,
  pub readonly target: Target = :ground,
  // The latest press on the slider that counted, and whether a repeat has come since.
  on_slider: Press? = none,
  pub readonly is_slider_repeat: Bool = false,
  // When Enter last chose a den or was a repeat, unless another key has been pressed since.
  repeatable_enter: F64? = none,
}

pub fn Presses.new() -> Presses { Presses {} }

// ## The pointer

// This is for anything that lies over the picture, including the slider.
pub fn Presses.press_panel(edit self, press: Press) { @repeatable = press }

// `den` is the one whose haypile is under the pointer.
pub fn Presses.press_picture(edit self, press: Press, den: Den?) {
  is_repeat = press.follows(@repeatable)
  @on_picture = press
  @target = if is_repeat { :repeat } else { target_at(den) }
  @repeatable = if is_repeat { press } else { none }
}

// The press on the picture has ended as a tap. It may have slipped onto a haypile, or off one.
pub fn Presses.tap(edit self, den: Den?) -> Target {
  target = if @target is :repeat or den is none { @target } else { target_at(den) }
  if target is :haypile(_) { @repeatable = @on_picture }
  target
}

// The slider's own quick presses all count. This has to hear of a press before `press_panel` does.
pub fn Presses.press_slider(edit self, press: Press) {
  @is_slider_repeat = press.follows(@repeatable) and not press.follows(@on_slider)
  if not @is_slider_repeat { @on_slider = press }
}

// ## The keyboard

// The ring moves with the view, so only the time says whether Enter on the picture is a repeat.
pub fn Presses.press_enter(edit self, time: F64, is_held: Bool, den: Den?) -> Target {
  is_repeat = @repeatable_enter is some(before) and (is_held or time - before <= repeat_ms)
  target = if is_repeat { Target.repeat } else { target_at(den) }
  @repeatable_enter = if target is :ground { none } else { time }
  target
}

pub fn Presses.press_other_key(edit self) { @repeatable_enter = none }

// A key on the slider or on Reset always counts.
pub fn Presses.press_slider_key(edit self) { @is_slider_repeat = false }
