test "a press follows another up to half a second and 30 pixels away, in any direction" {
  first = Press { at: vec2(100, 100), time: 1000.0 }
  expect Press { at: vec2(82, 124), time: 1500.0 }.follows(first)
  expect not Press { at: vec2(82, 125), time: 1500.0 }.follows(first)
  expect not Press { at: vec2(100, 100), time: 1501.0 }.follows(first)
  expect not first.follows(none)
}

// These are all at one spot.
fn at_ms(time: F64) -> Press { Press { at: vec2(100, 100), time } }

// `from` and `to` are the haypiles under the pointer as it goes down and as it's lifted.
fn Presses.tap_at_ms(edit self, time: F64, from: Den? = none, to: Den? = none) -> Target {
  @press_picture(at_ms(time), from)
  @tap(to)
}

test "quick taps on the ground all count, and those after a den or a panel repeat until a gap" {
  var presses = Presses()
  expect presses.tap_at_ms(0.0) == :ground and presses.tap_at_ms(100.0) == :ground
  if each(true, false) {
    expect presses.tap_at_ms(200.0, from: 6, to: 6) == :haypile(6)
  } else {
    presses.press_panel(at_ms(200.0))
  }

  expect presses.tap_at_ms(700.0) == :repeat
  expect presses.tap_at_ms(1200.0, from: 6, to: 6) == :repeat
  expect presses.tap_at_ms(1701.0) == :ground
}

test "a tap that slips onto a haypile or off one chooses its den, and a drag from one doesn't" {
  var presses = Presses()
  expect presses.tap_at_ms(0.0, from: 6) == :haypile(6)
  expect presses.tap_at_ms(1000.0, to: 6) == :haypile(6) and presses.tap_at_ms(1100.0) == :repeat

  presses.press_picture(at_ms(2000.0), 6)
  expect presses.target == :haypile(6) and presses.tap_at_ms(2100.0) == :ground
}

test "the slider ignores the repeat of a press on a panel, but not its own presses or a key" {
  var presses = Presses()
  presses.press_panel(at_ms(0.0))
  for (time, is_ignored) in [(400.0, true), (800.0, true), (1400.0, false), (1500.0, false)] {
    presses.press_slider(at_ms(time))
    presses.press_panel(at_ms(time))
    expect presses.is_slider_repeat == is_ignored
  }

  presses.press_panel(at_ms(3000.0))
  presses.press_slider(at_ms(3100.0))
  expect presses.is_slider_repeat
  presses.press_slider_key()
  expect not presses.is_slider_repeat
}

test "once Enter has chosen a den, it repeats while it's held or quick, until another key" {
  var presses = Presses()
  expect presses.press_enter(0.0, is_held: false, den: none) == :ground
  expect presses.press_enter(50.0, is_held: true, den: none) == :ground
  expect presses.press_enter(100.0, is_held: false, den: 6) == :haypile(6)
  expect presses.press_enter(600.0, is_held: false, den: none) == :repeat
  expect presses.press_enter(2000.0, is_held: true, den: none) == :repeat
  expect presses.press_enter(2501.0, is_held: false, den: 6) == :haypile(6)
  presses.press_other_key()
  expect presses.press_enter(2600.0, is_held: false, den: none) == :ground
}
