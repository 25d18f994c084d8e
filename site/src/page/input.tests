// What a press does, wherever it lands.
import shading { vec2 }
import test_tabs { BoundingBox, BrowserTab, css, role, wait }
import ../helpers/tabs {
  Pointer, canvas, comes_to_say, counts, drag, locate, open_paused, play_days, settle, slope_in,
  tap_at, view_of, will_starve, window, zoom_right_in,
}
import ../rules/slope

with test_tabs

test "on a phone, a tap on Stored or a drag from it neither sows nor moves the line" {
  set_time_limit(3m)
  tab = open_paused(375, 667, has_gpu: true)
  before = slope_in(tab)
  expect before.has(will_starve(2)) and before.has("The usual snow line")
  for tool in ["Paintbrush", "Snow"] {
    tab.click(tool)
    tap_at(tab, :finger, (155.0, 191.0))
    settle()
    expect slope_in(tab) == before
    drag(tab, :finger, (155.0, 191.0), (155.0, 400.0))
    settle()
    expect slope_in(tab) == before
  }
}

// Only the opening hint may let a press through, and it's gone once a den is chosen.
test "in any window, a press on any panel leaves the slope, the view and the chosen den alone" {
  set_time_limit(6m)
  (width, height) = each((375, 667), (844, 390), (1280, 720))
  tab = open_paused(width, height, has_gpu: true)
  tab.press("n")
  settle()
  shown = (slope_in(tab), tab.texts(css("h2")), tab.attribute(canvas, "data-view"))
  panels = tab.bounding_boxes(css(".panel"))
  expect panels.size >= 5
  for tool in ["5", "s", "l"] {
    tab.press(tool)
    for panel in panels {
      // These are just inside its edge, where there's no button.
      (x, y) = (panel.x + panel.width / 2.0, panel.y + panel.height / 2.0)
      tap_at(tab, :mouse, (x, panel.y + 2.0))
      drag(tab, :mouse, (panel.x + 1.5, y), (F64(width) * 0.4, F64(height) * 0.6))
    }

    settle()
    expect (slope_in(tab), tab.texts(css("h2")), tab.attribute(canvas, "data-view")) == shown
  }
}

test "on day 460 a click on the end of Fescue's haypile opens its card, and the grass takes the tool" {
  set_time_limit(3m)
  tab = open_paused(has_gpu: true)
  play_days(tab, 460 - 312)
  tab.click("Snow")
  before = slope_in(tab)
  expect before.has("2,757") and before.has(will_starve(2))
  tap_at(tab, :mouse, (416.0, 399.0))
  settle()
  expect tab.texts(css("h2")) == ["Fescue"] and slope_in(tab) == before

  tab.press("escape")
  settle()
  tap_at(tab, :mouse, (310.0, 420.0))
  settle()
  expect tab.texts(css("output")) == ["240 m lower"] and tab.count(css("h2")) == 0
}

test "with any tool and at any zoom, a press on a haypile leaves the slope alone, even if it slips" {
  set_time_limit(6m)
  tab = open_paused(has_gpu: true)
  if each(false, true) { zoom_right_in(tab) }
  before = slope_in(tab)
  for tool in ["5", "s"] {
    for east in [F32(-7.9), 7.9] {
      for _ in 0..7 { tab.press("n") }
      settle()
      for key in ["escape", tool] { tab.press(key) }
      settle()
      (x, y) = locate(tab, place.door_of(6) + vec2(east, -0.5))
      outward = if east < 0 { -1.0 } else { 1.0 }

      // The first is a drag, and the second is a tap that ends on open ground.
      drag(tab, :finger, (x, y), (x + outward * 60.0, y + 30.0))
      drag(tab, :finger, (x, y), (x + outward * 4.0, y))
      settle()
      expect slope_in(tab) == before and tab.texts(css("h2")) == ["Burr"]
      tab.press("escape")
    }
  }
}

test "Enter on the end of a haypile opens its card" {
  set_time_limit(3m)
  tab = open_paused(has_gpu: true)
  before = slope_in(tab)
  zoom_right_in(tab)
  for key in List.filled(7, "n") + ["escape", "right", "down"] { tab.press(key) }

  // The ring is in the middle of the window.
  (x, y) = locate(tab, place.door_of(6) + vec2(8, -1))
  expect x.is_near(480, 10) and y.is_near(300, 10)
  for key in [each("5", "s", "l"), "enter"] { tab.press(key) }
  settle()
  expect slope_in(tab) == before and tab.texts(css("h2")) == ["Burr"]
}

// Growing and Spoiled.
fn sown_in(tab: BrowserTab) -> (Text, Text) { (tab.texts(counts)[0], tab.texts(counts)[4]) }

test "a drag from open ground sows across Burr's haypile, and one from the haypile does nothing" {
  set_time_limit(3m)
  pointer = each(Pointer.mouse, Pointer.finger)
  tab = open_paused(has_gpu: true)
  tab.click("Gentian")
  before = slope_in(tab)
  expect sown_in(tab) == ("4,037", "0")
  drag(tab, pointer, (345.0, 295.0), (420.0, 295.0))
  wait(1s)
  expect slope_in(tab) == before and tab.count(css("h2")) == 0
  drag(tab, pointer, (270.0, 295.0), (420.0, 295.0))
  wait(1s)
  expect sown_in(tab) == ("4,086", "8") and tab.count(css("h2")) == 0
}

test "a pinch magnifies the view, and the finger that's left over pans it without sowing" {
  set_time_limit(3m)
  tab = open_paused(has_gpu: true)
  tab.click("Gentian")
  before = slope_in(tab)
  tab.finger_down(window, 430.0, 300.0, finger: 1)
  tab.finger_down(window, 530.0, 300.0, finger: 2)
  tab.finger_move(window, 380.0, 300.0, finger: 1)
  tab.finger_move(window, 580.0, 300.0, finger: 2)
  expect view_of(tab).map(units => units.to_fixed(2)) == ["48.00", "30.00", "96.00", "60.00"]
  tab.finger_up(2)
  tab.finger_move(window, 480.0, 300.0, finger: 1)
  tab.finger_up(1)
  wait(1s)
  expect view_of(tab).map(units => units.to_fixed(2)) == ["38.00", "30.00", "96.00", "60.00"]
  expect slope_in(tab) == before
}

test "a click on open ground closes the card with Look in hand, and sows behind it with seed" {
  set_time_limit(3m)
  (label, cards, growing) = each(("Look", 0, "4,037"), ("Gentian", 1, "4,061"))
  tab = open_paused(has_gpu: true)
  tab.click(label)
  tap_at(tab, :mouse, (345.0, 295.0))
  wait(1s)
  expect tab.texts(css("h2")) == ["Burr"]
  tap_at(tab, :mouse, (270.0, 295.0))
  wait(1s)
  expect tab.texts(css("h2")) == List.filled(cards, "Burr") and tab.texts(counts)[0] == growing
}

// ## Double presses

// The card and the view have to move between two presses, so these need shorter frames.
fn open_for_quick_presses(width: Int, height: Int, tool: Str) -> BrowserTab {
  tab = open_paused(width, height, has_gpu: true)
  tab.click(tool)
  tab.set_frame_rate(20)
  wait(200ms)
  tab
}

test "two or three quick taps on Lichen's haypile open its card, and a slow one takes the tool" {
  set_time_limit(3m)
  (label, taps) = each(("Snow", 2), ("Snow", 3), ("Gentian", 2))
  tab = open_for_quick_presses(844, 390, label)
  before = slope_in(tab)
  for _ in 0..taps {
    tap_at(tab, :finger, (295.0, 315.0))
    wait(150ms)
  }

  expect tab.texts(css("h2")) == ["Lichen"] and slope_in(tab) == before
  wait(1s)
  tap_at(tab, :finger, (295.0, 315.0))
  wait(100ms)
  if label == "Snow" {
    expect tab.texts(css("output")) == ["410 m lower"]
  } else {
    expect tab.texts(counts)[4] == "20"
  }
}

test "a double click on the top of Feed feeds Sorrel, though the card shrinks from under it" {
  set_time_limit(3m)
  tab = open_for_quick_presses(1280, 720, "Snow")
  tab.press("n")
  tab.set_frame_rate(60)
  wait(100ms)
  feed = tab.bounding_box("Feed")
  (x, y) = (feed.x + feed.width / 2.0, feed.y + 2.0)
  tap_at(tab, :mouse, (x, y))
  expect tab.texts(css(".fate")) == ["Looking ahead…"] and tab.bounding_box(css(".den-card")).y > y
  press_again(tab)
  expect tab.is_visible("The usual snow line") and comes_to_say(tab, will_starve(2))
  expect tab.texts(css(".doing")) == ["Fed 2 sprigs from Pebble's haypile."]
}

// The pointer stays where it is, whatever comes to be under it.
fn press_again(tab: BrowserTab, times: Int = 1) {
  for _ in 0..times {
    tab.pointer_down()
    tab.pointer_up()
    wait(150ms)
  }
}

fn press_twice(tab: BrowserTab, target: Str) {
  tab.hover(target)
  press_again(tab, times: 2)
}

test "a double click on a name in the list opens its card, and one on Close closes it" {
  set_time_limit(3m)
  tab = open_for_quick_presses(1280, 720, "Snow")
  before = slope_in(tab)
  tab.press("o")
  press_twice(tab, "Sorrel")
  expect tab.texts(css("h2")) == ["Sorrel"] and slope_in(tab) == before
  press_twice(tab, "Close")
  expect tab.count(css("h2")) == 0 and slope_in(tab) == before
}

test "two quick clicks on open ground leave the line at the second" {
  set_time_limit(3m)
  tab = open_for_quick_presses(1280, 720, "Snow")
  for (y, shown) in [(440.0, "260 m lower"), (420.0, "240 m lower")] {
    tap_at(tab, :mouse, (600.0, y))
    wait(150ms)
    expect tab.texts(css("output")) == [shown]
  }
}

test "a double tap on any haypile that can be seen does just what a single one does" {
  set_time_limit(5m)
  tab = open_for_quick_presses(844, 390, "Snow")
  tab.set_frame_rate(10)
  before = slope_in(tab)
  var names = Set<Text>()
  for den in 0..slope.den_count {
    (x, y) = locate(tab, place.door_of(den) - vec2(0, 3))
    finger = BoundingBox { x: x - 10.0, y: y - 10.0, width: 20.0, height: 20.0 }
    is_covered = tab.bounding_boxes(css(".panel, .banner button")).any(box => box.overlaps(finger))
    if is_covered or not finger.overlaps(tab.bounding_box(window)) { continue }
    for _ in 0..2 {
      tap_at(tab, :finger, (x, y))
      wait(100ms)
    }

    expect slope_in(tab) == before and tab.count(css("h2")) == 1
    names.add(tab.texts(css("h2"))[0])
    tab.press("escape")
  }

  expect names.size >= 15
}

// On a phone, a long list lies over the slope, the toolbar and the snow line's slider.
test "a double press on anything that closes a dialog leaves the slope alone, whatever is behind" {
  set_time_limit(5m)
  tab = open_for_quick_presses(375, 667, "Gentian")
  tab.set_frame_rate(10)
  tab.type("Snow line", "40")
  expect comes_to_say(tab, will_starve(20))
  (before, slider) = (slope_in(tab), tab.bounding_box("Snow line"))
  names = List.filled_by(10, row => ("o", css(".roll tr:nth-child({row + 1}) .row-link")))
  var has_met_slider = false
  for (key, target) in names + [("o", "Close the list"), ("?", "Close the guide")] {
    tab.press(key)
    has_met_slider = has_met_slider or tab.bounding_box(target).overlaps(slider)
    press_twice(tab, target)
    expect slope_in(tab) == before and tab.count(role(:dialog)) == 0
    tab.press("escape")
  }

  expect has_met_slider and tab.value("Snow line") == "40"

  // A press outside a dialog closes it too.
  tab.point_at(window, 4.0, 400.0)
  tab.press("o")
  press_again(tab, times: 2)
  expect slope_in(tab) == before and tab.count(role(:dialog)) == 0
}

test "a repeat is within half a second and 30 pixels of the press before, however many there are" {
  set_time_limit(5m)
  tab = open_for_quick_presses(1280, 720, "Snow")
  panel = tab.bounding_box(css(".tally"))
  (x, y) = ((panel.x + 100.0).round(), (panel.y + panel.height).round() - 3.0)
  for (taps, moves_line) in [
    ([(500ms, 0.0, 30.0)].list(), false),
    ([(550ms, 0.0, 20.0)].list(), true),
    ([(100ms, 22.0, 22.0)].list(), true),
    ([(400ms, 0.0, 25.0), (400ms, 0.0, 50.0), (400ms, 0.0, 75.0)].list(), false),
    ([(100ms, 0.0, 100.0), (100ms, 0.0, 20.0)].list(), true),
  ] {
    tab.type("Snow line", "52")
    tap_at(tab, :finger, (x, y))
    for (gap, across, down) in taps {
      wait(gap)
      tap_at(tab, :finger, (x + across, y + down))
    }

    wait(50ms)
    expect (tab.texts(css("output")) != ["520 m lower"]) == moves_line
  }
}

test "a repeat neither drags a tool, nor closes a card, nor opens one" {
  set_time_limit(3m)
  tab = open_for_quick_presses(1280, 720, each("Gentian", "Snow", "Look"))
  before = slope_in(tab)
  (x, y) = locate(tab, place.door_of(6) + vec2(0, 2))
  tap_at(tab, :finger, (x, y))
  tap_at(tab, :finger, (x, y + 20.0))
  drag(tab, :finger, (x, y + 20.0), (x + 100.0, y + 60.0))
  wait(550ms)
  expect tab.texts(css("h2")) == ["Burr"] and slope_in(tab) == before

  tap_at(tab, :finger, (x, y))
  tab.press("escape")
  tap_at(tab, :finger, (x, y))
  wait(50ms)
  expect tab.count(css("h2")) == 0
}

test "a double or a held Enter on a haypile only opens its card, though the view moves the ring" {
  set_time_limit(3m)
  tab = open_for_quick_presses(375, 667, "Snow")
  before = slope_in(tab)
  zoom_right_in(tab)
  for key in List.filled(13, "n") + ["escape"] { tab.press(key) }
  while locate(tab, place.door_of(12)).1 > 400.0 { tab.press("down") }
  tab.press("enter")
  wait(100ms)
  tab.key_down("enter")
  wait(600ms)
  tab.key_repeat("enter")
  tab.key_up("enter")
  wait(50ms)
  expect tab.texts(css("h2")) == ["Fescue"] and slope_in(tab) == before

  // The ring is on open ground by now.
  wait(550ms)
  tab.press("enter")
  wait(50ms)
  expect slope_in(tab) != before
}

test "Enter on open ground moves the line each time, however soon it's pressed again" {
  set_time_limit(3m)
  tab = open_for_quick_presses(960, 600, "Snow")
  tab.focus(canvas)
  tab.press("enter")
  wait(100ms)
  expect tab.texts(css("output")) == ["200 m lower"]
  for key in ["up", "enter"] { tab.press(key) }
  wait(100ms)
  expect tab.texts(css("output")) == ["140 m lower"] and comes_to_say(tab, will_starve(6))
}

test "a second press that lands on another button still presses it" {
  set_time_limit(3m)
  tab = open_for_quick_presses(1280, 720, "Snow")
  (daisy, clover) = (tab.bounding_box("Daisy"), tab.bounding_box("Clover"))
  for x in [daisy.x + 5.0, clover.x + clover.width - 5.0] {
    tap_at(tab, :mouse, (x, daisy.y + 20.0))
    wait(100ms)
  }

  expect tab.texts(css("[aria-pressed=true]")) == ["Clover", "Pause"]
}

test "quick presses on the slider all count" {
  set_time_limit(3m)
  tab = open_for_quick_presses(1280, 720, "Snow")
  slider = tab.bounding_box("Snow line")
  var shifts = Set<Text>()
  for across in [20.0, 35.0, 50.0] {
    tap_at(tab, :mouse, (slider.x + across, slider.y + 10.0))
    wait(150ms)
    shifts.add(tab.texts(css("output"))[0])
  }

  expect shifts.size == 3
}

test "a press on a Feed button that's disabled can be repeated like any other" {
  set_time_limit(3m)
  tab = open_paused(1280, 720, has_gpu: true)
  play_days(tab, 1)
  for key in List.filled(14, "n") + ["s"] { tab.press(key) }
  settle()
  expect tab.texts(css("h2")) == ["Tarn"] and tab.is_disabled("Feed")
  (feed, card) = (tab.bounding_box("Feed"), tab.bounding_box(css(".den-card")))
  for y in [feed.y + 2.0, card.y - 3.0] { tap_at(tab, :mouse, (feed.x + 20.0, y)) }
  settle()
  expect tab.is_visible("The usual snow line")
}
