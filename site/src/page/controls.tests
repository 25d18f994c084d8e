// What a press does, wherever it lands.
import test_tabs { BrowserTab, css, wait }
import ./card { open_paused, settle }
import ./lookout { will_starve }

with test_tabs

// A point of this is a point of the window, whatever is there.
const window = css("body")

// All that a tool can change.
fn slope_in(tab: BrowserTab) -> List<Text> {
  tab.texts(css(".tally dd, .snow-slider small, .banner .outlook"))
}

fn tap_at(tab: BrowserTab, x: F64, y: F64) {
  tab.finger_down(window, x, y)
  tab.finger_up()
}

fn drag_from(tab: BrowserTab, x: F64, y: F64, to: (F64, F64)) {
  tab.finger_down(window, x, y)
  tab.finger_move(window, to.0, to.1)
  tab.finger_up()
}

test "on a phone, a tap on Stored or a drag from it neither sows nor moves the line" {
  set_time_limit(3m)
  tab = open_paused(375, 667, has_gpu: true)
  before = slope_in(tab)
  expect before.has(will_starve(2)) and before.has("The usual snow line")
  for tool in ["Paintbrush", "Snow"] {
    tab.click(tool)
    tap_at(tab, 155.0, 191.0)
    settle()
    expect slope_in(tab) == before
    drag_from(tab, 155.0, 191.0, (155.0, 400.0))
    settle()
    expect slope_in(tab) == before
  }
}
