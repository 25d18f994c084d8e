// The Feed button, and F.
import test_tabs { BrowserTab, css, wait }
import ../helpers/tabs { comes_to_say, counts, open_paused, outlook_line, play_days, will_starve }
import ../helpers/worlds { world_on }
import ../rules/calendar

with test_tabs

const doing = css(".doing")
const fed = "Fed 20 sprigs from Pebble's haypile."

// Sorrel's card is open, and the world is paused at the very start of the day.
fn visit_sorrel_on(day: Int) -> BrowserTab {
  tab = open_paused()
  tab.press("n")
  wait(400ms)
  play_days(tab, day - calendar.opening_day)
  tab
}

test "F feeds Sorrel in a pause, a second press does nothing, and the card tells of it for a week" {
  set_time_limit(3m)
  tab = visit_sorrel_on(570)
  [growing, carried, stored, eaten, spoiled] = tab.texts(counts) else panic("there are five counts")
  expect (stored, eaten) == ("1,103", "2,573") and not tab.is_disabled("Feed")
  expect tab.texts(css(".trouble")) == ["Sorrel is starving, with no hay left."]

  tab.set_frame_rate(60)
  wait(200ms)
  tab.press("f")
  wait(17ms)
  expect tab.texts(doing) == [fed] and tab.texts(outlook_line) == ["Looking ahead…"]
  expect tab.texts(counts) == [growing, carried, "1,083", "2,593", spoiled]
  expect not tab.has_text(css(".banner"), "starving") and tab.is_disabled("Feed")
  expect comes_to_say(tab, will_starve(2))
  expect tab.texts(css(".fate"))
    == ["Left alone, it will starve in March, year 1, with no hay left."]

  check_f_does_nothing(tab)
  play_days(tab, 6)
  expect tab.texts(doing) == [fed]
  play_days(tab, 1)
  expect tab.texts(doing) == ["Snowed in, and wide awake."]
}

fn check_f_does_nothing(tab: BrowserTab) {
  tab.set_frame_rate(60)
  wait(200ms)
  before = tab.screen()
  tab.press("f")
  always(() => tab.screen() == before, () => wait(500ms))
  tab.set_frame_rate(5)
  wait(200ms)
}

test "an empty den has no Feed button, and F does nothing there or with no den chosen" {
  set_time_limit(3m)
  tab = visit_sorrel_on(580)
  expect tab.texts(css("h2")) == ["An empty den"] and not tab.is_visible("Feed")
  check_f_does_nothing(tab)

  // Wren has room, and there's hay for it.
  for _ in 0..9 { tab.press("n") }
  wait(400ms)
  expect tab.texts(css("h2")) == ["Wren"] and tab.is_visible("Feed")
  tab.press("escape")
  check_f_does_nothing(tab)
}

test "the button feeds its pika, and the keys still work once it has gone gray under the focus" {
  set_time_limit(3m)
  tab = visit_sorrel_on(570)

  // Asking for a box moves the test to Chromium, which has the real rules of focus.
  expect tab.bounding_box("Feed").width > 0
  tab.click("Feed")
  wait(400ms)
  expect tab.texts(doing) == [fed] and tab.is_disabled("Feed")
  tab.press("n")
  wait(400ms)
  expect tab.texts(css("h2")) == ["Pebble"] and tab.texts(doing) == ["Snowed in, and wide awake."]
}

test "presses in one frame feed the den that was chosen at the time, and only once" {
  set_time_limit(3m)
  tab = visit_sorrel_on(570)
  tab.press("escape")
  wait(400ms)
  for key in ["n", "f", "f", "escape", "n"] { tab.press(key) }
  wait(400ms)
  expect tab.texts(doing) == [fed] and tab.texts(counts)[2] == "1,083"
}

test "the button comes back on the very frame that its pika has room" {
  set_time_limit(3m)
  tab = visit_sorrel_on(570)
  var world = world_on(570)
  tab.press("f")
  world.obey(:feed(0))

  // Each frame is three steps.
  tab.set_frame_rate(20)
  wait(1s)
  expect tab.is_disabled("Feed")
  tab.press("p")
  for _ in 0..15 {
    wait(50ms)
    for _ in 0..3 { world.step() }
    expect tab.is_disabled("Feed") == (world.pikas[0].stomach.energy > 161)
  }

  expect not tab.is_disabled("Feed")
}
