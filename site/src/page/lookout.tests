// The outlook on the page: when it comes, when it goes, and that it keeps up.
import test_tabs { BrowserTab, becomes_true, css, open_tab, wait }

with test_tabs

const line = css(".banner .outlook")
const looking = "Looking ahead…"

pub fn will_starve(count: Int) -> Text { "Left alone, {count} will starve within a year." }

pub fn comes_to_say(tab: BrowserTab, text: Str) -> Bool {
  becomes_true(3s, () => tab.texts(line) == [text])
}

pub fn open_paused() -> BrowserTab {
  tab = open_tab("/")
  tab.press("p")
  expect comes_to_say(tab, will_starve(2))
  tab
}

test "a change ends the outlook by the next frame, and a new one comes even in a pause" {
  set_time_limit(3m)
  tab = open_paused()
  for (shift, count) in [(20, 10), (10, 6), (0, 2)] {
    tab.type("Snow line", "{shift}")
    wait(17ms)
    expect tab.texts(line) == [looking]
    expect comes_to_say(tab, will_starve(count))
  }
}

test "an outlook that was on its way when the viewer changed something is never shown" {
  set_time_limit(3m)
  tab = open_paused()

  // In a test, an outlook takes four jobs of 10 ms. The second change comes during each of them.
  for gap in [17ms, 34ms, 51ms] {
    tab.type("Snow line", "20")
    wait(gap)
    tab.type("Snow line", "10")
    wait(17ms)
    always(
      () => tab.texts(line) == [looking] or tab.texts(line) == [will_starve(6)],
      () => wait(1s),
    )
    expect tab.texts(line) == [will_starve(6)]
  }
}

test "in a hurry the outlook moves on daily, and never has to stop and look ahead" {
  set_time_limit(3m)
  tab = open_paused()
  tab.set_frame_rate(10)
  tab.click("Hurry")
  var said = tab.texts(line)
  for _ in 0..(632 - 312) * 120 / 100 {
    wait(100ms)
    if tab.texts(line)[0] != said.last() { said.extend(tab.texts(line)) }
  }

  // Sorrel and Wren die, and then Rowan settles.
  expect said
    == [will_starve(2), will_starve(1), "Left alone, all will live another year.", will_starve(1)]
}

test "the banner says when no pikas are left" {
  set_time_limit(3m)
  tab = open_paused()
  tab.set_frame_rate(5)
  tab.type("Snow line", "52")
  expect comes_to_say(tab, will_starve(20))
  tab.click("Hurry")
  wait(5s)
  expect tab.texts(line) == ["No pikas are left."]
}

test "the card has its pika's outlook, which goes and comes with the banner's" {
  set_time_limit(3m)
  tab = open_paused()
  tab.press("n")
  wait(17ms)
  expect tab.texts(css(".fate"))
    == ["Left alone, it will starve in February, year 1, with no hay left."]
  tab.press("n")
  wait(17ms)
  expect tab.texts(css(".fate")) == ["Left alone, it will live another year."]
  expect tab.count(css(".lean")) == 1 and tab.count(css(".leanest")) == 1

  // This snows Pebble in, with weeks that are far from plenty.
  tab.type("Snow line", "20")
  wait(17ms)
  expect tab.texts(css(".fate")) == [looking]
  expect tab.count(css(".week")) > 0 and tab.count(css(".lean, .leanest")) == 0
  expect comes_to_say(tab, will_starve(10))
  expect tab.texts(css(".fate"))
    == ["Left alone, it will starve in June, year 1, with only bitter hay."]
}
