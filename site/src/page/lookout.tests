// The outlook on the page: when it comes, when it goes, and that it keeps up.
import test_tabs { css, wait }
import ../helpers/tabs { comes_to_say, open_paused, outlook_line, will_starve }

with test_tabs

const looking = "Looking ahead…"

test "a change ends the outlook by the next frame, and a new one comes even in a pause" {
  set_time_limit(3m)
  tab = open_paused(frame_rate: 60)
  for (shift, count) in [(20, 10), (10, 6), (0, 2)] {
    tab.type("Snow line", "{shift}")
    wait(17ms)
    expect tab.texts(outlook_line) == [looking]
    expect comes_to_say(tab, will_starve(count))
  }
}

test "an outlook that was on its way when the viewer changed something is never shown" {
  set_time_limit(3m)
  tab = open_paused(frame_rate: 60)

  // In a test, an outlook takes four jobs of 10 ms. The second change comes during each of them.
  for gap in [17ms, 34ms, 51ms] {
    tab.type("Snow line", "20")
    wait(gap)
    tab.type("Snow line", "10")
    wait(17ms)
    always(
      () => tab.texts(outlook_line) == [looking] or tab.texts(outlook_line) == [will_starve(6)],
      () => wait(1s),
    )
    expect tab.texts(outlook_line) == [will_starve(6)]
  }
}

test "in a hurry the outlook moves on daily, and never has to stop and look ahead" {
  set_time_limit(3m)
  tab = open_paused(frame_rate: 10)
  tab.click("Hurry")
  var said = tab.texts(outlook_line)
  for _ in 0..(632 - 312) * 120 / 100 {
    wait(100ms)
    if tab.texts(outlook_line)[0] != said.last() { said.extend(tab.texts(outlook_line)) }
  }

  // Sorrel and Wren die, and then Rowan settles.
  expect said
    == [will_starve(2), will_starve(1), "Left alone, all will live another year.", will_starve(1)]
}

test "the banner says when no pikas are left" {
  set_time_limit(3m)
  tab = open_paused()
  tab.type("Snow line", "52")
  expect comes_to_say(tab, will_starve(20))
  tab.click("Hurry")
  wait(5s)
  expect tab.texts(outlook_line) == ["No pikas are left."]
}

test "the card has its pika's outlook, which goes and comes with the banner's" {
  set_time_limit(3m)
  tab = open_paused(frame_rate: 60)
  tab.press("n")
  wait(17ms)
  expect tab.texts(css(".fate"))
    == ["Left alone, it will starve in February, year 1, with no hay left."]
  tab.press("n")
  wait(17ms)
  expect tab.texts(css(".fate")) == ["Left alone, it will live another year."]
  expect tab.count(css(".lean")) == 1 and tab.count(css(".leanest")) == 1

  // This snows Pebble in, with weeks that are far from plenty.
  tab.type("Snow line", "20")
  wait(17ms)
  expect tab.texts(css(".fate")) == [looking]
  expect tab.count(css(".week")) > 0 and tab.count(css(".lean, .leanest")) == 0
  expect comes_to_say(tab, will_starve(10))
  expect tab.texts(css(".fate"))
    == ["Left alone, it will starve in June, year 1, with only bitter hay."]
}
