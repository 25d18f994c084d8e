import test_tabs { BrowserTab, css, role, wait }
import ../helpers/tabs { comes_to_say, open_paused, tap_at, will_starve }

with test_tabs

const doomed = css(".roll .doomed tbody tr")
const lost = css(".roll .lost tbody tr")

const at_the_opening: List<Text> = [
  "Sorrel February, year 1 with no hay left",
  "Wren April, year 1 with no hay left",
]

const with_the_snow_lower: List<Text> = [
  "Sorrel June, year 1 with no hay left",
  "Juniper June, year 1 with only bitter hay",
  "Flint June, year 1 with only bitter hay",
  "Moss June, year 1 with only bitter hay",
  "Sedge June, year 1 with only bitter hay",
  "Pebble June, year 1 with only bitter hay",
  "Tansy January, year 1 with only bitter hay",
  "Cairn January, year 1 with only bitter hay",
  "Wren March, year 1 with no hay left",
  "Burr April, year 1 with no hay left",
]

fn is_open(tab: BrowserTab) -> Bool { tab.count(role(:dialog)) == 1 }

test "O lists the doomed, soonest first, and nobody while the page is looking ahead" {
  set_time_limit(3m)
  tab = open_paused(frame_rate: 60)
  tab.type("Snow line", "20")
  tab.press("o")
  wait(17ms)
  expect tab.texts(css(".roll > p")) == ["Looking ahead…"] and tab.count(doomed) == 0
  expect comes_to_say(tab, will_starve(10))
  expect tab.texts(doomed) == with_the_snow_lower and tab.count(lost) == 0

  tab.press("escape")
  tab.click("Reset")
  expect comes_to_say(tab, will_starve(2))
  tab.click(will_starve(2))
  expect tab.texts(doomed) == at_the_opening
}

test "choosing a row visits its den, and Escape closes the list but not the card" {
  set_time_limit(3m)
  tab = open_paused(frame_rate: 60)
  tab.press("o")
  tab.click("Wren")
  wait(17ms)
  expect not is_open(tab) and tab.texts(css("h2")) == ["Wren"]
  tab.press("o")
  expect is_open(tab)
  tab.press("escape")
  wait(17ms)
  expect not is_open(tab) and tab.texts(css("h2")) == ["Wren"]
}

test "the list has a table of three columns for the doomed, and none when there's nobody to list" {
  set_time_limit(3m)
  tab = open_paused()
  tab.press("o")
  expect tab.count(css("table")) == 1 and tab.texts(css(".roll h3")) == ["Will starve"]
  expect tab.texts(css(".roll thead th")) == ["Pika", "When", "Cause"]
  tab.focus("Sorrel")
  for key in ["tab", "enter"] { tab.press(key) }
  wait(1s)
  expect not is_open(tab) and tab.texts(css("h2")) == ["Wren"]

  tab.type("Snow line", "-52")
  tab.press("o")
  wait(1s)
  expect tab.texts(css(".roll > p")) == ["Left alone, all will live another year."]
  expect tab.count(css("table, .roll h3")) == 0
}

// The list is open, with the focus on Sorrel, while the first six die.
fn open_through_june(width: Int, height: Int) -> BrowserTab {
  tab = open_paused(width, height)
  tab.type("Snow line", "20")
  expect comes_to_say(tab, will_starve(10))
  for key in ["h", "o"] { tab.press(key) }
  tab.focus("Sorrel")
  expect comes_to_say(tab, will_starve(4))
  tab
}

test "while the list is open, each pika that dies moves to the deaths, latest first" {
  set_time_limit(3m)
  tab = open_through_june(1280, 800)
  expect tab.texts(doomed) == with_the_snow_lower[6..]
  expect tab.is_focused(css(".doomed [role=region]"))
  expect tab.texts(lost) == with_the_snow_lower[5..6] + with_the_snow_lower[..5]
  tab.click("Flint")
  wait(200ms)
  expect tab.texts(css(".fate")) == ["Flint starved in June, year 1, with only bitter hay."]
}

test "on a phone the list fits, Escape works once the focused row has gone, and a row is one target" {
  set_time_limit(3m)
  tab = open_through_june(375, 667)
  expect not tab.overflows_horizontally(css(".roll, .roll div, .roll td"))
  tab.press("escape")
  expect not is_open(tab)

  tab.press("o")
  tap_at(tab, :mouse, (250.0, 15.0), on: css(".roll .doomed tbody tr:nth-child(2)"))
  wait(200ms)
  expect not is_open(tab) and tab.texts(css("h2")) == ["Cairn"]
}

test "a change in the middle of a day's play gives a list that comes true" {
  set_time_limit(3m)
  tab = open_paused()
  tab.press("p")
  wait(1s)
  tab.type("Snow line", "10")
  wait(1s)
  for key in ["h", "o"] { tab.press(key) }
  foretold = tab.texts(doomed)
  tab.focus("Sorrel")

  // A year takes 44 seconds in a hurry.
  wait(43s)
  expect foretold.size >= 4 and tab.texts(lost).sorted() == foretold.sorted()
  tab.press("escape")
  expect not is_open(tab)
}
