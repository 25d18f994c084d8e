import test_tabs { css, wait }
import ../helpers/tabs { counts, open_paused, open_playing }

with test_tabs

test "a month takes 18 seconds, and a fifth of that in a hurry" {
  tab = open_playing()
  wait(18s)
  expect tab.has_text(css(".date"), "July")
  tab.click("Hurry")
  wait(20s)
  expect tab.has_text(css(".date"), "December")
  expect tab.texts(counts)[0] == "0"
}

test "the news keeps up with the season's snow, to within a frame or two" {
  tab = open_paused(frame_rate: 60)
  rows = each(0, 1, 2)
  tab.type("Snow line", "{rows}")
  tab.click("Hurry")

  // In a hurry a day takes 120 ms. The snow comes down a row a day, to Sorrel's door on day 463.
  wait((463 - 312 - rows) * 120ms - 20ms)
  expect tab.has_text(css(".trouble"), "Sorrel can't find enough")
  wait(60ms)
  expect not tab.has_text(css(".banner"), "Sorrel can't find enough")
}
