import shading { vec2 }
import test_tabs { css, wait }
import ../helpers/tabs { canvas, counts, counts_of, open_paused, open_playing }
import ../life/world { World }
import ./session

with test_tabs

test "keys choose the seed, pause, and go from den to den" {
  tab = open_playing()
  for key in ["4", "p", "n", "n"] { tab.press(key) }
  wait(1s)
  expect tab.texts(css("[aria-pressed=true]")) == ["Avens", "Pause"]
  expect tab.texts(css("h2")) == ["Pebble"]
  for key in ["p", "escape"] { tab.press(key) }
  wait(1s)
  expect tab.texts(css("[aria-pressed=true]")) == ["Avens", "Play"] and tab.count(css("h2")) == 0
}

test "the keyboard can sow at the very edge of the slope" {
  tab = open_paused()
  tab.focus(canvas)
  for key in List.filled(12, "+") + List.filled(40, "left") + ["enter"] { tab.press(key) }
  wait(600ms)

  var world = World(session.seed)
  world.obey(:sow(vec2(1, 60), :paintbrush))
  expect tab.texts(counts) == counts_of(world.ledger.tally())
}
