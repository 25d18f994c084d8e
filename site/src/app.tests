// The page as a whole. The tests of each part are beside it, and those of the picture are in
// picture/scene.tests.
import shading { vec2 }
import test_tabs { css, role, wait }
import ./helpers/tabs { canvas, comes_to_say, drag, locate, open_playing, settle, will_starve }
import ./life/place

with test_tabs

test "README's example saves Sorrel, at any time in the first five seconds" {
  set_time_limit(3m)
  tab = open_playing(1280, 720, has_gpu: true)
  wait(each(0s, 1s, 2.2s, 3.4s, 4.4s))
  for key in ["p", "n"] { tab.press(key) }
  settle()
  expect tab.texts(css(".fate"))
    == ["Left alone, it will starve in February, year 1, with no hay left."]

  door = place.door_of(0)
  for (seed, below) in [("Paintbrush", F32(6)), ("Avens", 11), ("Gentian", 16)] {
    tab.click(seed)
    (from, to) = (door + vec2(-10, below), door + vec2(10, below))
    drag(tab, :mouse, locate(tab, from), locate(tab, to), on: canvas)
    wait(1s)
  }

  expect comes_to_say(tab, will_starve(1))
  expect tab.texts(css(".fate")) == ["Left alone, it will live another year."]
}

test "on a phone, the card, the figures and the buttons all fit" {
  tab = open_playing(390, 800)
  tab.press("n")
  wait(1s)
  boxes = tab.bounding_boxes(css(".panel:not([role=alert])"))
  for index, box in boxes {
    expect box.x >= 0 and box.x + box.width <= 390 and box.y + box.height <= 800
    expect not boxes[..index].any(other => other.overlaps(box))
  }
}

test "a browser with no GPU is told so" {
  tab = open_playing()
  expect tab.texts(role(:alert)) == ["This page needs a browser with WebGPU."]
}
