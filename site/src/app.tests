// The page as a whole. The tests of each part are beside it, and those of the picture are in
// picture/scene.tests.
import test_tabs { css, role, wait }
import ./helpers/tabs { open_playing }

with test_tabs

test "on a phone, the card, the figures and the buttons all fit" {
  tab = open_playing(390, 800)
  tab.press("n")
  wait(1s)
  boxes = tab.bounding_boxes(css(".panel:not([role=alert])"))
  for index, box in boxes {
    expect box.x >= 0 and box.x + box.width <= 390 and box.y + box.height <= 800
    expect not boxes[..index].any(other => other.overlaps(box))
  }
}

test "a browser with no GPU is told so" {
  tab = open_playing()
  expect tab.texts(role(:alert)) == ["This page needs a browser with WebGPU."]
}
