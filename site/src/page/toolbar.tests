import test_tabs { css, wait }
import ../helpers/tabs { open_playing }

with test_tabs

test "the slider brings the snow down, and a June winter empties the dens" {
  tab = open_playing()
  expect tab.has_text(css(".trouble"), "Sorrel can't find enough")
  tab.type("Snow line", "52")
  wait(3s)
  expect tab.texts(css("output")) == ["520 m lower"]
  expect tab.has_text(css(".news"), "Wide awake under the snow")
  expect tab.count(css(".trouble")) == 0
  wait(25s)
  expect tab.texts(css(".date")) == ["July, year 1 · 0 pikas · 20 lost so far"]
}
