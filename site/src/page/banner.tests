import test_tabs { css, wait }
import ../helpers/tabs { counts, counts_of, open_paused }
import ../life/world { World }
import ./portrait { Portrait }
import ./session

with test_tabs

test "the page counts the sprigs in each state, and holds still while it's paused" {
  tab = open_paused(frame_rate: 60)
  expect tab.texts(css(".date")) == ["June, year 1 · 20 pikas"]
  expect tab.texts(css(".tally dt")) == ["Growing", "Carried", "Stored", "Eaten", "Spoiled"]
  shown = tab.texts(counts)
  expect shown == counts_of(World(session.seed).ledger.tally())
  wait(10s)
  expect tab.texts(counts) == shown
}

test "pressing the news of trouble goes to that pika's den" {
  tab = open_paused(frame_rate: 60)
  tab.click("Sorrel can't find enough paintbrush. Sow some near the den.")
  wait(400ms)
  expect tab.texts(css("h2")) == ["Sorrel"]
  expect tab.texts(css(".doing")) == [Portrait(World(session.seed), 0).doing]
}

test "on a phone, the banner holds still while the page looks ahead" {
  tab = open_paused(375, 667)
  before = tab.bounding_box(css(".banner"))
  tab.set_frame_rate(60)
  wait(200ms)
  tab.type("Snow line", "1")
  wait(17ms)
  expect tab.is_visible("Looking ahead…") and tab.bounding_box(css(".banner")) == before
}
