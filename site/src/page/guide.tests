import test_tabs { css, role }
import ../helpers/tabs { open_playing }

with test_tabs

test "the guide says how long each flower is bitter, and how long it keeps" {
  tab = open_playing()
  tab.click("Guide")
  expect tab.texts(css(".timelines b")) == ["Clover", "Daisy", "Paintbrush", "Avens", "Gentian"]
  expect tab.texts(css(".timelines small")) == [
    "Mild, and spoils at 11 weeks",
    "Mild, and spoils at 17 weeks",
    "Bitter for 10 weeks, and spoils at 25 weeks",
    "Bitter for 19 weeks, and spoils at 34 weeks",
    "Bitter for 28 weeks, and spoils at 50 weeks",
  ]
  tab.click("Close the guide")
  expect tab.count(role(:dialog)) == 0
}

test "the guide explains the outlook, the marks of a den, and how far a handful's luck spreads" {
  tab = open_playing()
  tab.click("Guide")
  for words in [
    "The outlook says exactly who will starve",
    "A red flag",
    "outline is the ground that its pika can reach",
    "The big ring",
    "the dots are",
    "One handful anywhere can change every pika's luck a little",
  ] {
    expect tab.has_text(role(:dialog), words)
  }
}

test "the guide explains feeding, and lists its key" {
  tab = open_playing()
  tab.click("Guide")
  expect tab.has_text(role(:dialog), "press Feed on a pika's card")
  tab.click("Keys")
  row = tab.texts(css(".guide dt")).find("Feed the chosen pika") else panic("F isn't listed")
  expect tab.texts(css(".guide dd"))[row] == "F"
}
