test "avens is bitter for 19 weeks, and spoils at 34" {
  sprig = Sprig { species: :avens, picked_on: 10 }
  expect [10, 142, 143, 247, 248].map(day => sprig.taste(day))
    == [:bitter, :bitter, :good, :good, :spoiled]
}

test "a sprig doesn't cover the week in which it mellows or spoils" {
  sprig = Sprig { species: :avens, picked_on: 10 }
  expect [20, 21, 34, 35].map(week => sprig.covers(week)) == [false, true, true, false]
}

test "only clover and daisies can be eaten fresh" {
  expect Species.all.filter(species => species.is_mild()) == [:clover, :daisy]
}

test "some flower covers each week that's up to 48 weeks away" {
  ahead = each(1..=48)
  expect Species.all.any(species => Sprig { species, picked_on: 3 }.covers(ahead))
}
