import ./flora { Sprig }

test "a cause goes by the hay that's carried as well as the hay that's stored" {
  var larder = Larder()
  expect cause_of(larder, 69) == :no_hay

  // The avens mellows on day 133, and the paintbrush on day 70.
  expect larder.carry(Sprig { species: :avens, picked_on: 0 }, 20)
  expect cause_of(larder, 69) == :bitter_hay and cause_of(larder, 133) == :away
  larder.store()
  expect cause_of(larder, 132) == :bitter_hay and cause_of(larder, 133) == :away
  expect larder.carry(Sprig { species: :paintbrush, picked_on: 0 }, 20)
  expect cause_of(larder, 69) == :bitter_hay and cause_of(larder, 70) == :away
}
