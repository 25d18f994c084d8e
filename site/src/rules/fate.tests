import ./flora { Sprig }

test "a cause goes by the hay that's carried as well as the hay that's stored" {
  var larder = Larder()
  expect cause_of(larder, 69) == :no_hay

  // The avens mellows on day 133, and the paintbrush on day 70.
  expect larder.carry(Sprig { species: :avens, picked_on: 0 }, 20)
  expect cause_of(larder, 69) == :bitter_hay and cause_of(larder, 133) == :away
  larder.store()
  expect cause_of(larder, 132) == :bitter_hay and cause_of(larder, 133) == :away
  expect larder.carry(Sprig { species: :paintbrush, picked_on: 0 }, 20)
  expect cause_of(larder, 69) == :bitter_hay and cause_of(larder, 70) == :away
}

test "the latest deaths come first, and those of one day go by their dens" {
  deaths = [(9, 400), (7, 500), (2, 500), (3, 600)].map(((den, day)) => Death {
    name: "Pip",
    den: Den(den),
    born_on: 0,
    day,
    cause: :away,
  })

  expect latest_first(deaths).map(death => death.den) == [3, 2, 7, 9]
  expect deaths[3].epitaph() == "Pip starved in March, year 1, away from home."
}
