test "a plan counts what's in the mouth as well as the pile, for the weeks still to come" {
  var larder = Larder()
  daisy = Sprig { species: :daisy, picked_on: 0 }
  expect larder.carry(daisy, 10) and larder.carry(daisy, 12)
  larder.store()
  expect larder.carry(daisy, 12)
  winter = Winter { first: 10, end: 14 }
  expect Plan(larder, winter, 0) == Plan { first: 10, sprigs: [1, 0, 2, 0] }
  expect Plan(larder, winter, 11 * 7) == Plan { first: 12, sprigs: [2, 0] }
  expect Plan(larder, winter, 20 * 7).sprigs.is_empty()
}

test "the first shortage is the earliest of the leanest weeks" {
  plan = Plan { first: 9, sprigs: [3, 2, 1, 4, 1] }
  expect plan.first_shortage(none) == Shortage { week: 11, sprigs: 1 }
}

test "a sprig goes to the leanest week that it would be good for" {
  plan = Plan { first: 9, sprigs: [3, 2, 1, 4, 1] }
  expect plan.first_shortage(Sprig { species: :clover, picked_on: 0 })?.week == 10
  expect plan.first_shortage(Sprig { species: :gentian, picked_on: 0 }) is none
}

test "a winter with plenty, or with no weeks, has no shortage" {
  expect Plan { first: 9, sprigs: [7, 7] }.first_shortage(none) is none
  expect Plan { first: 9, sprigs: [] }.first_shortage(none) is none
}
