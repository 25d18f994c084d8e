import ../rules/larder { Larder }

const winter = Winter { first: 15, end: 38 }

// Where the flowers are drawn, from the den's door, in the order that they were stored.
fn heads_for(weeks: [Int]) -> List<Vec2> {
  var larder = Larder()
  for week in weeks {
    expect larder.carry(Sprig { species: :daisy, picked_on: week * 7 }, week)
    larder.store()
  }

  fan(larder.pile, 0, winter, 0).reversed().map(stalk => stalk.head - place.door_of(0))
}

test "winter runs from the west of a haypile, over the top, to the east" {
  heads = heads_for([15, 26, 37 + 52])
  expect heads[0].x < -2 and heads[1].x.abs() < 0.5 and heads[1].y < -2 and heads[2].x > 2
}

test "a better stocked week has a longer spoke" {
  heads = heads_for([20, 20, 20, 20, 30])
  expect heads[3].length() > heads[0].length() + 1.4
  expect heads[4].length() < 3.2
}

test "every stored sprig is drawn" {
  world = World(1)
  expect stored(world).size == world.ledger.tally().stored
}

test "hay is drawn older as the days pass, from picking until it spoils" {
  var larder = Larder()
  expect larder.carry(Sprig { species: :gentian, picked_on: 10 }, 35)
  larder.store()
  expect [10, 185, 360].map(day => fan(larder.pile, 0, winter, F32(day))[0].age) == [0, 0.5, 1]
}
