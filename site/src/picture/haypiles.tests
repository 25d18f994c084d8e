import ../helpers/worlds { world_on }
import ../rules/larder { Larder }

const winter = Winter { first: 15, end: 38 }

// Where the flowers are drawn, from the den's door, in the order that they were stored.
fn heads_for(weeks: [Int]) -> List<Vec2> {
  var larder = Larder()
  for week in weeks {
    expect larder.carry(Sprig { species: :daisy, picked_on: week * 7 }, week)
    larder.store()
  }

  fan(larder.pile, 0, winter, 0).reversed().map(stalk => stalk.head - place.door_of(0))
}

test "winter runs from the west of a haypile, over the top, to the east" {
  heads = heads_for([15, 26, 37 + 52])
  expect heads[0].x < -2 and heads[1].x.abs() < 0.5 and heads[1].y < -2 and heads[2].x > 2
}

test "a better stocked week has a longer spoke" {
  heads = heads_for([20, 20, 20, 20, 30])
  expect heads[3].length() > heads[0].length() + 1.4
  expect heads[4].length() < 3.2
}

test "every stored sprig is drawn" {
  world = World(1)
  expect stored(world).size == world.ledger.tally().stored
}

test "hay is drawn older as the days pass, from picking until it spoils" {
  var larder = Larder()
  expect larder.carry(Sprig { species: :gentian, picked_on: 10 }, 35)
  larder.store()
  expect [10, 185, 360].map(day => fan(larder.pile, 0, winter, F32(day))[0].age) == [0, 0.5, 1]
}

// These go round the edge of all that's painted for the flower.
fn is_all_in(den: Den, stalk: Stalk) -> Bool {
  List
    .filled_by(16, k => stalk.head + direction(F32(k) * pi / 8) * (stalk.size * 1.45))
    .all(at => haypile.den_at(at) == den)
}

test "in any winter, every flower of a haypile of any height belongs to its den" (
  den: Den,
  first: u8,
  length: u8,
) {
  var larder = Larder()
  for week in 0..weeks_per_year {
    for _ in 0..16 {
      expect larder.carry(Sprig { species: :daisy, picked_on: week * 7 }, week)
      larder.store()
    }
  }

  any_winter = Winter { first, end: Int(first) + length % 55 }
  expect fan(larder.pile, den, any_winter, 0).all(stalk => is_all_in(den, stalk))
}

test "on day 460, each of the 2,757 stored flowers belongs to its own den" {
  world = world_on(460)
  dens = List
    .filled_by(slope.den_count, den => List.filled(world.ledger.larders[den].pile.size, Den(den)))
    .flat_map(pile => pile)
  expect dens.size == 2757
  for index, stalk in stored(world) { expect is_all_in(dens[index], stalk) }
}
