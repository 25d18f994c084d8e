import ./flora { Species }

// Everything is picked on day 0.
fn stocked(hay: [(Species, Int)]) -> Larder {
  var larder = Larder()
  for (species, week) in hay {
    expect larder.carry(Sprig { species, picked_on: 0 }, week)
    larder.store()
  }

  larder
}

test "a mouth holds four sprigs" {
  var larder = Larder()
  sprig = Sprig { species: :daisy, picked_on: 0 }
  for _ in 0..4 { expect larder.carry(sprig, 5) }
  expect not larder.carry(sprig, 5)
}

test "a sprig can't be set aside for a week when it would be bitter or spoiled" {
  var larder = Larder()
  expect not larder.carry(Sprig { species: :gentian, picked_on: 0 }, 27)
  expect not larder.carry(Sprig { species: :clover, picked_on: 0 }, 11)
  expect larder.mouth.is_empty()
}

test "a pika goes hungry beside a pile that's still bitter" {
  var larder = stocked([(:gentian, 30), (:avens, 20)])
  expect larder.take_meal(19 * 7 - 1) is none
  expect larder.take_meal(19 * 7)?.species == :avens
  expect larder.take_meal(19 * 7) is none
}

test "leftovers are eaten first, and later weeks are raided last" {
  var larder = stocked([(:paintbrush, 20), (:clover, 3), (:daisy, 10)])
  for species in [Species.clover, :daisy, :paintbrush] {
    expect larder.take_meal(10 * 7)?.species == species
  }
}

test "clover spoils long before gentian" {
  var larder = stocked([(:clover, 3), (:gentian, 30), (:clover, 4)])
  expect larder.clear_spoiled(11 * 7 - 1) == 0
  expect larder.clear_spoiled(11 * 7) == 2
  expect larder.pile.map(hay => hay.sprig.species) == [:gentian]
}

test "the sprig that's eaten is the one that leaves, however big the pile is" {
  size = each(1, 150, 400)
  gentians = List.filled(size, (Species.gentian, 30))
  var larder = stocked(gentians + [(:daisy, 10)] + gentians)
  expect larder.take_meal(10 * 7)?.species == :daisy
  expect larder == stocked(gentians + gentians)
}

test "the oldest sprig is the one picked first, and then the one stored first, unless it's bitter" {
  var larder = stocked([(:gentian, 30)])
  for (species, picked_on, week) in [(Species.daisy, 9, 2), (:daisy, 8, 9), (:clover, 8, 3)] {
    expect larder.carry(Sprig { species, picked_on }, week)
  }

  larder.store()
  for (species, picked_on) in [(Species.daisy, 8), (:clover, 8), (:daisy, 9)] {
    expect larder.take_oldest(10) == Sprig { species, picked_on }
  }

  expect larder.take_oldest(28 * 7 - 1) is none
  expect larder.take_oldest(28 * 7)?.species == :gentian
}
