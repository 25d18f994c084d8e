fn falling(snow_row: F32) -> List<Speck> {
  air = Air(0, snow_row, 12, 0.2)
  List.filled_by(flake_count, number => flake(number, air)).filter(speck => speck.opacity > 0)
}

test "snow only falls above the snow line, and not at all in summer" {
  expect falling(-4).is_empty()
  expect falling(20).size > 400 and falling(20).all(speck => speck.at.y < place.y_of_row(23))
}

test "thrown seed lands inside the handful" {
  throw = Throw { at: vec2(50, 50), species: :avens, time: 3.0 }
  for seed in throw.seeds(3.0 + throw_seconds) { expect (seed.at - throw.at).length() < 4.3 }
}
