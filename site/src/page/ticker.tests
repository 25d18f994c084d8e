test "a second has 60 steps, five times as many in a hurry, and none in a pause" {
  (speed, steps) = each((1.0, 60), (5.0, 300), (0.0, 0))
  frames = each(5, 60, 144)
  var ticker = Ticker(0.0), taken = 0
  for frame in 1..=frames {
    taken += ticker.tick(F64(frame) * 1000.0 / F64(frames), speed)
  }

  expect taken == steps
}

test "frames that are a little early or late take one step each" {
  var ticker = Ticker(0.0)
  for now in [15.0, 35.0, 48.0, 67.0] { expect ticker.tick(now, 1.0) == 1 }
}

test "a minute in a hidden tab counts as a quarter of a second" {
  var ticker = Ticker(0.0)
  expect ticker.tick(60_000.0, 1.0) == 15 and ticker.seconds == 0.25
}
