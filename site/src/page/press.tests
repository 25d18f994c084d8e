test "a press follows another up to half a second and 30 pixels away, in any direction" {
  first = Press { at: vec2(100, 100), time: 1000.0 }
  expect Press { at: vec2(82, 124), time: 1500.0 }.follows(first)
  expect not Press { at: vec2(82, 125), time: 1500.0 }.follows(first)
  expect not Press { at: vec2(100, 100), time: 1501.0 }.follows(first)
  expect not first.follows(none)
}
