test "a den is found by its haypile" (den: Den) {
  expect den_at(place.door_of(den) - vec2(0, 3)) == den
  expect den_at(place.door_of(den) + vec2(0, 5)) is none
}

test "a den is found all round its door, even with no hay" (den: Den, turn: u8, out: u8) {
  offset = shading.direction(F32(turn)) * (F32(out) / 256 * 5.5)
  expect den_at(place.door_of(den) - vec2(0, 2.2) + offset) == den
}

test "wherever a plant can stand, it's open ground" {
  for plot in 0..slope.plot_count {
    if slope.is_fertile(plot) { expect den_at(place.root_of(plot)) is none }
  }
}
