test "a plant stands in its own plot" (plot: Plot) { expect plot_at(root_of(plot)) == plot }

test "there's no plot in the sky, or past an edge" {
  expect plot_at(each(vec2(50, 26.5), vec2(-0.5, 50), vec2(192.5, 50), vec2(50, 108))) is none
}

test "a den is found by its haypile" (den: Den) {
  expect den_at(door_of(den) - vec2(0, 3)) == den
  expect den_at(door_of(den) + vec2(0, 5)) is none
}

test "a den is found all round its door, even with no hay" (den: Den, turn: u8, out: u8) {
  offset = shading.direction(F32(turn)) * (F32(out) / 256 * 5.5)
  expect den_at(door_of(den) - vec2(0, 2.2) + offset) == den
}

test "wherever a plant can stand, it's open ground" {
  for plot in 0..slope.plot_count {
    if slope.is_fertile(plot) { expect den_at(root_of(plot)) is none }
  }
}

// A pika stays one unit from the water, so it could never arrive at a plant that was nearer.
test "every plant stands well back from the stream, on its own bank" {
  for plot in 0..slope.plot_count {
    if not slope.is_fertile(plot) { continue }
    east = root_of(plot).x - stream_x(root_of(plot).y)
    expect if slope.is_west_of_stream(plot) { east < -1 } else { east > 1 }
  }
}
