test "a plant stands in its own plot" (plot: Plot) { expect plot_at(root_of(plot)) == plot }

test "there's no plot in the sky, or past an edge" {
  expect plot_at(each(vec2(50, 26.5), vec2(-0.5, 50), vec2(192.5, 50), vec2(50, 108))) is none
}

// A pika stays one unit from the water, so it could never arrive at a plant that was nearer.
test "every plant stands well back from the stream, on its own bank" {
  for plot in 0..slope.plot_count {
    if not slope.is_fertile(plot) { continue }
    east = root_of(plot).x - stream_x(root_of(plot).y)
    expect if slope.is_west_of_stream(plot) { east < -1 } else { east > 1 }
  }
}
