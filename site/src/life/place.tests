test "a plant stands in its own plot" (plot: Plot) { expect plot_at(root_of(plot)) == plot }

test "there's no plot in the sky, or past an edge" {
  expect plot_at(each(vec2(50, 26.5), vec2(-0.5, 50), vec2(192.5, 50), vec2(50, 108))) is none
}

test "a den is found by its haypile" (den: Den) {
  expect den_at(door_of(den) - vec2(0, 3)) == den
  expect den_at(door_of(den) + vec2(0, 5)) is none
}
