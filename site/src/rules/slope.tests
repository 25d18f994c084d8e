fn at(column: Int, row: Int) -> Plot { plot_at(column, row) else panic("off the slope") }

test "a pika goes twelve plots, and no farther" {
  expect is_reachable(at(29, 16), at(17, 16), 0)
  expect not is_reachable(at(30, 16), at(17, 16), 0)
  expect not is_reachable(at(26, 25), at(17, 16), 0)
}

test "a pika doesn't cross the stream" {
  expect is_reachable(at(52, 25), at(58, 25), 0)
  expect not is_reachable(at(46, 25), at(58, 25), 0)
}

test "snow cuts off the plots that it covers, and all of them once it covers the door" {
  expect is_reachable(at(17, 10), at(17, 16), 10)
  expect not is_reachable(at(17, 10), at(17, 16), 11)
  expect is_reachable(at(17, 22), at(17, 16), 16)
  expect not is_reachable(at(17, 22), at(17, 16), 17)
}

test "each den is in the rocks, with plenty of soil in reach" {
  door = door_of(each(0..den_count))
  expect not is_fertile(door)
  expect plots_near(door, range).count(plot => is_fertile(plot) and is_reachable(plot, door, 0))
    > 120
}

test "the plots near a corner don't wrap round the edge" {
  expect plots_near(at(0, 0), 1) == [at(0, 0), at(1, 0), at(0, 1)]
}
