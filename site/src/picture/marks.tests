test "the chosen den has a dot at each plant that its pika knows, unless it's under snow" {
  var world = World(1)
  snow_row = each(0, 14, 17)
  world.obey(:put_snow_line(snow_row))
  pika = world.pikas[5]
  in_reach = pika.known.filter(plot => slope.is_reachable(plot, pika.door(), snow_row))
  dots = chosen(world, 5).filter(mark => mark.shape is :dot).map(mark => mark.at)
  expect dots == in_reach.map(place.root_of)

  // Its door is in row 16.
  expect dots.is_empty() == (snow_row == 17)
}

test "pikas that are snowed in without food get a warning in their last ten days" {
  var world = World(1)
  world.obey(:put_snow_line(slope.rows))
  var mixed_days = 0
  while not world.pikas.is_empty() {
    world.run_days(1)
    starving = world.pikas.filter(pika => pika.stomach.energy < 56)
    if 0 < starving.size < world.pikas.size { mixed_days += 1 }
    expect wishes(world).map(mark => (mark.shape, mark.at))
      == starving.map(pika => (Shape.hunger, wish_place(pika.den)))
  }

  expect mixed_days > 5
}
