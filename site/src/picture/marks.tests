test "the chosen den has a dot at each plant that its pika knows, unless it's under snow" {
  var world = World(1)
  snow_row = each(0, 14, 17)
  world.obey(:put_snow_line(snow_row))
  pika = world.pikas[5]
  in_reach = pika.known.filter(plot => slope.is_reachable(plot, pika.door(), snow_row))
  dots = chosen(world, 5).filter(mark => mark.shape is :dot).map(mark => mark.at)
  expect dots == in_reach.map(place.root_of)

  // Its door is in row 16.
  expect dots.is_empty() == (snow_row == 17)
}

test "pikas that are snowed in without food get a warning in their last ten days" {
  var world = World(1)
  world.obey(:put_snow_line(slope.rows))
  var mixed_days = 0
  while not world.pikas.is_empty() {
    world.run_days(1)
    starving = world.pikas.filter(pika => pika.stomach.energy < 56)
    if 0 < starving.size < world.pikas.size { mixed_days += 1 }
    expect wishes(world).map(mark => (mark.shape, mark.at))
      == starving.map(pika => (Shape.hunger, wish_place(pika.den)))
  }

  expect mixed_days > 5
}

test "however it flies, a flag is clear of every haypile and every bubble" {
  den = each(0..slope.den_count)
  flag = flags([Death { name: "Pip", den, born_on: 0, day: 1, cause: :away }])[0]
  var painted = 0
  for k in 0..6 * 40 * 40 {
    // These cover its whole quad, at six moments of a ripple, and with a small window's pixels.
    air = Air(0, 0, F32(k / 1600) * 0.35, 0.25)
    at = flag.at + vec2(F32(k % 40) - 19.5, F32(k / 40 % 40) - 19.5) * 0.29
    if flag.color_at(at, air).a == 0 { continue }
    painted += 1
    for other in 0..slope.den_count {
      from_door = at - place.door_of(other)
      expect not (abs(from_door.x) <= 8 and -7.5 <= from_door.y <= 1)

      // A bubble's trail ends under five units from its middle.
      expect (at - wish_place(other)).length() > 5.5
    }
  }

  expect painted > 1000
}

fn fences_of(world: World, den: Den) -> List<Mark> {
  chosen(world, den).filter(mark => mark.shape is :fence)
}

// Whether a walk from the point, east or else south, crosses the fences an odd number of times.
fn is_fenced_in(at: Vec2, fences: [Mark], way: Vec2) -> Bool {
  fences.count(fence => (fence.at - at).normalize_or_zero().dot(way) > 0.99999) % 2 == 1
}

test "the outline encloses the ground within twelve plots, and stops at the stream and the snow" {
  var world = World(1)
  snow_row = each(0, 6, 16, 17, 30)
  world.obey(:put_snow_line(snow_row))
  for den in 0..slope.den_count {
    (fences, door) = (fences_of(world, den), place.door_of(den))
    expect fences.is_empty() == (place.row_at(door.y) < F32(snow_row))
    if fences.is_empty() { continue }

    for plot in slope.plots_near(slope.door_of(den), 15) {
      at = place.center_of(plot)
      bank: F32 = if door.x < place.stream_x(door.y) { -1 } else { 1 }

      // The stream is three plots wide, so a plot whose middle is three units off is beside it.
      is_wanted = (at - door).length() <= 24
        and (at.x - place.stream_x(at.y)) * bank > 3
        and place.row_at(at.y) > F32(snow_row)
      expect is_fenced_in(at, fences, vec2(1, 0)) == is_wanted
      expect is_fenced_in(at, fences, vec2(0, 1)) == is_wanted
    }
  }
}

test "an empty den has no outline" {
  var world = World(1)
  world.obey(:shift_snow(20))
  world.run_days(19)
  world.obey(:shift_snow(0))
  expect world.pika_in(0) is none and fences_of(world, 0).is_empty()
  expect not fences_of(world, 1).is_empty()
}
