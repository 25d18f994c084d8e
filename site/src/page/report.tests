import ../helpers/worlds { doomed_in, forecast_of, run_to_day, sow_below, world_on }

test "the news follows a colony that's snowed in too soon" {
  var world = World(1)
  world.obey(:shift_snow(snow.most_shift))
  world.run_days(4)
  expect Report(world).news.starts_with("Wide awake under the snow")
  expect Report(world).trouble is none

  var causes = Set<Text>()
  while not world.pikas.is_empty() {
    if Report(world).trouble?.text.cut(',') is some((_, some(cause))) { causes.add(cause) }
    world.run_days(1)
  }

  expect causes.has(" with no hay left.") and causes.has(" beside hay that's still too bitter.")
  expect Report(world).news.starts_with("The dens are empty")
}

test "it names a pika that lacks a flower" {
  expect Report(World(1)).trouble?.text
    == "Sorrel can't find enough paintbrush. Sow some near the den."
}

test "it counts the pikas above the snow line" {
  var world = World(1)
  world.obey(:put_snow_line(10))
  expect Report(world).news == "5 pikas are snowed in, and living on hay."
}

test "the news says that a pika is starving only if it has no good hay, and gives the true cause" {
  var world = World(1), starving = 0

  // If the snow comes in August, some hay mellows overnight beside a pika that's starving.
  world.run_days(each(0, 45, 60))
  world.obey(:shift_snow(snow.most_shift))
  while not world.pikas.is_empty() {
    world.run_days(1)
    Trouble { den, text } = Report(world).trouble else continue
    if world.pika_in(den) is none {
      expect world.deaths.any(death => death.den == den and text == death.epitaph())
      continue
    }

    pile = world.ledger.larders[den].pile
    expect pile.all(hay => hay.sprig.taste(world.ledger.today) == :bitter)
    expect text.ends_with(if pile.is_empty() { "no hay left." } else { "still too bitter." })
    starving += 1
  }

  expect starving > 5
}

test "the news doesn't say that winter is close once the viewer has lifted the snow off the slope" {
  var world = World(1)
  world.obey(:shift_snow(-snow.most_shift))
  world.run_days(120)
  expect Report(world).news == "With the snow this high, no pika has a winter to gather for."
}

// How many days it is until the snow next reaches any pika's door.
fn days_to_snow(world: World) -> Int? {
  for days in 0..calendar.days_per_year {
    row = snow.line(world.ledger.today + days, world.shift)
    if world.pikas.any(pika => slope.row_of(pika.door()) < row) { return days }
  }

  none
}

test "all year and wherever the snow line is, the news is right about when the snow will come" {
  var world = World(1)
  for _ in 0..73 {
    world.run_days(5)
    for shift in -snow.most_shift..=12 by 4 {
      world.obey(:shift_snow(Shift(shift)))
      news = Report(world).news

      // A daisy keeps for 17 weeks, and a winter's first week may begin before its snow.
      match days_to_snow(world) {
        none => expect news.starts_with("With the snow this high")
        some(0) => expect news.contains("snow") and not news.contains("this high")
        some(1..=112) => expect news.starts_with("Winter is close")
        some(113..=118) => expect news.starts_with("Winter is close") or news.starts_with("Bitter")
        some(_) => expect news.starts_with("Bitter flowers")
      }
    }

    world.obey(:shift_snow(0))
  }
}

test "the news doesn't ask for flowers on the day that the snow covers a den" {
  (day, den) = each((463, 0), (475, 9))
  world = world_on(day)
  expect slope.is_snowed(slope.door_of(den), world.snow_row())
  expect Report(world).trouble?.den != den
}

test "when the snow covers the den that's in the news, the news goes to the next in trouble" {
  var world = World(1)
  world.obey(:put_snow_line(8))
  expect Report(world).trouble?.text == "Wren can't find enough paintbrush. Sow some near the den."
}

fn wish_of(name: Str) -> Text {
  "{name} can't find enough paintbrush. Sow some near the den."
}

test "left alone, the news asks for Sorrel until it's snowed in, and then tells of its end" {
  var world = World(1)
  forecast = forecast_of(world, 640 + 364)
  for day in 312..640 {
    run_to_day(edit world, day)
    trouble = Report(world, forecast.doomed(world)).trouble
    match day {
      312..=462 =>
        expect trouble?.den == 0 and trouble?.text.starts_with("Sorrel can't find") == true
      574 => expect trouble?.text == "Sorrel is starving, with no hay left."
      575..=588 => {
        expect trouble
          == Trouble { den: 0, text: "Sorrel starved in February, year 1, with no hay left." }
      }
      589 => expect trouble is none
      624 => {
        expect world.pika_in(8)?.wish(world.snow_row()) is not none
        expect trouble
          == Trouble { den: 9, text: "Wren starved in April, year 1, with no hay left." }
      }
      else => {}
    }

    // While nobody counts as doomed, the pika with the least hay comes first.
    if day == 370 { expect Report(world, none).trouble?.den == 9 }
  }
}

test "the news asks for Wren once Sorrel is saved, or will outlast it" {
  var world = World(1)
  world.obey(sow_below(0, each(flora.Species.paintbrush, flora.Species.gentian)))
  expect Report(world, none).trouble?.text == wish_of("Sorrel")
  expect Report(world, doomed_in(world)).trouble?.text == wish_of("Wren")
}

test "the news passes over a doomed pika that shows no wish" {
  var world = World(1)
  world.obey(:put_snow_line(8))
  doomed = doomed_in(world)
  expect doomed[0].name != "Wren" and Report(world, doomed).trouble?.text == wish_of("Wren")
}

test "a warning comes before a death, and of one day's deaths the news has the first den's" {
  var world = World(1)
  world.obey(:shift_snow(20))
  run_to_day(edit world, 331)
  expect world.deaths.size == 5
  expect Report(world).trouble?.text == "Pebble is starving, beside hay that's still too bitter."

  // Pebble can graze again.
  world.obey(:shift_snow(0))
  world.obey(sow_below(1, :clover))
  run_to_day(edit world, 344)
  expect world.deaths.size == 5
  expect Report(world).trouble?.text == "Sorrel starved in June, year 1, with no hay left."
}

test "the report keeps just the twenty latest deaths, and counts them all" {
  var world = world_on(646)
  world.obey(:shift_snow(snow.most_shift))
  world.run_days(200)
  report = Report(world)
  expect report.death_count == 22 and report.latest_deaths.size == 20
  expect report.latest_deaths.all(death => death.day > 646)
  for i in 1..20 {
    (later, earlier) = (report.latest_deaths[i - 1], report.latest_deaths[i])
    expect later.day > earlier.day or (later.day == earlier.day and later.den < earlier.den)
  }
}
