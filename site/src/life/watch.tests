// Watches every step of a whole world, for what the proofs leave out: where each pika is standing
// when it acts, what it can see, and whether the world gives it the real snow line.
import ../helpers/worlds { Meddling, sow_at }
import ../rules/calendar
import ../rules/flora { Species }
import ../rules/slope { Den, Plot }
import ../rules/snow
import ../rules/stomach { energy_of_hay, most_energy, steps_per_bite }
import ./pika { Pika }
import ./place
import ./world { World, steps_per_day }

// The counts show that a run had something to look at.
type Watch {
  world: World,
  clipped: Int = 0,
  grazed: Int = 0,
  hay_meals: Int = 0,
  rescues: Int = 0,
  settled: Int = 0,
}

fn Watch.run_days(edit self, days: Int) {
  for _ in 0..days * steps_per_day { @step() }
}

fn Watch.step(edit self) {
  before = copy @world
  @world.step()
  for was in before.pikas {
    now = copy (@world.pika_in(was.den) else continue)
    if now.born_on != was.born_on { continue }  // It starved, and its den was taken at once.
    @check_hay(before, was, now)
    @check_meal(before, was, now)
    check_appetite(before, @world, was, now)
    check_knowledge(before, @world, was, now)
    @check_rescue(before, was, now)
    expect (now.at.x < place.stream_x(now.at.y)) == slope.is_west_of_stream(now.door())
    expect (now.at - was.at).length() < 1
  }

  if @world.ledger.today != before.ledger.today { @check_morning(before) }
}

// The plot that the pika was going to, if it knows it, has got there, and may take from it. One
// that it ran to when it was starving may only be known once it's there.
fn plot_underfoot(before: World, was: Pika, now: Pika) -> Plot? {
  plot = try was.task.plot()
  is_known = was.known.has(plot) or (was.task is :graze(_) and now.known.has(plot))
  is_there = now.at == place.root_of(plot) and is_known
  if is_there and slope.is_reachable(plot, was.door(), before.snow_row()) { plot } else { none }
}

fn Watch.check_hay(edit self, before: World, was: Pika, now: Pika) {
  (held, holds) = (before.ledger.larders[was.den].mouth, @world.ledger.larders[was.den].mouth)
  if holds.size > held.size {
    expect was.task is :gather(_) and holds.size == held.size + 1
    plot = plot_underfoot(before, was, now) else panic("a pika clipped a plant out of its reach")
    expect holds.last()?.sprig == before.ledger.sprig_at(plot)
    @clipped += 1
  }

  if holds.size < held.size { expect now.at == place.door_of(was.den) }
}

fn Watch.check_meal(edit self, before: World, was: Pika, now: Pika) {
  if now.stomach.bite?.steps_left != steps_per_bite {
    expect now.stomach.energy <= was.stomach.energy
    return
  }

  sprig = now.stomach.bite?.sprig else panic("it has a bite")
  age = before.ledger.today - sprig.picked_on
  expect sprig.species.mellows * 7 <= age < sprig.species.keeps * 7
  larder = before.ledger.larders[was.den]
  if was.task is :graze(_) and plot_underfoot(before, was, now) is some(plot) {
    expect sprig == before.ledger.sprig_at(plot)
    @grazed += 1
  } else {
    expect (now.at - place.door_of(was.den)).length() < 3
    expect (larder.pile + larder.mouth).any(hay => hay.sprig == sprig)
    @hay_meals += 1
  }
}

// A pika at home doesn't go without while it has good hay. It keeps itself full under the snow,
// and otherwise only eats hay once it's half empty.
fn check_appetite(before: World, after: World, was: Pika, now: Pika) {
  if not now.is_at_home() { return }
  (had, has) = (was.stomach.energy, now.stomach.energy)
  is_snowed_in = slope.is_snowed(now.door(), before.snow_row())
  if has > had and not is_snowed_in { expect has < most_energy / 2 + energy_of_hay }

  // Its last stride may land right on the door, and then it goes in on the next step.
  has_come_in = was.is_running and not now.is_running and now.at == place.door_of(now.den)
  has_skipped_a_meal = has < had and is_snowed_in and has + energy_of_hay <= most_energy
  if has_skipped_a_meal or (has < most_energy / 2 and (has < had or has_come_in)) {
    expect after.ledger.larders[now.den].pile.all(
      hay => hay.sprig.taste(before.ledger.today) != :good
    )
  }
}

// A starving pika with no good hay turns at once to the nearest mild flower. No other sets out to
// graze a plant that it doesn't know.
fn Watch.check_rescue(edit self, before: World, was: Pika, now: Pika) {
  held = before.ledger.larders[was.den].pile + before.ledger.larders[was.den].mouth
  if was.stomach.energy >= 56 or held.any(hay => hay.sprig.taste(before.ledger.today) == :good) {
    if now.task != was.task and now.task is :graze(plot) { expect now.known.has(plot) }
    return
  }

  in_reach = slope.plots_near(was.door(), 12)
    .filter(plot => slope.is_reachable(plot, was.door(), before.snow_row()))
  if was.task is :graze(plot) and in_reach.has(plot) { return }

  // Flowers sprout overnight, and a neighbor may take the last sprig first.
  meals = in_reach.filter(plot => {
    before.ledger.sprig_at(plot)?.species is some(:clover | :daisy)
      and @world.ledger.plants[plot].sprigs > 0
  })

  nearest = meals.map(plot => was.distance_to(place.root_of(plot))).min() else return
  expect now.task is :graze(_) and was.distance_to(now.destination()) <= nearest
  @rescues += 1
}

// A pika learns of the plants within three plots of where it stops, and of no others.
fn check_knowledge(before: World, after: World, was: Pika, now: Pika) {
  learned = now.known[was.known.size..]
  has_stopped = was.is_running and now.at == was.destination() and not now.is_running
  if learned.is_empty() and not has_stopped { return }

  expect not now.is_running and now.known[..was.known.size] == was.known
  in_sight = slope.plots_near(place.plot_at(now.at) else panic("it stopped off the slope"), 3)
  expect not learned.any(plot => was.known.has(plot))
  expect learned.all(plot => in_sight.has(plot) and before.ledger.plants[plot].sprigs > 0)

  // Flowers sprout overnight, and a neighbor may take the last sprig first.
  for plot in in_sight {
    is_in_bloom = before.ledger.plants[plot].sprigs > 0 and after.ledger.plants[plot].sprigs > 0
    expect now.known.has(plot) or not is_in_bloom
  }
}

fn Watch.check_morning(edit self, before: World) {
  (ledger, snow_row) = (@world.ledger, @world.snow_row())
  expect ledger.today == before.ledger.today + 1
  expect ledger.plants[..snow_row.clamp(0, slope.rows) * slope.columns].all(
    plant => plant.sprigs == 0
  )
  expect @world.pikas.all(pika => pika.stomach.energy > 0)
  for den in 0..slope.den_count {
    living_here = @world.pikas.count(pika => pika.den == den)
    expect living_here == 1 or (living_here == 0 and ledger.larders[den].mouth.is_empty())
  }

  // No pika starves if its den has had a meal ready for a week, which is time enough to get home.
  for was in before.pikas {
    if @world.pika_in(was.den)?.born_on == was.born_on { continue }
    expect ledger.larders[was.den].pile.all(hay => hay.sprig.taste(ledger.today - 7) != :good)
  }

  // Just those that are gone this morning have been added to the deaths.
  gone = before.pikas.filter(was => @world.pika_in(was.den)?.born_on != was.born_on)
  expect @world.deaths[..before.deaths.size] == before.deaths
  expect @world.deaths[before.deaths.size..].map(
    death => (death.name, death.den, death.born_on, death.day)
  ) == gone.map(was => (was.name, was.den, was.born_on, ledger.today))

  // A young pika needs something to graze, and fourteen weeks to gather in.
  newcomers = @world.pikas.filter(pika => pika.born_on == ledger.today)
  expect @world.pikas.size + @world.deaths.size
    == before.pikas.size + before.deaths.size + newcomers.size
  for pika in newcomers {
    door = pika.door()
    expect snow.winter_ahead(ledger.today, door, @world.shift).first >= ledger.today / 7 + 14
    expect slope.plots_near(door, 12).any(plot => {
      ledger.sprig_at(plot)?.species is some(:clover | :daisy)
        and slope.is_reachable(plot, door, snow_row)
    })

    @settled += 1
  }
}

test "left alone for over a year, every pika keeps to the rules at every step" {
  set_time_limit(3m)
  var watch = Watch { world: World(1) }
  watch.run_days(calendar.days_per_year + 30)
  expect watch.clipped > 2500 and watch.grazed > 500 and watch.hay_meals > 2000
  expect watch.settled > 0
}

test "they keep to them while the snow line sweeps up and down the slope" {
  set_time_limit(3m)
  var watch = Watch { world: World(2) }
  for turn in 0..120 {
    watch.world.obey(:put_snow_line(if turn % 3 == 2 { turn * 7 % 41 } else { 0 }))
    for _ in 0..29 { watch.step() }
  }

  expect watch.clipped > 100 and watch.grazed > 100 and watch.rescues > 5
}

test "they keep to them while each plant that they set out for is sown over" {
  set_time_limit(3m)
  var watch = Watch { world: World(1) }
  for turn in 0..40 {
    for task in watch.world.pikas.map(pika => pika.task) {
      plot = task.plot() else continue
      watch.world.obey(:sow(place.root_of(plot), Species.all[(turn + plot) % 5]))
    }

    for _ in 0..29 { watch.step() }
  }

  expect watch.clipped > 100 and watch.grazed > 10
}

test "they keep to them while every meal is sown over, near or far, before they get to it" {
  set_time_limit(3m)
  var watch = Watch { world: World(1) }
  watch.world.run_days(110)
  watch.world.obey(:shift_snow(-snow.most_shift))
  within: F32 = each(2, 8, 99)
  for _ in 0..30 * steps_per_day {
    for pika in copy watch.world.pikas {
      if pika.task is not :graze(_) or (pika.destination() - pika.at).length() > within { continue }
      watch.world.obey(:sow(pika.destination(), :gentian))

      // There's always another meal to run for, on the far side of the den.
      watch.world.obey(:sow(place.door_of(pika.den) * 2 - pika.destination(), :clover))
    }

    watch.step()
  }

  expect watch.hay_meals > 50
}

test "they keep to them through a mild winter with nothing to graze" {
  set_time_limit(3m)
  var watch = Watch { world: World(1) }
  watch.world.run_days(110)
  watch.world.obey(:shift_snow(-snow.most_shift))
  for plot in 0..slope.plot_count by 2 { watch.world.obey(:sow(place.root_of(plot), :gentian)) }
  watch.run_days(80)
  expect watch.grazed == 0 and watch.hay_meals > 500
}

test "they keep to them while the whole colony starves, and young pikas come up from the trees" {
  set_time_limit(3m)
  var watch = Watch { world: World(each(1, 2, 3)) }
  watch.world.obey(:shift_snow(snow.most_shift))
  watch.run_days(35)
  expect watch.world.pikas.is_empty()
  watch.world.obey(:shift_snow(-10))
  watch.run_days(50)
  expect watch.settled > 10
}

test "they keep to them between feeds, so a fed pika doesn't help itself afterward" {
  set_time_limit(3m)
  var watch = Watch { world: World(1) }
  watch.world.run_days(130)
  for turn in 0..100 {
    watch.world.obey(:feed(Den(turn * 7 % slope.den_count)))
    for _ in 0..29 { watch.step() }
  }

  expect watch.world.pikas.count(pika => (pika.last_feed?.sprigs else 0) > 0) >= 15
}

test "they keep to them whatever the viewer does, at any time of day" (steps: [Meddling; 14]) {
  set_time_limit(3m)
  var watch = Watch { world: World(3) }
  for step in steps {
    match step {
      :sow(spot, species) => watch.world.obey(sow_at(spot, species))
      :move_snow(shift) => watch.world.obey(:shift_snow(shift))
      :wait(count) => for _ in 0..count { watch.step() }
    }
  }

  watch.run_days(1)
}
