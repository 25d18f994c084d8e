// One pika's body: it runs, clips, eats and gets hungry. mind.stet decides where it goes, and
// starving.stet has the rules for one that's down to a third.
import random { Rng }
import shading { Vec2, vec2 }
import ../rules/calendar { days_per_year }
import ../rules/errand { Errand }
import ../rules/flora { Species }
import ../rules/larder { is_carried }
import ../rules/ledger { Ledger }
import ../rules/plan { Plan }
import ../rules/slope { Den, Plot }
import ../rules/snow { Shift }
import ../rules/stomach { Stomach, most_energy }
import ./mind
import ./place
import ./starving
import ./world { steps_per_day }

// How far it runs in a step, and how many plots it can see.
const speed: F32 = 0.4
const sight = 3

pub type Task = rest | explore(Plot) | gather(Plot) | graze(Plot) | go_home

pub fn Task.plot(self) -> Plot? {
  match self {
    :explore(plot) | :gather(plot) | :graze(plot) => plot
    :rest | :go_home => none
  }
}

// The den that a feed came from, and the pika that lived there at the time.
pub data Donor { den: Den, name: Text? }

// What came of feeding a pika by hand. There's no donor if no other den had any hay.
pub data Feed { day: Int, donor: Donor?, sprigs: Int }

pub type Pika {
  pub readonly den: Den,
  pub readonly name: Text,
  pub readonly born_on: Int,
  pub readonly at: Vec2,
  pub readonly is_facing_west: Bool = false,
  pub readonly distance_run: F32 = 0,
  pub readonly is_running: Bool = false,
  pub readonly stomach: Stomach = Stomach(),
  pub readonly task: Task = :go_home,
  pub readonly known: List<Plot> = [],
  pub readonly last_feed: Feed? = none,
  // It's private, since it may be from before the snow came. Other modules ask `wish`.
  last_wish: Species? = none,
  pause: Int = 0,
}

pub fn Pika.new(den: Den, name: Str, born_on: Int, at: Vec2) -> Pika {
  Pika { den, name, born_on, at }
}

pub fn Pika.door(self) -> Plot { slope.door_of(@den) }

pub fn Pika.is_starving(self) -> Bool { @stomach.energy < most_energy / 3 }

pub fn Pika.is_snowed_in(self, snow_row: Int) -> Bool { slope.is_snowed(@door(), snow_row) }

// A flower that would cover a shortage, if only the pika could find one.
pub fn Pika.wish(self, snow_row: Int) -> Species? {
  // No flower can help a pika that's snowed in.
  claim if slope.row_of(slope.door_of(@den)) < snow_row { result is none }

  if @is_snowed_in(snow_row) { none } else { @last_wish }
}

pub fn plan_for(den: Den, ledger: Ledger, shift: Shift) -> Plan {
  // A den that the snow reaches always has a winter to plan for.
  claim if slope.is_snowed(slope.door_of(den), snow.line(calendar.midwinter, shift)) {
    result.sprigs.size > 0
  }

  // From next week until August, the plan has every week in which that den will be under snow.
  claim every day: Int {
    is_this_year = day.floor_div(days_per_year) == ledger.today.floor_div(days_per_year)
    is_to_come = is_this_year and calendar.week_of(day) > calendar.week_of(ledger.today)
    if is_to_come and slope.is_snowed(slope.door_of(den), snow.line(day, shift)) {
      0 <= calendar.week_of(day) - result.first < result.sprigs.size
    }
  }

  winter = snow.winter_ahead(ledger.today, slope.door_of(den), shift)
  Plan(ledger.larders[den], winter, ledger.today)
}

spec fn Pika.best_errand(self, ledger: Ledger, shift: Shift) -> Errand? {
  plan = plan_for(@den, ledger, shift)
  errand.choose(plan, ledger, @known, @door(), snow.line(ledger.today, shift))
}

// Whether the pika has gained no more energy than the sprigs that were eaten could give it.
spec fn is_fed_by(hungry: Pika, fed: Pika, before: Ledger, after: Ledger) -> Bool {
  meals = after.eaten.count - before.eaten.count
  fed.stomach.energy - hungry.stomach.energy <= meals * stomach.energy_of_fresh_sprig
}

// Whether every other den's hay is as it was.
spec fn keeps_to_its_den(den: Den, before: Ledger, after: Ledger) -> Bool {
  every other in 0..slope.den_count {
    other == den or after.larders[other] == before.larders[other]
  }
}

// Whether it's down to a third, with no good hay stored or carried.
pub spec fn Pika.is_destitute(self, ledger: Ledger) -> Bool {
  larder = ledger.larders[@den]
  @stomach.energy * 3 < most_energy
    and (every hay in larder.pile { hay.sprig.taste(ledger.today) != :good })
    and (every hay in larder.mouth { hay.sprig.taste(ledger.today) != :good })
}

// Whether the plot has a mild flower in bloom, which is in reach.
pub spec fn Pika.can_graze(self, plot: Plot, ledger: Ledger, snow_row: Int) -> Bool {
  ledger.plants[plot].sprigs > 0
    and ledger.plants[plot].species is some(:clover | :daisy)
    and slope.is_reachable(plot, @door(), snow_row)
}

// ## Being fed by hand

pub fn Pika.feed(edit self, edit ledger: Ledger, take donor: Donor?) {
  // It goes on with what it was doing.
  claim identical(self, Pika { ..old self, stomach: @stomach, last_feed: @last_feed })

  var sprigs = 0
  if donor is some(neighbor) { sprigs = @stomach.eat_fill(edit ledger, neighbor.den) }
  @last_feed = Feed { day: ledger.today, donor, sprigs }
}

// ## Each day

// Each has its own mealtime, so that they don't all chew in step.
pub fn Pika.is_mealtime(self, step_of_day: Int) -> Bool { step_of_day == @den * 7 % steps_per_day }

// Under the snow, a pika eats one sprig of hay on each day that it has room for one.
pub fn Pika.live_a_day(edit self, edit ledger: Ledger, snow_row: Int) {
  claim keeps_to_its_den(old @den, old ledger, ledger) and ledger.plants == old ledger.plants
  claim is_fed_by(old self, self, old ledger, ledger)

  @stomach.burn_a_day()
  if not @is_at_home() { return }
  if @is_snowed_in(snow_row) { _ = @stomach.eat_hay(edit ledger, @den) }
  @raid_pile(edit ledger)
}

// If grazing has failed, a pika that's at home eats enough hay to keep going.
fn Pika.raid_pile(edit self, edit ledger: Ledger) {
  claim keeps_to_its_den(old @den, old ledger, ledger)
  claim is_fed_by(old self, self, old ledger, ledger)
  claim @stomach.energy >= most_energy / 2
    or every hay in ledger.larders[@den].pile { hay.sprig.taste(ledger.today) != :good }

  while @stomach.energy < most_energy / 2 {
    if not @stomach.eat_hay(edit ledger, @den) { return }
  }
}

pub fn Pika.distance_to(self, point: Vec2) -> F32 { (point - @at).length() }

pub fn Pika.is_at_home(self) -> Bool { @distance_to(place.door_of(@den)) < 3 }

// Whether it would live to eat its hay, if it ran home once this step is over. It makes the run in
// its head, since the stream may lengthen the way. A pika that's empty dies at midnight.
pub fn Pika.can_get_home(self, step_of_day: Int) -> Bool {
  var runner = copy self, now = step_of_day
  loop {
    if runner.is_mealtime(now) {
      if runner.is_at_home() { return true }
      runner.stomach.burn_a_day()
    }

    now = (now + 1) % steps_per_day
    if now == 0 and runner.stomach.energy <= 0 { return false }
    if runner.run_toward(place.door_of(@den)) { return true }
  }
}

// ## Each step

pub fn Pika.step(edit self, edit ledger: Ledger, edit rng: Rng, shift: Shift, step_of_day: Int) {
  spec line = snow.line(old ledger.today, shift)

  // A pika is never on its way to a plot that's out of reach.
  claim if @task.plot() is some(plot) { slope.is_reachable(plot, @door(), line) }

  // It only takes from the plant that it was going to, and only while that's in reach.
  claim every plot in 0..slope.plot_count {
    if ledger.plants[plot] != (old ledger.plants)[plot] {
      old @task.plot() == plot and slope.is_reachable(plot, @door(), line)
    }
  }

  // It sets out to gather no plant but the one that the rules choose.
  claim if @task is :gather(plot) and @task != old @task {
    @best_errand(old ledger, shift)?.plot == plot
  }

  // Whatever it picks up is for the first shortage that any plant it knows and can reach covers.
  claim if ledger.larders[@den].mouth.size > (old ledger).larders[@den].mouth.size {
    @best_errand(old ledger, shift) is some(best)
      and ledger.larders[@den].mouth.last()?.week == best.shortage.week
  }

  // It never makes for hay that it won't live to eat, while it knows of a meal that's nearer.
  claim if @task is :go_home and starving.is_hay_too_far(self, ledger, step_of_day) {
    every plot in @known { not starving.is_nearer_meal(self, plot, ledger, line) }
  }

  // With no hay to live on, it never rests or runs errands while there's a meal in its reach.
  spec has_choice = any plot in 0..slope.plot_count { old @can_graze(plot, ledger, line) }
  claim if old @is_destitute(ledger) and has_choice and old @task is not :graze(_) {
    @task is :graze(plot)
      and @can_graze(plot, ledger, line)
      and @pause == 0
      and ledger == old ledger
  }

  // One that's grazing, or on its way to, never turns to another flower.
  claim if old @task is :graze(plot) and slope.is_reachable(plot, @door(), line) {
    @task == old @task or @task is :rest
  }

  claim keeps_to_its_den(old @den, old ledger, ledger) and @den == old @den
  claim is_fed_by(old self, self, old ledger, ledger)

  // If the snow has cut it off from where it was going, it gives that up and thinks again.
  snow_row = snow.line(ledger.today, shift)
  if @task.plot() is some(plot) and not slope.is_reachable(plot, @door(), snow_row) {
    @task = :rest
  }

  @stomach.chew()
  @is_running = false
  if starving.flower_if_no_good_hay(self, ledger, snow_row) is some(plot) {
    @rush_to_graze(plot)
  } else if @pause > 0 {
    @pause -= 1
  } else if @task is :rest {
    @decide(ledger, edit rng, shift)
  } else if @run_toward(@destination()) {
    @look_around(ledger)
    @arrive(edit ledger, edit rng, shift)
  }

  if starving.flower_if_hay_is_too_far(self, ledger, snow_row, step_of_day) is some(plot) {
    @rush_to_graze(plot)
  }
}

fn Pika.rush_to_graze(edit self, plot: Plot) { (@task, @pause) = (:graze(plot), 0) }

pub fn Pika.destination(self) -> Vec2 { @task.plot().map(place.root_of) else place.door_of(@den) }

// Returns whether it has arrived. Where the stream bends across its way, it follows the bank.
fn Pika.run_toward(edit self, goal: Vec2) -> Bool {
  ahead = goal - @at
  if ahead.length() <= speed {
    @at = goal
    return true
  }

  next = place.on_bank_of(@door(), @at + ahead.normalize_or_zero() * speed)
  (@at, @is_facing_west, @is_running) = (next, ahead.x < 0, true)
  @distance_run += speed
  false
}

fn Pika.look_around(edit self, ledger: Ledger) {
  here = place.plot_at(@at) else return
  for plot in slope.plots_near(here, sight) {
    if ledger.plants[plot].sprigs > 0 and not @known.has(plot) { @known.push(plot) }
  }
}

fn Pika.arrive(edit self, edit ledger: Ledger, edit rng: Rng, shift: Shift) {
  match @task {
    :gather(plot) => @clip(edit ledger, plot, shift)
    :graze(plot) => @nibble(edit ledger, plot, shift)
    :explore(_) => (@task, @pause) = (:rest, rng.between(10, 30))
    :rest | :go_home => {
      ledger.store(@den)
      @raid_pile(edit ledger)
      (@task, @pause) = (:rest, rng.between(8, 24))
    }
  }
}

// Takes one sprig for its first shortage, or moves on if this plant doesn't cover that. It looks
// again for each sprig, since the last one changed its plan, and the viewer may have too.
fn Pika.clip(edit self, edit ledger: Ledger, plot: Plot, shift: Shift) {
  spec before = old ledger.larders[@den]
  spec old_plan = old plan_for(@den, ledger, shift)
  claim ledger == old ledger
    or (old ledger.sprig_at(plot) is some(sprig)
      and old_plan.first_shortage(sprig) is some(shortage)
      and is_carried(before, ledger.larders[@den], sprig, shortage.week))

  (plan, snow_row) = (plan_for(@den, ledger, shift), snow.line(ledger.today, shift))
  if ledger.sprig_at(plot) is some(sprig)
      and plan.first_shortage(sprig) is some(shortage)
      and errand.choose(plan, ledger, @known, @door(), snow_row)?.shortage == shortage
      and ledger.pick(plot, @den, shortage.week, snow_row) {
    @pause = 5
  } else {
    @task = :rest
  }
}

fn Pika.nibble(edit self, edit ledger: Ledger, plot: Plot, shift: Shift) {
  snow_row = snow.line(ledger.today, shift)
  if @stomach.graze(edit ledger, plot, @den, snow_row) { @pause = 12 } else { @task = :rest }
}

fn Pika.decide(edit self, ledger: Ledger, edit rng: Rng, shift: Shift) {
  (@task, @last_wish) = mind.decide(self, ledger, edit rng, shift)
  if @task is :go_home and @is_at_home() {
    @pause = rng.between(30, 90)
    @is_facing_west = rng.chance(0.5)
  }
}
