// The living mountainside. It knows nothing of the picture, so tests can run it for years.
import random { Rng }
import shading { Vec2, vec2 }
import ../rules/calendar
import ../rules/fate { Death }
import ../rules/flora { Species }
import ../rules/ledger { Ledger, is_eaten_from }
import ../rules/slope { Den }
import ../rules/snow { Shift }
import ../rules/stomach { energy_of_hay, good_in, most_energy }
import ./forage
import ./meadow
import ./pika { Donor, Pika }
import ./place

// There are 60 steps in a second, so a year takes a little over three and a half minutes.
pub const steps_per_day = 36

// The pikas get a head start, so that the first picture already has some hay in it.
const days_before_opening = 42

const weeks_to_settle = 14

const names: [Str; _] = [
  "Sorrel", "Pebble", "Juniper", "Flint", "Moss", "Tansy", "Burr", "Cairn", "Sedge", "Wren",
  "Thistle", "Mica", "Fescue", "Tarn", "Willow", "Scree", "Yarrow", "Lichen", "Pip", "Heather",
  "Rowan", "Slate", "Bramble", "Quartz", "Fern", "Cinder", "Larch", "Nettle", "Shale", "Aspen",
  "Tuft",
]

// What the viewer can do to the world. The snow line is put at a row, or shifted by some rows.
pub type Order = sow(Vec2, Species) | put_snow_line(Int) | shift_snow(Shift) | feed(Den)

// `deaths` has the earliest first, and `changes` counts the orders that it has obeyed.
pub type World {
  pub readonly ledger: Ledger,
  pub readonly pikas: List<Pika> = [],
  pub readonly deaths: List<Death> = [],
  pub readonly shift: Shift = 0,
  pub readonly changes: Int = 0,
  step_of_day: Int = 0,
  births: Int = 0,
  rng: Rng,
}
  // Only an order moves the count, so an outlook that one has ended never comes back.
  claim every method except [obey] { @changes == old @changes and @shift == old @shift }

pub fn World.new(seed: Int) -> World {
  var world = World {
    ledger: Ledger(calendar.opening_day - days_before_opening),
    rng: random.new(seed),
  }

  meadow.plant_wild(edit world.ledger, edit world.rng)
  for den in 0..slope.den_count { world.add_pika(den, place.door_of(den), born_on: 0) }
  world.run_days(days_before_opening)
  world
}

fn World.add_pika(edit self, den: Den, at: Vec2, born_on: Int) {
  @pikas.push(Pika(den, names[@births % names.size], born_on, at))
  @births += 1
}

pub fn World.pika_in(self, den: Den) -> read Pika? { @pikas.first_where(pika => pika.den == den) }

pub fn World.snow_row(self) -> Int { snow.line(@ledger.today, @shift) }

// Today, and the part of it that has passed.
pub fn World.exact_day(self) -> F32 { F32(@ledger.today) + F32(@step_of_day) / steps_per_day }

// Whether the den has a pika, with room for a sprig.
pub fn World.can_feed(self, den: Den) -> Bool {
  claim result
    == (@pika_in(den) is some(pika) and pika.stomach.energy + energy_of_hay <= most_energy)

  @pika_in(den)?.stomach.has_room_for_hay() == true
}

pub fn World.obey(edit self, order: Order) {
  spec is_refused = order is :feed(den) and not (old self).can_feed(den)
  claim if is_refused { identical(self, old self) } else { @changes == old @changes + 1 }

  if order is :feed(den) and not @can_feed(den) { return }
  @changes += 1
  match order {
    :sow(at, species) => meadow.sow(edit @ledger, at, species, @snow_row())
    :feed(den) => @feed(den)
    :shift_snow(shift) => @shift = shift
    :put_snow_line(row) => {
      @shift = Shift((row - snow.line(@ledger.today, 0)).clamp(-snow.most_shift, snow.most_shift))
    }
  }
}

fn World.feed(edit self, den: Den) {
  proved require @can_feed(den)
  spec eaten_before = old @ledger.eaten.count
  spec room = (most_energy - (old @pika_in(den)?.stomach.energy else 0)) / energy_of_hay

  // It takes just what the pika eats, from the haypile that the rules choose, and no other sprig
  // moves.
  claim if (old @ledger).donor_for(den) is some(pile) {
    sprigs = min(room, good_in((old @ledger).larders[pile].pile, @ledger.today))
    is_eaten_from(old @ledger, @ledger, pile, sprigs)
  } else {
    @ledger == old @ledger
  }

  claim old @pika_in(den) is some(hungry)
    and @pika_in(den) is some(fed)
    and fed.last_feed is some(told)
    and told.sprigs == @ledger.eaten.count - eaten_before
    and fed.stomach.energy == hungry.stomach.energy + told.sprigs * energy_of_hay

  // The pika never goes without while any other den has a good sprig stored.
  claim every other in 0..slope.den_count {
    if other != den and good_in((old @ledger).larders[other].pile, @ledger.today) > 0 {
      @ledger.eaten.count > eaten_before
    }
  }

  // Every other pika is left alone, and so is the world's luck.
  claim @pikas.size == old @pikas.size
  claim every index, pika in old @pikas { pika.den == den or identical(@pikas[index], pika) }
  claim identical(self, World { ..old self, ledger: @ledger, pikas: @pikas })

  donor = @ledger.donor_for(den).map(pile => Donor { den: pile, name: @pika_in(pile)?.name })
  index = @pikas.find_where(pika => pika.den == den) else panic("an empty den can't be fed")
  @pikas[index].feed(edit @ledger, donor)
}

pub fn World.run_days(edit self, days: Int) {
  for _ in 0..days * steps_per_day { @step() }
}

pub fn World.step(edit self) {
  snow_row = @snow_row()
  for edit pika in @pikas {
    pika.step(edit @ledger, edit @rng, @shift, @step_of_day)
    if pika.is_mealtime(@step_of_day) { pika.live_a_day(edit @ledger, snow_row) }
  }

  @step_of_day = (@step_of_day + 1) % steps_per_day
  if @step_of_day == 0 { @begin_day() }
}

fn World.begin_day(edit self) {
  // The starved go first, since hay that mellows or spoils overnight would change their causes.
  @remove_starved()
  @ledger.next_day()
  meadow.grow_for_a_day(edit @ledger, edit @rng, @snow_row())
  @resettle(Den(@rng.below(slope.den_count)))
}

// What a starved pika had gathered stays in its den, until it spoils or a newcomer eats it.
fn World.remove_starved(edit self) {
  for pika in @pikas {
    if pika.stomach.energy > 0 { continue }
    @deaths.push(Death {
      name: pika.name,
      den: pika.den,
      born_on: pika.born_on,
      day: @ledger.today + 1,
      cause: fate.cause_of(@ledger.larders[pika.den], @ledger.today),
    })

    @ledger.store(pika.den)
  }

  @pikas.retain(pika => pika.stomach.energy > 0)
}

// A young pika leaves the nearest den on that bank, or comes up from the trees if there's nobody
// left there. So the slope is never empty for good.
fn World.resettle(edit self, den: Den) {
  if @pika_in(den) is not none or not @is_inviting(den) { return }
  door = slope.door_of(den)
  nearest = @pikas
    .map(pika => pika.door())
    .filter(other => slope.is_west_of_stream(other) == slope.is_west_of_stream(door))
    .min_by(other => slope.distance_squared(other, door))
  trees = place.on_bank_of(door, vec2(place.door_of(den).x, place.height))
  @add_pika(den, nearest.map(place.root_of) else trees, born_on: @ledger.today)
}

// A den is worth taking if there's something to graze, and time to gather before its winter.
fn World.is_inviting(self, den: Den) -> Bool {
  (door, snow_row) = (slope.door_of(den), @snow_row())
  winter = snow.winter_ahead(@ledger.today, door, @shift)
  winter.first - calendar.week_of(@ledger.today) >= weeks_to_settle
    and slope.plots_near(door, slope.range)
      .any(plot => forage.is_meal(plot, door, @ledger, snow_row))
}
