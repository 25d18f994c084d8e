// How well fed a pika is, and what it's chewing. Other modules can't put a sprig in it. They can
// only point it at a plot or a haypile, and it takes what the ledger serves from there.
import ./flora { Sprig }
import ./larder { Hay, is_meal_from, is_oldest_from }
import ./ledger { Ledger, is_eaten_from, is_plucked }
import ./plan
import ./slope { Den, Plot }

// A pika burns a ration of hay each week, and lasts four weeks on nothing.
pub const most_energy = 28 * plan.ration
const energy_a_day = plan.ration
pub const energy_of_hay = 7
pub const energy_of_fresh_sprig = 28

pub const steps_per_bite = 34

// What it's eating, and for how many more steps.
pub type Bite { pub readonly sprig: Sprig, pub readonly steps_left: Int }

pub type Stomach { pub readonly energy: Int = most_energy, pub readonly bite: Bite? = none }
  claim @energy <= most_energy
  // There's no other way to gain energy, or to get something to chew.
  claim every method except [graze, eat_hay, eat_fill, eat_oldest_hay, swallow] {
    @energy <= old @energy and (@bite is none or @bite?.sprig == old @bite?.sprig)
  }

pub fn Stomach.new() -> Stomach { Stomach {} }

// Eats a sprig straight from the plot, if it's mild and in reach, and there's room for it.
pub fn Stomach.graze(edit self, edit ledger: Ledger, plot: Plot, den: Den, snow_row: Int) -> Bool {
  spec is_mild = old ledger.sprig_at(plot)?.species is some(:clover | :daisy)
  spec has_room = old @energy + energy_of_fresh_sprig <= most_energy
  claim result == (is_mild and has_room and slope.is_reachable(plot, slope.door_of(den), snow_row))
  claim if result {
    @bite is some(bite)
      and bite.sprig == old ledger.sprig_at(plot)
      and is_plucked(old ledger.plants, ledger.plants, plot)
      and is_one_meal(old self, self, old ledger, ledger, energy_of_fresh_sprig)
  } else {
    self == old self and ledger == old ledger
  }

  if @energy + energy_of_fresh_sprig > most_energy { return false }
  sprig = ledger.graze(plot, den, snow_row) else return false
  @swallow(sprig, ledger.today, energy_of_fresh_sprig)
  true
}

pub fn Stomach.has_room_for_hay(self) -> Bool { @energy + energy_of_hay <= most_energy }

// Eats a sprig from the den's haypile, if there's room for it and any is good.
pub fn Stomach.eat_hay(edit self, edit ledger: Ledger, den: Den) -> Bool {
  spec has_room = old @energy + energy_of_hay <= most_energy
  spec pile = old ledger.larders[den].pile
  claim result == (has_room and any hay in pile { hay.sprig.taste(ledger.today) == :good })
  claim if result {
    @bite is some(bite)
      and is_meal_from(pile, ledger.larders[den].pile, bite.sprig, ledger.today)
      and is_one_meal(old self, self, old ledger, ledger, energy_of_hay)
  } else {
    self == old self and ledger == old ledger
  }

  if not @has_room_for_hay() { return false }
  sprig = ledger.eat_hay(den) else return false
  @swallow(sprig, ledger.today, energy_of_hay)
  true
}

// Eats from the den's haypile until there's no room or nothing good is left, and returns how many
// sprigs that was.
pub fn Stomach.eat_fill(edit self, edit ledger: Ledger, den: Den) -> Int {
  spec pile = old ledger.larders[den].pile
  spec room = (most_energy - old @energy) / energy_of_hay
  claim result == min(room, good_in(pile, ledger.today))
  claim @energy == old @energy + result * energy_of_hay
  claim is_eaten_from(old ledger, ledger, den, result)

  // However hungry the pika is, every bitter sprig stays in the pile.
  claim unfit_in(ledger.larders[den].pile, ledger.today) == unfit_in(pile, ledger.today)

  var sprigs = 0
  while @eat_oldest_hay(edit ledger, den) {
    invariant @energy == old @energy + sprigs * energy_of_hay
    invariant good_in(ledger.larders[den].pile, ledger.today)
      == good_in(pile, ledger.today) - sprigs
    invariant unfit_in(ledger.larders[den].pile, ledger.today) == unfit_in(pile, ledger.today)

    sprigs += 1
  }

  sprigs
}

pub spec fn good_in(pile: [Hay], today: Int) -> Int {
  pile.count(hay => hay.sprig.taste(today) == :good)
}

spec fn unfit_in(pile: [Hay], today: Int) -> [Hay] {
  pile.filter(hay => hay.sprig.taste(today) != :good)
}

fn Stomach.eat_oldest_hay(edit self, edit ledger: Ledger, den: Den) -> Bool {
  spec has_room = old @energy + energy_of_hay <= most_energy
  spec pile = old ledger.larders[den].pile
  claim result == (has_room and any hay in pile { hay.sprig.taste(ledger.today) == :good })
  claim if result {
    @bite is some(bite)
      and is_oldest_from(pile, ledger.larders[den].pile, bite.sprig, ledger.today)
      and is_eaten_from(old ledger, ledger, den, 1)
      and is_one_meal(old self, self, old ledger, ledger, energy_of_hay)
  } else {
    self == old self and ledger == old ledger
  }

  if not @has_room_for_hay() { return false }
  sprig = ledger.eat_oldest_hay(den) else return false
  @swallow(sprig, ledger.today, energy_of_hay)
  true
}

// Whether the pika is chewing a sprig that's good today, which has fed it and been counted once.
spec fn is_one_meal(
  hungry: Stomach,
  fed: Stomach,
  before: Ledger,
  after: Ledger,
  energy: Int,
) -> Bool {
  fed.bite?.sprig.taste(after.today) == :good
    and fed.energy == hungry.energy + energy
    and after.eaten.count == before.eaten.count + 1
    and after.today == before.today
}

fn Stomach.swallow(edit self, sprig: Sprig, today: Int, energy: Int) {
  proved require sprig.taste(today) == :good and @energy + energy <= most_energy

  @energy += energy
  @bite = Bite { sprig, steps_left: steps_per_bite }
}

pub fn Stomach.chew(edit self) {
  claim @energy == old @energy

  if edit @bite is some(bite) { bite.steps_left -= 1 }
  if @bite?.steps_left == 0 { @bite = none }
}

pub fn Stomach.burn_a_day(edit self) {
  claim @energy == old @energy - energy_a_day

  @energy -= energy_a_day
}
