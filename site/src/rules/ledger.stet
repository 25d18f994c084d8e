// Every sprig in the world. Other modules can only move one through these methods, so the rules
// here hold whatever the pikas, the weather or the viewer do.
import ./flora { Species, Sprig }
import ./larder { Hay, Larder }
import ./meals { Meals }
import ./slope { Den, Plot }

pub const most_sprigs = 4

pub type Sprigs = Int where 0 <= it <= most_sprigs

// Bare soil has no species. `sprouted_on` is the day of the newest sprig.
pub type Plant {
  pub readonly species: Species? = none,
  pub readonly sprigs: Sprigs = 0,
  pub readonly sprouted_on: Int = 0,
}
  claim @species is not none or @sprigs == 0

pub type Ledger {
  pub readonly today: Int,
  pub readonly plants: List<Plant>,
  pub readonly larders: List<Larder>,
  pub readonly sprouted: Int = 0,
  pub readonly eaten: Meals = Meals(),
  pub readonly spoiled: Int = 0,
} where plants.size == slope.plot_count and larders.size == slope.den_count
  // Every sprig that has ever sprouted is growing, carried, stored, eaten or spoiled.
  claim @sprouted == on_plants(@plants) + in_larders(@larders) + @eaten.count + @spoiled
  // No spoiled hay is ever kept.
  claim every larder in @larders {
    is_fresh(larder.mouth, @today) and is_fresh(larder.pile, @today)
  }
  // Time never runs back, and a sprig that's been eaten or has spoiled stays that way.
  claim every method {
    @today >= old @today and @eaten.count >= old @eaten.count and @spoiled >= old @spoiled
  }

spec fn is_fresh(hay: [Hay], today: Int) -> Bool {
  every item in hay { today < item.sprig.spoils_on() }
}

spec fn on_plants(plants: [Plant]) -> Int { plants.sum(plant => plant.sprigs) }

spec fn in_larders(larders: [Larder]) -> Int {
  larders.sum(larder => larder.mouth.size + larder.pile.size)
}

pub data Tally { growing: Int, carried: Int, stored: Int, eaten: Int, spoiled: Int }

pub fn Ledger.tally(self) -> Tally {
  claim result.growing + result.carried + result.stored + result.eaten + result.spoiled == @sprouted
  claim result.growing == on_plants(@plants)
  claim result.carried == @larders.sum(larder => larder.mouth.size)
  claim result.stored == @larders.sum(larder => larder.pile.size)
  claim result.eaten == @eaten.count and result.spoiled == @spoiled

  var carried = 0, stored = 0
  for den, larder in @larders {
    invariant carried + stored == in_larders(@larders[..den])

    carried += larder.mouth.size
    stored += larder.pile.size
  }

  growing = @plants.sum(plant => Int(plant.sprigs))
  Tally { growing, carried, stored, eaten: @eaten.count, spoiled: @spoiled }
}

pub fn Ledger.new(today: Int) -> Ledger {
  Ledger {
    today,
    plants: List.filled(slope.plot_count, Plant {}),
    larders: List.filled(slope.den_count, Larder()),
  }
}

// ## The meadow

// Puts a seed in the plot, or with none clears it. Whatever was growing there spoils.
pub fn Ledger.sow(edit self, plot: Plot, species: Species?) {
  claim is_sown(old self, self, plot, species)

  @spoiled += @plants[plot].sprigs
  @plants[plot] = Plant { species, sprouted_on: @today }
}

spec fn is_sown(before: Ledger, after: Ledger, plot: Plot, species: Species?) -> Bool {
  after.plants == before.plants.with_item_at(plot, Plant { species, sprouted_on: before.today })
    and after.spoiled == before.spoiled + before.plants[plot].sprigs
    and after.sprouted == before.sprouted
    and after.eaten == before.eaten
    and after.larders == before.larders
    and after.today == before.today
}

pub fn Ledger.sprout(edit self, plot: Plot) {
  spec has_room = old (@plants[plot].species is not none and @plants[plot].sprigs < most_sprigs)
  claim @plants[plot].sprigs == old @plants[plot].sprigs + (if has_room { 1 } else { 0 })
  claim @plants[plot].species == old @plants[plot].species
  claim @plants == (old @plants).with_item_at(plot, @plants[plot])
  claim @spoiled == old @spoiled and @eaten == old @eaten and @larders == old @larders
  claim @today == old @today

  plant = @plants[plot]
  if plant.species is none or plant.sprigs == most_sprigs { return }
  @plants[plot] = Plant { ..plant, sprigs: plant.sprigs + 1, sprouted_on: @today }
  @sprouted += 1
}

// Frost spoils a plant's sprigs, but the root lives on.
pub fn Ledger.wither(edit self, plot: Plot) {
  claim is_sown(old self, self, plot, old @plants[plot].species)

  @sow(plot, @plants[plot].species)
}

// The sprig that a pika would get from this plot today.
pub fn Ledger.sprig_at(self, plot: Plot) -> Sprig? {
  claim (result is none) == (@plants[plot].sprigs == 0)
  claim if result is some(sprig) {
    @plants[plot].species == sprig.species and sprig.picked_on == @today
  }

  if @plants[plot].sprigs == 0 { return none }
  Sprig { species: try @plants[plot].species, picked_on: @today }
}

// Whether the plot has one sprig fewer, and the meadow is otherwise as it was.
pub spec fn is_plucked(before: [Plant], after: [Plant], plot: Plot) -> Bool {
  after == before.with_item_at(plot, after[plot])
    and after[plot].species == before[plot].species
    and after[plot].sprigs == before[plot].sprigs - 1
}

// ## Gathering

// Moves a sprig from the plot to the mouth of the den's pika, to be kept for that week. The plot
// has to be in reach now, since the snow may have moved since the pika set out.
pub fn Ledger.pick(edit self, plot: Plot, den: Den, week: Int, snow_row: Int) -> Bool {
  spec offered = old @sprig_at(plot)
  spec is_in_reach = slope.is_reachable(plot, slope.door_of(den), snow_row)
  spec has_room = old @larders[den].mouth.size < larder.mouthful
  claim result == (is_in_reach and has_room and offered?.covers(week) == true)
  claim if result and offered is some(sprig) {
    is_plucked(old @plants, @plants, plot)
      and larder.is_carried(old @larders[den], @larders[den], sprig, week)
      and @larders == (old @larders).with_item_at(den, @larders[den])
  } else {
    self == old self
  }

  claim @sprouted == old @sprouted and @spoiled == old @spoiled and @eaten == old @eaten
  claim @today == old @today

  if not slope.is_reachable(plot, slope.door_of(den), snow_row) { return false }
  sprig = @sprig_at(plot) else return false
  if not @larders[den].carry(sprig, week) { return false }
  @plants[plot].sprigs -= 1
  true
}

pub fn Ledger.store(edit self, den: Den) {
  claim @larders[den].pile == old (@larders[den].pile + @larders[den].mouth)
  claim @larders[den].mouth.is_empty()
  claim @larders == (old @larders).with_item_at(den, @larders[den])
  claim @sprouted == old @sprouted and @spoiled == old @spoiled and @eaten == old @eaten
  claim @today == old @today and @plants == old @plants

  @larders[den].store()
}

// ## Eating

// Eats a sprig straight from the plot, and returns it. Only a mild one will do, and only if the
// den's pika can reach it.
pub fn Ledger.graze(edit self, plot: Plot, den: Den, snow_row: Int) -> Sprig? {
  spec plant = old @plants[plot]
  spec is_in_reach = slope.is_reachable(plot, slope.door_of(den), snow_row)
  claim (result is not none)
    == (is_in_reach and plant.sprigs > 0 and plant.species is some(:clover | :daisy))
  claim if result is some(sprig) {
    sprig == old @sprig_at(plot) and is_plucked(old @plants, @plants, plot)
  } else {
    @plants == old @plants
  }

  claim @eaten.count == old @eaten.count + (if result is none { 0 } else { 1 })
  claim @sprouted == old @sprouted and @spoiled == old @spoiled and @larders == old @larders
  claim @today == old @today

  if not slope.is_reachable(plot, slope.door_of(den), snow_row) { return none }
  sprig = try @sprig_at(plot)
  if sprig.taste(@today) != :good { return none }
  @plants[plot].sprigs -= 1
  @eaten.add(sprig, @today)
  sprig
}

// Whether anything in the den's haypile is good to eat today.
pub fn Ledger.has_meal(self, den: Den) -> Bool {
  @larders[den].pile.any(hay => hay.sprig.taste(@today) == :good)
}

// Eats a sprig from the den's haypile, and returns it. It's none only if nothing there is good.
pub fn Ledger.eat_hay(edit self, den: Den) -> Sprig? {
  claim if result is some(sprig) { sprig.mellows_on() <= @today < sprig.spoils_on() }
  claim if result is some(sprig) {
    larder.is_meal_from(old @larders[den].pile, @larders[den].pile, sprig, @today)
      and @larders[den].mouth == old @larders[den].mouth
      and @larders == (old @larders).with_item_at(den, @larders[den])
  } else {
    @larders == old @larders
  }

  claim (result is none)
    == (every hay in old @larders[den].pile { hay.sprig.taste(@today) != :good })
  claim @eaten.count == old @eaten.count + (if result is none { 0 } else { 1 })
  claim @sprouted == old @sprouted and @spoiled == old @spoiled and @plants == old @plants
  claim @today == old @today

  sprig = try @larders[den].take_meal(@today)
  @eaten.add(sprig, @today)
  sprig
}

// ## Feeding by hand

// The biggest other haypile that has a good sprig, or if all are bitter, the biggest of those. Its
// size counts every sprig that's stored, and the first den wins a tie.
pub fn Ledger.donor_for(self, den: Den) -> Den? {
  claim if result is some(found) { found != den and @larders[found].pile.size > 0 }
  claim every other in 0..slope.den_count {
    if other != den and @has_good_hay(other) { result is some(found) and @has_good_hay(found) }
  }

  claim every other in 0..slope.den_count {
    if other != den and @larders[other].pile.size > 0 {
      result is some(found)
        and if @has_good_hay(other) == @has_good_hay(found) {
          @larders[other].pile.size <= @larders[found].pile.size
            and (@larders[other].pile.size < @larders[found].pile.size or found <= other)
        }
    }
  }

  @biggest_pile_besides(den, needs_meal: true) else @biggest_pile_besides(den, needs_meal: false)
}

spec fn Ledger.has_good_hay(self, den: Den) -> Bool {
  any hay in @larders[den].pile { hay.sprig.taste(@today) == :good }
}

fn Ledger.biggest_pile_besides(self, den: Den, needs_meal: Bool) -> Den? {
  var biggest: Den? = none, most = 0
  for other in 0..slope.den_count {
    if other == den or (needs_meal and not @has_meal(other)) { continue }
    sprigs = @larders[other].pile.size
    if sprigs > most { (biggest, most) = (other, sprigs) }
  }

  biggest
}

// Eats the oldest good sprig in the den's haypile, and returns it.
pub fn Ledger.eat_oldest_hay(edit self, den: Den) -> Sprig? {
  claim (result is none)
    == (every hay in old @larders[den].pile { hay.sprig.taste(@today) != :good })
  claim if result is some(sprig) {
    larder.is_oldest_from(old @larders[den].pile, @larders[den].pile, sprig, @today)
      and is_eaten_from(old self, self, den, 1)
  } else {
    self == old self
  }

  sprig = try @larders[den].take_oldest(@today)
  @eaten.add(sprig, @today)
  sprig
}

// Whether so many sprigs have gone from the den's haypile to be eaten, and no other has moved.
pub spec fn is_eaten_from(before: Ledger, after: Ledger, den: Den, sprigs: Int) -> Bool {
  after.larders[den].pile.size == before.larders[den].pile.size - sprigs
    and after.larders[den].mouth == before.larders[den].mouth
    and after.larders == before.larders.with_item_at(den, after.larders[den])
    and after.eaten.count == before.eaten.count + sprigs
    and after.sprouted == before.sprouted
    and after.spoiled == before.spoiled
    and after.plants == before.plants
    and after.today == before.today
}

// ## Time

// Hay leaves a larder on the day that it spoils, and no sooner.
pub fn Ledger.next_day(edit self) {
  claim @today == old @today + 1
  claim every den in 0..slope.den_count { is_cleared((old @larders)[den], @larders[den], @today) }
  claim @sprouted == old @sprouted and @eaten == old @eaten and @plants == old @plants

  @today += 1
  @spoiled += clear_spoiled(edit @larders, @today)
}

fn clear_spoiled(edit larders: [Larder], today: Int) -> Int {
  claim result == in_larders(old larders) - in_larders(larders)
  claim every den in 0..larders.size { is_cleared((old larders)[den], larders[den], today) }

  var count = 0
  for den in 0..larders.size { count += larders[den].clear_spoiled(today) }

  count
}

spec fn is_cleared(before: Larder, after: Larder, today: Int) -> Bool {
  after.pile == before.pile.filter(hay => hay.sprig.taste(today) != :spoiled)
    and after.mouth == before.mouth.filter(hay => hay.sprig.taste(today) != :spoiled)
}
