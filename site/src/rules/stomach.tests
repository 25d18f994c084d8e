import ../helpers/ledgers { in_bloom, stock }
import ./flora { Species }

// The door is in row 16, and the plant is six plots east of it.
const den: Den = 5
const plot: Plot = slope.door_of(den) + 6

fn after_fasting(days: Int) -> Stomach {
  var stomach = Stomach()
  for _ in 0..days { stomach.burn_a_day() }
  stomach
}

test "a full stomach lasts four weeks" {
  expect after_fasting(27).energy > 0 and after_fasting(28).energy == 0
}

test "a hungry pika gets nothing from a bitter plant" {
  var ledger = in_bloom(plot, each(Species.paintbrush, :avens, :gentian))
  var stomach = after_fasting(20)
  expect not stomach.graze(edit ledger, plot, den, 0)
  expect stomach == after_fasting(20) and ledger.tally().growing == 4
}

test "a pika grazes until it has no room for another sprig" {
  var ledger = in_bloom(plot, :daisy), stomach = after_fasting(10)
  expect stomach.graze(edit ledger, plot, den, 0) and stomach.graze(edit ledger, plot, den, 0)
  expect not stomach.graze(edit ledger, plot, den, 0)
  expect stomach.energy == 164 and ledger.tally().growing == 2
}

test "hay feeds a pika from the day that it mellows, and is chewed for a moment" {
  var ledger = in_bloom(plot, :paintbrush), stomach = after_fasting(10)
  expect ledger.pick(plot, den, 12, 0)
  ledger.store(den)
  for _ in 0..10 * 7 {
    expect not stomach.eat_hay(edit ledger, den)
    ledger.next_day()
  }

  expect stomach.eat_hay(edit ledger, den) and stomach.energy == 115
  for _ in 0..steps_per_bite {
    expect stomach.bite?.sprig == Sprig { species: :paintbrush, picked_on: 0 }
    stomach.chew()
  }

  expect stomach.bite is none
}

test "a pika eats its fill of good hay, and leaves the bitter sprigs though they're older" {
  var ledger = Ledger(0)
  stock(edit ledger, den, [:avens, :gentian])
  ledger.next_day()
  stock(edit ledger, den, List.filled(10, Species.daisy))
  (days, sprigs, energy) = each((1, 0, 162), (2, 1, 163), (7, 6, 168), (28, 10, 70))
  var stomach = after_fasting(days)
  expect stomach.eat_fill(edit ledger, den) == sprigs and stomach.energy == energy
  expect ledger.larders[den].pile.map(hay => hay.sprig.species)
    == [Species.avens, :gentian] + List.filled(10 - sprigs, Species.daisy)
  expect ledger.tally().eaten == sprigs
}
