// What tests use to fill a ledger by hand.
import ../rules/flora { Species }
import ../rules/ledger { Ledger }
import ../rules/slope { Den, Plot }

// Leaves the plot with one sprig of this flower.
pub fn bloom(edit ledger: Ledger, plot: Plot, species: Species) {
  ledger.sow(plot, species)
  ledger.sprout(plot)
}

// A slope with one plant, which has had more chances to sprout than it has room for sprigs.
pub fn in_bloom(plot: Plot, species: Species) -> Ledger {
  var ledger = Ledger(0)
  ledger.sow(plot, species)
  for _ in 0..9 { ledger.sprout(plot) }
  ledger
}

// Picks a sprig today for the den's pika, for the first whole week that it will be good.
pub fn give_mouthful(edit ledger: Ledger, den: Den, species: Species) {
  door = slope.door_of(den)
  bloom(edit ledger, door, species)
  expect ledger.pick(door, den, ledger.today / 7 + species.mellows + 1, 0)
}

pub fn stock(edit ledger: Ledger, den: Den, hay: [Species]) {
  for species in hay {
    give_mouthful(edit ledger, den, species)
    ledger.store(den)
  }
}
