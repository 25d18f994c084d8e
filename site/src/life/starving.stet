// What a pika does once it's down to a third. It goes by its hay:
//
// - With good hay at home, it goes there, since a flower may be gone by the time that it arrives.
//   That waits until it next makes up its mind, so `mind.decide` asks.
// - If it wouldn't live to get there, it turns to a nearer flower that it knows. `Pika.step` asks
//   as each step ends, so that it turns on the very step that it sets off, or that one is sown.
// - With no good hay, it drops everything for the nearest flower, known or not. `Pika.step` asks
//   as each step begins, so that it comes before any rest or errand.
import ../rules/ledger { Ledger }
import ../rules/slope { Plot }
import ./forage
import ./pika { Pika }
import ./place

// ## With good hay at home

pub fn wants_its_hay(pika: Pika, ledger: Ledger) -> Bool {
  pika.is_starving() and ledger.has_meal(pika.den)
}

pub fn is_hay_too_far(pika: Pika, ledger: Ledger, step_of_day: Int) -> Bool {
  wants_its_hay(pika, ledger) and not pika.can_get_home(step_of_day)
}

// Whether the plot has a mild flower in bloom, which is in reach and nearer than home.
pub spec fn is_nearer_meal(pika: Pika, plot: Plot, ledger: Ledger, snow_row: Int) -> Bool {
  ledger.sprig_at(plot)?.species is some(:clover | :daisy)
    and slope.is_reachable(plot, pika.door(), snow_row)
    and pika.distance_to(place.root_of(plot)) < pika.distance_to(place.door_of(pika.den))
}

// The flower that it turns to on its way home.
pub fn flower_if_hay_is_too_far(
  pika: Pika,
  ledger: Ledger,
  snow_row: Int,
  step_of_day: Int,
) -> Plot? {
  spec has_choice = any plot in pika.known { is_nearer_meal(pika, plot, ledger, snow_row) }
  claim (result is not none)
    == (has_choice and pika.task is :go_home and is_hay_too_far(pika, ledger, step_of_day))
  claim if result is some(plot) {
    pika.known.has(plot) and is_nearer_meal(pika, plot, ledger, snow_row)
  }

  if pika.task is not :go_home or not is_hay_too_far(pika, ledger, step_of_day) { return none }
  plot = try forage.nearest_meal(pika, pika.known, :exact, ledger, snow_row)
  home = place.door_of(pika.den)
  if pika.distance_to(place.root_of(plot)) < pika.distance_to(home) { plot } else { none }
}

// ## With no good hay, stored or carried

// The flower that it runs to, unless it's grazing already, or on its way to.
pub fn flower_if_no_good_hay(pika: Pika, ledger: Ledger, snow_row: Int) -> Plot? {
  spec has_choice = any plot in 0..slope.plot_count { pika.can_graze(plot, ledger, snow_row) }
  claim (result is not none)
    == (has_choice and pika.task is not :graze(_) and pika.is_destitute(ledger))
  claim if result is some(plot) { pika.can_graze(plot, ledger, snow_row) }

  if not pika.is_starving() or pika.task is :graze(_) or pika.is_snowed_in(snow_row) { return none }
  is_carrying_a_meal =
    ledger.larders[pika.den].mouth.any(hay => hay.sprig.taste(ledger.today) == :good)
  if is_carrying_a_meal or ledger.has_meal(pika.den) { return none }

  forage.nearest_meal(pika, slope.plots_near(pika.door(), slope.range), :exact, ledger, snow_row)
}
