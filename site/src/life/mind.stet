// What a pika does next. Eating comes first, then haying, and then exploring or sunning itself.
import random { Rng }
import ../rules/calendar
import ../rules/errand { Errand }
import ../rules/flora { Species, Sprig }
import ../rules/larder
import ../rules/ledger { Ledger }
import ../rules/plan { Plan, plenty, ration }
import ../rules/slope
import ../rules/snow { Shift }
import ../rules/stomach { most_energy }
import ./forage
import ./pika { Pika, Task, plan_for }
import ./place
import ./starving

// A pika with less energy than this breaks off its haying to eat.
const peckish = most_energy - 60

// How many sprigs a pika can gather in a week without hurrying.
const easy_pace = 5

// Returns the pika's next task, and the flower that it wishes for.
pub fn decide(pika: Pika, ledger: Ledger, edit rng: Rng, shift: Shift) -> (Task, Species?) {
  spec line = snow.line(ledger.today, shift)
  spec best =
    errand.choose(plan_for(pika.den, ledger, shift), ledger, pika.known, pika.door(), line)

  // It only ever goes gathering for the plant that the rules choose.
  claim if result.0 is :gather(plot) { best?.plot == plot }
  claim if result.0 is :graze(plot) {
    pika.known.has(plot) and ledger.sprig_at(plot)?.species is some(:clover | :daisy)
  }

  claim if result.0.plot() is some(plot) { slope.is_reachable(plot, pika.door(), line) }
  claim if slope.is_snowed(pika.door(), line) { result.0 is :go_home }

  snow_row = snow.line(ledger.today, shift)
  if pika.is_snowed_in(snow_row) { return (:go_home, none) }
  if starving.wants_its_hay(pika, ledger) { return (:go_home, pika.wish(snow_row)) }

  plan = plan_for(pika.den, ledger, shift)
  found = errand.choose(plan, ledger, pika.known, pika.door(), snow_row)
  carried = ledger.larders[pika.den].mouth.size
  if carried > 0 { return (top_up(pika, carried, found), pika.wish(snow_row)) }

  if pika.stomach.energy < peckish {
    if forage.nearest_meal(pika, pika.known, :rounded, ledger, snow_row) is some(plot) {
      return (:graze(plot), pika.wish(snow_row))
    }

    return (look_for_a_meal(pika, ledger, snow_row), :clover)
  }

  wish = wish_for(plan, species_at_hand(pika, ledger, snow_row), ledger.today)
  is_searching = rng.chance(if wish is none { 0.05 } else { 0.25 })
  if is_searching { return (search(pika, ledger, edit rng, snow_row), wish) }
  if can_dawdle(plan, ledger.today) { return (idle(pika, ledger, edit rng, snow_row), wish) }
  next = found else return (search(pika, ledger, edit rng, snow_row), wish)
  (:gather(next.plot), wish)
}

// A pika with room in its mouth runs one more errand, if that's close by.
fn top_up(pika: Pika, carried: Int, found: Errand?) -> Task {
  next = found else return :go_home
  is_close = (place.root_of(next.plot) - pika.at).length() < 9
  if carried < larder.mouthful and is_close { :gather(next.plot) } else { :go_home }
}

// It follows its nose to any mild flower in range. If there's none, it waits beside its hay.
fn look_for_a_meal(pika: Pika, ledger: Ledger, snow_row: Int) -> Task {
  in_range = slope.plots_near(pika.door(), slope.range)
  :explore(forage.nearest_meal(pika, in_range, :rounded, ledger, snow_row) else return :go_home)
}

fn idle(pika: Pika, ledger: Ledger, edit rng: Rng, snow_row: Int) -> Task {
  if rng.chance(0.3) { search(pika, ledger, edit rng, snow_row) } else { :go_home }
}

// It follows its nose to flowers that it hasn't seen yet, or else just wanders.
fn search(pika: Pika, ledger: Ledger, edit rng: Rng, snow_row: Int) -> Task {
  in_reach = slope.plots_near(pika.door(), slope.range)
    .filter(plot => slope.is_fertile(plot) and slope.is_reachable(plot, pika.door(), snow_row))
  unseen = in_reach.filter(plot => ledger.plants[plot].sprigs > 0 and not pika.known.has(plot))
  :explore(rng.choice(unseen) else rng.choice(in_reach) else return :go_home)
}

// A pika that's finished, or well ahead, takes it easy. That leaves room for mild flowers, which
// would spoil if they were picked before the autumn.
fn can_dawdle(plan: Plan, today: Int) -> Bool {
  missing = plan.sprigs.sum(sprigs => max(plenty - sprigs, 0))
  missing == 0 or missing < (plan.first - calendar.week_of(today) - 4) * easy_pace
}

// The kinds of flower that the pika could pick today.
fn species_at_hand(pika: Pika, ledger: Ledger, snow_row: Int) -> List<Species> {
  Species.all.filter(
    species => pika.known.any(
      plot => ledger.sprig_at(plot)?.species == species
        and slope.is_reachable(plot, pika.door(), snow_row)
    )
  )
}

// A pika wishes for a flower when a week lacks its ration, and nothing at hand covers it. While it
// has other weeks to gather for, that one must have fallen behind them too. It's the mildest flower
// that would cover the leanest such week.
fn wish_for(plan: Plan, at_hand: [Species], today: Int) -> Species? {
  fullest = try plan.sprigs.max()
  has_work =
    at_hand.any(species => plan.first_shortage(Sprig { species, picked_on: today }) is not none)
  var wish: Species? = none
  var leanest = if has_work { (fullest - 1).clamp(1, ration) } else { ration }
  for index, sprigs in plan.sprigs {
    if sprigs >= leanest { continue }
    useful =
      Species.all.filter(species => Sprig { species, picked_on: today }.covers(plan.first + index))
    if useful.is_empty() or useful.any(species => at_hand.has(species)) { continue }
    (wish, leanest) = (useful[0], sprigs)
  }

  wish
}
