// Which plant a pika goes to next.
import ./ledger { Ledger }
import ./plan { Plan, Shortage, plenty }
import ./slope { Plot }

pub data Errand { plot: Plot, shortage: Shortage }

// Of the plants that the pika knows and can reach, chooses one that covers the first shortage that
// any of them can. If several do, it's the nearest.
pub fn choose(plan: Plan, ledger: Ledger, known: [Plot], door: Plot, snow_row: Int) -> Errand? {
  claim if result is some(errand) {
    known.has(errand.plot)
      and slope.is_reachable(errand.plot, door, snow_row)
      and would_help(plan, ledger, errand.plot, errand.shortage.week - plan.first)
      and errand.shortage.sprigs == plan.sprigs[errand.shortage.week - plan.first]
  }

  claim every plot in known {
    if slope.is_reachable(plot, door, snow_row) { is_no_better(plan, ledger, plot, result) }
  }

  claim every plot in known {
    if result is some(errand)
        and slope.is_reachable(plot, door, snow_row)
        and would_help(plan, ledger, plot, errand.shortage.week - plan.first) {
      slope.distance_squared(door, errand.plot) <= slope.distance_squared(door, plot)
    }
  }

  var best: Errand? = none
  for plot in known {
    if not slope.is_reachable(plot, door, snow_row) { continue }
    sprig = ledger.sprig_at(plot) else continue
    errand = Errand { plot, shortage: plan.first_shortage(sprig) else continue }
    if best is some(other) and not errand.is_better_than(other, door) { continue }
    best = errand
  }

  best
}

fn Errand.is_better_than(self, other: Errand, door: Plot) -> Bool {
  if @shortage != other.shortage { return @shortage.comes_before(other.shortage) }
  slope.distance_squared(door, @plot) < slope.distance_squared(door, other.plot)
}

// Whether a sprig from the plot would be good in this week of the plan, and is needed there.
spec fn would_help(plan: Plan, ledger: Ledger, plot: Plot, index: Int) -> Bool {
  0 <= index < plan.sprigs.size
    and plan.sprigs[index] < plenty
    and ledger.sprig_at(plot) is some(sprig)
    and sprig.covers(plan.first + index)
}

// Whether every week that the plot would help is better stocked than the chosen one, or else is
// as lean and no earlier.
spec fn is_no_better(plan: Plan, ledger: Ledger, plot: Plot, chosen: Errand?) -> Bool {
  every index, sprigs in plan.sprigs {
    if would_help(plan, ledger, plot, index) {
      chosen is some(errand)
        and errand.shortage.sprigs <= sprigs
        and (errand.shortage.sprigs < sprigs or errand.shortage.week <= plan.first + index)
    }
  }
}
