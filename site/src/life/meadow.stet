// The flowers: where they start, how they grow, and what happens when the viewer sows more.
import random { Rng }
import shading { Vec2, vec2 }
import ../rules/flora { Species }
import ../rules/ledger { Ledger }
import ../rules/slope { Den, Plot }
import ./place

const drift_count = 120

// Nothing bitter grows wild round these dens, so their pikas depend on the viewer.
pub const poor_dens: [Den; _] = [0, 9]

// The chance of another sprig on any day, by how many the plant has already.
const sprouting_chances: [F64; _] = [0.25, 0.12, 0.08, 0.06, 0.0]

// Wild flowers grow in drifts of one kind, which lie along the slope.
pub fn plant_wild(edit ledger: Ledger, edit rng: Rng) {
  for drift in 0..drift_count {
    species = Species.all[drift % Species.all.size]
    center = place.root_of(Plot(rng.below(slope.plot_count)))
    radius = F32(5.0 + rng.float() * 5.0)
    for plot in plots_in_oval(center, vec2(radius * 1.3, radius * 0.6)) {
      if rng.chance(0.62) { ledger.sow(plot, wild_species(plot, species)) }
    }
  }
}

fn wild_species(plot: Plot, drift: Species) -> Species {
  is_poor = poor_dens.any(den => slope.is_reachable(plot, slope.door_of(den), 0))
  if not is_poor or drift.is_mild() { drift } else if drift is :avens { :clover } else { :daisy }
}

fn plots_in_oval(center: Vec2, radii: Vec2) -> List<Plot> {
  middle = place.plot_at(center) else return []
  slope.plots_near(middle, (radii.x / place.plot_size).ceil().to_int_clamped() + 1).filter(
    plot => slope.is_fertile(plot) and ((place.root_of(plot) - center) / radii).length() < 1
  )
}

pub fn grow_for_a_day(edit ledger: Ledger, edit rng: Rng, snow_row: Int) {
  for plot in 0..slope.plot_count {
    (species, sprigs) = (ledger.plants[plot].species, ledger.plants[plot].sprigs)
    if species is none { continue }
    if slope.is_snowed(plot, snow_row) {
      if sprigs > 0 { ledger.wither(plot) }
    } else if rng.chance(sprouting_chances[sprigs]) {
      ledger.sprout(plot)
    }
  }
}

pub const handful_radii = vec2(4.2, 3.2)

// A handful of seed takes the place of other flowers, and leaves those of its own kind that are in
// bloom. It comes up at once, or else waits for the snow to melt.
pub fn sow(edit ledger: Ledger, at: Vec2, species: Species, snow_row: Int) {
  for plot in plots_in_oval(at, handful_radii) {
    if ledger.sprig_at(plot)?.species == species { continue }
    ledger.sow(plot, species)
    if slope.is_snowed(plot, snow_row) { continue }
    for _ in 0..3 { ledger.sprout(plot) }
  }
}
