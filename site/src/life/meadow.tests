const west_ground = vec2(52, 66)

test "every kind of wild flower comes up, and only in soil" {
  var ledger = Ledger(0), rng = random.new(1)
  plant_wild(edit ledger, edit rng)
  for species in Species.all {
    expect ledger.plants.count(plant => plant.species == species) > 100
  }

  for plot in 0..slope.plot_count {
    expect slope.is_fertile(plot) or ledger.plants[plot].species is none
  }
}

test "seed comes up at once where it's sown, and sowing it again changes nothing" {
  var ledger = Ledger(0)
  sow(edit ledger, west_ground, :avens, 0)
  before = ledger.tally()
  sow(edit ledger, west_ground, :avens, 0)
  expect ledger.tally() == before and before.growing >= 18
  for plot in 0..slope.plot_count {
    if ledger.plants[plot].sprigs > 0 { expect (place.root_of(plot) - west_ground).length() < 4.2 }
  }
}

test "nothing takes in the sky, or on a haypile" {
  var ledger = Ledger(0)
  sow(edit ledger, each(vec2(50, 10), place.door_of(5) - vec2(0, 2)), :avens, 0)
  expect ledger.plants.all(plant => plant.species is none)
}

test "seed waits under the snow, blooms after the melt, and spoils when the snow returns" {
  var ledger = Ledger(0), rng = random.new(1)
  sow(edit ledger, west_ground, :clover, slope.rows)
  for _ in 0..30 { grow_for_a_day(edit ledger, edit rng, slope.rows) }
  expect ledger.sprouted == 0

  for _ in 0..30 { grow_for_a_day(edit ledger, edit rng, 0) }
  bloom = ledger.tally().growing
  grow_for_a_day(edit ledger, edit rng, slope.rows)
  expect bloom > 10 and ledger.tally().growing == 0 and ledger.spoiled == bloom
}

test "nothing bitter grows wild in reach of the two poor dens" (seed: u8) {
  var ledger = Ledger(0), rng = random.new(seed)
  plant_wild(edit ledger, edit rng)
  for door in poor_dens.map(slope.door_of) {
    for plot in slope.plots_near(door, slope.range) {
      if not slope.is_reachable(plot, door, 0) { continue }
      expect ledger.plants[plot].species is none | some(:clover | :daisy)
    }
  }
}

test "seed comes up on a bed of the same flower that the frost has stripped" {
  var ledger = Ledger(0), rng = random.new(1)
  sow(edit ledger, west_ground, :avens, 0)
  bloom = ledger.tally().growing
  grow_for_a_day(edit ledger, edit rng, slope.rows)
  sow(edit ledger, west_ground, :avens, 0)
  expect ledger.tally().growing == bloom
}

type Event = sow(Species) | sow_under_snow(Species) | frost | sun

test "whatever a bed has been through, a handful leaves all of it in bloom with that flower" (
  history: List<Event>,
  species: Species,
) {
  var ledger = Ledger(0), rng = random.new(1)
  for event in history {
    match event {
      :sow(earlier) => sow(edit ledger, west_ground, earlier, 0)
      :sow_under_snow(earlier) => sow(edit ledger, west_ground, earlier, slope.rows)
      :frost => grow_for_a_day(edit ledger, edit rng, slope.rows)
      :sun => grow_for_a_day(edit ledger, edit rng, 0)
    }
  }

  sow(edit ledger, west_ground, species, 0)
  bed = plots_in_oval(west_ground, handful_radii)
  expect bed.size > 5 and bed.all(plot => ledger.sprig_at(plot)?.species == species)
}
