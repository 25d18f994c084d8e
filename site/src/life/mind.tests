import ./world { World }

// The leanest and then earliest week that the plot could help, worked out the slow way from the
// sprigs themselves.
fn best_use(world: World, pika: Pika, plot: slope.Plot) -> (Int, Int)? {
  (today, plant) = (world.ledger.today, world.ledger.plants[plot])
  species = try plant.species
  if plant.sprigs == 0 or not slope.is_reachable(plot, pika.door(), world.snow_row()) {
    return none
  }

  hay = world.ledger.larders[pika.den].pile + world.ledger.larders[pika.den].mouth
  winter = snow.winter_ahead(today, pika.door(), world.shift)
  var uses = List<(Int, Int)>()
  for week in max(winter.first, today / 7 + 1)..winter.end {
    age = week * 7 - today
    sprigs = hay.count(item => item.week == week)
    if sprigs < 7 and species.mellows * 7 <= age and age + 7 <= species.keeps * 7 {
      uses.push((sprigs, week))
    }
  }

  uses.min()
}

test "all summer, a pika that goes gathering picks the best plant that it knows" {
  var world = World(1), rng = random.new(7), errands = 0
  for _ in 0..16 {
    for pika in world.pikas {
      (:gather(plot), _) = decide(pika, world.ledger, edit rng, world.shift) else continue
      best = pika.known.filter_map(other => best_use(world, pika, other)).min()
      expect pika.known.has(plot) and best is not none and best_use(world, pika, plot) == best
      errands += 1
    }

    world.run_days(10)
  }

  expect errands > 50
}

test "a pika wishes for the mildest flower that would cover its leanest week" {
  expect wish_for(Plan { first: 5, sprigs: [0] }, [], 0) == :clover
  expect wish_for(Plan { first: 20, sprigs: [0] }, [], 0) == :paintbrush
  expect wish_for(Plan { first: 39, sprigs: [3, 0] }, [], 0) == :gentian
}

test "it wishes for what a later week lacks, even while it has work to do for an earlier one" {
  expect wish_for(Plan { first: 15, sprigs: [3, 0, 0] }, [:daisy], 0) == :paintbrush
}

test "it has no wish while it's keeping up, has a flower that will do, or has a ration" {
  expect wish_for(Plan { first: 33, sprigs: [2, 1] }, [:avens], 0) is none
  expect wish_for(Plan { first: 33, sprigs: [3, 1] }, [:avens], 0) == :gentian
  expect wish_for(Plan { first: 30, sprigs: [3, 1] }, [], 0) == :avens
  expect wish_for(Plan { first: 30, sprigs: [3, 1] }, [:gentian], 0) is none
  expect wish_for(Plan { first: 30, sprigs: [6, 6] }, [], 0) is none
}

test "it dawdles in spring, and not when the same work is left in autumn" {
  plan = Plan { first: 30, sprigs: [0, 0, 0, 0] }
  expect can_dawdle(plan, 0) and not can_dawdle(plan, 22 * 7)
}

// The weeks are level, or one sprig apart, as they are while a pika fills them a layer at a time.
test "a pika that can add to no week wishes for a flower, if any would help it to a ration" (
  weeks_ahead: u8,
  level: u8,
  has_one_more: List<Bool>,
  at_hand: List<Species>,
) {
  plan = Plan {
    first: weeks_ahead % 40 + 1,
    sprigs: has_one_more.map(is_ahead => Int(level % 7) + (if is_ahead { 1 } else { 0 })),
  }

  if at_hand.any(species => would_add_to(plan, species, below: 7)) { return }
  helpful = Species.all.filter(species => would_add_to(plan, species, below: 6))
  wish = wish_for(plan, at_hand, 0)
  expect if wish is some(species) { helpful.has(species) } else { helpful.is_empty() }
}

// Whether a sprig that's picked on day 0 would be good in a week that has fewer than this many.
fn would_add_to(plan: Plan, species: Species, below: Int) -> Bool {
  for index, sprigs in plan.sprigs {
    if sprigs < below and species.mellows <= plan.first + index < species.keeps { return true }
  }

  false
}
