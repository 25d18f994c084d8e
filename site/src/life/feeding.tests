// Feeding a pika by hand.
import random
import ../helpers/worlds {
  doomed_in, run_to_day, tansy_with_room_for, told, with_no_hay_to_give, world_on,
}
import ../rules/flora { Sprig }
import ../rules/larder { Hay }
import ../rules/ledger { Tally }
import ../rules/slope { Den }
import ../rules/snow { Shift }
import ./pika { Donor, Feed, Pika }
import ./world { World }

const sorrel: Den = 0
const juniper: Den = 2
const tansy: Den = 5
const wren: Den = 9

fn pile_sizes(world: World) -> List<Int> {
  world.ledger.larders.map(larder => Int(larder.pile.size))
}

// Feeds the den's pika, and tells what it got.
fn feed(edit world: World, den: Den) -> Text {
  sizes = pile_sizes(world)
  world.obey(:feed(den))
  fed = world.pika_in(den)?.last_feed else return "not fed"
  donor = fed.donor else return "no hay"
  "{fed.sprigs} of {donor.name else "nobody"}'s {sizes[donor.den]}"
}

test "on day 570 Pebble and Moss tie, and 20 of Pebble's sprigs put Sorrel's death off" {
  var world = world_on(570)
  before = world.ledger.tally()
  expect pile_sizes(world)[4] == 78 and (before.stored, before.eaten) == (1103, 2573)
  expect feed(edit world, sorrel) == "20 of Pebble's 78"
  expect world.ledger.tally() == Tally { ..before, stored: 1083, eaten: 2593 }
  expect told(doomed_in(world)) == ["Sorrel 598 no_hay", "Wren 615 no_hay"]
}

test "four feeds see Sorrel and Wren through to the summer" {
  var world = world_on(570)
  world.obey(:feed(sorrel))
  run_to_day(edit world, 590)
  expect feed(edit world, sorrel) == "17 of Moss's 60"
  run_to_day(edit world, 610)
  expect feed(edit world, sorrel) == "17 of Cairn's 31"
  expect feed(edit world, wren) == "20 of Sedge's 30"
  expect doomed_in(world).map(death => (death.name, death.day)) == [("Sorrel", 937)]
  run_to_day(edit world, 700)
  expect world.deaths.is_empty()
}

test "a feed for a full pika or an empty den does nothing, and isn't a change" {
  var world = world_on(580)
  expect world.pika_in(sorrel) is none and not world.can_feed(sorrel)
  before = copy world
  for den in [sorrel, tansy] { world.obey(:feed(den)) }
  expect world.ledger == before.ledger and world.pikas == before.pikas and world.changes == 0
}

test "a pika that's out gets an empty den's three daisies, and none of its own or of a third pile" {
  (room, sprigs, left) = each((5, 3, List<Int>()), (1, 1, [1, 2]))
  var world = tansy_with_room_for(room)
  was = copy world.pikas[1]
  expect (168 - was.stomach.energy) / 7 == room and not was.is_at_home()
  expect feed(edit world, tansy) == "{sprigs} of nobody's 3"
  expect world.ledger.larders[7].pile.map(hay => hay.sprig.picked_on) == left
  expect pile_sizes(world)[tansy] == 6 and pile_sizes(world)[1] == 2
  now = world.pikas[1]
  expect now.stomach.energy == was.stomach.energy + 7 * sprigs
  expect now.task == was.task and now.at == was.at
}

test "with no hay in any other den, a feed moves no sprig" {
  var world = with_no_hay_to_give()
  expect feed(edit world, tansy) == "no hay" and world.changes == 1
  expect world.ledger == with_no_hay_to_give().ledger
}

test "when all the other dens' hay is bitter, a starving pika gets none of it" {
  var world = World(1)
  world.obey(:shift_snow(52))
  world.run_days(15)
  before = copy world
  expect world.pikas[1].is_starving() and feed(edit world, 1).starts_with("0 of ")
  expect world.ledger == before.ledger and world.pikas[1].stomach == before.pikas[1].stomach
}

test "a pika that's run empty can still be saved until midnight" {
  var world = world_on(574)
  for _ in 0..35 { world.step() }
  expect world.pikas[0].stomach.energy <= 0
  world.obey(:feed(sorrel))
  world.run_days(20)
  expect world.deaths.is_empty()
}

fn has_mellowed(sprig: Sprig, today: Int) -> Bool {
  today - sprig.picked_on >= sprig.species.mellows * 7
}

// The slow model. It gives every pile as a feed should leave it, and how many sprigs were eaten.
fn piles_after_feed(world: World, den: Den) -> (List<List<Hay>>, Int) {
  var piles = world.ledger.larders.map(larder => larder.pile)
  var energy = world.pika_in(den)?.stomach.energy else return (piles, 0)
  from = List
      .filled_by(slope.den_count, other => other)
      .filter(other => other != den)
      .sorted_by(other => (-piles[other].size, other))
      .first_where(other => piles[other].any(hay => has_mellowed(hay.sprig, world.ledger.today)))
    else return (piles, 0)
  queue = List
    .filled_by(piles[from].size, at => at)
    .sorted_by(at => (piles[from][at].sprig.picked_on, at))
  var eaten = List<Int>()
  for at in queue {
    if energy + 7 > 168 or not has_mellowed(piles[from][at].sprig, world.ledger.today) { continue }
    energy += 7
    eaten.push(at)
  }

  for at in eaten.sorted().reversed() { _ = piles[from].remove(at) }
  (piles, eaten.size)
}

test "in any season and at any time of day, a feed does what the slow model does and no more" {
  set_time_limit(3m)
  seed = each(0..6)
  var world = World(seed), rng = random.new(seed), eaten = 0
  world.obey(:shift_snow(Shift(seed * 4 - 8)))
  for _ in 0..300 {
    for _ in 0..rng.below(100) { world.step() }
    den = Den(rng.below(slope.den_count))
    before = copy world
    (piles, sprigs) = piles_after_feed(before, den)
    world.obey(:feed(den))
    expect world.ledger.larders.map(larder => larder.pile) == piles
    counts = before.ledger.tally()
    expect world.ledger.tally()
      == Tally { ..counts, stored: counts.stored - sprigs, eaten: counts.eaten + sprigs }
    for index, was in before.pikas {
      now = world.pikas[index]
      if was.den != den {
        expect now == was
        continue
      }

      expect now.stomach.energy == was.stomach.energy + 7 * sprigs and now.task == was.task
    }

    eaten += sprigs
  }

  expect eaten > 200
}

test "Thistle's hay is all bitter on day 330, so Juniper gets three other dens' good sprigs" {
  var world = World(1)
  world.obey(:shift_snow(20))
  run_to_day(edit world, 330)
  before = world.ledger.tally()
  expect (before.stored, before.eaten) == (658, 201)
  for got in ["5 of Cairn's 47", "6 of Burr's 46", "4 of Tansy's 35", "0 of Thistle's 62"] {
    expect feed(edit world, juniper) == got
  }

  expect world.ledger.tally() == Tally { ..before, stored: 643, eaten: 216 }
  expect doomed_in(world).first_where(death => death.den == juniper)?.day == 349
}

test "at the opening Sorrel gets two of Pebble's sprigs, though Thistle's pile is bigger" {
  var world = World(1)
  expect pile_sizes(world)[10] > pile_sizes(world)[1]
  expect feed(edit world, sorrel).starts_with("2 of Pebble's")
}
