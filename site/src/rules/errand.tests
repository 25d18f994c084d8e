import ../helpers/ledgers { bloom }
import ./flora { Species }

// The door is in row 16. Each plot here is in that row too, and is named by how far east it is.
const door: Plot = slope.door_of(5)

fn meadow_of(plants: [(Int, Species)]) -> Ledger {
  var ledger = Ledger(0)
  for (east, species) in plants { bloom(edit ledger, door + east, species) }
  ledger
}

// Returns how far east the pika goes, and the week that it goes for.
fn choice(plan: Plan, ledger: Ledger, known: [Int], snow_row: Int = 0) -> (Int, Int)? {
  errand = try choose(plan, ledger, known.map(east => Plot(door + east)), door, snow_row)
  (errand.plot - door, errand.shortage.week)
}

// Picked today, a daisy covers weeks 15 and 16, and avens covers weeks 19 and 20.
fn plan_with(sprigs: List<Int>) -> Plan { Plan { first: 15, sprigs } }

test "a pika passes a nearer plant for one that covers its leanest week" {
  ledger = meadow_of([(6, :daisy), (9, :avens)])
  expect choice(plan_with([2, 2, 2, 2, 2, 1]), ledger, [6, 9]) == (9, 20)
  expect choice(plan_with([2, 1, 2, 2, 2, 1]), ledger, [9, 6]) == (6, 16)
}

test "of two plants that would do, it takes the nearer" {
  ledger = meadow_of([(6, :avens), (9, :avens)])
  expect choice(plan_with([0, 0, 0, 0, 0, 0]), ledger, each([6, 9], [9, 6])) == (6, 19)
}

test "it makes do if the best plant is unknown, or too far" {
  ledger = meadow_of([(6, :daisy), (9, :avens), (13, :avens)])
  expect choice(plan_with([2, 2, 2, 2, 0, 0]), ledger, [6, 13]) == (6, 15)
}

test "it has no errand if it knows nothing useful, has plenty, or is snowed in" {
  ledger = meadow_of([(6, :daisy), (9, :gentian)])
  expect choice(plan_with([0, 0]), ledger, [7, 9]) is none
  expect choice(plan_with([7, 7]), ledger, [6]) is none
  expect choice(plan_with([0, 0]), ledger, [6], snow_row: 17) is none
}
