import ../helpers/ledgers { give_mouthful, in_bloom, stock }

// This is in the top row, in reach of den 0, whose door is in row 7.
const plot: Plot = 5

// Growing, carried, stored, eaten and spoiled.
fn Ledger.counts(self) -> List<Int> {
  Tally { growing, carried, stored, eaten, spoiled } = @tally()
  [growing, carried, stored, eaten, spoiled]
}

test "a plant's four sprigs are grazed, eaten as hay, left to spoil and frozen" {
  var ledger = in_bloom(plot, :clover)
  expect ledger.counts() == [4, 0, 0, 0, 0]
  expect ledger.graze(plot, 0, 0) is not none
    and ledger.pick(plot, 0, 3, 0)
    and ledger.pick(plot, 0, 4, 0)
  expect ledger.counts() == [1, 2, 0, 1, 0]
  ledger.store(0)
  expect ledger.counts() == [1, 0, 2, 1, 0]
  expect ledger.eat_hay(1) is none and ledger.eat_hay(0) is not none
  for _ in 0..11 * 7 { ledger.next_day() }
  expect ledger.counts() == [1, 0, 0, 2, 1]
  ledger.wither(plot)
  expect ledger.counts() == [0, 0, 0, 2, 2]
  expect ledger.plants[plot].species == :clover
}

test "avens can't be grazed, or eaten as hay until it has mellowed" {
  var ledger = in_bloom(plot, :avens)
  expect ledger.graze(plot, 0, 0) is none and ledger.pick(plot, 0, 20, 0)
  ledger.store(0)
  for _ in 0..19 * 7 {
    expect ledger.eat_hay(0) is none
    ledger.next_day()
  }

  expect ledger.eat_hay(0) == Sprig { species: :avens, picked_on: 0 }
}

test "bare soil grows nothing" {
  var ledger = Ledger(0)
  ledger.sprout(plot)
  expect ledger.sprouted == 0 and not ledger.pick(plot, 0, 1, 0)
}

test "a plant can't be clipped or grazed from under the snow, or from a distant den" {
  var ledger = in_bloom(plot, :clover)
  (den, snow_row) = each((0, 1), (1, 0))
  expect not ledger.pick(plot, den, 3, snow_row) and ledger.graze(plot, den, snow_row) is none
  expect ledger.counts() == [4, 0, 0, 0, 0]
}

test "the donor is another den, counts just what's stored, and is the first of a tie" {
  var ledger = Ledger(0)
  for _ in 0..4 { give_mouthful(edit ledger, 1, :daisy) }
  stock(edit ledger, 5, [:daisy, :daisy, :daisy])
  expect ledger.donor_for(5) is none

  stock(edit ledger, 2, [:gentian])
  stock(edit ledger, 3, [:gentian, :gentian])
  stock(edit ledger, 6, [:avens, :avens])
  expect ledger.donor_for(5) == 3 and ledger.donor_for(3) == 5
}

test "a pile with a good sprig comes before any that's all bitter, and its bitter ones count" {
  var ledger = Ledger(0)
  stock(edit ledger, 1, List.filled(5, Species.gentian))
  stock(edit ledger, 2, [:daisy, :daisy])
  expect ledger.donor_for(5) == 2 and ledger.donor_for(2) == 1

  for den in [3, 4] { stock(edit ledger, den, [:gentian, :gentian, :daisy]) }
  expect ledger.donor_for(5) == 3
}
