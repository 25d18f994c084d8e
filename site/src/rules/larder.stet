// What one pika has gathered: the mouthful that it's carrying, and its haypile.
import ./flora { Sprig }

pub const mouthful = 4

// A sprig that's been set aside for a week of winter. It's never meant for a week in which it would
// be bitter or spoiled, which is why a haypile becomes edible in the right order.
pub type Hay { pub readonly sprig: Sprig, pub readonly week: Int }
  claim @sprig.covers(@week)

pub type Larder { pub readonly mouth: List<Hay> = [], pub readonly pile: List<Hay> = [] }
  claim @mouth.size <= mouthful

pub fn Larder.new() -> Larder { Larder {} }

// Takes the sprig into the mouth, if there's room and it will be good for that week.
pub fn Larder.carry(edit self, sprig: Sprig, week: Int) -> Bool {
  claim result == (old @mouth.size < mouthful and sprig.covers(week))
  claim if result { is_carried(old self, self, sprig, week) } else { self == old self }

  if @mouth.size == mouthful or not sprig.covers(week) { return false }
  @mouth.push(Hay { sprig, week })
  true
}

// Whether the mouth has gained this sprig, for this week, and nothing else has changed.
pub spec fn is_carried(before: Larder, after: Larder, sprig: Sprig, week: Int) -> Bool {
  after.pile == before.pile
    and after.mouth.size == before.mouth.size + 1
    and before.mouth.is_prefix_of(after.mouth)
    and after.mouth.last() is some(hay)
    and hay.sprig == sprig
    and hay.week == week
}

pub fn Larder.store(edit self) {
  claim @mouth.is_empty() and @pile == old @pile + old @mouth

  @pile.extend(@mouth)
  @mouth.clear()
}

// Takes out the good sprig that's meant for the earliest week, so leftovers go first, and a later
// week is only raided when there's nothing else. Of those that tie, it takes the top one.
pub fn Larder.take_meal(edit self, today: Int) -> Sprig? {
  claim @mouth == old @mouth
  claim (result is none) == (every hay in old @pile { hay.sprig.taste(today) != :good })
  claim if result is some(sprig) {
    is_meal_from(old @pile, @pile, sprig, today)
  } else {
    @pile == old @pile
  }

  index = try next_meal(@pile, today)
  @pile.remove(index).sprig
}

// Whether this very sprig left the pile, and nothing else did. It has to be good, and no other good
// one can be meant for an earlier week.
pub spec fn is_meal_from(before: [Hay], after: [Hay], sprig: Sprig, today: Int) -> Bool {
  sprig.taste(today) == :good and any index, eaten in before {
    eaten.sprig == sprig
      and after == before.without(index)
      and every hay in before { hay.sprig.taste(today) != :good or eaten.week <= hay.week }
  }
}

fn next_meal(pile: [Hay], today: Int) -> Size? {
  claim if result is some(index) {
    index < pile.size and pile[index].sprig.taste(today) == :good
  }

  claim every hay in pile {
    if hay.sprig.taste(today) == :good { result is some(index) and pile[index].week <= hay.week }
  }

  var best: Size? = none
  for index, hay in pile {
    if hay.sprig.taste(today) != :good { continue }
    if best is some(other) and pile[other].week < hay.week { continue }
    best = index
  }

  best
}

// Takes out the good sprig that was picked first. Of those that tie, it takes the one stored first.
pub fn Larder.take_oldest(edit self, today: Int) -> Sprig? {
  claim @mouth == old @mouth
  claim (result is none) == (every hay in old @pile { hay.sprig.taste(today) != :good })
  claim if result is some(sprig) {
    is_oldest_from(old @pile, @pile, sprig, today)
  } else {
    @pile == old @pile
  }

  index = try oldest_good(@pile, today)
  prove @pile[index].sprig.taste(today) == :good
  @pile.remove(index).sprig
}

// Whether this very sprig left the pile, and nothing else did. It has to be the oldest good one.
pub spec fn is_oldest_from(before: [Hay], after: [Hay], sprig: Sprig, today: Int) -> Bool {
  sprig.taste(today) == :good and any index, eaten in before {
    eaten.sprig == sprig and after == before.without(index) and is_oldest(before, index, today)
  }
}

// A pile is in the order that it was stored.
spec fn is_oldest(pile: [Hay], index: Int, today: Int) -> Bool {
  0 <= index < pile.size and every other, hay in pile {
    hay.sprig.taste(today) != :good
      or pile[index].sprig.picked_on < hay.sprig.picked_on
      or (pile[index].sprig.picked_on == hay.sprig.picked_on and index <= other)
  }
}

fn oldest_good(pile: [Hay], today: Int) -> Size? {
  claim if result is some(index) {
    index < pile.size and pile[index].sprig.taste(today) == :good and is_oldest(pile, index, today)
  } else {
    every hay in pile { hay.sprig.taste(today) != :good }
  }

  var best: Size? = none
  for index, hay in pile {
    if hay.sprig.taste(today) != :good { continue }
    if best is some(other) and pile[other].sprig.picked_on <= hay.sprig.picked_on { continue }
    best = index
  }

  best
}

// Throws out what has spoiled, and returns how many sprigs that was.
pub fn Larder.clear_spoiled(edit self, today: Int) -> Int {
  claim @mouth == old @mouth.filter(hay => hay.sprig.taste(today) != :spoiled)
  claim @pile == old @pile.filter(hay => hay.sprig.taste(today) != :spoiled)
  claim result == old (@mouth.size + @pile.size) - (@mouth.size + @pile.size)

  before = @mouth.size + @pile.size
  @mouth.retain(hay => hay.sprig.taste(today) != :spoiled)
  @pile.retain(hay => hay.sprig.taste(today) != :spoiled)
  before - (@mouth.size + @pile.size)
}
