// A pika's planned winter: how many sprigs it has set aside for each week that's still to come.
import ./calendar
import ./flora { Sprig }
import ./larder { Larder }
import ./snow { Winter }

// A pika eats six sprigs a week, and stops gathering for a week once it has one to spare.
pub const ration = 6
pub const plenty = 7

// `sprigs[0]` is for the week `first`.
pub data Plan { first: Int, sprigs: List<Int> } where first <= Int.max_value() - sprigs.size

pub fn Plan.new(larder: Larder, winter: Winter, today: Int) -> Plan {
  claim result.first == max(winter.first, calendar.week_of(today) + 1)
  claim result.sprigs.size == max(winter.end - result.first, 0)
  claim every index, sprigs in result.sprigs {
    sprigs == (larder.pile + larder.mouth).count(hay => hay.week == result.first + index)
  }

  first = max(winter.first, calendar.week_of(today) + 1)
  Plan {
    first,
    sprigs: List.filled_by(max(winter.end - first, 0), index => set_aside(larder, first + index)),
  }
}

fn set_aside(larder: Larder, week: Int) -> Int {
  larder.pile.count(hay => hay.week == week) + larder.mouth.count(hay => hay.week == week)
}

// A week that needs more hay, and how much it has so far.
pub data Shortage { week: Int, sprigs: Int }

// A pika fills its winter a layer at a time. So the shortage that it meets first is in the leanest
// week, or the earliest of those that are equally lean.
pub fn Shortage.comes_before(self, other: Shortage) -> Bool {
  @sprigs < other.sprigs or (@sprigs == other.sprigs and @week < other.week)
}

// The first shortage that this sprig would cover. With no sprig, it's the first of them all.
pub fn Plan.first_shortage(self, sprig: Sprig?) -> Shortage? {
  claim if result is some(found) {
    0 <= found.week - @first < @sprigs.size
      and found.sprigs == @sprigs[found.week - @first]
      and found.sprigs < plenty
      and suits(sprig, found.week)
  }

  claim every index, sprigs in @sprigs {
    if sprigs < plenty and suits(sprig, @first + index) {
      result is some(found)
        and found.sprigs <= sprigs
        and (found.sprigs < sprigs or found.week <= @first + index)
    }
  }

  var best: Shortage? = none
  for index, sprigs in @sprigs {
    shortage = Shortage { week: @first + index, sprigs }
    if sprigs >= plenty or not suits(sprig, shortage.week) { continue }
    if best is some(other) and not shortage.comes_before(other) { continue }
    best = shortage
  }

  best
}

fn suits(sprig: Sprig?, week: Int) -> Bool { sprig?.covers(week) else true }
