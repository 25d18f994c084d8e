// The five flowers, and how a picked sprig mellows and spoils.
import ./calendar { days_per_week }

// A sprig is safe to eat once it's `mellows` weeks old, and spoils when it's `keeps` weeks old.
pub table Species | label: Str   | mellows: Int | keeps: Int {
  clover          | "Clover"     | 0            | 11
  daisy           | "Daisy"      | 0            | 17
  paintbrush      | "Paintbrush" | 10           | 25
  avens           | "Avens"      | 19           | 34
  gentian         | "Gentian"    | 28           | 50
}

// Every flower is good for at least a week, and a more bitter one always keeps longer.
claim every species: Species { 0 <= species.mellows < species.keeps }

claim every milder: Species {
  every other: Species {
    if milder.mellows < other.mellows { milder.keeps < other.keeps }
  }
}

// Whether it can be eaten straight from the meadow.
pub fn Species.is_mild(self) -> Bool { @mellows == 0 }

pub type Taste = bitter | good | spoiled

pub data Sprig { species: Species, picked_on: Int }

pub fn Sprig.mellows_on(self) -> Int { @picked_on + @species.mellows * days_per_week }

pub fn Sprig.spoils_on(self) -> Int { @picked_on + @species.keeps * days_per_week }

pub fn Sprig.taste(self, day: Int) -> Taste {
  spec weeks_old = (day - @picked_on).floor_div(7)
  claim (result == :bitter) == (weeks_old < @species.mellows)
  claim (result == :spoiled) == (weeks_old >= @species.keeps)

  if day < @mellows_on() { :bitter } else if day < @spoils_on() { :good } else { :spoiled }
}

// A sprig covers a week if it's good to eat on every day of it.
pub fn Sprig.covers(self, week: Int) -> Bool {
  claim every day: Int {
    if result and calendar.week_of(day) == week { @taste(day) == :good }
  }

  claim result or any day: Int { calendar.week_of(day) == week and @taste(day) != :good }

  first_day = week * days_per_week
  @taste(first_day) == :good and @taste(first_day + days_per_week - 1) == :good
}
