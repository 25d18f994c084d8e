// Where the snow line is on any day, and so how long a winter each den can expect.
import ./calendar { days_per_week, days_per_year, midwinter, weeks_per_year }
import ./slope { Plot }

pub const most_shift = 52

// How many rows the viewer has moved the snow line down from where the season would put it.
pub type Shift = Int where -most_shift <= it <= most_shift

// The line sweeps down the slope in autumn and up it in spring, and barely moves in between.
const days_of_deep_winter = 42
const days_of_sweep = 49

// The season's line, in sevenths of a row, so that the picture's can move smoothly.
fn seasonal_sevenths(day: Int) -> Int {
  into_sweep = (calendar.day_of_year(day) - midwinter).abs() - days_of_deep_winter
  if into_sweep < 0 {
    7 * days_of_sweep - into_sweep / 2
  } else if into_sweep < days_of_sweep {
    7 * (days_of_sweep - into_sweep)
  } else {
    (days_of_sweep - into_sweep) / 2
  }
}

pub fn exact_line(day: Int, shift: Shift) -> F32 { F32(seasonal_sevenths(day)) / 7.0 + F32(shift) }

// The first row that's clear of snow.
pub fn line(day: Int, shift: Shift) -> Int { seasonal_sevenths(day).floor_div(7) + shift }

// The weeks from `first` up to `end`, which isn't included.
pub data Winter { first: Int, end: Int } where first <= end

// The weeks of this year in which the door is under snow, and one more for the flowers to return.
fn winter_of_year(year: Int, door: Plot, shift: Shift) -> Winter {
  claim every day: Int {
    if day.floor_div(days_per_year) == year and slope.is_snowed(door, line(day, shift)) {
      result.first <= calendar.week_of(day) < result.end - 1
    }
  }

  depth = year * days_per_year + midwinter
  var half = 0
  while half < midwinter and slope.is_snowed(door, line(depth + half, shift)) { half += 1 }

  first = calendar.week_of(depth - half + 1)
  Winter { first, end: if half == 0 { first } else { calendar.week_of(depth + half) + 2 } }
}

// The winter that a den is in, or else the next one. A pika plans from next week on, so in the last
// week of one winter, which has no snow, it's the next.
pub fn winter_ahead(today: Int, door: Plot, shift: Shift) -> Winter {
  // Unless the viewer moves the line, no snow that's still to come this year is left out.
  claim every day: Int {
    is_to_come = today <= day and day.floor_div(days_per_year) == today.floor_div(days_per_year)
    if is_to_come and slope.is_snowed(door, line(day, shift)) {
      result.first <= calendar.week_of(day) < result.end
    }
  }

  year = today.floor_div(days_per_year)
  winter = winter_of_year(year, door, shift)
  next_week = calendar.week_of(today) + 1
  if next_week < winter.end { winter } else { winter_of_year(year + 1, door, shift) }
}
