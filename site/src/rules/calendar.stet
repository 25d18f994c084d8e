// Days and weeks are counted from the height of a summer, so that no winter straddles two years.

pub const days_per_week = 7
pub const weeks_per_year = 52
pub const days_per_year = days_per_week * weeks_per_year

// The depth of winter, as a day of the year.
pub const midwinter = days_per_year / 2

// The world opens in the June of its first summer.
pub const opening_day = days_per_year - 52

const months: [Str; _] = [
  "August", "September", "October", "November", "December", "January",
  "February", "March", "April", "May", "June", "July",
]

pub fn week_of(day: Int) -> Int { day.floor_div(days_per_week) }

pub fn day_of_year(day: Int) -> Int { day.floor_mod(days_per_year) }

pub fn month_of(day: Int) -> Str { months[day_of_year(day) * months.size / days_per_year] }

// The viewer's years begin in May, so that each has a summer's haying and the winter that it feeds.
pub fn year_of(day: Int) -> Int { (day + days_per_year / 4).floor_div(days_per_year) }

pub fn date_of(day: Int) -> Text { "{month_of(day)}, year {year_of(day)}" }

expect month_of(opening_day) == "June" and year_of(opening_day) == 1
expect month_of(days_per_year + midwinter - 1) == "January"
expect month_of(636) == "April" and year_of(636) == 1
expect month_of(637) == "May" and year_of(637) == 2
