test "left alone, the snow clears the whole slope in summer and covers it in winter" {
  expect line(calendar.opening_day, 0) < 0
  expect line(midwinter, 0) > slope.rows
}

test "a high den has a longer winter than a low one" {
  expect winter_ahead(0, slope.door_of(1), 0) == Winter { first: 13, end: 40 }
  expect winter_ahead(0, slope.door_of(17), 0) == Winter { first: 18, end: 36 }
}

test "from the last week of a winter, the one ahead is a year later" {
  door = slope.door_of(1)
  expect winter_ahead(39 * 7 - 1, door, 0).first == 13
  expect winter_ahead(39 * 7, door, 0).first == 13 + 52
}

test "a den that the snow never reaches has no winter" {
  winter = winter_ahead(0, slope.door_of(17), -most_shift)
  expect winter.first == winter.end
}

test "every day under snow is in the winter that was expected" (
  day: u16,
  den: slope.Den,
  shift: Shift,
) {
  door = slope.door_of(den)
  winter = winter_ahead(day, door, shift)
  if slope.is_snowed(door, line(day, shift)) {
    expect winter.first <= calendar.week_of(day) < winter.end
  }
}

test "a winter is just the weeks that the door is under snow, the week of the thaw, and one more" {
  door = slope.door_of(each(0..slope.den_count))
  for shift in -most_shift..=most_shift {
    winter = winter_ahead(days_per_year, door, shift)
    snowed = List
      .filled_by(days_per_year, day => days_per_year + day)
      .filter(day => slope.row_of(door) < line(day, shift))
    if snowed.first() is some(first) and snowed.last() is some(last) {
      expect winter == Winter { first: first / 7, end: (last + 1) / 7 + 2 }
    } else {
      expect winter.first == winter.end
    }
  }
}
