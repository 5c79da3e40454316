// Day 999 gains a second, and day 1000 loses one.
fn short_table() -> LeapTable {
  var leaps = LeapTable.new(Entry { day: 730, offset: 10 }, 2000)
  leaps.add(Entry { day: 1000, offset: 11 })
  leaps.add(Entry { day: 1001, offset: 10 })
  leaps
}

test "a leap ends the day before its entry, and the first entry isn't one" {
  leaps = short_table()
  expect [729, 998, 999, 1000, 1001].map(day => leaps.leap_ending(day)) == [0, 0, 1, -1, 0]
}

test "an inserted second belongs to the day that it ends" {
  leaps = short_table()
  midnight = 1000 * nanos_per_day + 11 * nanos_per_second
  expect leaps.midnight(1000) == midnight
  expect leaps.day_at(midnight - 1) == 999
  expect leaps.day_at(midnight) == 1000
}

test "a day may begin sooner in UTC than in TAI" {
  leaps = LeapTable.new(Entry { day: 730, offset: -5 }, 2000)
  midnight = 1000 * nanos_per_day - 5 * nanos_per_second
  expect leaps.day_at(midnight - 1) == 999
  expect leaps.day_at(midnight) == 1000
}

test "an entry that doesn't follow from the last is refused" {
  var leaps = short_table()
  expect leaps.add(Entry { day: each(1000, 1001), offset: 11 }) fails :out_of_order
  expect leaps.add(Entry { day: 1500, offset: each(8, 10, 12) }) fails :not_one_second
  expect leaps.add(Entry { day: 2001, offset: 11 }) fails :after_expiry
  expect LeapTable.new(Entry { day: 2001, offset: 11 }, 2000) fails :after_expiry
}
