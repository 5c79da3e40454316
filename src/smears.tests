import ./samples { leaps_with_removal, published_leaps }

const noon_to_noon = Smear { hours: 24, lead_seconds: 43_200 }
const start_of_2017 = 1_483_228_800
const start_of_2021 = 1_609_459_200

// How far the clock is behind TAI when it shows a whole second.
fn lag(smear: Smear, seconds: Int, leaps: LeapTable) -> i128 {
  ticks = smear.ticks_at(Count { nanos: seconds * nanos_per_second }, leaps)
    else panic("a whole second is on a tick")
  ticks - seconds * ticks_per_second
}

test "a smear takes in a leap second evenly, and then stops" {
  for (hours, quarters) in [(-13, 0), (-12, 0), (-6, 1), (0, 2), (6, 3), (12, 4), (13, 4)] {
    expect lag(noon_to_noon, start_of_2017 + hours * 3600, published_leaps())
      == (36 * 4 + quarters) * ticks_per_second / 4
  }
}

test "a smear gives up a removed second evenly" {
  for (hours, quarters) in [(-12, 0), (-6, 1), (0, 2), (12, 4), (13, 4)] {
    expect lag(noon_to_noon, start_of_2021 + hours * 3600, leaps_with_removal())
      == (37 * 4 - quarters) * ticks_per_second / 4
  }
}

test "a smear may lie wholly before midnight, or wholly after it" {
  leaps = published_leaps()
  expect lag(Smear { hours: 7, lead_seconds: 7 * 3600 }, start_of_2017, leaps)
    == 37 * ticks_per_second
  after = Smear { hours: 17, lead_seconds: 0 }
  expect lag(after, start_of_2017, leaps) == 36 * ticks_per_second
  expect lag(after, start_of_2017 + 3600, leaps) == 36 * ticks_per_second + ticks_per_second / 17
}

test "the middle of the leap second is midnight on the smeared clock" {
  instant = (start_of_2017 + 36) * ticks_per_second + ticks_per_second / 2
  count = noon_to_noon.count_at(instant, published_leaps())
  expect count.nanos == start_of_2017 * nanos_per_second and count.rest.numerator == 0
}
