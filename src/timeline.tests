import time

test "the seconds in a smear of any whole number of hours divide a nanosecond's ticks" {
  expect ticks_per_nano % (each(1..=24) * 3600) == 0
}

test "the timeline ends where the year 9999 begins" {
  date = time.Date.of(9999, 1, 1) else panic("that's a date")
  end = date.day_number() * nanos_per_day * ticks_per_nano
  expect Instant.of(end - 1) is not none
  expect Instant.of(end) is none
}

test "a negative count has a positive rest" {
  rest = Fraction { numerator: ticks_per_nano - 1, denominator: ticks_per_nano }
  expect Count.of(-1) == Count { nanos: -1, rest }
}

test "a count that falls between two ticks isn't rounded" {
  third = Count { nanos: 2, rest: Fraction { numerator: 1, denominator: 3 } }
  expect third.ticks() == i128(ticks_per_nano / 3 * 7)
  expect Count { nanos: 2, rest: Fraction { numerator: 1, denominator: 29 } }.ticks() is none
}
