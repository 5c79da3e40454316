import ./samples { leaps_with_removal, published_leaps }
import ./timeline { Fraction, ticks_per_second }

const start_of_2017 = 1_483_228_800
const start_of_2021 = 1_609_459_200

fn at(seconds: Int, is_leap_second: Bool = false) -> Reading {
  Reading { count: Count { nanos: seconds * nanos_per_second }, is_leap_second }
}

test "the last minute of 2016 has 61 seconds" {
  leaps = published_leaps()
  readings = [at(start_of_2017 - 1), at(start_of_2017 - 1, true), at(start_of_2017)]
  for index, reading in readings {
    instant = Timebase.utc.place(reading, leaps)
    expect instant == (start_of_2017 + 35 + index) * ticks_per_second
    shown = Timebase.utc.reading_at(instant, leaps)
    expect shown.count.nanos == reading.count.nanos
    expect shown.is_leap_second == reading.is_leap_second
  }
}

test "no other minute has a sixty-first second" {
  seconds = start_of_2017 - 1 + each(-86_400, -60, 60, 86_400, 365 * 86_400)
  expect Timebase.utc.place(at(seconds, true), published_leaps()) fails :not_inserted
}

test "a removed second doesn't exist" {
  leaps = leaps_with_removal()
  expect Timebase.utc.place(at(start_of_2021 - 1), leaps) fails :removed
  expect Timebase.utc.place(at(start_of_2021 - 1, true), leaps) fails :not_inserted
  before = Timebase.utc.place(at(start_of_2021 - 2), leaps)
  expect Timebase.utc.place(at(start_of_2021), leaps) - before == ticks_per_second
}

test "an atomic clock counts straight from its epoch" {
  timebase = Timebase.atomic_since(start_of_2017 * nanos_per_second)
  expect timebase.place(at(-5), published_leaps()) == (start_of_2017 - 5) * ticks_per_second
  expect timebase.place(at(59, true), published_leaps()) fails :never_leaps
}

test "a reading that isn't on the timeline is refused" {
  leaps = published_leaps()
  timebase = each(Timebase.utc, Timebase.atomic_since(0))
  expect timebase.place(at(each(730 * 86_400 - 1, -1, Int.min_value())), leaps) fails :before_table
  expect timebase.place(at(each(2_932_532 * 86_400, Int.max_value())), leaps) fails :too_late
  count = Count { ..at(start_of_2017).count, rest: Fraction { numerator: 1, denominator: 29 } }
  expect timebase.place(Reading { count }, leaps) fails :between_ticks
}

test "civil and smeared times are provisional from the expiry on, and atomic ones never are" {
  leaps = published_leaps()
  expiry = (20_632 * 86_400 + 37) * ticks_per_second
  civil = each(Timebase.utc, Timebase.smeared(Smear { hours: 24, lead_seconds: 86_400 }))
  expect not civil.is_provisional(expiry - 1, leaps)
  expect civil.is_provisional(expiry, leaps)
  expect not Timebase.atomic_since(0).is_provisional(expiry, leaps)
}

// A table whose days from `first_day` on end with these leaps, so that some come back to back.
type Week = [leaps.Leap; 7]
type SecondOfDay = Int where 0 <= it < 86_400
const first_day = 10_000

fn table_of(week: Week) -> LeapTable {
  var built = LeapTable.new(leaps.Entry { day: 730, offset: 10 }, 20_000), offset = 10
  for index, leap in week {
    offset += leap
    if leap != 0 {
      built.add(leaps.Entry { day: first_day + index + 1, offset })
    }
  }

  built
}

// The model adds up how much of each leap a clock has taken in. UTC takes it all at midnight.
fn model_ticks(nanos: i128, week: Week, smear: Smear?) -> i128 {
  var ticks = (nanos + 10_000_000_000) * ticks_per_nano
  for index, leap in week {
    past_midnight = nanos - i128(first_day + index + 1) * 86_400_000_000_000
    if smear is some(shape) {
      seconds = shape.hours * 3600
      done = (past_midnight + shape.lead_seconds * 1_000_000_000).clamp(0, seconds * 1_000_000_000)
      ticks += leap * done * ticks_per_nano / seconds
    } else if past_midnight >= 0 {
      ticks += leap * ticks_per_second
    }
  }

  ticks
}

test "readings are placed where a plain sum of the leaps puts them" (
  week: Week,
  smear: Smear?,
  second: SecondOfDay,
  nanos: u32,
) {
  timebase = if smear is some(shape) { Timebase.smeared(shape) } else { Timebase.utc }
  known = table_of(week)
  for index, leap in week {
    into_day = second * nanos_per_second + Int(nanos) % 1_000_000_000
    count = Count { nanos: (first_day + index) * nanos_per_day + into_day }
    if smear is none and leap == -1 and second == 86_399 {
      expect timebase.place(Reading { count }, known) fails :removed
    } else {
      expect timebase.place(Reading { count }, known) == model_ticks(count.nanos, week, smear)
    }
  }
}

test "a time rounds to either end of a leap second, or across a removed one" {
  leap = (start_of_2017 + 36) * ticks_per_second
  for instant in [leap + 1, leap + ticks_per_second - 1] {
    expect Timebase.utc.round_down(instant, published_leaps()) == leap
    expect Timebase.utc.round_up(instant, published_leaps()) == leap + ticks_per_second
  }

  leaps = leaps_with_removal()
  midnight = Timebase.utc.place(at(start_of_2021), leaps)
  expect Timebase.utc.round_up(midnight - 1, leaps) == midnight
  expect Timebase.utc.round_down(midnight - 1, leaps)
    == Timebase.utc.place(at(start_of_2021 - 2), leaps)
}

// The clock's second that starts at `seconds` is whole, and all that's inside it rounds to an end.
fn expect_rounding(timebase: Timebase, seconds: Int, leaps: LeapTable) {
  start = timebase.place(at(seconds), leaps)
  end = timebase.place(at(seconds + 1), leaps)
  expect timebase.round_down(start, leaps) == start
  expect timebase.round_up(start, leaps) == start
  for instant in [start + 1, start + ticks_per_nano, (start + end) / 2, end - 1] {
    expect timebase.round_down(instant, leaps) == start
    expect timebase.round_up(instant, leaps) == end
  }
}

test "an atomic clock's seconds go by its epoch, even before it" {
  timebase = Timebase.atomic_since(start_of_2017 * nanos_per_second + each(0, 1, 250_000_000))
  expect_rounding(timebase, each(-2, -1, 0, 35, 36), published_leaps())
}

test "a smeared clock's seconds are its own, in a smear and at its ends" (
  week: Week,
  smear: Smear,
  second: SecondOfDay,
) {
  known = table_of(week)
  length = smear.hours * 3600
  for day in first_day + 1..=first_day + week.size {
    for into_smear in [-1, 0, second, length - 1, length] {
      expect_rounding(:smeared(smear), day * 86_400 - smear.lead_seconds + into_smear, known)
    }
  }
}
