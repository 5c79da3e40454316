// Converts between what a clock reads and the timeline. How a reading is written is in notation.
import ./leaps { LeapTable, offset_stays }
import ./smears { Smear }
import ./timeline { Count, Instant, Nanos, nanos_per_day, nanos_per_second, ticks_per_nano }

// In atomic nanoseconds. It has room for any date with a four-digit year.
pub type Epoch = i128 where -3_000_000 * nanos_per_day <= it <= 3_000_000 * nanos_per_day

// How a clock keeps time.
pub type Timebase = utc | smeared(Smear) | atomic_since(Epoch)

// An atomic clock counts from its epoch. Any other counts from 1970, at 86,400 seconds a day, so a
// time in a minute's sixty-first second has the count of the second before, and `is_leap_second`.
pub data Reading { count: Count, is_leap_second: Bool = false }

// The ticks at which one of a clock's seconds starts and ends. Either may be off the timeline.
data Second { start: i128, end: i128 }

pub table Refusal | message: Str {
  not_inserted    | "is a sixty-first second, but the leap table inserts none there"
  removed         | "is in a second that the leap table removes"
  never_leaps     | "is a sixty-first second, which this scale never has"
  between_ticks   | "has a fraction of a nanosecond that falls between two ticks of the timeline"
  before_table    | "is before the leap table begins"
  too_late        | "is after the year 9998"
}

// The reading is in the last second that an ordinary day has, or in a leap second after that one.
pub spec fn Reading.ends_day(self) -> Bool {
  @count.nanos.floor_mod(nanos_per_day) >= nanos_per_day - nanos_per_second
}

pub spec fn Reading.day(self) -> Int { @count.nanos.floor_div(nanos_per_day) }

// Nothing earlier can be placed, since it couldn't be written in civil time.
pub fn first_instant(leaps: LeapTable) -> i128 {
  leaps.midnight(leaps.entries[0].day) * ticks_per_nano
}

// The instant at which the clock shows this reading.
pub fn Timebase.place(self, reading: Reading, leaps: LeapTable) -> Instant {
  claim never panics
  claim if succeeds { result >= first_instant(leaps) }

  // UTC is behind atomic time by the table's offset, and an atomic clock by its epoch.
  claim if succeeds and self is :utc and not reading.is_leap_second {
    result / ticks_per_nano
      == reading.count.nanos + leaps.offset_on(reading.day()) * nanos_per_second
  }

  claim if succeeds and reading.is_leap_second {
    result / ticks_per_nano
      == reading.count.nanos + (leaps.offset_on(reading.day()) + 1) * nanos_per_second
  }

  claim if succeeds and self is :atomic_since(epoch) {
    result / ticks_per_nano == reading.count.nanos + epoch
  }

  // A sixty-first second is accepted where the table inserts one, and nowhere else.
  claim if reading.is_leap_second and reading.count.rest.numerator == 0 {
    succeeds == (self is :utc and reading.ends_day() and leaps.lists(reading.day(), 1))
  }

  claim if reading.is_leap_second and succeeds {
    self is :utc and reading.ends_day() and leaps.lists(reading.day(), 1)
  }

  claim if self is :utc and reading.ends_day() and leaps.lists(reading.day(), -1) { fails }

  if reading.is_leap_second and self is not :utc { fail Refusal.never_leaps }
  if Nanos.of(reading.count.nanos) is none {
    fail if reading.count.nanos < 0 { Refusal.before_table } else { Refusal.too_late }
  }

  whole_ticks = match self {
    :utc => atomic_count_of_utc(reading, leaps).ticks()
    :smeared(smear) => smear.ticks_at(reading.count, leaps)
    :atomic_since(epoch) => reading.count.plus(epoch).ticks()
  }

  ticks = whole_ticks else fail Refusal.between_ticks
  if ticks < first_instant(leaps) { fail Refusal.before_table }
  Instant.of(ticks) else fail Refusal.too_late
}

// What the clock shows at an instant.
pub fn Timebase.reading_at(self, instant: Instant, leaps: LeapTable) -> Reading {
  claim never panics

  match self {
    :utc => utc_of_atomic_count(Count.of(instant), leaps)
    :smeared(smear) => Reading { count: smear.count_at(instant, leaps) }
    :atomic_since(epoch) => Reading { count: Count.of(instant).plus(-epoch) }
  }
}

// The clock shows no part of a second at this instant.
pub spec fn Timebase.is_whole_at(self, instant: Instant, leaps: LeapTable) -> Bool {
  count = @reading_at(instant, leaps).count
  count.nanos.floor_mod(1_000_000_000) == 0 and count.rest.numerator == 0
}

// The latest time at or before the instant at which the clock shows a whole second, in ticks.
pub fn Timebase.round_down(self, instant: Instant, leaps: LeapTable) -> i128 {
  claim result <= instant
  claim if Instant.of(result) is some(whole) { @is_whole_at(whole, leaps) }
  claim every other: Instant {
    if result < other <= instant { not @is_whole_at(other, leaps) }
  }

  proof second_is_between_wholes(self, instant, leaps)
  @second_at(instant, leaps).start
}

// The earliest time at or after the instant at which the clock shows a whole second, in ticks.
pub fn Timebase.round_up(self, instant: Instant, leaps: LeapTable) -> i128 {
  claim result >= instant
  claim if Instant.of(result) is some(whole) { @is_whole_at(whole, leaps) }
  claim every other: Instant {
    if instant <= other < result { not @is_whole_at(other, leaps) }
  }

  proof second_is_between_wholes(self, instant, leaps)
  second = @second_at(instant, leaps)
  if second.start == instant { instant } else { second.end }
}

// The clock's own second that an instant is in. A reading's fraction is out of the clock's pace at
// the time, which lasts for the whole second, since a smear starts and stops on whole seconds.
fn Timebase.second_at(self, instant: Instant, leaps: LeapTable) -> Second {
  claim result.start <= instant < result.end
  claim (result.start == instant) == @is_whole_at(instant, leaps)

  count = @reading_at(instant, leaps).count
  pace = count.rest.denominator
  start = instant - count.nanos.floor_mod(nanos_per_second) * pace - count.rest.numerator
  Second { start, end: start + nanos_per_second * pace }
}

// Whether what the clock shows at this instant depends on leap seconds that aren't yet announced.
pub fn Timebase.is_provisional(self, instant: Instant, leaps: LeapTable) -> Bool {
  claim if self is :atomic_since(_) { not result }
  claim if self is :utc {
    result == (@reading_at(instant, leaps).count.nanos >= leaps.expiry * nanos_per_day)
  }

  match self {
    // The first unknown leap is a day after the expiry or more, so its smear can't begin before it.
    :utc | :smeared(_) => instant >= leaps.midnight(leaps.expiry) * ticks_per_nano
    :atomic_since(_) => false
  }
}

fn atomic_count_of_utc(reading: Reading, leaps: LeapTable) -> Count {
  day = Int(reading.count.nanos.floor_div(nanos_per_day))
  var into_day = reading.count.nanos.floor_mod(nanos_per_day)
  leap = leaps.leap_ending(day)
  is_last_second = into_day >= nanos_per_day - nanos_per_second
  if reading.is_leap_second {
    if not is_last_second or leap != 1 { fail Refusal.not_inserted }
    into_day += nanos_per_second
  } else if is_last_second and leap == -1 {
    fail Refusal.removed
  }

  Count { nanos: leaps.midnight(day) + into_day, rest: reading.count.rest }
}

fn utc_of_atomic_count(count: Count, leaps: LeapTable) -> Reading {
  day = leaps.day_at(count.nanos)
  var into_day = count.nanos - leaps.midnight(day)
  is_leap_second = into_day >= nanos_per_day
  if is_leap_second { into_day -= nanos_per_second }
  Reading {
    count: Count { nanos: day * nanos_per_day + into_day, rest: count.rest },
    is_leap_second,
  }
}

// Every instant has a reading on every clock, which leads back to that same instant.
pub proof fn instant_survives_reading(timebase: Timebase, instant: Instant, leaps: LeapTable) {
  require instant >= first_instant(leaps)

  claim timebase.place(timebase.reading_at(instant, leaps), leaps) == instant

  if timebase is :smeared(smear) { smears.instant_survives_smear(smear, instant, leaps) }
}

// Every reading that's accepted is what its clock shows at the instant where it's placed.
pub proof fn reading_survives_placing(timebase: Timebase, reading: Reading, leaps: LeapTable) {
  claim if timebase.place(reading, leaps) returns instant {
    is_same_reading(timebase.reading_at(instant, leaps), reading)
  }

  if timebase is :smeared(smear) and Nanos.of(reading.count.nanos) is not none {
    smears.count_survives_smear(smear, reading.count, leaps)
  }
}

// A reading is placed at the same instant however its fraction is written.
pub proof fn same_readings_place_alike(
  timebase: Timebase,
  a: Reading,
  b: Reading,
  leaps: LeapTable,
) {
  require is_same_reading(a, b)

  claim if timebase.place(a, leaps) returns instant { timebase.place(b, leaps) == instant }

  timeline.same_fractions_have_same_ticks(a.count.rest, b.count.rest, ticks_per_nano)
  if timebase is :smeared(smear) and Nanos.of(a.count.nanos) is not none {
    smears.same_counts_have_same_ticks(smear, a.count, b.count, leaps)
  }
}

// From the start of one day's smear to the start of the next, a smeared clock takes in that day's
// leap evenly over its own hours, and then stops.
pub proof fn smear_is_even(smear: Smear, count: Count, day: Int, leaps: LeapTable) {
  require count.rest.numerator == 0
  require 0 <= smear.progress(count, day) < nanos_per_day

  claim if Timebase.smeared(smear).place(Reading { count }, leaps) returns instant {
    smear.is_even_at(count, day, instant, leaps)
  }

  if Nanos.of(count.nanos) is not none { smears.ticks_are_even(smear, count, day, leaps) }
}

// Outside the hours of a leap's smear, a time in UTC is the same instant on a smeared clock.
pub proof fn smear_is_otherwise_utc(smear: Smear, count: Count, day: Int, leaps: LeapTable) {
  require 0 <= smear.progress(count, day) < nanos_per_day
  require smear.progress(count, day) >= smear.length() or leaps.leap_ending(day) == 0

  claim if Timebase.utc.place(Reading { count }, leaps) returns instant {
    Timebase.smeared(smear).place(Reading { count }, leaps) == instant
  }
}

// A time that isn't provisional is the same under any table that comes out later.
pub proof fn settled_reading_stays(
  timebase: Timebase,
  instant: Instant,
  leaps: LeapTable,
  later: LeapTable,
) {
  require later.continues(leaps)
  require not timebase.is_provisional(instant, leaps)

  claim timebase.reading_at(instant, later) == timebase.reading_at(instant, leaps)

  // The tables agree on every day up to the expiry, and the reading depends on no later one.
  prove every day: i128 {
    if day <= leaps.expiry { later.offset_on(day) == leaps.offset_on(day) }
  } by {
    // The later table only adds entries after the expiry, which leave this day's offset alone.
    offset_stays(leaps, later, day)
  }
}

// So a later table also puts that time at the same instant.
pub proof fn settled_instant_stays(
  timebase: Timebase,
  reading: Reading,
  leaps: LeapTable,
  later: LeapTable,
) {
  require later.continues(leaps)

  claim if timebase.place(reading, leaps) returns instant
      and not timebase.is_provisional(instant, leaps) {
    timebase.place(reading, later) == instant
  }

  if timebase.place(reading, leaps) returns instant
      and not timebase.is_provisional(instant, leaps) {
    reading_survives_placing(timebase, reading, leaps)
    settled_reading_stays(timebase, instant, leaps, later)
    instant_survives_reading(timebase, instant, later)
    same_readings_place_alike(timebase, timebase.reading_at(instant, later), reading, later)
  }
}

// A clock shows a whole second at both ends of each of its seconds, and at no time between them.
proof fn second_is_between_wholes(timebase: Timebase, instant: Instant, leaps: LeapTable) {
  spec second = timebase.second_at(instant, leaps)
  claim every other: Instant {
    if second.start <= other <= second.end {
      timebase.is_whole_at(other, leaps) == (other == second.start or other == second.end)
    }
  }

  prove every other: Instant {
    if second.start <= other < second.end { timebase.second_at(other, leaps) == second }
  } by {
    second_is_shared(timebase, instant, other, leaps)
  }

  // If the next second began any sooner, it would share this one's last tick.
  if Instant.of(second.end) is some(next) and timebase.second_at(next, leaps).start < next {
    second_is_shared(timebase, next, next - 1, leaps)
  }
}

// All the instants in a second agree on where it starts and ends.
proof fn second_is_shared(timebase: Timebase, a: Instant, b: Instant, leaps: LeapTable) {
  require timebase.second_at(a, leaps).start <= b < timebase.second_at(a, leaps).end

  claim timebase.second_at(b, leaps) == timebase.second_at(a, leaps)

  prove timeline.is_steady(
    timebase.reading_at(a, leaps).count,
    timebase.reading_at(b, leaps).count,
    b - a,
  ) by {
    cases timebase
    if timebase is :smeared(smear) { smears.smear_is_steady(smear, a, b, leaps) }
  }
}

pub spec fn is_same_reading(a: Reading, b: Reading) -> Bool {
  timeline.is_same_count(a.count, b.count) and a.is_leap_second == b.is_leap_second
}
