// A clock that has no leap seconds, but runs evenly slow or fast for some hours around each.
//
// Its time is divided into cycles of one day, each of which begins where a smear would. A cycle
// lasts as long as the UTC day whose leap it absorbs, and begins a fixed delay after that day does.
import ./leaps { Leap, LeapTable }
import ./timeline {
  Count, Instant, Nanos, Pace, nanos_per_day, nanos_per_second, ticks_per_nano, ticks_per_second,
}

const seconds_per_hour = 3600

// A longer smear could run into the next day's.
pub type Hours = Int where 1 <= it <= 24

// It begins `lead_seconds` before midnight UTC. Both lengths are as the smeared clock counts them.
pub data Smear { hours: Hours, lead_seconds: Int }
  where 0 <= lead_seconds <= hours * seconds_per_hour

// It's none unless both lengths are whole seconds, and they add up to a valid number of hours.
pub fn Smear.from_lengths(before_nanos: Int, after_nanos: Int) -> Smear? {
  require before_nanos >= 0, after_nanos >= 0

  if before_nanos % nanos_per_second != 0 or after_nanos % nanos_per_second != 0 { return none }
  lead_seconds = Int(before_nanos / nanos_per_second)
  seconds = lead_seconds + Int(after_nanos / nanos_per_second)
  if seconds % seconds_per_hour != 0 { return none }
  Smear { hours: try Hours.of(seconds / seconds_per_hour), lead_seconds }
}

// How many nanoseconds the clock has counted since it began to smear the midnight that ends `day`.
pub spec fn Smear.progress(self, count: Count, day: Int) -> Int {
  count.nanos - ((day + 1) * 86_400 - @lead_seconds) * 1_000_000_000
}

pub spec fn Smear.length(self) -> Int { @hours * 3600 * 1_000_000_000 }

// The clock is behind TAI by the offset that `day` had, and by the same share of that day's leap
// second as it has counted of the smear.
pub spec fn Smear.is_even_at(self, count: Count, day: i128, ticks: Int, leaps: LeapTable) -> Bool {
  absorbed = ticks - count.nanos * ticks_per_nano - leaps.offset_on(day) * ticks_per_second
  absorbed * @length()
    == leaps.leap_ending(day) * ticks_per_second * min(@progress(count, day), @length())
}

fn Smear.seconds(self) -> Int { @hours * seconds_per_hour }
fn Smear.nanos(self) -> i128 { @seconds() * nanos_per_second }
fn Smear.delay_nanos(self) -> i128 { nanos_per_day - @lead_seconds * nanos_per_second }

fn Smear.pace(self, leap: Leap) -> Pace {
  // The smear absorbs exactly the leap, with nothing left over from the division.
  claim result * @seconds() == ticks_per_nano * (@seconds() + leap) by { cases @hours }

  ticks_per_nano + leap * (ticks_per_nano / @seconds())
}

// The ticks at which the clock shows `count`, or none if that's between two ticks.
pub fn Smear.ticks_at(self, count: Count, leaps: LeapTable) -> i128? {
  require Nanos.of(count.nanos) is not none

  delayed = count.nanos - @delay_nanos()
  day = Int(delayed.floor_div(nanos_per_day))
  into_cycle = Count { nanos: delayed.floor_mod(nanos_per_day), rest: count.rest }
  elapsed = try @ticks_into_cycle(into_cycle, leaps.leap_ending(day))
  (leaps.midnight(day) + @delay_nanos()) * ticks_per_nano + elapsed
}

// What the clock shows at an instant.
pub fn Smear.count_at(self, instant: Instant, leaps: LeapTable) -> Count {
  delayed = instant - @delay_nanos() * ticks_per_nano
  day = leaps.day_at(delayed.floor_div(ticks_per_nano))
  elapsed = delayed - leaps.midnight(day) * ticks_per_nano
  @count_into_cycle(elapsed, leaps.leap_ending(day)).plus(day * nanos_per_day + @delay_nanos())
}

fn Smear.ticks_into_cycle(self, count: Count, leap: Leap) -> i128? {
  if count.nanos < @nanos() { return count.ticks(@pace(leap)) }
  (try count.ticks()) + leap * ticks_per_second
}

fn Smear.count_into_cycle(self, ticks: i128, leap: Leap) -> Count {
  if ticks < (@seconds() + leap) * ticks_per_second { return Count.of(ticks, @pace(leap)) }
  Count.of(ticks - leap * ticks_per_second)
}

proof fn ticks_survive_cycle(smear: Smear, ticks: i128, leap: Leap) {
  require 0 <= ticks < (86_400 + leap) * ticks_per_second

  claim 0 <= smear.count_into_cycle(ticks, leap).nanos < nanos_per_day
  claim smear.ticks_into_cycle(smear.count_into_cycle(ticks, leap), leap) == ticks
}

proof fn count_survives_cycle(smear: Smear, count: Count, leap: Leap) {
  require 0 <= count.nanos < nanos_per_day

  claim if smear.ticks_into_cycle(count, leap) is some(ticks) {
    0 <= ticks < (86_400 + leap) * ticks_per_second
      and timeline.is_same_count(smear.count_into_cycle(ticks, leap), count)
  }
}

pub proof fn instant_survives_smear(smear: Smear, instant: Instant, leaps: LeapTable) {
  claim Nanos.of(smear.count_at(instant, leaps).nanos) is not none
  claim smear.ticks_at(smear.count_at(instant, leaps), leaps) == instant

  delayed = instant - smear.delay_nanos() * ticks_per_nano
  day = leaps.day_at(delayed.floor_div(ticks_per_nano))
  ticks_survive_cycle(smear, delayed - leaps.midnight(day) * ticks_per_nano, leaps.leap_ending(day))
}

pub proof fn count_survives_smear(smear: Smear, count: Count, leaps: LeapTable) {
  require Nanos.of(count.nanos) is not none

  claim if smear.ticks_at(count, leaps) is some(ticks) and Instant.of(ticks) is some(instant) {
    timeline.is_same_count(smear.count_at(instant, leaps), count)
  }

  delayed = count.nanos - smear.delay_nanos()
  day = delayed.floor_div(nanos_per_day)
  into_cycle = Count { nanos: delayed.floor_mod(nanos_per_day), rest: count.rest }
  count_survives_cycle(smear, into_cycle, leaps.leap_ending(day))
  if smear.ticks_at(count, leaps) is some(ticks) and Instant.of(ticks) is some(instant) {
    prove leaps.day_at((instant - smear.delay_nanos() * ticks_per_nano).floor_div(ticks_per_nano))
      == day
  }
}

proof fn cycle_is_even(smear: Smear, count: Count, leap: Leap, absorbed: Int) {
  require 0 <= count.nanos < nanos_per_day, count.rest.numerator == 0
  require smear.ticks_into_cycle(count, leap) == count.nanos * ticks_per_nano + absorbed

  claim absorbed * smear.length() == leap * ticks_per_second * min(count.nanos, smear.length())
}

pub proof fn ticks_are_even(smear: Smear, count: Count, day: Int, leaps: LeapTable) {
  require Nanos.of(count.nanos) is not none, count.rest.numerator == 0
  require 0 <= smear.progress(count, day) < nanos_per_day

  claim smear.ticks_at(count, leaps) is some(ticks) and smear.is_even_at(count, day, ticks, leaps)

  into_cycle = Count { nanos: smear.progress(count, day), rest: count.rest }
  if smear.ticks_at(count, leaps) is some(ticks) {
    absorbed = ticks - count.nanos * ticks_per_nano - leaps.offset_on(day) * ticks_per_second
    cycle_is_even(smear, into_cycle, leaps.leap_ending(day), absorbed)
  }
}

pub proof fn same_counts_have_same_ticks(smear: Smear, a: Count, b: Count, leaps: LeapTable) {
  require Nanos.of(a.nanos) is not none, timeline.is_same_count(a, b)

  claim if smear.ticks_at(a, leaps) is some(ticks) { smear.ticks_at(b, leaps) == ticks }

  day = (a.nanos - smear.delay_nanos()).floor_div(nanos_per_day)
  timeline.same_fractions_have_same_ticks(a.rest, b.rest, smear.pace(leaps.leap_ending(day)))
  timeline.same_fractions_have_same_ticks(a.rest, b.rest, ticks_per_nano)
}

// No second of the clock's runs past the end of a smear, or out of its cycle.
proof fn cycle_is_steady(smear: Smear, a: i128, b: i128, leap: Leap) {
  require 0 <= a < (86_400 + leap) * ticks_per_second

  spec count = smear.count_into_cycle(a, leap)
  claim if count.is_in_second_after(b - a) {
    0 <= b < (86_400 + leap) * ticks_per_second
      and timeline.is_steady(count, smear.count_into_cycle(b, leap), b - a)
  }

  if count.is_in_second_after(b - a) and a < (smear.seconds() + leap) * ticks_per_second {
    timeline.one_pace_is_steady(a, b, smear.pace(leap), smear.seconds())
  } else if count.is_in_second_after(b - a) {
    prove b >= (smear.seconds() + leap) * ticks_per_second
  }
}

pub proof fn smear_is_steady(smear: Smear, a: Instant, b: Instant, leaps: LeapTable) {
  claim timeline.is_steady(smear.count_at(a, leaps), smear.count_at(b, leaps), b - a)

  delay = smear.delay_nanos() * ticks_per_nano
  day = leaps.day_at((a - delay).floor_div(ticks_per_nano))
  start = leaps.midnight(day) * ticks_per_nano + delay
  cycle_is_steady(smear, a - start, b - start, leaps.leap_ending(day))
  if 0 <= b - start < (86_400 + leaps.leap_ending(day)) * ticks_per_second {
    prove leaps.day_at((b - delay).floor_div(ticks_per_nano)) == day
  }
}
