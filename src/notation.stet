// How times are written. Every notation ends with seconds, which may have up to nine decimals and
// then a fraction of a nanosecond, as in 59.500005786+83814/86401ns. No time is ever rounded.
part notation_proofs

import time
import ./spelling { Stamp }
import ./timebases { Reading }
import ./timeline { Count, Fraction, nanos_per_day, nanos_per_second }

const decimal_places = 9
const nanos_per_minute = 60 * nanos_per_second
const nanos_per_week = 7 * nanos_per_day

pub type Notation =
  | calendar(time.Offset)  // a date and a time of day, this many minutes east of UTC
  | seconds
  | weeks

// Completes "isn't ..." for a text that doesn't parse.
pub fn Notation.expected(self) -> Str {
  match self {
    :calendar(_) => "a date and time such as 2016-12-31T23:59:59.5"
    :seconds => "a number of seconds such as 1861920035.5"
    :weeks => "a week and under 604800 seconds, such as 1930:16.5"
  }
}

// A reading's whole nanoseconds, and whether it's in a sixty-first second.
spec fn in_utc(stamp: Stamp, offset: Int) -> (Int, Bool) {
  nanos = (stamp.minute - offset) * 60_000_000_000 + stamp.nanos
  if stamp.nanos >= 60_000_000_000 { (nanos - 1_000_000_000, true) } else { (nanos, false) }
}

// The same, for a time in any notation that has no fraction of a nanosecond.
spec fn Notation.whole_in(self, text: [u8]) -> (Int, Bool)? {
  match self {
    :calendar(offset) => if spelling.stamp_in_zone(text, offset) is some(stamp) {
      in_utc(stamp, offset)
    } else {
      none
    }
    :seconds => if spelling.signed_seconds(text) is some(nanos) { (nanos, false) } else { none }
    :weeks => if spelling.weeks(text) is some(nanos) { (nanos, false) } else { none }
  }
}

spec fn rest_in(text: [u8]) -> (Int, Int)? {
  if text.cut('+').1 is some(digits) { spelling.fraction(digits) } else { (0, 1) }
}

pub spec fn Notation.allows(self, text: [u8]) -> Bool {
  @whole_in(text.cut('+').0) is not none and rest_in(text) is not none
}

// The text is a way to write this reading.
pub spec fn Notation.spells(self, text: [u8], reading: Reading) -> Bool {
  (nanos, is_leap_second) = @whole_in(text.cut('+').0) else return false
  (numerator, denominator) = rest_in(text) else return false
  nanos == reading.count.nanos
    and is_leap_second == reading.is_leap_second
    and numerator * reading.count.rest.denominator == reading.count.rest.numerator * denominator
}

pub fn Notation.parse(self, text: Str) -> Reading? {
  claim never panics
  claim (result is not none) == @allows(text)
  claim if result is some(reading) { @spells(text, reading) }

  (whole, fraction) = text.cut('+')
  rest = if fraction is some(digits) { try parse_fraction(digits) } else { Fraction {} }
  (nanos, is_leap_second) = match self {
    :calendar(offset) => try parse_calendar(whole, offset)
    :seconds => (try parse_signed_seconds(whole), false)
    :weeks => (try parse_weeks(whole), false)
  }

  Reading { count: Count { nanos, rest }, is_leap_second }
}

// A date needs a four-digit year. Only a date and time has a sixty-first second, after a sixtieth.
pub spec fn Notation.can_write(self, reading: Reading) -> Bool {
  nanos = reading.count.nanos
  :calendar(offset) =
    self else return timeline.Nanos.of(nanos) is not none and not reading.is_leap_second
  has_four_digit_year(nanos + offset * nanos_per_minute)
    and (not reading.is_leap_second or nanos.floor_mod(60_000_000_000) >= 59_000_000_000)
}

spec fn has_four_digit_year(nanos: Int) -> Bool {
  -719_528 <= nanos.floor_div(nanos_per_day) <= 2_932_896
}

// The reading has to be one that a clock shows at some instant.
pub fn Notation.format(self, reading: Reading) -> Text {
  // With no `)`, the text can't seem to end in the provisional mark, which `Scale.show` may add.
  claim if @can_write(reading) { @spells(result, reading) and not result.has(')') }

  Count { nanos, rest } = reading.count
  whole = match self {
    :calendar(offset) => format_calendar(nanos, offset, reading.is_leap_second)
    :seconds => "{if nanos < 0 { "-" } else { "" }}{nanos.abs() / nanos_per_second}"
    :weeks =>
      "{nanos.floor_div(nanos_per_week)}:{nanos.floor_mod(nanos_per_week) / nanos_per_second}"
  }

  // Only a plain count of seconds has a sign that covers its decimals.
  decimals = (if self is :seconds { nanos.abs() } else { nanos }).floor_mod(nanos_per_second)
  decimals_text = format_decimals(decimals, rest)
  fraction_text = format_fraction(rest)
  proof parts_read_back(self, reading, whole, decimals_text, fraction_text)
  "{whole}{decimals_text}{fraction_text}"
}

// A length of true time, for people to read. Dots stand for any digits past the nanoseconds.
pub fn format_elapsed(ticks: i128) -> Text {
  require ticks >= 0

  Count { nanos, rest } = Count.of(ticks)
  dots = if rest.numerator == 0 { "" } else { "..." }
  "{nanos / nanos_per_second}{format_decimals(nanos % nanos_per_second, rest)}{dots} s"
}

// Returns the nanoseconds since 1970 in UTC, and whether the time is in a sixty-first second.
fn parse_calendar(text: Str, offset: time.Offset) -> (i128, Bool)? {
  claim (result is none) == (spelling.stamp_in_zone(text, offset) is none)
  claim if result is some(found) and spelling.stamp_in_zone(text, offset) is some(stamp) {
    found.0 == in_utc(stamp, offset).0 and found.1 == in_utc(stamp, offset).1
  }

  local = if offset == 0 { text.trim_suffix("Z") } else { text }
  (date_text, clock_text) = local.cut(if local.has(' ') { ' ' } else { 'T' })
  date = try time.Date.parse(date_text)
  [hour, minute, second] = (try clock_text).split(':').list() else return none
  if hour.size != 2 or minute.size != 2 or second.cut('.').0.size != 2 { return none }

  hours = try hour.to_u64()
  minutes = try minute.to_u64()
  var into_minute = try parse_seconds(second)
  if hours > 23 or minutes > 59 or into_minute >= 61 * nanos_per_second { return none }

  is_leap_second = into_minute >= nanos_per_minute
  if is_leap_second { into_minute -= nanos_per_second }
  into_day = (Int(hours) * 60 + Int(minutes) - offset) * nanos_per_minute + into_minute
  (date.day_number() * nanos_per_day + into_day, is_leap_second)
}

fn parse_weeks(text: Str) -> i128? {
  claim result == spelling.weeks(text)

  (week, seconds) = text.cut(':')
  into_week = try parse_seconds(try seconds)
  if into_week >= nanos_per_week { return none }
  (try week.to_int()) * nanos_per_week + into_week
}

fn parse_signed_seconds(text: Str) -> i128? {
  claim result == spelling.signed_seconds(text)

  if text.strip_prefix("-") is some(digits) {
    -(try parse_seconds(digits))
  } else {
    parse_seconds(text)
  }
}

// Returns nanoseconds.
fn parse_seconds(text: Str) -> i128? {
  claim result == spelling.seconds(text)

  (whole, decimals) = text.cut('.')
  nanos = i128(try whole.to_u64()) * nanos_per_second
  digits = decimals else return nanos
  if not 1 <= digits.size <= decimal_places { return none }
  nanos + (try digits.pad_end(decimal_places, '0').to_u64())
}

fn parse_fraction(text: Str) -> Fraction? {
  claim (result is none) == (spelling.fraction(text) is none)
  claim if result is some(rest) {
    spelling.fraction(text) == (rest.numerator, rest.denominator)
  }

  (above, below) = (try text.strip_suffix("ns")).cut('/')
  numerator = try Int.of(try above.to_u64())
  denominator = try Int.of(try (try below).to_u64())
  if numerator < denominator { Fraction { numerator, denominator } } else { none }
}

// Writes as far as the whole seconds.
fn format_calendar(nanos: i128, offset: time.Offset, is_leap_second: Bool) -> Text {
  claim has_four_digit_year(nanos + offset * nanos_per_minute)
  claim result == calendar_text(nanos + offset * nanos_per_minute, is_leap_second)

  local = nanos + offset * nanos_per_minute
  day = time.DayNumber.of(Int(local.floor_div(nanos_per_day)))
    else panic("every instant has a four-digit year")
  seconds = Int(local.floor_mod(nanos_per_day) / nanos_per_second)
  second = seconds % 60 + (if is_leap_second { 1 } else { 0 })
  clock = "{(seconds / 3600).zero_pad(2)}:{(seconds / 60 % 60).zero_pad(2)}:{second.zero_pad(2)}"
  "{time.Date.from_day_number(day)}T{clock}"
}

// Trailing zeros are left out, unless something follows them.
fn format_decimals(nanos: i128, rest: Fraction) -> Text {
  require 0 <= nanos < nanos_per_second

  claim spelling.is_decimals(result, nanos)

  if nanos == 0 and rest.numerator == 0 { return "" }
  var text = ".{Int(nanos).zero_pad(decimal_places)}"
  while rest.numerator == 0 and text.ends_with("0") {
    invariant 1 <= text.size <= 10 and text[0] == '.' and spelling.is_digits(text.bytes[1..])
    invariant time.fraction_nanos(text.bytes[1..]) == nanos

    spec longer = text.bytes[1..]
    _ = text.pop()
    prove (text.bytes[1..] + "000000000")[..9] == (longer + "000000000")[..9]
  }

  text
}

fn format_fraction(rest: Fraction) -> Text {
  claim is_fraction_text(result, rest)

  if rest.numerator == 0 { return "" }
  divisor = rest.numerator.gcd(rest.denominator)
  proof spelling.fraction_reads_back(rest.numerator / divisor, rest.denominator / divisor)
  "+{rest.numerator / divisor}/{rest.denominator / divisor}ns"
}
