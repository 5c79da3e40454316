// What the text of a time means. This is only for claims, and it shares no code with notation,
// whose parser and printer are proved against it. Each function is none for a text of any other
// form.
import time

// A date and time as it's written: the minutes since 1970 in its own zone, and the nanoseconds into
// that minute, which are 60 seconds or more in a sixty-first second.
pub spec data Stamp { minute: Int, nanos: Int }

pub spec fn is_digits(text: [u8]) -> Bool {
  every c in text { '0' <= c <= '9' }
}

// Such as 059.
pub spec fn number(text: [u8]) -> Int? {
  value = value_of_digits(text, 10)
  if text.size > 0 and is_digits(text) and value < 1 << 64 { value } else { none }
}

// Such as 59.5, in nanoseconds.
pub spec fn seconds(text: [u8]) -> Int? {
  claim if result is some(nanos) { nanos >= 0 }

  whole = number(text.cut('.').0) else return none
  decimals = text.cut('.').1 else return whole * 1_000_000_000
  if not 1 <= decimals.size <= 9 or not is_digits(decimals) { return none }
  whole * 1_000_000_000 + time.fraction_nanos(decimals)
}

// Such as -0.25, in nanoseconds.
pub spec fn signed_seconds(text: [u8]) -> Int? {
  if text.size == 0 or text[0] != '-' { return seconds(text) }
  nanos = seconds(text[1..]) else return none
  -nanos
}

// Such as -1:604799.75, in nanoseconds. The sign covers only the week.
pub spec fn weeks(text: [u8]) -> Int? {
  week = parsed_int(text.cut(':').0) else return none
  rest = text.cut(':').1 else return none
  nanos = seconds(rest) else return none
  if not -(1 << 63) <= week < 1 << 63 or nanos >= 604_800_000_000_000 { return none }
  week * 604_800_000_000_000 + nanos
}

// Such as 23:59:60.5, on the first day of 1970.
pub spec fn clock(text: [u8]) -> Stamp? {
  parts = text.parts(':')
  if parts.size != 3 { return none }
  if parts[0].size != 2 or parts[1].size != 2 or parts[2].cut('.').0.size != 2 { return none }
  hour = number(parts[0]) else return none
  minute = number(parts[1]) else return none
  nanos = seconds(parts[2]) else return none
  if hour >= 24 or minute >= 60 or nanos >= 61_000_000_000 { return none }
  Stamp { minute: hour * 60 + minute, nanos }
}

// Such as 2016-12-31T23:59:60.5, or with a space for the T.
pub spec fn stamp(text: [u8]) -> Stamp? {
  halves = text.cut(if text.has(' ') { ' ' } else { 'T' })
  date = time.parsed_date(halves.0) else return none
  rest = halves.1 else return none
  into_day = clock(rest) else return none
  Stamp { minute: time.epoch_day(date) * 1440 + into_day.minute, nanos: into_day.nanos }
}

// A stamp may end in Z if its zone has no offset.
pub spec fn stamp_in_zone(text: [u8], offset: Int) -> Stamp? {
  stamp(if offset == 0 { text.strip_suffix("Z") else text } else { text })
}

// Such as 4/9ns, as a numerator and a denominator.
pub spec fn fraction(text: [u8]) -> (Int, Int)? {
  ratio = text.strip_suffix("ns") else return none
  numerator = number(ratio.cut('/').0) else return none
  rest = ratio.cut('/').1 else return none
  denominator = number(rest) else return none
  if numerator < denominator < 1 << 63 { (numerator, denominator) } else { none }
}

// What follows whole seconds to add these nanoseconds: a point and digits, or nothing.
pub spec fn is_decimals(text: [u8], nanos: Int) -> Bool {
  if text.size == 0 { return nanos == 0 }
  text[0] == '.'
    and 2 <= text.size <= 10
    and is_digits(text[1..])
    and time.fraction_nanos(text[1..]) == nanos
}

// The text has nothing that could be taken for a zone, a fraction or a provisional mark.
pub spec fn is_bare(text: [u8]) -> Bool {
  every c in text { c is '0'..='9' | '-' | '.' | ':' | 'T' }
}

pub spec fn clock_text(hour: Int, minute: Int, second: Int) -> [u8] {
  zero_padded(hour, 2) + ":" + zero_padded(minute, 2) + ":" + zero_padded(second, 2)
}

// The rest of this file shows that each form, put together from its parts, means what they do.

proof fn padded_reads_back(n: Int) {
  require 0 <= n < 100

  claim zero_padded(n, 2).size == 2 and number(zero_padded(n, 2)) == some(n)
}

proof fn seconds_read_back(whole: [u8], count: Int, decimals: [u8], nanos: Int) {
  require number(whole) == some(count), is_decimals(decimals, nanos)

  claim (whole + decimals).cut('.').0 == whole
  claim seconds(whole + decimals) == some(count * 1_000_000_000 + nanos)
  claim every c in whole + decimals { c is '0'..='9' | '.' }
}

pub proof fn signed_seconds_read_back(count: Int, decimals: [u8], nanos: Int) {
  require 0 <= count < 1 << 64, is_decimals(decimals, nanos)

  spec text = decimal(count) + decimals
  claim signed_seconds(text) == some(count * 1_000_000_000 + nanos) and is_bare(text)
  claim signed_seconds("-" + text) == some(-(count * 1_000_000_000 + nanos)) and is_bare("-" + text)
}

pub proof fn weeks_read_back(week: Int, count: Int, decimals: [u8], nanos: Int) {
  require -(1 << 63) <= week < 1 << 63, 0 <= count < 604_800
  require 0 <= nanos < 1_000_000_000, is_decimals(decimals, nanos)

  spec text = signed_decimal(week) + ":" + decimal(count) + decimals
  claim weeks(text) == some((week * 604_800 + count) * 1_000_000_000 + nanos) and is_bare(text)

  seconds_read_back(decimal(count), count, decimals, nanos)
}

proof fn clock_reads_back(hour: Int, minute: Int, second: Int, decimals: [u8], nanos: Int) {
  require 0 <= hour < 24, 0 <= minute < 60, 0 <= second <= 60
  require 0 <= nanos < 1_000_000_000, is_decimals(decimals, nanos)

  spec text = clock_text(hour, minute, second) + decimals
  claim clock(text)
    == some(Stamp { minute: hour * 60 + minute, nanos: second * 1_000_000_000 + nanos })
  claim is_bare(text)

  padded_reads_back(hour)
  padded_reads_back(minute)
  padded_reads_back(second)
  seconds_read_back(zero_padded(second, 2), second, decimals, nanos)
  last = zero_padded(second, 2) + decimals
  cut_join(zero_padded(hour, 2), ':', zero_padded(minute, 2) + ":" + last)
  parts_three(text, ':')
  prove text.parts(':') == [zero_padded(hour, 2), zero_padded(minute, 2), last]
}

pub proof fn stamp_reads_back(
  date: time.Date,
  hour: Int,
  minute: Int,
  second: Int,
  decimals: [u8],
  nanos: Int,
) {
  require 0 <= hour < 24, 0 <= minute < 60, 0 <= second <= 60
  require 0 <= nanos < 1_000_000_000, is_decimals(decimals, nanos)

  spec text = time.date_text(date) + "T" + clock_text(hour, minute, second) + decimals
  claim is_bare(text)
  claim stamp(text) == some(Stamp {
    minute: time.epoch_day(date) * 1440 + hour * 60 + minute,
    nanos: second * 1_000_000_000 + nanos,
  })

  clock_reads_back(hour, minute, second, decimals, nanos)
  time.date_text_round_trip(date, [])
  cut_join(time.date_text(date), 'T', clock_text(hour, minute, second) + decimals)
}

pub proof fn fraction_reads_back(numerator: Int, denominator: Int) {
  require 0 <= numerator < denominator < 1 << 63

  claim fraction(decimal(numerator) + "/" + decimal(denominator) + "ns")
    == some((numerator, denominator))
}
