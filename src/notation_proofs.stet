// Shows that the pieces that `Notation.format` joins spell the reading that it was given.
part of notation

// A date and time as far as its whole seconds. `local` is in nanoseconds, with the offset added.
spec fn calendar_text(local: Int, is_leap_second: Bool) -> [u8] {
  seconds = local.floor_mod(nanos_per_day) / nanos_per_second
  time.date_text(time.date_of_epoch_day(local.floor_div(nanos_per_day)))
    + "T"
    + spelling.clock_text(seconds / 3600, seconds / 60 % 60, seconds % 60 + Int(is_leap_second))
}

// A time in any notation, as far as its whole seconds.
spec fn Notation.whole_text(self, reading: Reading) -> [u8] {
  nanos = reading.count.nanos
  match self {
    :calendar(offset) => calendar_text(nanos + offset * nanos_per_minute, reading.is_leap_second)
    :seconds => if nanos < 0 {
      "-" + decimal(-nanos / nanos_per_second)
    } else {
      decimal(nanos / nanos_per_second)
    }
    :weeks => signed_decimal(nanos.floor_div(nanos_per_week))
      + ":"
      + decimal(nanos.floor_mod(nanos_per_week) / nanos_per_second)
  }
}

spec fn Notation.decimals_of(self, nanos: Int) -> Int {
  (if self is :seconds and nanos < 0 { -nanos } else { nanos }).floor_mod(nanos_per_second)
}

spec fn is_fraction_text(text: [u8], rest: Fraction) -> Bool {
  if text.size == 0 { return rest.numerator == 0 }
  (numerator, denominator) = spelling.fraction(text[1..]) else return false
  text[0] == '+'
    and not text.has(')')
    and numerator * rest.denominator == rest.numerator * denominator
}

proof fn calendar_reads_back(nanos: Int, offset: Int, is_leap_second: Bool, decimals: [u8]) {
  spec local = nanos + offset * nanos_per_minute

  require has_four_digit_year(local)
  require if is_leap_second { nanos.floor_mod(60_000_000_000) >= 59_000_000_000 }
  require spelling.is_decimals(decimals, nanos.floor_mod(nanos_per_second))

  spec text = calendar_text(local, is_leap_second) + decimals
  claim spelling.is_bare(text)
  claim spelling.stamp(text) is some(stamp) and in_utc(stamp, offset) == (nanos, is_leap_second)

  day = local.floor_div(nanos_per_day)
  seconds = local.floor_mod(nanos_per_day) / nanos_per_second
  time.date_round_trip_from_day(day)
  prove local
    == day * nanos_per_day + seconds * nanos_per_second + nanos.floor_mod(nanos_per_second)
  prove if is_leap_second { seconds % 60 == 59 }
  prove seconds == seconds / 3600 * 3600 + seconds / 60 % 60 * 60 + seconds % 60
  second = seconds % 60 + Int(is_leap_second)
  spelling.stamp_reads_back(
    time.date_of_epoch_day(day),
    seconds / 3600,
    seconds / 60 % 60,
    second,
    decimals,
    nanos.floor_mod(nanos_per_second),
  )
}

proof fn whole_reads_back(notation: Notation, reading: Reading, decimals: [u8]) {
  require notation.can_write(reading)
  require spelling.is_decimals(decimals, notation.decimals_of(reading.count.nanos))

  spec text = notation.whole_text(reading) + decimals
  claim spelling.is_bare(text)
  claim notation.whole_in(text) is some((whole, is_leap_second))
    and whole == reading.count.nanos
    and is_leap_second == reading.is_leap_second

  nanos = reading.count.nanos
  past_second = notation.decimals_of(nanos)
  match notation {
    :calendar(offset) => {
      calendar_reads_back(nanos, offset, reading.is_leap_second, decimals)
      prove not text.ends_with("Z")
    }
    :seconds => spelling.signed_seconds_read_back(
      max(nanos, -nanos) / nanos_per_second,
      decimals,
      past_second,
    )
    :weeks => {
      seconds = nanos.floor_mod(nanos_per_week) / nanos_per_second
      spelling.weeks_read_back(nanos.floor_div(nanos_per_week), seconds, decimals, past_second)
    }
  }
}

proof fn fraction_is_cut_off(bare: [u8], fraction: [u8]) {
  require spelling.is_bare(bare), fraction.size == 0 or fraction[0] == '+'

  claim (bare + fraction).cut('+').0 == bare
  claim (bare + fraction).cut('+').1 == if fraction.size == 0 { none } else { some(fraction[1..]) }
}

proof fn parts_read_back(
  notation: Notation,
  reading: Reading,
  whole: [u8],
  decimals: [u8],
  fraction: [u8],
) {
  require whole == notation.whole_text(reading)
  require spelling.is_decimals(decimals, notation.decimals_of(reading.count.nanos))
  require is_fraction_text(fraction, reading.count.rest)

  spec text = whole + decimals + fraction
  claim if notation.can_write(reading) { notation.spells(text, reading) and not text.has(')') }

  if notation.can_write(reading) {
    whole_reads_back(notation, reading, decimals)
    fraction_is_cut_off(whole + decimals, fraction)
  }
}

// A text spells just one reading, though that one's fraction may be in any terms.
pub proof fn spelled_readings_agree(notation: Notation, text: [u8], a: Reading, b: Reading) {
  require notation.spells(text, a)

  claim notation.spells(text, b) == timebases.is_same_reading(a, b)
}
