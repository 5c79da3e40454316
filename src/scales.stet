// A time scale is a way to keep time together with a way to write it.
import time
import ./leaps { LeapTable }
import ./lengths { parse_length }
import ./mistakes { Invalid }
import ./notation { Notation }
import ./smears { Smear }
import ./spelling { Stamp }
import ./timebases { Epoch, Timebase }
import ./timeline { Count, Instant }

const provisional_mark = " (provisional)"

pub data Scale { name: Text, definition: Text, timebase: Timebase, notation: Notation }
  where (timebase is :atomic_since(_)) != (notation is :calendar(_))

// The smear begins this long before midnight, and ends this long after it.
spec fn is_smear_of(smear: Smear, before: Str, after: Str) -> Bool {
  time.parsed_duration(before) == some(smear.lead_seconds * 1_000_000_000)
    and time.parsed_duration(after) == some(smear.length() - smear.lead_seconds * 1_000_000_000)
}

// The notation has the offset that ends a definition, or no offset if there are no such words.
spec fn is_zone_of(notation: Notation, words: [Str]) -> Bool {
  :calendar(offset) = notation else return false
  if words.size == 0 { return offset == 0 }
  words.size == 2 and is_offset_of(offset, words[1])
}

spec fn is_offset_of(offset: Int, text: [u8]) -> Bool {
  if text.size == 0 { return false }
  clock = time.TimeOfDay.parse(text[1..]) else return false
  minutes = clock.hour * 60 + clock.minute
  (text[0] == '+' and offset == minutes) or (text[0] == '-' and offset == -minutes)
}

// Reads a definition, such as "weeks epoch 1980-01-06T00:00:00 UTC", that's been split into words.
pub fn Scale.define(name: Str, words: [Str], leaps: LeapTable) -> Scale {
  // The scale has all that its words say. A round trip would work even if it didn't.
  claim if succeeds and words is ["civil", ..] {
    result.timebase is :utc and is_zone_of(result.notation, words[1..])
  }

  claim if succeeds and words is ["smeared", "before", before, "after", after, ..] {
    result.timebase is :smeared(smear)
      and is_smear_of(smear, before, after)
      and is_zone_of(result.notation, words[5..])
  }

  claim if succeeds and words is ["atomic", ..] { result.notation is :seconds }
  claim if succeeds and words is ["weeks", ..] { result.notation is :weeks }
  claim if succeeds and words is ["atomic" | "weeks", "epoch", text, basis] {
    result.timebase is :atomic_since(epoch)
      and Notation.calendar(0).parse(text) is some(reading)
      and if basis == "UTC" {
        Timebase.utc.place(reading, leaps) == epoch * timeline.ticks_per_nano
      } else {
        reading.count.nanos == epoch
          and reading.count.rest.numerator == 0
          and not reading.is_leap_second
      }
  }

  (timebase, notation) = match words {
    ["civil", ..] => (Timebase.utc, parse_zone(words[1..]))
    ["smeared", "before", before, "after", after, ..] =>
      (Timebase.smeared(parse_smear(before, after)), parse_zone(words[5..]))
    ["atomic", "epoch", epoch, basis] =>
      (Timebase.atomic_since(parse_epoch(epoch, basis, leaps)), Notation.seconds)
    ["weeks", "epoch", epoch, basis] =>
      (Timebase.atomic_since(parse_epoch(epoch, basis, leaps)), Notation.weeks)
    else => fail Invalid {
      message: "expected 'civil', 'smeared before LENGTH after LENGTH', "
        + "'atomic epoch TIME UTC|TAI' or 'weeks epoch TIME UTC|TAI'",
    }
  }

  Scale { name, definition: words.join(" "), timebase, notation }
}

pub spec fn unmarked(text: [u8]) -> [u8] { text.strip_suffix(" (provisional)") else text }

// The date and time that a text gives, with the scale's offset taken away.
pub spec fn Scale.utc_stamp(self, text: [u8]) -> Stamp? {
  :calendar(offset) = @notation else return none
  local = spelling.stamp_in_zone(unmarked(text).cut('+').0, offset) else return none
  Stamp { minute: local.minute - offset, nanos: local.nanos }
}

// Reads anything that `show` writes. A mark is ignored, since the leap table decides that.
pub fn Scale.read(self, text: Str, leaps: LeapTable) -> Instant {
  claim never panics

  // A time whose seconds are written as 60 is accepted where the table inserts a second, and
  // nowhere else. Only a fraction of a nanosecond, after a +, can have it refused there.
  claim if @utc_stamp(text) is some(stamp) and stamp.nanos >= 60 * 1_000_000_000 {
    is_inserted = @timebase is :utc
      and stamp.minute.floor_mod(1440) == 1439
      and leaps.lists(stamp.minute.floor_div(1440), 1)
    if succeeds { is_inserted } else { not is_inserted or text.has('+') }
  }

  claim if succeeds and @notation is :calendar(_) { @utc_stamp(text) is not none }

  // A civil time is behind atomic time by the table's offset for its day in UTC.
  claim if succeeds and @timebase is :utc and @utc_stamp(text) is some(stamp) {
    seconds = stamp.minute * 60 + leaps.offset_on(stamp.minute.floor_div(1440))
    result / timeline.ticks_per_nano == seconds * 1_000_000_000 + stamp.nanos
  }

  reading = @notation.parse(text.trim_suffix(provisional_mark))
    else fail Invalid { message: "'{text}' isn't {@notation.expected()}" }
  @timebase.place(reading, leaps) catch refusal {
    fail Invalid { message: "'{text}' {refusal.message}" }
  }
}

pub fn Scale.write(self, instant: Instant, leaps: LeapTable) -> Text {
  // The provisional mark ends in a `)`, so a time with none can't be taken for one that's marked.
  claim @notation.spells(result, @timebase.reading_at(instant, leaps)) and not result.has(')')

  reading = @timebase.reading_at(instant, leaps)
  prove @notation.can_write(reading)
  @notation.format(reading)
}

// Whether a leap second that isn't yet announced could change a time that was given in `source`
// and is shown in this scale.
pub fn Scale.is_provisional(self, instant: Instant, source: Scale, leaps: LeapTable) -> Bool {
  @timebase.is_provisional(instant, leaps) or source.timebase.is_provisional(instant, leaps)
}

// Writes a time that was given in `source`, and marks it if it's provisional.
pub fn Scale.show(self, instant: Instant, source: Scale, leaps: LeapTable) -> Text {
  claim never panics
  claim unmarked(result) == @write(instant, leaps)

  // It's marked from the table's expiry on, unless both scales are atomic.
  claim result.ends_with(" (provisional)") == {
    is_atomic = @timebase is :atomic_since(_) and source.timebase is :atomic_since(_)
    not is_atomic and Timebase.utc.reading_at(instant, leaps).day() >= leaps.expiry
  }

  prove Timebase.utc.is_provisional(instant, leaps)
    == (Timebase.utc.reading_at(instant, leaps).day() >= leaps.expiry)
  mark = if @is_provisional(instant, source, leaps) { provisional_mark } else { "" }
  "{@write(instant, leaps)}{mark}"
}

fn parse_zone(words: [Str]) -> Notation {
  if words.is_empty() { return :calendar(0) }
  if words is ["offset", text] and parse_offset(text) is some(offset) { return :calendar(offset) }
  fail Invalid { message: "expected the line to end, or an offset such as 'offset +09:00'" }
}

fn parse_offset(text: Str) -> time.Offset? {
  is_west = text.starts_with("-")
  digits = try text.strip_prefix(if is_west { "-" } else { "+" })
  if digits.size != "HH:MM".size { return none }
  clock = try time.TimeOfDay.parse(digits)
  minutes = clock.hour * 60 + clock.minute
  if is_west { -minutes } else { minutes }
}

fn parse_smear(before: Str, after: Str) -> Smear {
  Smear.from_lengths(parse_length(before), parse_length(after)) else fail Invalid {
    message: "a smear's two parts must be whole seconds, and add up to 1 to 24 whole hours",
  }
}

fn parse_epoch(text: Str, basis: Str, leaps: LeapTable) -> Epoch {
  calendar = Notation.calendar(0)
  reading = calendar.parse(text) else fail bad_epoch(text, "isn't {calendar.expected()}")
  if reading.count.rest.numerator != 0 { fail bad_epoch(text, "isn't a whole nanosecond") }
  nanos = match basis {
    "TAI" if reading.is_leap_second =>
      fail bad_epoch(text, "has a leap second, which TAI never has")
    "TAI" => reading.count.nanos
    "UTC" => {
      instant = Timebase.utc.place(reading, leaps) catch refusal {
        fail bad_epoch(text, refusal.message)
      }

      // Otherwise every time in this scale would be provisional.
      if Timebase.utc.is_provisional(instant, leaps) {
        fail bad_epoch(text, "is beyond the leap table's expiry, so it has to be given in TAI")
      }

      Count.of(instant).nanos
    }
    else => fail bad_epoch(text, "must be followed by UTC or TAI")
  }

  Epoch.of(nanos) else panic("an epoch has a four-digit year")
}

fn bad_epoch(text: Str, problem: Str) -> Invalid {
  Invalid { message: "the epoch '{text}' {problem}" }
}

// Every instant can be shown in every scale, as text that's read as that same instant.
pub proof fn instant_survives_text(
  scale: Scale,
  source: Scale,
  instant: Instant,
  leaps: LeapTable,
) {
  require instant >= timebases.first_instant(leaps)

  claim scale.read(scale.show(instant, source, leaps), leaps) == instant

  shown = scale.timebase.reading_at(instant, leaps)
  timebases.instant_survives_reading(scale.timebase, instant, leaps)
  text = scale.show(instant, source, leaps).trim_suffix(provisional_mark)
  prove text == scale.write(instant, leaps)
  if scale.notation.parse(text) is some(parsed) {
    notation.spelled_readings_agree(scale.notation, text, shown, parsed)
    timebases.same_readings_place_alike(scale.timebase, shown, parsed, leaps)
  }
}

// A time that's converted to any scale and back is written as the same reading that it was given
// as.
pub proof fn text_survives_conversion(source: Scale, target: Scale, text: Str, leaps: LeapTable) {
  claim if source.read(text, leaps) returns instant {
    there = target.show(instant, source, leaps)
    back = source.show(target.read(there, leaps), target, leaps)
    source.notation.parse(text.trim_suffix(provisional_mark)) is some(given)
      and source.notation.spells(unmarked(back), given)
  }

  if source.read(text, leaps) returns instant {
    instant_survives_text(target, source, instant, leaps)
    if source.notation.parse(text.trim_suffix(provisional_mark)) is some(given) {
      timebases.reading_survives_placing(source.timebase, given, leaps)
      shown = source.timebase.reading_at(instant, leaps)
      notation.spelled_readings_agree(source.notation, source.write(instant, leaps), shown, given)
    }
  }
}

// A time that's printed with no mark is converted just the same under any later table.
pub proof fn unmarked_text_stays(
  source: Scale,
  target: Scale,
  text: Str,
  leaps: LeapTable,
  later: LeapTable,
) {
  require later.continues(leaps)

  claim if source.read(text, leaps) returns instant
      and not target.show(instant, source, leaps).ends_with(" (provisional)") {
    source.read(text, later) == instant
      and target.write(instant, later) == target.write(instant, leaps)
  }

  if source.notation.parse(text.trim_suffix(provisional_mark)) is some(given) {
    timebases.settled_instant_stays(source.timebase, given, leaps, later)
  }

  if source.read(text, leaps) returns instant
      and not target.is_provisional(instant, source, leaps) {
    timebases.settled_reading_stays(target.timebase, instant, leaps, later)
  }
}

// Nor can a later table move a scale's epoch, which would change all of its times.
pub proof fn epoch_stays(text: Str, basis: Str, leaps: LeapTable, later: LeapTable) {
  require later.continues(leaps)

  claim if parse_epoch(text, basis, leaps) returns epoch {
    if parse_epoch(text, basis, later) returns later_epoch { later_epoch == epoch }
  }

  if Notation.calendar(0).parse(text) is some(reading) {
    timebases.settled_instant_stays(:utc, reading, leaps, later)
  }
}
