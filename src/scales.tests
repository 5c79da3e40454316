import ./samples { leaps_with_removal, published_leaps }
import ./timeline { ticks_per_second }

table Known    | definition: Str {
  utc          | "civil"
  tokyo        | "civil offset +09:00"
  newfoundland | "civil offset -03:30"
  cloud        | "smeared before 12h after 12h"
  late_cloud   | "smeared before 0s after 17h offset +23:59"
  tai          | "atomic epoch 1958-01-01T00:00:00 TAI"
  j2000        | "atomic epoch 2000-01-01T11:59:27.816 TAI"
  gps          | "weeks epoch 1980-01-06T00:00:00 UTC"
}

fn Known.scale(self, leaps: LeapTable) -> Scale {
  Scale.define(@name, @definition.words().list(), leaps)
}

fn convert(text: Str, from: Known, to: Known) -> Text {
  leaps = published_leaps()
  source = from.scale(leaps)
  instant = source.read(text, leaps) catch invalid { return invalid.message }
  to.scale(leaps).show(instant, source, leaps)
}

fn complaint(definition: Str) -> Text {
  leaps = published_leaps()
  _ = Scale.define("x", definition.words().list(), leaps) catch e { return e.message }
  "accepted"
}

test "times convert to their published values" {
  expect convert("2016-12-31T23:59:60", :utc, :gps) == "1930:17"
  expect convert("2016-12-31T23:59:60", :utc, :tai) == "1861920036"
  expect convert("2016-12-31T23:59:60", :utc, :tokyo) == "2017-01-01T08:59:60"
  expect convert("2016-12-31T20:29:60.5", :newfoundland, :cloud) == "2017-01-01T00:00:00"
  expect convert("1024:0", :gps, :utc) == "1999-08-21T23:59:47"
  expect convert("0", :j2000, :utc) == "2000-01-01T11:58:55.816"
}

test "inside a smear, a time keeps its fraction of a nanosecond" {
  smeared = "2016-12-31T23:59:59.500005786+83814/86401ns"
  expect convert("2016-12-31T23:59:60", :utc, :cloud) == smeared
  expect convert(smeared, :cloud, :utc) == "2016-12-31T23:59:60"
}

test "a smear keeps its own hours and its own offset" {
  expect convert("2016-12-31T23:59:59", :utc, :late_cloud) == "2017-01-01T23:58:59"
  expect convert("2017-01-02T08:29:00", :late_cloud, :utc) == "2017-01-01T08:29:59.5"
  expect convert("2017-01-02T16:59:00", :late_cloud, :utc) == "2017-01-01T17:00:00"
}

test "an epoch may be inside a leap second" {
  leaps = published_leaps()
  scale = Scale.define("x", ["atomic", "epoch", "2016-12-31T23:59:60.5", "UTC"], leaps)
  expect scale.read("0.5", leaps) == 1_483_228_837 * ticks_per_second
}

test "a sixty-first second is refused in local time unless it's UTC's" {
  expect convert("2016-12-31T23:59:60", :tokyo, :utc)
    == "'2016-12-31T23:59:60' is a sixty-first second, but the leap table inserts none there"
  expect convert("2016-12-31T23:59:60", :cloud, :utc)
    == "'2016-12-31T23:59:60' is a sixty-first second, which this scale never has"
}

test "a time is provisional if it's beyond the expiry, and either scale is civil" {
  expect convert("2026-06-27T23:59:59.9", :utc, :gps) == "2425:17.9"
  expect convert("2026-06-28T00:00:00", :utc, :gps) == "2425:18 (provisional)"
  expect convert("2425:18", :gps, :cloud) == "2026-06-28T00:00:00 (provisional)"
  expect convert("2425:18", :gps, :tai) == "2161296037"
}

test "a provisional time converts back as it was printed" {
  expect convert(convert("2027-01-07T12:00:00", :utc, :gps), :gps, :utc)
    == "2027-01-07T12:00:00 (provisional)"
}

test "a time in another scale's notation is refused" {
  expect convert("1930:17", :utc, :tai)
    == "'1930:17' isn't a date and time such as 2016-12-31T23:59:59.5"
  expect convert("1930:17", :tai, :utc)
    == "'1930:17' isn't a number of seconds such as 1861920035.5"
}

test "a definition that can't be used is refused" {
  expect complaint(each("", "solar", "atomic", "smeared 24h")).starts_with("expected 'civil'")
  expect complaint("civil offset {each("9", "09:00", "+24:00", "+09:00:30", "+09:00 x")}")
    == "expected the line to end, or an offset such as 'offset +09:00'"
  expect complaint("smeared before -1h after 2h")
    == "'-1h' isn't a length of time such as 90s or 1h30m"
}

test "a smear lasts 1 to 24 whole hours" {
  expect complaint("smeared before 8h30m after 8h30m") == "accepted"
  expect complaint("smeared before {each("0s", "90m", "25h", "1h0.5s")} after 0s")
    == "a smear's two parts must be whole seconds, and add up to 1 to 24 whole hours"
}

test "an epoch has to name one certain instant" {
  for (epoch, problem) in [
    ("1980-01-06 UTC", "isn't a date and time such as 2016-12-31T23:59:59.5"),
    ("1980-01-06T00:00:00 GPS", "must be followed by UTC or TAI"),
    ("1958-01-01T00:00:00 UTC", "is before the leap table begins"),
    ("2030-01-01T00:00:00 UTC", "is beyond the leap table's expiry, so it has to be given in TAI"),
    ("2016-12-31T23:59:60 TAI", "has a leap second, which TAI never has"),
    ("2000-01-01T00:00:00+1/2ns TAI", "isn't a whole nanosecond"),
  ] {
    expect complaint("weeks epoch {epoch}") == "the epoch '{epoch.cut(' ').0}' {problem}"
  }
}

type Hour = Int where -25 <= it <= 25
type Nudge = i128 where -2 * ticks_per_second <= it <= 2 * ticks_per_second

test "any instant near a leap is written so that it reads back" (
  known: Known,
  is_removal: Bool,
  hour: Hour,
  nudge: Nudge,
) {
  leaps = leaps_with_removal()
  midnight = if is_removal { 1_609_459_236 } else { 1_483_228_837 }
  instant = (midnight + hour * 3600) * ticks_per_second + nudge
  scale = known.scale(leaps)
  expect scale.read(scale.write(instant, leaps), leaps) == instant
}

test "the first and last instants can be written in every scale" {
  leaps = published_leaps()
  scale = each(Known.all).scale(leaps)
  instant = each(timebases.first_instant(leaps), 2_932_532 * 86_400 * ticks_per_second - 1)
  expect scale.read(scale.write(instant, leaps), leaps) == instant
}

fn zone_words(offset: time.Offset) -> Text {
  minutes = offset.abs()
  sign = if offset < 0 { "-" } else { "+" }
  "offset {sign}{(minutes / 60).zero_pad(2)}:{(minutes % 60).zero_pad(2)}"
}

// This is written by std, so it shares no code with the program.
fn local_text(unix_seconds: Int, offset: time.Offset) -> Text {
  time.format(Moment.from_seconds(unix_seconds + offset * 60)).trim_suffix(".000Z")
}

type NearMidnight = Int where -90_000 <= it <= 90_000

// A round trip can't see a scale that's defined wrongly, so this says where each time belongs.
test "a smeared scale puts a time where its definition says" (
  smear: Smear,
  offset: time.Offset,
  is_removal: Bool,
  anywhere: NearMidnight,
) {
  leaps = leaps_with_removal()
  (midnight, lag, leap) = if is_removal { (1_609_459_200, 37, -1) } else { (1_483_228_800, 36, 1) }
  before = smear.lead_seconds
  after = smear.hours * 3600 - before
  definition = "smeared before {before}s after {after}s {zone_words(offset)}"
  scale = Scale.define("x", definition.words().list(), leaps)
  for second in [anywhere, -before - 1, -before, 1 - before, 0, after - 1, after, after + 1] {
    absorbed =
      leap * (second + before).clamp(0, before + after) * ticks_per_second / (before + after)
    instant = (midnight + second + lag) * ticks_per_second + absorbed
    expect scale.read(local_text(midnight + second, offset), leaps) == instant
    expect scale.write(instant, leaps) == local_text(midnight + second, offset)
  }
}

test "a civil scale has its leap second when UTC does, and in no other minute" (
  offset: time.Offset,
  anywhere: NearMidnight,
) {
  leaps = published_leaps()
  definition = "civil {zone_words(offset)}"
  scale = Scale.define("x", definition.words().list(), leaps)
  for minute in [anywhere / 60, -2, -1, 0, -1 - offset] {
    start = 1_483_228_800 + minute * 60
    text = local_text(start, offset)
    expect scale.read(text, leaps)
      == (start + (if minute < 0 { 36 } else { 37 })) * ticks_per_second

    sixty_first = "{text.trim_suffix("00")}60"
    if minute == -1 {
      expect scale.read(sixty_first, leaps) == 1_483_228_836 * ticks_per_second
    } else {
      expect scale.read(sixty_first, leaps) fails Invalid { .. }
    }
  }
}

test "a smear's parts aren't cut short to whole seconds" {
  expect complaint("smeared before 12h0.5ns after 12h")
    == "'12h0.5ns' has a part that's finer than a nanosecond"
}
