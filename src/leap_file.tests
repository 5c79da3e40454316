import time
import ./samples
import ./scales { Scale }
import ./smears { Smear }

fn complaint(text: Str) -> Text {
  _ = parse(text) catch mistake { return mistake.describe("leaps") }
  "accepted"
}

test "the published table has 27 leap seconds" {
  leaps = samples.published_leaps()
  expect leaps.entries.size == 28
  expect leaps.entries[0] == Entry { day: 730, offset: 10 }
  expect leaps.entries[27] == Entry { day: 17_167, offset: 37 }
  expect leaps.expiry == 20_632
}

test "tabs, CR LF, other comments and an expiry at the end are accepted" {
  leaps = parse("#hand made\r\n\r\n2272060800\t10\t# 1 Jan 1972\r\n#@\t2287526400\r\n#\tab cd")
  expect leaps.entries == [Entry { day: 730, offset: 10 }]
  expect leaps.expiry == 909
}

test complaint {
  "2272060800 10"                => "leaps: the table has no expiry line, which starts with #@"
  "#@ 2287785600"                => "leaps: the table has no entries"
  "#@ 2287785600\n#@ 2287785600" => "leaps:2: the table has a second expiry"
  "#@ soon"                      => "leaps:1: expected a whole number of seconds since 1900"
  "#@ 2287785601"                => "leaps:1: 2287785601 isn't a midnight"
  "86400 10"                     => "leaps:1: 86400 isn't in the years 1972 to 9998"
  "2272060800"                   => "leaps:1: expected seconds since 1900, and then TAI-UTC"
  "2272060800 10.5"              => "leaps:1: TAI-UTC must be a whole number from -9999 to 9999"
  "#@ 2272060800\n2287785600 11" => "leaps:2: this entry is later than the table's expiry"
}

test "a table with a line missing or out of place is refused" {
  expect complaint("#@ 3991593600\n2272060800 10\n2303683200 12")
    == "leaps:3: TAI-UTC must differ from the entry before by exactly one second"
  expect complaint("#@ 3991593600\n2287785600 11\n2272060800 10")
    == "leaps:3: this entry isn't later than the one before it"
}

const hashed_lines = "#$\t3913697233\r\n#@\t2287526400\r\n2272060800\t10\r\n"
const hash_ending = "f1e33b65 5af23be9 251a9fa4 6dbb0914"

test "a hash may be in either case, and may leave out leading zeros" {
  first_word = each("0c44f1e6", "c44f1e6", "0C44F1E6")
  expect complaint("{hashed_lines}#h\t{first_word} {hash_ending}\r\n") == "accepted"
}

test "a hash that's wrong or malformed is refused" {
  hash = each("", "ab cd", "1 {hash_ending}", "x {hash_ending}", "0c44f1e6 {hash_ending} 0")
  expect complaint("{hashed_lines}#h {hash}")
    == "leaps:4: the table doesn't match its hash, so it's been damaged or edited"
}

test "a published table can be edited once its #$ and #h lines are taken out" {
  edited = samples.published_file.utf8_lossy().replace("#@ 3991593600", "#@ 4007404800")
  expect complaint(edited).contains("doesn't match its hash")
  kept = edited.lines().filter(line => not line.starts_with("#$") and not line.starts_with("#h"))
  expect parse(kept.join("\n")).expiry == 20_815
}

// The table that a text gives, or none if it's refused.
fn table_in(text: Str) -> LeapTable? {
  parse(text) catch _ { return none }
}

fn is_refused_or_unharmed(damaged: Str, original: LeapTable) -> Bool {
  table_in(damaged) is none or table_in(damaged) == original
}

test "a published table that stops anywhere is refused, or is still the same table" {
  text = samples.published_file.utf8_lossy()
  original = parse(text)
  for size in 0..text.size { expect is_refused_or_unharmed(text[..size], original) }
}

test "a published table that loses any run of lines is refused, or is still the same table" {
  lines = samples.published_file.utf8_lossy().lines()
  original = samples.published_leaps()
  for start in 0..lines.size {
    for end in start + 1..=lines.size {
      damaged = "{lines[..start].join("\n")}\n{lines[end..].join("\n")}"
      expect is_refused_or_unharmed(damaged, original)
    }
  }
}

test "a published table with any one wrong byte is refused, or is still the same table" {
  text = samples.published_file.utf8_lossy()
  original = parse(text)
  wrong = each("0123456789# \r\n".char_list())
  for at in 0..text.size {
    expect is_refused_or_unharmed("{text[..at]}{wrong}{text[at + 1..]}", original)
  }
}

test "a table needs an entry for its expiry just when that's 1 January or 1 July" {
  year = each(1973, 2016, 2100, 9998)
  first = time.Date.of(year, 1, 1) else panic("every year has one")
  for date in first.through(time.Date.of(year, 12, 31) else panic("every year has one")) {
    timestamp = date.start_of_day().seconds() + 2_208_988_800
    is_refused = "{date}".ends_with("-01-01") or "{date}".ends_with("-07-01")
    expect complaint("2272060800 10\n#@ {timestamp}\n")
      .starts_with(if is_refused { "leaps:2: the table leaves open" } else { "accepted" })
    expect complaint("2272060800 10\n#@ {timestamp}\n{timestamp} 11\n") == "accepted"
    expect complaint("#@ {timestamp}\n{timestamp} 11\n") == "accepted"
  }
}

test "a table that leaves a leap open is reported for any other mistake first" {
  for (rest, problem) in [
    ("soon 11", "leaps:3: expected a whole number"),
    ("2303683200 11", "leaps:3: this entry is later"),
    ("#$ 3913697205", "leaps: the table is cut short"),
    ("#h 0", "leaps:3: the table doesn't match its hash"),
  ] {
    expect complaint("#@ 2287785600\n2272060800 10\n{rest}\n").starts_with(problem)
  }
}

type Year = Int where 1973 <= it <= 9998
type DaysEarly = Int where 0 <= it <= 2

fn converted(text: Str, source: Scale, target: Scale, leaps: LeapTable) -> Text {
  target.show(source.read(text, leaps), source, leaps)
}

test "a leap second that ends June or December changes no conversion that had no mark" (
  year: Year,
  is_june: Bool,
  days_early: DaysEarly,
  is_removal: Bool,
  smear: Smear,
) {
  date = time.Date.of(year, if is_june { 7 } else { 1 }, 1) else panic("every month has a 1st")
  midnight = date.start_of_day().seconds()
  timestamp = midnight + 2_208_988_800
  later = parse("#@ {timestamp}\n2272060800 10\n{timestamp} {if is_removal { 9 } else { 11 }}")
  earlier = table_in("#@ {timestamp - days_early * 86_400}\n2272060800 10") else {
    expect days_early == 0
    return
  }

  after = smear.hours * 3600 - smear.lead_seconds
  definition = "smeared before {smear.lead_seconds}s after {after}s"
  smeared = Scale.define("smeared", definition.words().list(), earlier)
  utc = Scale.define("utc", ["civil"], earlier)
  for seconds_before in [2, 3600, 86_399, 86_400, 86_401, 2 * 86_400 + 1] {
    text = time.format(Moment.from_seconds(midnight - seconds_before))
    for (source, target) in [(smeared, utc), (utc, smeared)] {
      shown = converted(text, source, target, earlier)
      expect shown.ends_with(" (provisional)") or converted(text, source, target, later) == shown
    }
  }
}
