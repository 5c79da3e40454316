import ./timeline { Instant, ticks_per_nano, ticks_per_second }

const utc = Notation.calendar(0)
const tokyo = Notation.calendar(9 * 60)

fn nanos_of(notation: Notation, text: Str) -> i128? { (try notation.parse(text)).count.nanos }

fn rewritten(notation: Notation, text: Str) -> Text? { notation.format(try notation.parse(text)) }

test nanos_of {
  utc, "2017-01-01T00:00:00"             => 1_483_228_800_000_000_000
  utc, "2016-12-31T23:59:60.25"          => 1_483_228_799_250_000_000
  tokyo, "2017-01-01T09:00:00.000000001" => 1_483_228_800_000_000_001
  Notation.seconds, "-1.05"              => -1_050_000_000
  Notation.weeks, "2:0.5"                => 1_209_600_500_000_000
  Notation.weeks, "-1:604799.75"         => -250_000_000
}

test rewritten {
  utc, "2016-12-31 23:59:60.50Z"   => "2016-12-31T23:59:60.5"
  utc, "2016-02-29T00:00:09+2/6ns" => "2016-02-29T00:00:09.000000000+1/3ns"
  tokyo, "2017-01-01T08:59:60"     => "2017-01-01T08:59:60"
  Notation.seconds, "0100.000"     => "100"
  Notation.seconds, "-0.25+1/2ns"  => "-0.250000000+1/2ns"
  Notation.weeks, "-1:604799.75"   => "-1:604799.75"
}

test "a malformed date and time is refused" {
  expect utc.parse(each("", "2016-12-31", "2015-02-29T00:00:00", "2016-12-31T23:59")) is none
  clock = each("24:00:00", "23:60:00", "23:59:61", "3:59:59", "23:59:5", "23:59:-1", "23:59:059")
  expect utc.parse("2016-12-31T{clock}") is none
}

test "a zone that isn't the scale's is refused, and not ignored" {
  expect tokyo.parse("2016-12-31T12:00:00Z") is none
  expect utc.parse("2016-12-31T12:00:00{each("+09:00", "-05:00", ".5-05")}") is none
}

test "malformed seconds are refused, and so are any that would have to be rounded" {
  text = each("", "1.", ".5", "1e3", "--1", "1.0000000001", "1+1/1ns", "1+0/0ns", "1+1/3", "1.-5")
  expect Notation.seconds.parse(text) is none
}

test "a week has 604800 seconds" {
  expect Notation.weeks.parse(each("1930", "1930:604800", "1930:-1", "1930.5:0", ":5")) is none
}

test "what's written reads back the same" (notation: Notation, instant: Instant) {
  count = Count.of(instant - 20 * ticks_per_second)
  back = notation.parse(notation.format(Reading { count })) else panic("it didn't parse")
  expect back.count.ticks() == count.ticks() and not back.is_leap_second
}

test format_elapsed {
  0                          => "0 s"
  ticks_per_second * 241 / 2 => "120.5 s"
  ticks_per_second * 120 - 1 => "119.999999999... s"
  ticks_per_nano / 2         => "0.000000000... s"
}
