// The one continuous timeline, and exact amounts of time on it.
//
// The timeline is counted in ticks, which are so short that a nanosecond of every clock is a whole
// number of them, even while that clock smears. So no conversion has to round.

pub const nanos_per_second: i128 = 1_000_000_000
pub const nanos_per_day: i128 = 86_400 * nanos_per_second

// This is 3,600 times the least common multiple of 1 to 24, so the seconds in any smear divide it.
pub const ticks_per_nano = 19_275_223_968_000
pub const ticks_per_second: i128 = nanos_per_second * ticks_per_nano

// Ticks since 1970-01-01T00:00:00 TAI, up to the start of the year 9999. Stopping there leaves room
// to write any instant with a four-digit year, whatever a clock's offset.
pub type Instant = i128 where 0 <= it < 2_932_532 * nanos_per_day * ticks_per_nano

// Some 270,000 years either way, which is far more than lies between any instant and any epoch.
pub type Nanos = i128 where -100_000_000 * nanos_per_day <= it <= 100_000_000 * nanos_per_day

// How many ticks one of a clock's nanoseconds lasts. It's `ticks_per_nano` outside a smear.
pub type Pace = Int where ticks_per_nano / 2 <= it <= ticks_per_nano * 2

// A part of one nanosecond, which needn't be in lowest terms.
pub data Fraction { numerator: Int = 0, denominator: Int = 1 } where 0 <= numerator < denominator

// An exact amount of time as a clock counts it. `rest` is added to `nanos`, even a negative one.
pub data Count { nanos: i128, rest: Fraction = Fraction {} }

pub spec fn is_same_fraction(a: Fraction, b: Fraction) -> Bool {
  a.numerator * b.denominator == b.numerator * a.denominator
}

pub spec fn is_same_count(a: Count, b: Count) -> Bool {
  a.nanos == b.nanos and is_same_fraction(a.rest, b.rest)
}

// What a clock at this pace counts in that many ticks.
pub fn Count.of(ticks: i128, pace: Pace = ticks_per_nano) -> Count {
  claim result.rest.denominator == pace
  claim result.nanos * pace + result.rest.numerator == ticks

  rest = Fraction { numerator: Int(ticks.floor_mod(pace)), denominator: pace }
  Count { nanos: ticks.floor_div(pace), rest }
}

// How many ticks a clock at this pace takes to count this. It's none if they aren't a whole number.
pub fn Count.ticks(self, pace: Pace = ticks_per_nano) -> i128? {
  claim if @rest.numerator == 0 { result == @nanos * pace }
  claim if @rest.denominator == pace { result == @nanos * pace + @rest.numerator }
  claim if result is some(ticks) {
    @nanos * pace <= ticks < (@nanos + 1) * pace
      and (ticks - @nanos * pace) * @rest.denominator == @rest.numerator * pace
  }

  scaled = i128(@rest.numerator) * pace
  if scaled % @rest.denominator != 0 { return none }
  @nanos * pace + scaled / @rest.denominator
}

pub fn Count.plus(self, nanos: i128) -> Count { Count { nanos: @nanos + nanos, rest: @rest } }

// Equal fractions of a nanosecond are the same ticks, whether or not they're in lowest terms.
pub proof fn same_fractions_have_same_ticks(a: Fraction, b: Fraction, pace: Pace) {
  require is_same_fraction(a, b)

  claim if a.numerator * pace % a.denominator == 0 {
    b.numerator * pace % b.denominator == 0
      and b.numerator * pace / b.denominator == a.numerator * pace / a.denominator
  }

  ticks = a.numerator * pace / a.denominator

  // Multiply by b's denominator, and then cancel a's.
  if a.numerator * pace % a.denominator == 0 {
    prove ticks * a.denominator == a.numerator * pace
    prove ticks * b.denominator * a.denominator == b.numerator * pace * a.denominator
    prove ticks * b.denominator == b.numerator * pace
  }
}

// For a clock's count, whose fraction is out of the clock's pace.
pub spec fn Count.ticks_into_second(self) -> Int {
  @nanos.floor_mod(1_000_000_000) * @rest.denominator + @rest.numerator
}

// This many ticks later, the clock is still in the same second if it keeps its pace.
pub spec fn Count.is_in_second_after(self, elapsed: Int) -> Bool {
  0 <= @ticks_into_second() + elapsed < 1_000_000_000 * @rest.denominator
}

// A clock that showed `a` shows `b` this many ticks later. Within a second, it has kept its pace.
pub spec fn is_steady(a: Count, b: Count, elapsed: Int) -> Bool {
  if a.is_in_second_after(elapsed) {
    b.rest.denominator == a.rest.denominator
      and b.ticks_into_second() == a.ticks_into_second() + elapsed
  }
}

// Two times in one second are steady, and are on the same side of any whole number of seconds.
pub proof fn one_pace_is_steady(a: i128, b: i128, pace: Pace, seconds: Int) {
  require Count.of(a, pace).is_in_second_after(b - a)

  claim is_steady(Count.of(a, pace), Count.of(b, pace), b - a)
  claim (a < seconds * 1_000_000_000 * pace) == (b < seconds * 1_000_000_000 * pace)
  claim (a < 0) == (b < 0)

  own = Count.of(a, pace).nanos.floor_div(1_000_000_000)
  prove b == own * 1_000_000_000 * pace + Count.of(a, pace).ticks_into_second() + b - a
  prove own * 1_000_000_000 <= Count.of(b, pace).nanos < (own + 1) * 1_000_000_000
}
