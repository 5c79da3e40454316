// The leap second table: how long each UTC day is, and where it lies in atomic time.
// Days are counted from 1970-01-01, and atomic nanoseconds from the start of that day in TAI.
import time
import ./timeline { Nanos, nanos_per_day, nanos_per_second }

// From 1972, when leap seconds began, to the end of 9998.
pub type TableDay = Int where 730 <= it < 2_932_532

// TAI minus UTC, in seconds.
pub type Offset = Int where -9999 <= it <= 9999

// The seconds that a day gains at its end.
pub type Leap = Int where -1 <= it <= 1

// `offset` applies from the start of `day`.
pub data Entry { day: TableDay, offset: Offset }

pub type LeapTable { pub readonly entries: List<Entry>, pub readonly expiry: TableDay }
  claim @entries.size > 0
  claim every entry in @entries { entry.day <= @expiry }
  claim every j in 0..@entries.size {
    every i in 0..j { @entries[i].day < @entries[j].day }
  }
  claim every i in 1..@entries.size { -1 <= @entries[i].offset - @entries[i - 1].offset <= 1 }

pub table EntryProblem | message: Str {
  out_of_order         | "this entry isn't later than the one before it"
  not_one_second       | "TAI-UTC must differ from the entry before by exactly one second"
  after_expiry         | "this entry is later than the table's expiry"
}

pub fn LeapTable.new(first: Entry, expiry: TableDay) -> LeapTable {
  if first.day > expiry { fail EntryProblem.after_expiry }
  LeapTable { entries: [first], expiry }
}

pub fn LeapTable.add(edit self, entry: Entry) {
  claim @entries == if succeeds { old @entries + [entry] } else { old @entries }

  last = @entries[@entries.size - 1]
  if entry.day <= last.day { fail EntryProblem.out_of_order }
  if (entry.offset - last.offset).abs() != 1 { fail EntryProblem.not_one_second }
  if entry.day > @expiry { fail EntryProblem.after_expiry }
  @entries.push(entry)
}

// The table lists a change of `leap` seconds at the midnight that ends `day`.
pub spec fn LeapTable.lists(self, day: Int, leap: Int) -> Bool {
  any i in 1..@entries.size {
    @entries[i].day == day + 1 and @entries[i].offset == @entries[i - 1].offset + leap
  }
}

// The position of the entry that's in force on a day, or of the first if the day is before it.
fn LeapTable.position_on(self, day: i128) -> Int {
  claim 0 <= result < @entries.size
  claim every i in 1..@entries.size { (@entries[i].day <= day) == (i <= result) }

  max(@entries.partition_point(entry => entry.day <= day) - 1, 0)
}

pub fn LeapTable.offset_on(self, day: i128) -> Offset {
  // Each entry is in force from its own day until the next entry's.
  claim every i, entry in @entries {
    if entry.day <= day and (i == @entries.size - 1 or day < @entries[i + 1].day) {
      result == entry.offset
    }
  }

  @entries[@position_on(day)].offset
}

pub fn LeapTable.leap_ending(self, day: i128) -> Leap {
  claim (result == 1) == @lists(day, 1)
  claim (result == -1) == @lists(day, -1)

  @offset_on(day + 1) - @offset_on(day)
}

// The atomic nanosecond at which a UTC day begins.
pub fn LeapTable.midnight(self, day: Int) -> i128 {
  day * nanos_per_day + @offset_on(day) * nanos_per_second
}

// The UTC day that an atomic nanosecond falls in.
pub fn LeapTable.day_at(self, atomic_nanos: Nanos) -> Int {
  claim @midnight(result) <= atomic_nanos < @midnight(result + 1)

  // An offset is far less than a day, so the day in TAI is off by one at most.
  day = Int(atomic_nanos.floor_div(nanos_per_day))
  if atomic_nanos < @midnight(day) { return day - 1 }
  if atomic_nanos >= @midnight(day + 1) { return day + 1 }
  day
}

// This table has the earlier one's entries, and only adds leaps that come after its expiry.
pub spec fn LeapTable.continues(self, earlier: LeapTable) -> Bool {
  earlier.entries.is_prefix_of(@entries)
    and every i in earlier.entries.size..@entries.size { @entries[i].day > earlier.expiry }
}

// This table has the earlier one's entries, and adds only leaps that the earlier one's author may
// not have known of: any after its expiry, or one that ends June or December at that very midnight.
pub spec fn LeapTable.may_follow(self, earlier: LeapTable) -> Bool {
  earlier.entries.is_prefix_of(@entries) and every i in earlier.entries.size..@entries.size {
    date = time.Date.from_day_number(@entries[i].day)
    @entries[i].day > earlier.expiry
      or (@entries[i].day == earlier.expiry and date.day == 1 and date.month % 6 == 1)
  }
}

pub proof fn offset_stays(earlier: LeapTable, later: LeapTable, day: i128) {
  require later.continues(earlier), day <= earlier.expiry

  claim later.offset_on(day) == earlier.offset_on(day)
}
