// Reads a leap table in the format of leap-seconds.list, which the IERS publishes.
import time
import ./leaps { Entry, LeapTable, Offset, TableDay }
import ./mistakes { Mistake }
import ./sha1
import ./text_files

const seconds_per_day = 86_400
const days_from_1900_to_1970 = 25_567

// Something that was read, and the number of its line.
data Numbered<T> { line: Int, value: T }

// The line has more than spaces and a comment, and isn't the expiry.
pub spec fn has_fields(line: Str) -> Bool {
  not (every c in utf8_chars(line.cut('#').0) { is_blank_char(c) })
    and not line.trim().starts_with("#@")
}

pub fn parse(file: [u8]) -> LeapTable {
  // A leap second that was skipped would put every later civil time a second off.
  claim if succeeds {
    result.entries.size == text_files.decode(file).lines().count(line => has_fields(line))
  }

  // By `scales.unmarked_text_stays`, no table that may follow changes an unmarked time.
  claim if succeeds {
    every later: LeapTable {
      if later.may_follow(result) { later.continues(result) }
    }
  }

  text = text_files.decode(file)
  var found_expiry: Numbered<TableDay>? = none, entries = List<Numbered<Entry>>()
  for index, content in text.lines() {
    invariant entries.size == text.lines()[..index].count(each => has_fields(each))

    line = index + 1

    // Unlike the other tags, this needn't be a whole word, since its number may follow with no
    // space, as in #@3991593600.
    if content.trim().strip_prefix("#@") is some(timestamp) {
      if found_expiry is not none {
        fail Mistake { line, message: "the table has a second expiry" }
      }

      found_expiry = Numbered { line, value: parse_day(timestamp.trim(), line) }
      continue
    }

    (fields, _) = content.cut('#')
    if not fields.is_blank() {
      entries.push(Numbered { line, value: parse_entry(fields, line) })
    }
  }

  expiry = found_expiry
    else fail Mistake { line: none, message: "the table has no expiry line, which starts with #@" }
  leaps = build_table(entries, expiry.value)
  check_hash(text, leaps)
  if leaves_leap_open(leaps) {
    fail Mistake {
      line: expiry.line,
      message: "the table leaves open whether a leap second comes just before its expiry, "
        + "so it needs an entry for that day, or another expiry",
    }
  }

  leaps
}

// Leap seconds come at the end of June or December. One at the very midnight of the expiry would be
// smeared over times before it, which have no mark.
fn leaves_leap_open(leaps: LeapTable) -> Bool {
  date = time.Date.from_day_number(leaps.expiry)
  date.day == 1
    and date.month is 1 | 7
    and not leaps.entries.any(entry => entry.day == leaps.expiry)
}

// A published table gives the time of its update (#$) before its expiry, and ends with a hash (#h),
// so one that's cut short has the first without the second. One that's written by hand has neither.
fn check_hash(text: Str, leaps: LeapTable) {
  updates = lines_tagged("#$", text)
  hashes = lines_tagged("#h", text)
  if hashes.is_empty() and not updates.is_empty() {
    fail Mistake {
      line: none,
      message: "the table is cut short: it has a #$ line, as a published one does, but no #h line",
    }
  }

  expected = hash_of(updates.flat_map(update => update.value), leaps)
  for hash in hashes {
    // They're compared as numbers, since some publishers leave out a word's leading zeros.
    if hash.value.map(word => word.bytes.parse_digits(16))
        != expected.map(word => some(Int(word))) {
      fail Mistake {
        line: hash.line,
        message: "the table doesn't match its hash, so it's been damaged or edited",
      }
    }
  }
}

// The words after the tag, on each line that has it. The tag has to be a whole word, since a
// comment may begin in the same way, as "#hand made" does.
fn lines_tagged(tag: Str, text: Str) -> List<Numbered<List<Str>>> {
  var found = List<Numbered<List<Str>>>()
  for index, content in text.lines() {
    words = content.words().list()
    if words.first() == tag {
      found.push(Numbered { line: index + 1, value: copy words[1..] })
    }
  }

  found
}

// The hash is of all the file's numbers, run together. They're taken from the table, so a number
// that was misread fails the check too.
fn hash_of(updated: [Str], leaps: LeapTable) -> sha1.Digest {
  entries = leaps.entries.map(entry => "{timestamp_of(entry.day)}{entry.offset}")
  sha1.digest("{updated.join("")}{timestamp_of(leaps.expiry)}{entries.join("")}")
}

fn timestamp_of(day: TableDay) -> Int { (day + days_from_1900_to_1970) * seconds_per_day }

fn build_table(entries: [Numbered<Entry>], expiry: TableDay) -> LeapTable {
  claim if succeeds {
    result.entries == entries.map(entry => entry.value) and result.expiry == expiry
  }

  first = entries.first() else fail Mistake { line: none, message: "the table has no entries" }
  var leaps = LeapTable.new(first.value, expiry) catch problem {
    fail Mistake { line: first.line, message: problem.message }
  }

  for entry in entries[1..] {
    leaps.add(entry.value) catch problem {
      fail Mistake { line: entry.line, message: problem.message }
    }
  }

  leaps
}

fn parse_entry(fields: Str, line: Int) -> Entry {
  [timestamp, difference] = fields.words().list()
    else fail Mistake { line, message: "expected seconds since 1900, and then TAI-UTC" }
  day = parse_day(timestamp, line)
  offset = parse_offset(difference)
    else fail Mistake { line, message: "TAI-UTC must be a whole number from -9999 to 9999" }
  Entry { day, offset }
}

fn parse_offset(text: Str) -> Offset? { Offset.of(try text.to_int()) }

fn parse_day(timestamp: Str, line: Int) -> TableDay {
  seconds = timestamp.to_int()
    else fail Mistake { line, message: "expected a whole number of seconds since 1900" }
  if seconds % seconds_per_day != 0 { fail Mistake { line, message: "{seconds} isn't a midnight" } }
  TableDay.of(seconds / seconds_per_day - days_from_1900_to_1970)
    else fail Mistake { line, message: "{seconds} isn't in the years 1972 to 9998" }
}
