// Reads the contacts that stations submit as CSV, and places them on the timeline.
import ./columns { Columns, Purpose }
import ./csv_rows { RowReader, filled_line_count }
import ./leaps { LeapTable }
import ./mistakes { Invalid, Mistake }
import ./network { Network, Turnaround, is_printable }
import ./text_files { cut_short }
import ./timeline { Instant }

pub const first_rank = 1
pub const last_rank = 99

pub type Rank = u8 where first_rank <= it <= last_rank

// A locked contact is already in its satellite's command queue, so its times can't change.
pub type Priority = locked | ranked(Rank)

// Where a contact was read. `file` is a position in the command's files, and the first line is 1.
pub data Origin { file: Int, line: Int }

// It takes up its antenna from `start` until just before `end`.
pub data Contact {
  station: Size,           // a position in the network's stations
  antenna: Size,           // a position in the network's antennas
  turnaround: Turnaround,  // the antenna's
  satellite: Text,
  start: Instant,
  end: Instant,
  priority: Priority? = none,
  origin: Origin,
} where start < end

pub fn Contact.is_locked(self) -> Bool { @priority is some(:locked) }

// The contact is at one of the network's stations and antennas, and has that antenna's turnaround.
pub spec fn Contact.belongs_to(self, definitions: Network) -> Bool {
  @station < definitions.stations.size
    and @antenna < definitions.antennas.size
    and @turnaround == definitions.antennas.value_at(@antenna)
}

// These are just the contacts that `parse_row` has returned, in order.
spec fn are_as_parsed(contacts: [Contact]) -> Bool {
  parse_row.calls.size == contacts.size
    and every i, contact in contacts { parse_row.calls[i].result == some(contact) }
}

// A file with mistakes gives no contacts, since checking only some of them could hide a conflict.
pub data Rejected { mistakes: List<Mistake> }

pub fn parse(
  file: [u8],
  definitions: Network,
  leaps: LeapTable,
  purpose: Purpose,
  file_position: Int,
) -> List<Contact> {
  claim if succeeds {
    every contact in result { contact.belongs_to(definitions) }
  }

  claim if succeeds { file.ends_with("\n") }

  // There's a contact for every line that isn't blank, apart from the header, and none is dropped
  // or changed afterward.
  claim if succeeds {
    file.utf8() is some(text) and result.size == text.lines().count(line => not line.is_empty()) - 1
  }

  claim if succeeds { are_as_parsed(result) }

  whole_lines = text_files.whole_lines(file)
  is_cut_short = not file.ends_with("\n")
  if is_cut_short and whole_lines.trim().is_empty() {
    fail Rejected { mistakes: [cut_short(file)] }
  }

  lines = text_files.lines_of(whole_lines)
  var findings = parse_rows(lines, definitions, leaps, purpose, file_position)
  if is_cut_short { findings.mistakes.push(cut_short(file)) }
  if not findings.mistakes.is_empty() { fail Rejected { mistakes: findings.mistakes } }

  // With no mistake, every line was read, and so the whole file is UTF-8.
  prove every line in lines { is_utf8(line) }
  prove whole_lines == file and is_utf8(whole_lines)
  findings.contacts
}

// The good rows' contacts, and all that's wrong with the rest.
data Findings { contacts: List<Contact>, mistakes: List<Mistake> }

spec fn was_read_to_end() -> Bool { RowReader.next_row returned false }

// Carries on after a bad row, but not after a bad header or broken CSV.
fn parse_rows(
  lines: [[u8]],
  definitions: Network,
  leaps: LeapTable,
  purpose: Purpose,
  file_position: Int,
) -> Findings {
  claim every contact in result.contacts { contact.belongs_to(definitions) }
  claim if result.mistakes.is_empty() { was_read_to_end() and are_as_parsed(result.contacts) }
  claim if was_read_to_end() {
    result.contacts.size + result.mistakes.size == filled_line_count(lines) - 1
  }

  claim if was_read_to_end() {
    every line in lines { is_utf8(line) }
  }

  var contacts = List<Contact>(), mistakes = List<Mistake>()
  {
    var reader = RowReader.new(lines)
    columns = Columns.find(reader.header, purpose)
    while reader.next_row() {
      invariant reader.lines == lines
      invariant if mistakes.is_empty() { are_as_parsed(contacts) }

      // Each row so far has given a contact or a mistake.
      invariant contacts.size + mistakes.size == filled_line_count(lines[..reader.line]) - 1

      origin = Origin { file: file_position, line: reader.line }
      contacts.push(parse_row(reader.cells(), columns, origin, definitions, leaps)) catch invalid {
        mistakes.push(invalid.on_line(reader.line))
      }
    }
  } catch mistake {
    mistakes.push(mistake)
  }

  Findings { contacts, mistakes }
}

fn parse_row(
  cells: [Text],
  columns: Columns,
  origin: Origin,
  definitions: Network,
  leaps: LeapTable,
) -> Contact {
  claim if succeeds {
    given = columns.pick(cells)
    result.belongs_to(definitions)
      and definitions.stations.key_at(result.station) == given.station
      and definitions.antennas.key_at(result.antenna) == given.antenna
      and result.satellite == given.satellite
      and result.start == definitions.stations.value_at(result.station).read(given.start, leaps)
      and result.end == definitions.stations.value_at(result.station).read(given.end, leaps)
      and result.priority == parse_priority(given.priority)
  }

  row = columns.pick(cells)
  station = definitions.stations.position(row.station)
    else fail Invalid { message: "the network has no station '{row.station}'" }
  antenna = definitions.antennas.position(row.antenna)
    else fail Invalid { message: "the network has no antenna '{row.antenna}'" }
  if row.satellite.is_empty() or not is_printable(row.satellite) {
    fail Invalid { message: "the satellite's name is empty, or has a control character" }
  }

  scale = definitions.stations.value_at(station)
  start = scale.read(row.start, leaps)
  end = scale.read(row.end, leaps)
  if end <= start {
    fail Invalid { message: "the contact doesn't end after it starts" }
  }

  priority = parse_priority(row.priority)
  if priority is not some(:locked) and columns.has_stray_lock(cells) {
    fail Invalid {
      message: "'locked' is in a column that's ignored: a lock belongs in the 'priority' column",
    }
  }

  turnaround = definitions.antennas.value_at(antenna)
  Contact { station, antenna, turnaround, satellite: row.satellite, start, end, priority, origin }
}

fn parse_priority(text: Str) -> Priority? {
  spec says_locked = text.equals_no_case_ascii("locked")
  claim succeeds
    == (text.is_empty() or says_locked or (text.parse_digits(10) is some(n) and 1 <= n <= 99))

  claim if succeeds { (result is none) == text.is_empty() }
  claim if succeeds { (result is some(:locked)) == says_locked }
  claim if succeeds and result is some(:ranked(rank)) { text.parse_digits(10) == rank }

  if text.is_empty() { return none }
  if text.equals_no_case_ascii("locked") { return :locked }
  if text.parse_digits(10) is some(number) and Rank.of(number) is some(rank) {
    return :ranked(rank)
  }

  fail Invalid { message: "the priority '{text}' isn't a number from 1 to 99 or 'locked'" }
}
