// Reads the contacts that stations submit as CSV, and places them on the timeline.
import csv
import unicode
import ./leaps { LeapTable }
import ./mistakes { Invalid, Mistake }
import ./network { Network, Turnaround, is_printable }
import ./text_files { cut_short, not_utf8 }
import ./timeline { Instant }

const columns: [Str; 5] = ["station", "antenna", "satellite", "start", "end"]

// 1 is first.
pub type Rank = u8 where 1 <= it <= 99

// A locked contact is already in its satellite's command queue, so its times can't change.
pub type Priority = locked | ranked(Rank)

// What to do with a file's `priority` column, if it has one, and with a lock in any other column.
pub type Priorities = ignored | used

// Where a contact was read. `file` is a position in the command's files, and the first line is 1.
pub data Origin { file: Int, line: Int }

// It takes up its antenna from `start` until just before `end`.
pub data Contact {
  station: Size,           // a position in the network's stations
  antenna: Size,           // a position in the network's antennas
  turnaround: Turnaround,  // the antenna's
  satellite: Text,
  start: Instant,
  end: Instant,
  priority: Priority? = none,
  origin: Origin,
} where start < end

pub fn Contact.is_locked(self) -> Bool { @priority is some(:locked) }

// The contact is at one of the network's stations and antennas, and has that antenna's turnaround.
pub spec fn Contact.belongs_to(self, definitions: Network) -> Bool {
  @station < definitions.stations.size
    and @antenna < definitions.antennas.size
    and @turnaround == definitions.antennas.value_at(@antenna)
}

spec fn filled_line_count(lines: [[u8]]) -> Int { lines.count(line => not line.is_empty()) }

// These are just the contacts that `parse_row` has returned, in order.
spec fn are_as_parsed(contacts: [Contact]) -> Bool {
  parse_row.calls.size == contacts.size
    and every i, contact in contacts { parse_row.calls[i].result == some(contact) }
}

// A file with mistakes gives no contacts, since checking only some of them could hide a conflict.
pub data Rejected { mistakes: List<Mistake> }

pub fn parse(
  file: [u8],
  definitions: Network,
  leaps: LeapTable,
  priorities: Priorities = :ignored,
  file_position: Int = 0,
) -> List<Contact> {
  claim if succeeds {
    every contact in result { contact.belongs_to(definitions) }
  }

  claim if succeeds { file.ends_with("\n") }

  // There's a contact for every line that isn't blank, apart from the header, and none is dropped
  // or changed afterward.
  claim if succeeds {
    file.utf8() is some(text) and result.size == text.lines().count(line => not line.is_empty()) - 1
  }

  claim if succeeds { are_as_parsed(result) }

  whole_lines = text_files.whole_lines(file)
  is_cut_short = not file.ends_with("\n")
  if is_cut_short and whole_lines.trim().is_empty() {
    fail Rejected { mistakes: [cut_short(file)] }
  }

  var mistakes = List<Mistake>()
  contacts = parse_rows(
    text_files.lines_of(whole_lines),
    definitions,
    leaps,
    priorities,
    file_position,
    edit mistakes,
  ) catch mistake {
    mistakes.push(mistake)
    []
  }

  if is_cut_short { mistakes.push(cut_short(file)) }
  if not mistakes.is_empty() { fail Rejected { mistakes } }
  contacts
}

// Returns the good rows' contacts, and adds a mistake for each of the other rows.
fn parse_rows(
  lines: [[u8]],
  definitions: Network,
  leaps: LeapTable,
  priorities: Priorities,
  file_position: Int,
  edit mistakes: List<Mistake>,
) -> List<Contact> {
  claim if succeeds {
    every contact in result { contact.belongs_to(definitions) }
  }

  claim if succeeds {
    result.size + mistakes.size == filled_line_count(lines) - 1 + old mistakes.size
  }

  claim if succeeds and mistakes.is_empty() { are_as_parsed(result) }
  claim if succeeds {
    every line in lines { is_utf8(line) }
  }

  var reader = csv.line_reader(','), contacts = List<Contact>()
  reader.max_row_bytes = Size.largest()
  header_at = lines.find_where(line => not line.is_empty()) else fail missing_column(columns[0])
  header = read_header(edit reader, lines, header_at)
  positions = find_columns(header)
  priority_at = if priorities is :used { header.find("priority") } else { none }
  for at in header_at + 1..lines.size {
    // Each row so far has given a contact or a mistake.
    invariant contacts.size + mistakes.size
      == filled_line_count(lines[..at]) - 1 + old mistakes.size
    invariant every line in lines[..at] { is_utf8(line) }

    if lines[at].is_empty() { continue }
    read_cells(edit reader, lines, at)
    if reader.row.size != header.size { fail broken_csv(at, :wrong_cell_count) }
    row = positions.map(position => reader.row[position].trim())
    priority = if priority_at is some(position) { reader.row[position].trim() } else { "" }
    origin = Origin { file: file_position, line: at + 1 }
    contact = parse_row(row, priority, origin, definitions, leaps) catch invalid {
      mistakes.push(invalid.on_line(at + 1))
      continue
    }

    if priorities is :used and not contact.is_locked() and has_lock_cell(reader.row, positions) {
      mistakes.push(stray_lock(at))
    } else {
      contacts.push(contact)
    }
  }

  contacts
}

// Whether a cell says `locked`, other than those at `positions`, where it would just be a name.
// No-break spaces are trimmed too, since they can't be seen and a missed lock costs a pass.
fn has_lock_cell(cells: [Text], positions: [Int]) -> Bool {
  for position, cell in cells {
    if not positions.has(position) and unicode.trim(cell).equals_no_case_ascii("locked") {
      return true
    }
  }

  false
}

// Reads the line at `at` into `reader.row`. CSV would let a quoted cell go on to later lines, but
// then two stray quotes could hide the contacts between them.
fn read_cells(edit reader: csv.LineReader, lines: [[u8]], at: Int) {
  if lines[at].utf8() is none { fail not_utf8(at + 1) }
  match reader.add_line(lines[at]) {
    :row if not lines[at].has('\r') => {}
    :invalid(kind) => fail broken_csv(at, kind)
    :need_input if not lines[at + 1..].any(line => line.has('"')) =>
      fail broken_csv(at, :unclosed_quote)
    else => fail Mistake {
      line: at + 1,
      message: "a cell spans lines, and a stray quote may be why",
    }
  }
}

// Returns the columns' names, trimmed and in lower case.
fn read_header(edit reader: csv.LineReader, lines: [[u8]], at: Int) -> List<Text> {
  read_cells(edit reader, lines, at)
  header = reader.row.map(name => name.trim().lower_ascii())
  names = header.filter(name => not name.is_empty())
  if Set.of(names).size < names.size { fail broken_csv(at, :duplicate_column) }
  header
}

fn broken_csv(at: Int, kind: csv.ErrorKind) -> Mistake {
  Mistake { line: at + 1, message: "{kind.message()}" }
}

fn stray_lock(at: Int) -> Mistake {
  Mistake {
    line: at + 1,
    message: "'locked' is in a column that's ignored: a lock belongs in the 'priority' column",
  }
}

fn missing_column(column: Str) -> Mistake {
  Mistake { line: none, message: "the header has no column '{column}'" }
}

// Where each of `columns` is in the header.
fn find_columns(header: [Text]) -> List<Int> {
  claim if succeeds { result.size == 5 and header.size > 0 }
  claim if succeeds {
    every i, at in result { 0 <= at < header.size and header[at] == columns[i] }
  }

  columns.map(column => header.find(column) else fail missing_column(column))
}

fn parse_row(
  row: [Str],
  priority_text: Str,
  origin: Origin,
  definitions: Network,
  leaps: LeapTable,
) -> Contact {
  claim if succeeds {
    row.size == 5
      and result.belongs_to(definitions)
      and definitions.stations.key_at(result.station) == row[0]
      and definitions.antennas.key_at(result.antenna) == row[1]
      and result.satellite == row[2]
      and result.start == definitions.stations.value_at(result.station).read(row[3], leaps)
      and result.end == definitions.stations.value_at(result.station).read(row[4], leaps)
      and result.priority == parse_priority(priority_text)
  }

  [station_name, antenna_name, satellite, start_text, end_text] =
    row else panic("a row has a cell for each column")
  station = definitions.stations.position(station_name)
    else fail Invalid { message: "the network has no station '{station_name}'" }
  antenna = definitions.antennas.position(antenna_name)
    else fail Invalid { message: "the network has no antenna '{antenna_name}'" }
  if satellite.is_empty() or not is_printable(satellite) {
    fail Invalid { message: "the satellite's name is empty, or has a control character" }
  }

  scale = definitions.stations.value_at(station)
  start = scale.read(start_text, leaps)
  end = scale.read(end_text, leaps)
  if end <= start {
    fail Invalid { message: "the contact doesn't end after it starts" }
  }

  turnaround = definitions.antennas.value_at(antenna)
  priority = parse_priority(priority_text)
  Contact { station, antenna, turnaround, satellite, start, end, priority, origin }
}

fn parse_priority(text: Str) -> Priority? {
  spec says_locked = text.equals_no_case_ascii("locked")
  claim succeeds
    == (text.is_empty() or says_locked or (text.parse_digits(10) is some(n) and 1 <= n <= 99))

  claim if succeeds { (result is none) == text.is_empty() }
  claim if succeeds { (result is some(:locked)) == says_locked }
  claim if succeeds and result is some(:ranked(rank)) { text.parse_digits(10) == rank }

  if text.is_empty() { return none }
  if text.equals_no_case_ascii("locked") { return :locked }
  if text.parse_digits(10) is some(number) and Rank.of(number) is some(rank) {
    return :ranked(rank)
  }

  fail Invalid { message: "the priority '{text}' isn't a number from 1 to 99 or 'locked'" }
}
