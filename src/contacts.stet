// Reads the contacts that stations submit as CSV, and places them on the timeline.
import csv
import ./leaps { LeapTable }
import ./mistakes { Mistake }
import ./network { Network, Turnaround, is_printable }
import ./scales { Invalid }
import ./timeline { Instant }

const columns: [Str; 5] = ["station", "antenna", "satellite", "start", "end"]

// It takes up its antenna from `start` until just before `end`.
pub data Contact {
  station: Size,           // a position in the network's stations
  antenna: Size,           // a position in the network's antennas
  turnaround: Turnaround,  // the antenna's
  satellite: Text,
  start: Instant,
  end: Instant,
} where start < end

// The contact is at one of the network's stations and antennas, and has that antenna's turnaround.
pub spec fn Contact.belongs_to(self, definitions: Network) -> Bool {
  @station < definitions.stations.size
    and @antenna < definitions.antennas.size
    and @turnaround == definitions.antennas.value_at(@antenna)
}

// How many rows follow the header.
pub spec fn row_count(text: Str) -> Int { csv.table_of(csv.without_bom(text, true), ',').size - 1 }

spec fn filled_line_count(lines: [Str]) -> Int { lines.count(line => not line.is_empty()) }

// These are just the contacts that `parse_row` has returned, in order.
spec fn are_as_parsed(contacts: [Contact]) -> Bool {
  parse_row.calls.size == contacts.size
    and every i, contact in contacts { parse_row.calls[i].result == some(contact) }
}

// A file with mistakes gives no contacts, since checking only some of them could hide a conflict.
pub data Rejected { mistakes: List<Mistake> }

pub fn parse(text: Str, definitions: Network, leaps: LeapTable) -> List<Contact> {
  claim if succeeds {
    every contact in result { contact.belongs_to(definitions) }
  }

  // Each row gives one contact, and none is skipped or changed afterward.
  claim if succeeds { result.size == row_count(text) }
  claim if succeeds { are_as_parsed(result) }

  // There's a contact for every line that isn't blank, apart from the header.
  claim if succeeds { result.size == filled_line_count(text.lines()) - 1 }

  var mistakes = List<Mistake>()
  contacts = parse_rows(text, definitions, leaps, edit mistakes) catch failure {
    mistakes.push(match failure {
      csv.ParseError(e) => Mistake { line: e.line, message: "{e.kind.message()}" }
      Mistake(mistake) => mistake
    })

    fail Rejected { mistakes }
  }

  if not mistakes.is_empty() { fail Rejected { mistakes } }
  contacts
}

// Returns the good rows' contacts, and adds a mistake for each of the other rows.
fn parse_rows(
  text: Str,
  definitions: Network,
  leaps: LeapTable,
  edit mistakes: List<Mistake>,
) -> List<Contact> {
  claim if succeeds {
    every contact in result { contact.belongs_to(definitions) }
  }

  claim if succeeds {
    result.size + mistakes.size == row_count(text) + old mistakes.size
  }

  claim if succeeds and mistakes.is_empty() { are_as_parsed(result) }

  var reader = csv.named_reader(text, ','), contacts = List<Contact>()
  reader.rename_columns(name => name.trim().lower_ascii())
  positions = find_columns(reader.names)
  while reader.next() {
    invariant reader.separator_byte() == ',' and not reader.is_exact()
    invariant contacts.size + mistakes.size + csv.table_of(reader.remaining(), ',').size
      == row_count(text) + old mistakes.size
    invariant if mistakes.is_empty() { are_as_parsed(contacts) }

    row = positions.map(at => reader.row[at].trim())
    contacts.push(parse_row(row, definitions, leaps)) catch invalid {
      mistakes.push(Mistake { line: reader.line, message: invalid.message })
    }
  }

  contacts
}

// Where each of `columns` is in the header.
fn find_columns(header: [Text]) -> List<Int> {
  claim if succeeds { result.size == 5 and header.size > 0 }
  claim if succeeds {
    every i, at in result { 0 <= at < header.size and header[at] == columns[i] }
  }

  columns.map(column => {
    header.find(column)
      else fail Mistake { line: none, message: "the header has no column '{column}'" }
  })
}

fn parse_row(row: [Str], definitions: Network, leaps: LeapTable) -> Contact {
  claim if succeeds {
    row.size == 5
      and result.belongs_to(definitions)
      and definitions.stations.key_at(result.station) == row[0]
      and definitions.antennas.key_at(result.antenna) == row[1]
      and result.satellite == row[2]
      and result.start == definitions.stations.value_at(result.station).read(row[3], leaps)
      and result.end == definitions.stations.value_at(result.station).read(row[4], leaps)
  }

  [station_name, antenna_name, satellite, start_text, end_text] =
    row else panic("a row has a cell for each column")
  station = definitions.stations.position(station_name)
    else fail Invalid { message: "the network has no station '{station_name}'" }
  antenna = definitions.antennas.position(antenna_name)
    else fail Invalid { message: "the network has no antenna '{antenna_name}'" }
  if satellite.is_empty() or not is_printable(satellite) {
    fail Invalid { message: "the satellite's name is empty, or has a control character" }
  }

  scale = definitions.stations.value_at(station)
  start = scale.read(start_text, leaps)
  end = scale.read(end_text, leaps)
  if end <= start {
    fail Invalid { message: "the contact doesn't end after it starts" }
  }

  turnaround = definitions.antennas.value_at(antenna)
  Contact { station, antenna, turnaround, satellite, start, end }
}
