// Reads the contacts that stations submit as CSV, and places them on the timeline.
import csv
import ./leaps { LeapTable }
import ./mistakes { Mistake }
import ./network { Network, Turnaround, is_printable }
import ./scales { Invalid }
import ./timeline { Instant }

const columns: [Str; 5] = ["station", "antenna", "satellite", "start", "end"]

// It takes up its antenna from `start` until just before `end`.
pub data Contact {
  station: Size,           // a position in the network's stations
  antenna: Size,           // a position in the network's antennas
  turnaround: Turnaround,  // the antenna's
  satellite: Text,
  start: Instant,
  end: Instant,
} where start < end

// A file with mistakes gives no contacts, since checking only some of them could hide a conflict.
pub data Rejected { mistakes: List<Mistake> }

pub fn parse(text: Str, definitions: Network, leaps: LeapTable) -> List<Contact> {
  var contacts = List<Contact>(), mistakes = List<Mistake>()
  each_row(text, (line, row) => {
    contacts.push(parse_row(row, definitions, leaps)) catch invalid {
      mistakes.push(Mistake { line, message: invalid.message })
    }
  }) catch failure {
    mistakes.push(match failure {
      csv.ParseError(e) => Mistake { line: e.line, message: "{e.kind.message()}" }
      Mistake(mistake) => mistake
    })
  }

  if not mistakes.is_empty() { fail Rejected { mistakes } }
  contacts
}

// Passes on each row's line number, and its cells in the order of `columns`.
fn each_row(text: Str, visit: fn(Int, [Str])) {
  var reader = csv.named_reader(text, ',')
  reader.rename_columns(name => name.trim().lower_ascii())
  positions = columns.map(column => {
    reader.names.find(column)
      else fail Mistake { line: none, message: "the header has no column '{column}'" }
  })

  while reader.next() {
    visit(reader.line, positions.map(at => reader.row[at].trim()))
  }
}

fn parse_row(row: [Str], definitions: Network, leaps: LeapTable) -> Contact {
  [station_name, antenna_name, satellite, start_text, end_text] =
    row else panic("a row has a cell for each column")
  station = definitions.stations.position(station_name)
    else fail Invalid { message: "the network has no station '{station_name}'" }
  antenna = definitions.antennas.position(antenna_name)
    else fail Invalid { message: "the network has no antenna '{antenna_name}'" }
  if satellite.is_empty() or not is_printable(satellite) {
    fail Invalid { message: "the satellite's name is empty, or has a control character" }
  }

  scale = definitions.stations.value_at(station)
  start = scale.read(start_text, leaps)
  end = scale.read(end_text, leaps)
  if end <= start {
    fail Invalid { message: "the contact doesn't end after it starts" }
  }

  turnaround = definitions.antennas.value_at(antenna)
  Contact { station, antenna, turnaround, satellite, start, end }
}
