// Finds the columns of a contacts file by their names, and picks a row's cells out of them.
import unicode
import ./mistakes { Mistake }

// What the contacts are read for. Only planning uses priorities, or can be harmed by a lost lock.
pub type Purpose = checking | planning

// Each is a position in the header.
pub type Columns {
  station: Int,
  antenna: Int,
  satellite: Int,
  start: Int,
  end: Int,
  priority: Int? = none,
  barred_to_locks: List<Int> = [],  // the columns that are ignored, if it's for a plan
}

// The cells that make a contact, trimmed. `priority` is empty if no such column is read.
pub data Row { station: Str, antenna: Str, satellite: Str, start: Str, end: Str, priority: Str }

pub fn Columns.find(header: [Text], purpose: Purpose) -> Columns {
  claim if succeeds {
    header.get(result.station) == "station"
      and header.get(result.antenna) == "antenna"
      and header.get(result.satellite) == "satellite"
      and header.get(result.start) == "start"
      and header.get(result.end) == "end"
  }

  station = find_required(header, "station")
  antenna = find_required(header, "antenna")
  satellite = find_required(header, "satellite")
  start = find_required(header, "start")
  end = find_required(header, "end")
  var found = Columns { station, antenna, satellite, start, end }
  if purpose is :planning {
    found.priority = header.find("priority")
    for position in 0..header.size {
      if not found.is_read(position) { found.barred_to_locks.push(position) }
    }
  }

  found
}

fn find_required(header: [Text], name: Str) -> Int {
  header.find(name) else fail Mistake { line: none, message: "the header has no column '{name}'" }
}

fn Columns.is_read(self, position: Int) -> Bool {
  [@station, @antenna, @satellite, @start, @end].has(position) or @priority == position
}

pub fn Columns.pick(self, cells: [Text]) -> Row {
  Row {
    station: cells[@station].trim(),
    antenna: cells[@antenna].trim(),
    satellite: cells[@satellite].trim(),
    start: cells[@start].trim(),
    end: cells[@end].trim(),
    priority: if @priority is some(position) { cells[position].trim() } else { "" },
  }
}

// Whether a cell that a plan would ignore says `locked`. No-break spaces are trimmed too, since
// they can't be seen and a missed lock costs a pass.
pub fn Columns.has_stray_lock(self, cells: [Text]) -> Bool {
  @barred_to_locks.any(position => unicode.trim(cells[position]).equals_no_case_ascii("locked"))
}
