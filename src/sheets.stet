// Puts a report's contacts on their stations' sheets. A contact is known here only by its position
// in the report, which supplies its row and the notes under it.
import ./layout { Layout }

// Each of the first `count` contacts is in its own station's group once, and nothing else is in
// any.
spec fn are_grouped(groups: [List<Int>], stations: [Size], count: Int) -> Bool {
  every station, group in groups {
    every at: Int {
      is_own = 0 <= at < min(count, stations.size) and stations[at] == station
      group.count_of(at) == if is_own { 1 } else { 0 }
    }
  }
}

// For each of the network's stations, the positions of its contacts in order of `sort_key`.
fn group_by_station<K: Ordered>(
  stations: [Size],
  station_count: Int,
  sort_key: fn(Int) -> K,
) -> List<List<Int>> {
  claim result.size == station_count
  claim every station in stations { station < result.size }
  claim are_grouped(result, stations, stations.size)

  var groups = List.filled(station_count, List<Int>())
  for at, station in stations {
    invariant are_grouped(groups, stations, at)

    groups[station].push(at)
  }

  for edit group in groups {
    invariant are_grouped(groups, stations, stations.size)

    group.sort_by(at => sort_key(at))
  }

  groups
}

spec fn was_listed(contact: Int) -> Bool {
  (any make_row(at, _) returned _ { at == contact })
    and any write_notes(at, _, _) returned _ { at == contact }
}

// Passes `add` the sheets, in the order of the network's stations. `stations` has each contact's
// station, and the rows on a sheet are in order of `sort_key`.
pub fn write<K: Ordered, E>(
  layout: Layout,
  stations: [Size],
  sort_key: fn(Int) -> K,
  row: fn(Int) -> List<Text>,
  notes: fn(Int) -> List<Text>,
  add: fn([u8]) fails E,
) {
  claim if succeeds {
    every at in 0..stations.size { was_listed(at) }
  }

  for station, positions in group_by_station(stations, layout.definitions.stations.size, sort_key) {
    invariant every at, own in stations {
      if own < station { was_listed(at) }
    }

    add("{layout.title(station)}\n")
    write_table(positions, row, notes, add)
    add("\n")
  }
}

fn write_table<E>(
  positions: [Int],
  row: fn(Int) -> List<Text>,
  notes: fn(Int) -> List<Text>,
  add: fn([u8]) fails E,
) {
  claim if succeeds {
    every at in positions { was_listed(at) }
  }

  aligned = layout.align(positions.map(at => make_row(at, row)))
  lines = aligned.lines()
  add("  {lines[0]}\n")
  for index, at in positions {
    add("  {lines[index + 1]}\n")
    write_notes(at, notes, add)
  }
}

// A claim can't name the calls of a closure, so `row` and `notes` are only called through these.
fn make_row(at: Int, row: fn(Int) -> List<Text>) -> List<Text> { row(at) }

fn write_notes<E>(at: Int, notes: fn(Int) -> List<Text>, add: fn([u8]) fails E) {
  for note in notes(at) { add("      {note}\n") }
}
