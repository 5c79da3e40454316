// Writes each station's sheet, with every time in that station's own scale.
import time
import unicode
import ./conflicts { Schedule, trouble_between }
import ./contacts { Contact }
import ./leaps { LeapTable }
import ./network { Network }
import ./notation { format_elapsed }
import ./scales { Scale }

const heading: List<Text> = ["Start", "End", "Elapsed", "Antenna", "Satellite", "Status"]

pub data Report { schedule: read Schedule, definitions: read Network, leaps: read LeapTable }

// Passes `add` the sheets, in the order of the network's stations, and then a summary.
pub fn Report.write<E>(self, add: fn([u8]) fails E) {
  rivals = rivals_by_contact(@schedule)
  for station, positions in @contacts_by_station() {
    scale = @definitions.stations.value_at(station)
    add("{@definitions.stations.key_at(station)}, in scale {scale.name} ({scale.definition})\n")
    if positions.is_empty() {
      add("  No contacts.\n\n")
      continue
    }

    rows = [copy heading] + positions.map(at => @row(at, rivals[at].is_empty()))
    aligned = unicode.format_table(rows, [])
    lines = aligned.lines()
    add("  {lines[0]}\n")
    for index, at in positions {
      add("  {lines[index + 1]}\n")
      for rival in rivals[at] { add("      {@describe_conflict(at, rival)}\n") }
    }

    add("\n")
  }

  add(@summary())
}

// For each contact, the positions of those that it conflicts with, earliest first.
fn rivals_by_contact(schedule: Schedule) -> List<List<Int>> {
  var rivals = List.filled(schedule.contacts.size, List<Int>())
  for conflict in schedule.conflicts {
    rivals[conflict.earlier].push(conflict.later)
    rivals[conflict.later].push(conflict.earlier)
  }

  rivals
}

// For each station, the positions of its contacts, earliest first.
fn Report.contacts_by_station(self) -> List<List<Int>> {
  var groups = List.filled(@definitions.stations.size, List<Int>())
  for at, contact in @schedule.contacts { groups[contact.station].push(at) }
  for edit group in groups { group.sort_by(at => @schedule.contacts[at].start) }
  groups
}

fn Report.scale_of(self, contact: Contact) -> read Scale {
  @definitions.stations.value_at(contact.station)
}

fn Report.row(self, at: Int, is_clear: Bool) -> List<Text> {
  contact = @schedule.contacts[at]
  scale = @scale_of(contact)
  [
    scale.show(contact.start, scale, @leaps),
    scale.show(contact.end, scale, @leaps),
    format_elapsed(contact.end - contact.start),
    @definitions.antennas.key_at(contact.antenna),
    contact.satellite,
    if is_clear { "ok" } else { "CONFLICT" },
  ]
}

// Describes a conflict for the station that has the contact at `at`.
fn Report.describe_conflict(self, at: Int, rival_at: Int) -> Text {
  contact = @schedule.contacts[at]
  rival = @schedule.contacts[rival_at]
  problem = match trouble_between(contact, rival) {
    :overlap(length) => "overlap of {format_elapsed(length)} with"
    :short_turnaround(gap) => {
      side = if rival.start < contact.start { "after" } else { "before" }
      "short turnaround of {format_elapsed(gap)} (needs {format_elapsed(contact.turnaround)}) {side}"
    }
  }

  scale = @scale_of(contact)
  start = scale.show(rival.start, @scale_of(rival), @leaps)
  end = scale.show(rival.end, @scale_of(rival), @leaps)
  "{problem} {rival.satellite} of {@definitions.stations.key_at(rival.station)}, {start} to {end}"
}

fn Report.summary(self) -> Text {
  all = @schedule.contacts
  overlaps = @schedule.conflicts.count(conflict => {
    trouble_between(all[conflict.earlier], all[conflict.later]) is :overlap(_)
  })

  short = @schedule.conflicts.size - overlaps
  totals = [
    all.size.with_noun("contact", "contacts"),
    overlaps.with_noun("overlap", "overlaps"),
    short.with_noun("short turnaround", "short turnarounds"),
  ]

  var text = "{totals.join(", ")}.\n"
  if all.any(contact => @scale_of(contact).timebase.is_provisional(contact.end, @leaps)) {
    expiry = time.Date.from_day_number(@leaps.expiry)
    text.add("Some contacts are provisional, since the leap table's expiry is {expiry}. ")
    text.add("A new leap second could change what they conflict with.\n")
  }

  text
}
