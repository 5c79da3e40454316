// The parts that every sheet is made of, with each time in its station's own scale.
import time
import unicode
import ./conflicts { trouble_between }
import ./contacts { Contact }
import ./leaps { LeapTable }
import ./network { Network }
import ./notation { format_elapsed }
import ./scales { Scale }
import ./timeline { Instant }

const heading: List<Text> = ["Start", "End", "Elapsed", "Antenna", "Satellite", "Status"]

pub data Layout { definitions: read Network, leaps: read LeapTable }

pub fn Layout.title(self, station: Int) -> Text {
  scale = @definitions.stations.value_at(station)
  "{@definitions.stations.key_at(station)}, in scale {scale.name} ({scale.definition})"
}

// A line that heads the table or says that it's empty, and then a line for each row.
pub fn align(take rows: List<List<Text>>) -> Text {
  if rows.is_empty() { "No contacts." } else { unicode.format_table([copy heading] + rows, []) }
}

fn Layout.scale_of(self, contact: Contact) -> read Scale {
  @definitions.stations.value_at(contact.station)
}

// Writes one of a contact's own times.
pub fn Layout.show(self, instant: Instant, contact: Contact) -> Text {
  scale = @scale_of(contact)
  scale.show(instant, scale, @leaps)
}

pub fn Layout.row(self, contact: Contact, status: Str) -> List<Text> {
  [
    @show(contact.start, contact),
    @show(contact.end, contact),
    format_elapsed(contact.end - contact.start),
    @definitions.antennas.key_at(contact.antenna),
    contact.satellite,
    status,
  ]
}

// Describes a conflict for the station that has `contact`.
pub fn Layout.describe_conflict(self, contact: Contact, rival: Contact) -> Text {
  problem = match trouble_between(contact, rival) {
    :overlap(length) => "overlap of {format_elapsed(length)} with"
    :short_turnaround(gap) => {
      side = if rival.start < contact.start { "after" } else { "before" }
      "short turnaround of {format_elapsed(gap)} (needs {format_elapsed(contact.turnaround)}) {side}"
    }
  }

  scale = @scale_of(contact)
  start = scale.show(rival.start, @scale_of(rival), @leaps)
  end = scale.show(rival.end, @scale_of(rival), @leaps)
  "{problem} {rival.satellite} of {@definitions.stations.key_at(rival.station)}, {start} to {end}"
}

pub fn Layout.is_provisional(self, contact: Contact) -> Bool {
  @scale_of(contact).timebase.is_provisional(contact.end, @leaps)
}

// The totals, and a warning if any contact is provisional. It has no line break at its end.
pub fn Layout.summary(self, totals: [Text], is_provisional: Bool) -> Text {
  counts = "{totals.join(", ")}."
  if not is_provisional { return counts }
  expiry = time.Date.from_day_number(@leaps.expiry)
  "{counts}\nSome contacts are provisional, since the leap table's expiry is {expiry}. "
    + "A new leap second could change what they conflict with."
}
