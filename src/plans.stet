// Settles the conflicts between contacts, by placing them one at a time.
import ./bookings { Booking, Bookings }
import ./contacts { Contact }
import ./leaps { LeapTable }
import ./network { Network }
import ./stretches { Stretch }
import ./timebases { Timebase }

// A contact with no priority comes after all those that have one.
const unranked = 100

pub type Decision = kept | trimmed(Stretch) | dropped

// `position` is the contact's place in the input.
pub data Placement { position: Int, asked: Contact, decision: Decision }

// The time that the contact gets, if any.
pub fn Placement.time(self) -> Stretch? {
  match @decision {
    :kept => Stretch { start: @asked.start, end: @asked.end }
    :trimmed(stretch) => stretch
    :dropped => none
  }
}

// The contact with the times that it gets, if any.
pub fn Placement.planned(self) -> Contact? {
  time = try @time()
  Contact { ..@asked, start: time.start, end: time.end }
}

// The placements are in the order of placing, so a position in them is called a turn.
pub type Plan { pub readonly placements: List<Placement> }

// No contact is trimmed to less than `shortest` ticks.
pub fn Plan.of(
  contacts: [Contact],
  shortest: i128,
  definitions: Network,
  leaps: LeapTable,
) -> Plan {
  var placements = List<Placement>(), booked = Bookings.new()
  for turn, position in placing_order(contacts) {
    asked = contacts[position]
    timebase = definitions.stations.value_at(asked.station).timebase
    decision = decide(asked, booked.near(asked), shortest, timebase, leaps)
    placement = Placement { position, asked, decision }
    book(edit booked, placement, turn)
    placements.push(placement)
  }

  Plan { placements }
}

// The contacts' positions, by priority, then by true start, then in input order.
fn placing_order(contacts: [Contact]) -> List<Int> {
  var positions = List.filled_by(contacts.size, position => position)
  positions.sort_by(at => (contacts[at].priority else unranked, contacts[at].start, at))
  positions
}

fn decide(
  asked: Contact,
  rivals: [Booking],
  shortest: i128,
  timebase: Timebase,
  leaps: LeapTable,
) -> Decision {
  if rivals.is_empty() { return :kept }
  best = stretches.longest(asked, rivals.map(rival => rival.time), timebase, leaps)
  if best is some(stretch) and stretch.length() >= shortest { :trimmed(stretch) } else { :dropped }
}

fn book(edit booked: Bookings, placement: Placement, turn: Int) {
  time = placement.time() else return
  booked.add(Booking { antenna: placement.asked.antenna, time, turn })
}

// For each turn, the earlier turns whose planned times conflict with its request, earliest first.
// A plan doesn't keep these, since there may be far more of them than contacts.
pub fn Plan.rivals(self) -> List<List<Int>> {
  var rivals = List<List<Int>>(), booked = Bookings.new()
  for turn, placement in @placements {
    rivals.push(booked.near(placement.asked).map(booking => booking.turn))
    book(edit booked, placement, turn)
  }

  rivals
}

pub fn Plan.keeps_all(self) -> Bool { @placements.all(placement => placement.decision is :kept) }
