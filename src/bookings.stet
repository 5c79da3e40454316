// The time that a plan has given out so far, kept in order so that a contact's rivals are quick to
// find.
import sorted { SortedMap }
import ./contacts { Contact }
import ./stretches { Stretch }
import ./timeline { Instant }

// `turn` is its contact's place in the order of placing.
pub data Booking { antenna: Size, time: Stretch, turn: Int }

// They're kept by antenna and end. None overlap, so that's the order of their starts too.
pub type Bookings { by_end: SortedMap<(Size, i128), Booking> }

pub fn Bookings.new() -> Bookings { Bookings { by_end: SortedMap.new() } }

pub fn Bookings.add(edit self, booking: Booking) {
  _ = @by_end.put((booking.antenna, booking.time.end), booking)
}

// The bookings that conflict with a contact, earliest first.
pub fn Bookings.near(self, contact: Contact) -> List<Booking> {
  var found = List<Booking>()
  for entry in @by_end.iter().greater_than((contact.antenna, contact.start - contact.turnaround)) {
    booking = entry.value
    if booking.antenna != contact.antenna { break }
    if booking.time.start >= contact.end + contact.turnaround { break }
    found.push(booking)
  }

  found
}
