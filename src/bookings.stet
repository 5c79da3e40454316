// The time that a plan has given out so far, kept in order so that a contact's rivals are quick to
// find.
import sorted { SortedMap }
import ./contacts { Contact }
import ./stretches { Stretch }

// `turn` is its contact's place in the order of placing.
pub data Booking { antenna: Size, time: Stretch, turn: Int }

pub spec fn Booking.conflicts_with(self, contact: Contact) -> Bool {
  @antenna == contact.antenna and @time.crowds_request(contact)
}

pub spec fn Booking.overlaps(self, other: Booking) -> Bool {
  @antenna == other.antenna and @time.start < other.time.end and other.time.start < @time.end
}

// They're kept by antenna and end. None overlap, so that's the order of their starts too.
pub type Bookings { by_end: SortedMap<(Size, i128), Booking> }
  claim @by_end.is_valid()
  claim every entry in @by_end.entries() {
    entry.key == (entry.value.antenna, entry.value.time.end)
  }

  claim every a: Booking {
    every b: Booking {
      if @has(a) and @has(b) and a.overlaps(b) { a == b }
    }
  }

pub spec fn Bookings.has(self, booking: Booking) -> Bool {
  @by_end.get((booking.antenna, booking.time.end)) == booking
}

pub fn Bookings.new() -> Bookings {
  claim every booking: Booking { not result.has(booking) }

  Bookings { by_end: SortedMap.new() }
}

pub fn Bookings.add(edit self, booking: Booking) {
  proved require every other: Booking { not (@has(other) and other.overlaps(booking)) }
  claim every other: Booking { @has(other) == (other == booking or (old self).has(other)) }

  _ = @by_end.put((booking.antenna, booking.time.end), booking)
}

// The bookings that conflict with a contact, earliest first.
pub fn Bookings.near(self, contact: Contact) -> List<Booking> {
  claim every booking: Booking {
    result.has(booking) == (@has(booking) and booking.conflicts_with(contact))
  }

  claim every j in 0..result.size {
    every i in 0..j { result[i].time.end <= result[j].time.start }
  }

  later = @by_end.iter().greater_than((contact.antenna, contact.start - contact.turnaround))
  spec entries = later.entries()
  prove every entry in entries {
    @has(entry.value) and entry.key == (entry.value.antenna, entry.value.time.end)
  }

  prove every j in 0..entries.size {
    every i in 0..j { entries[i].key < entries[j].key }
  }

  var found = List<Booking>()
  for entry in later {
    invariant found.size <= entries.size and identical(_rest.entries(), entries[found.size..])
    invariant every i, booking in found {
      booking == entries[i].value and booking.conflicts_with(contact)
    }

    booking = entry.value
    if booking.antenna != contact.antenna { break }
    if booking.time.start >= contact.end + contact.turnaround { break }
    found.push(booking)
  }

  found
}
