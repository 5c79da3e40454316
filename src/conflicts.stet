// Finds the contacts that are too close together at an antenna, in true elapsed time.
import ./contacts { Contact }
import ./timeline { Instant }

// Two positions in a list of contacts.
pub data Conflict { earlier: Int, later: Int }

// Each holds a length in ticks: how long both contacts last together, or the gap between them.
pub type Trouble = overlap(i128) | short_turnaround(i128)

// Neither contact leaves the antenna its turnaround before the other starts.
pub spec fn are_too_close(a: Contact, b: Contact) -> Bool {
  a.antenna == b.antenna and b.start - a.end < a.turnaround and a.start - b.end < a.turnaround
}

spec fn is_in_order(contacts: [Contact]) -> Bool {
  every j in 0..contacts.size {
    every i in 0..j {
      contacts[i].antenna < contacts[j].antenna
        or (contacts[i].antenna == contacts[j].antenna and contacts[i].start <= contacts[j].start)
    }
  }
}

// No conflict is made up.
spec fn are_all_real(conflicts: [Conflict], contacts: [Contact]) -> Bool {
  every conflict in conflicts {
    0 <= conflict.earlier < conflict.later < contacts.size
      and are_too_close(contacts[conflict.earlier], contacts[conflict.later])
  }
}

// None of the first `count` contacts has a conflict that's missing.
spec fn miss_none(conflicts: [Conflict], contacts: [Contact], count: Int) -> Bool {
  every later in 0..contacts.size {
    every earlier in 0..later {
      if earlier < count and are_too_close(contacts[earlier], contacts[later]) {
        conflicts.has(Conflict { earlier, later })
      }
    }
  }
}

// The pairs are in strict order, so none is listed twice.
spec fn are_each_once(conflicts: [Conflict]) -> Bool {
  every j in 0..conflicts.size {
    every i in 0..j {
      conflicts[i].earlier < conflicts[j].earlier
        or (conflicts[i].earlier == conflicts[j].earlier
          and conflicts[i].later < conflicts[j].later)
    }
  }
}

pub type Schedule { pub readonly contacts: List<Contact>, pub readonly conflicts: List<Conflict> }
  claim is_in_order(@contacts)
  claim are_all_real(@conflicts, @contacts)
  claim miss_none(@conflicts, @contacts, @contacts.size)
  claim are_each_once(@conflicts)

pub fn Schedule.of(take contacts: List<Contact>) -> Schedule {
  claim never panics
  claim is_permutation(result.contacts, old contacts)

  contacts.sort_by(contact => (contact.antenna, contact.start))
  conflicts = find_conflicts(contacts)
  Schedule { contacts, conflicts }
}

// A long contact may conflict with many that follow it, and not only with the next.
fn find_conflicts(contacts: [Contact]) -> List<Conflict> {
  proved require is_in_order(contacts)
  claim are_all_real(result, contacts)
  claim miss_none(result, contacts, contacts.size)
  claim are_each_once(result)

  var conflicts = List<Conflict>()
  for earlier, contact in contacts {
    var later = earlier + 1
    while later < contacts.size and is_too_soon(contact, contacts[later]) {
      conflicts.push(Conflict { earlier, later })
      later += 1
    }
  }

  conflicts
}

fn is_too_soon(contact: Contact, next: Contact) -> Bool {
  next.antenna == contact.antenna and next.start < contact.end + contact.turnaround
}

pub spec fn is_during(instant: Int, contact: Contact) -> Bool {
  contact.start <= instant < contact.end
}

// What's wrong between two contacts that conflict, in either order.
pub fn trouble_between(a: Contact, b: Contact) -> Trouble {
  claim (result is :overlap(_)) == (a.start < b.end and b.start < a.end)
  claim if result is :short_turnaround(gap) {
    gap >= 0 and (a.end + gap == b.start or b.end + gap == a.start)
  }

  // An overlap is as long as the run of instants that are in both contacts.
  claim if result is :overlap(length) {
    every instant: Instant {
      (is_during(instant, a) and is_during(instant, b))
        == (0 <= instant - max(a.start, b.start) < length)
    }
  }

  gap = max(a.start, b.start) - min(a.end, b.end)
  if gap < 0 { :overlap(-gap) } else { :short_turnaround(gap) }
}

// If no conflict is reported, no antenna ever has to serve two contacts at once.
pub proof fn clear_schedule_never_shares(schedule: Schedule, i: Int, j: Int, instant: Instant) {
  require schedule.conflicts.is_empty()
  require 0 <= i < schedule.contacts.size, 0 <= j < schedule.contacts.size
  require is_during(instant, schedule.contacts[i]), is_during(instant, schedule.contacts[j])

  claim i == j or schedule.contacts[i].antenna != schedule.contacts[j].antenna
}
