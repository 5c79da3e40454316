// The order in which a plan places contacts.
import ./contacts { Contact, Priority, first_rank, last_rank }

spec fn outranks(priority: Priority?, other: Priority?) -> Bool {
  match priority {
    some(:locked) => other is not some(:locked)
    some(:ranked(first)) => other is none or (other is some(:ranked(second)) and first < second)
    none => false
  }
}

pub spec fn comes_before(contacts: [Contact], a: Int, b: Int) -> Bool {
  0 <= a < contacts.size and 0 <= b < contacts.size and {
    if contacts[a].priority != contacts[b].priority {
      outranks(contacts[a].priority, contacts[b].priority)
    } else {
      contacts[a].start < contacts[b].start or (contacts[a].start == contacts[b].start and a < b)
    }
  }
}

// The lowest is placed first. A lock and a missing priority lie just outside the range of Rank, so
// that neither ties with a number.
fn tier(priority: Priority?) -> u8 {
  match priority {
    some(:locked) => first_rank - 1
    some(:ranked(rank)) => rank
    none => last_rank + 1
  }
}

// The contacts' positions, by priority, then by true start, then in input order.
pub fn placing_order(contacts: [Contact]) -> List<Int> {
  claim result.size == contacts.size
  claim every position in 0..contacts.size { result.has(position) }
  claim every j in 0..result.size {
    every i in 0..j { comes_before(contacts, result[i], result[j]) }
  }

  var positions = List.filled_by(contacts.size, position => position)
  positions.sort_by(at => (tier(contacts[at].priority), contacts[at].start, at))
  positions
}
