// Finds and describes the conflicts between locked contacts, which no plan can settle.
import ./conflicts { Conflict, are_too_close }
import ./contacts { Contact, Origin }
import ./layout { Layout }
import ./precedence { comes_before }

// No plan could both keep the locked contacts and be clear. Each conflict has two positions in the
// input.
pub data Unplannable { conflicts: List<Conflict> }

// Both contacts are locked, and they have what `check` would call a conflict.
pub spec fn are_locked_too_close(contacts: [Contact], earlier: Int, later: Int) -> Bool {
  comes_before(contacts, earlier, later)
    and contacts[earlier].priority is some(:locked)
    and contacts[later].priority is some(:locked)
    and are_too_close(contacts[later], contacts[earlier])
}

// One conflict for each locked contact that's too close to any locked one before it in the order.
// That names them all, without listing every pair.
pub fn find_conflicts(contacts: [Contact], order: [Int]) -> List<Conflict> {
  proved require every position in 0..contacts.size { order.has(position) }
  proved require every j in 0..order.size {
    every i in 0..j { comes_before(contacts, order[i], order[j]) }
  }

  claim every conflict in result {
    are_locked_too_close(contacts, conflict.earlier, conflict.later)
  }

  claim every later in 0..contacts.size {
    every earlier in 0..contacts.size {
      if are_locked_too_close(contacts, earlier, later) {
        any conflict in result { conflict.later == later }
      }
    }
  }

  var found = List<Conflict>()
  var last_to_end = Map<Size, Int>()  // for each antenna, among its locked contacts so far
  for turn, later in order {
    invariant every conflict in found {
      are_locked_too_close(contacts, conflict.earlier, conflict.later)
    }

    invariant every antenna, last in last_to_end {
      order[..turn].has(last) and contacts[last].antenna == antenna
    }

    // No contact so far ends after its antenna's entry, so that's the only one to compare with.
    invariant every i in 0..turn {
      done = contacts[order[i]]
      done.is_locked()
        and last_to_end.get(done.antenna) is some(last)
        and done.end <= contacts[last].end
    }

    invariant every j in 0..turn {
      every i in 0..j {
        if are_locked_too_close(contacts, order[i], order[j]) {
          any conflict in found { conflict.later == order[j] }
        }
      }
    }

    // The order has all the locked contacts first, so the search can stop at the first unlocked
    // one.
    contact = contacts[later]
    if not contact.is_locked() { break }
    if last_to_end.get(contact.antenna) is some(earlier) {
      end = contacts[earlier].end
      if contact.start < end + contact.turnaround { found.push(Conflict { earlier, later }) }
      if contact.end <= end { continue }
    }

    last_to_end[contact.antenna] = later
  }

  found
}

// A message for each conflict. `files` has the names that the contacts' origins refer to.
pub fn Unplannable.describe(self, contacts: [Contact], files: [Str], layout: Layout) -> List<Text> {
  @conflicts.map(conflict => {
    contact = contacts[conflict.later]
    rival = contacts[conflict.earlier]
    "{file_and_line(contact.origin, files)}: {contact.satellite} is locked, "
      + "but conflicts with the locked contact at {file_and_line(rival.origin, files)}: "
      + layout.describe_conflict(contact, rival)
  })
}

fn file_and_line(origin: Origin, files: [Str]) -> Text { "{files[origin.file]}:{origin.line}" }
