// Finds the best of the time that a contact's rivals have left it.
import ./contacts { Contact }
import ./leaps { LeapTable }
import ./timebases { Timebase }
import ./timeline { Instant }

// From `start` until just before `end`.
pub data Stretch { start: Instant, end: Instant } where start < end

pub fn Stretch.length(self) -> i128 { @end - @start }

// The longest part of the requested time that leaves the turnaround to each rival, and the earliest
// if they tie. The rivals are placed contacts that conflict with the request, earliest first.
pub fn longest(
  asked: Contact,
  rivals: [Stretch],
  timebase: Timebase,
  leaps: LeapTable,
) -> Stretch? {
  var best: Stretch? = none, free_from: i128 = asked.start
  for rival in rivals {
    best = longer(best, usable(free_from, rival.start - asked.turnaround, asked, timebase, leaps))
    free_from = rival.end + asked.turnaround
  }

  longer(best, usable(free_from, asked.end, asked, timebase, leaps))
}

fn longer(earlier: Stretch?, later: Stretch?) -> Stretch? {
  first = earlier else return later
  if later is some(second) and second.length() > first.length() { second } else { first }
}

// What's left of some free time once each edge that isn't the requested one has moved inward to a
// whole second.
fn usable(from: i128, to: i128, asked: Contact, timebase: Timebase, leaps: LeapTable) -> Stretch? {
  require asked.start <= from, to <= asked.end

  if from >= to { return none }
  start = if from == asked.start { from } else { timebase.round_up(from, leaps) }
  end = if to == asked.end { to } else { timebase.round_down(to, leaps) }
  if start < end { Stretch { start, end } } else { none }
}
