// Finds the best of the time that a contact's rivals have left it.
import ./contacts { Contact }
import ./leaps { LeapTable }
import ./timebases { Timebase }
import ./timeline { Instant }

// From `start` until just before `end`.
pub data Stretch { start: Instant, end: Instant } where start < end

pub fn Stretch.length(self) -> i128 { @end - @start }

// A contact at this time would leave less than its turnaround before or after the other time.
pub spec fn Stretch.crowds(self, other: Stretch, turnaround: Int) -> Bool {
  other.start - @end < turnaround and @start - other.end < turnaround
}

pub spec fn Stretch.crowds_request(self, asked: Contact) -> Bool {
  asked.start - @end < asked.turnaround and @start - asked.end < asked.turnaround
}

// It's within the request, and each edge is the requested one or a whole second.
pub spec fn Stretch.suits(self, asked: Contact, timebase: Timebase, leaps: LeapTable) -> Bool {
  asked.start <= @start
    and @end <= asked.end
    and (@start == asked.start or timebase.is_whole_at(@start, leaps))
    and (@end == asked.end or timebase.is_whole_at(@end, leaps))
}

// There's a best stretch, and it's longer than the other, or as long and no later.
pub spec fn is_no_worse(best: Stretch?, other: Stretch) -> Bool {
  best is some(chosen) and {
    extra = (chosen.end - chosen.start) - (other.end - other.start)
    extra > 0 or (extra == 0 and chosen.start <= other.start)
  }
}

spec fn Stretch.is_clear_of(self, rivals: [Stretch], turnaround: Int) -> Bool {
  every rival in rivals { not @crowds(rival, turnaround) }
}

pub spec fn are_in_order(stretches: [Stretch]) -> Bool {
  every j in 0..stretches.size {
    every i in 0..j { stretches[i].end <= stretches[j].start }
  }
}

// The longest part of the requested time that leaves the turnaround to each rival, and the earliest
// if they tie. The rivals are placed contacts that conflict with the request, earliest first.
pub fn longest(
  asked: Contact,
  rivals: [Stretch],
  timebase: Timebase,
  leaps: LeapTable,
) -> Stretch? {
  proved require are_in_order(rivals)
  proved require every rival in rivals { rival.crowds_request(asked) }
  claim if result is some(chosen) {
    chosen.suits(asked, timebase, leaps) and chosen.is_clear_of(rivals, asked.turnaround)
  }

  claim every other: Stretch {
    if other.suits(asked, timebase, leaps) and other.is_clear_of(rivals, asked.turnaround) {
      is_no_worse(result, other)
    }
  }

  var best: Stretch? = none, free_from: i128 = asked.start
  for at, rival in rivals {
    invariant free_from == if at == 0 { asked.start } else { rivals[at - 1].end + asked.turnaround }
    invariant if best is some(chosen) {
      chosen.suits(asked, timebase, leaps)
        and chosen.is_clear_of(rivals, asked.turnaround)
        and chosen.start < free_from
    }

    invariant every other: Stretch {
      if other.suits(asked, timebase, leaps)
          and other.is_clear_of(rivals, asked.turnaround)
          and other.start < free_from {
        is_no_worse(best, other)
      }
    }

    best = longer(best, usable(free_from, rival.start - asked.turnaround, asked, timebase, leaps))
    free_from = rival.end + asked.turnaround
  }

  longer(best, usable(free_from, asked.end, asked, timebase, leaps))
}

fn longer(earlier: Stretch?, later: Stretch?) -> Stretch? {
  first = earlier else return later
  if later is some(second) and second.length() > first.length() { second } else { first }
}

// What's left of some free time once each edge that isn't the requested one has moved inward to a
// whole second.
fn usable(from: i128, to: i128, asked: Contact, timebase: Timebase, leaps: LeapTable) -> Stretch? {
  require asked.start <= from, to <= asked.end
  claim if result is some(part) {
    from <= part.start and part.end <= to and part.suits(asked, timebase, leaps)
  }

  claim every other: Stretch {
    if from <= other.start and other.end <= to and other.suits(asked, timebase, leaps) {
      result is some(part) and part.start <= other.start and other.end <= part.end
    }
  }

  if from >= to { return none }
  start = if from == asked.start { from } else { timebase.round_up(from, leaps) }
  end = if to == asked.end { to } else { timebase.round_down(to, leaps) }
  if start < end { Stretch { start, end } } else { none }
}
