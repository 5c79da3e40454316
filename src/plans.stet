// Settles the conflicts between contacts, by placing them one at a time.
import ./bookings { Booking, Bookings }
import ./conflicts { are_too_close }
import ./contacts { Contact }
import ./leaps { LeapTable }
import ./locks { Unplannable, are_locked_too_close }
import ./network { Network }
import ./precedence { comes_before, placing_order }
import ./stretches { Stretch }
import ./timebases { Timebase }

pub type Decision = kept | trimmed(Stretch) | dropped

// `position` is the contact's place in the input.
pub data Placement { position: Int, asked: Contact, decision: Decision }

// The time that the contact gets, if any.
pub fn Placement.time(self) -> Stretch? {
  match @decision {
    :kept => Stretch { start: @asked.start, end: @asked.end }
    :trimmed(stretch) => stretch
    :dropped => none
  }
}

// The contact with the times that it gets, if any.
pub fn Placement.planned(self) -> Contact? {
  claim match @decision {
    :kept => result == @asked
    :trimmed(part) => result == Contact { ..@asked, start: part.start, end: part.end }
    :dropped => result is none
  }

  time = try @time()
  Contact { ..@asked, start: time.start, end: time.end }
}

// No contact that's been placed at the request's antenna is too close to this time.
spec fn is_free(time: Stretch, asked: Contact, placed: [Placement]) -> Bool {
  every other in placed {
    if other.asked.antenna == asked.antenna and other.time() is some(taken) {
      not time.crowds(taken, asked.turnaround)
    }
  }
}

// Its planned time conflicts with the request.
pub spec fn Placement.blocks(self, asked: Contact) -> Bool {
  @asked.antenna == asked.antenna and @time() is some(taken) and taken.crowds_request(asked)
}

// The contact gets the best time that those placed before it have left, so it loses none to others.
spec fn Decision.is_fair(
  self,
  asked: Contact,
  placed: [Placement],
  shortest: i128,
  timebase: Timebase,
  leaps: LeapTable,
) -> Bool {
  is_blocked = any other in placed { other.blocks(asked) }
  match self {
    :kept => not is_blocked
    :trimmed(time) => is_blocked
      and time.suits(asked, timebase, leaps)
      and is_free(time, asked, placed)
      and time.end - time.start >= shortest
      and every other: Stretch {
        if other.suits(asked, timebase, leaps) and is_free(other, asked, placed) {
          stretches.is_no_worse(time, other)
        }
      }
    :dropped => is_blocked and every other: Stretch {
      if other.suits(asked, timebase, leaps) and is_free(other, asked, placed) {
        other.end - other.start < shortest
      }
    }
  }
}

spec fn are_fair(
  placements: [Placement],
  shortest: i128,
  definitions: Network,
  leaps: LeapTable,
) -> Bool {
  every turn, placement in placements {
    placement.asked.station < definitions.stations.size and {
      timebase = definitions.stations.value_at(placement.asked.station).timebase
      placement.decision.is_fair(placement.asked, placements[..turn], shortest, timebase, leaps)
    }
  }
}

// Each contact that gets any time gets only what it asked for, and what earlier ones left free.
spec fn are_clear(placements: [Placement]) -> Bool {
  every turn, placement in placements {
    if placement.time() is some(time) {
      placement.asked.start <= time.start
        and time.end <= placement.asked.end
        and is_free(time, placement.asked, placements[..turn])
    }
  }
}

// What's booked is just the time that these placements give out.
spec fn are_booked(placed: [Placement], booked: Bookings) -> Bool {
  placed.size <= Size.largest() and every booking: Booking {
    booked.has(booking)
      == (0 <= booking.turn < placed.size
        and placed[booking.turn].asked.antenna == booking.antenna
        and placed[booking.turn].time() == booking.time)
  }
}

// The placements are in the order of placing, so a position in them is called a turn.
pub type Plan { pub readonly placements: List<Placement> }
  claim are_clear(@placements)

  // No plan ever trims or drops a locked contact.
  claim every placement in @placements {
    if placement.asked.priority is some(:locked) { placement.decision is :kept }
  }

// No contact is trimmed to less than `shortest` ticks.
pub fn Plan.of(
  contacts: [Contact],
  shortest: i128,
  definitions: Network,
  leaps: LeapTable,
) -> Plan {
  claim fails == any later in 0..contacts.size {
    any earlier in 0..contacts.size { are_locked_too_close(contacts, earlier, later) }
  }

  // Each contact is placed once, in order, with the times that it asked for.
  claim if succeeds { result.placements.size == contacts.size }
  claim if succeeds {
    every placement in result.placements { contacts.get(placement.position) == placement.asked }
  }

  claim if succeeds {
    every position in 0..contacts.size {
      any placement in result.placements { placement.position == position }
    }
  }

  claim if succeeds {
    every j in 0..result.placements.size {
      every i in 0..j {
        comes_before(contacts, result.placements[i].position, result.placements[j].position)
      }
    }
  }

  claim if succeeds { are_fair(result.placements, shortest, definitions, leaps) }

  order = placing_order(contacts)
  unsettled = locks.find_conflicts(contacts, order)
  if not unsettled.is_empty() { fail Unplannable { conflicts: unsettled } }

  var placements = List<Placement>(), booked = Bookings.new()
  for turn, position in order {
    invariant placements.size == turn and are_booked(placements, booked) and are_clear(placements)
    invariant every done, placement in placements {
      placement.position == order[done] and contacts.get(placement.position) == placement.asked
    }

    asked = contacts[position]
    timebase = definitions.stations.value_at(asked.station).timebase
    decision = decide(asked, booked, proof_only(placements), shortest, timebase, leaps)
    placement = Placement { position, asked, decision }
    book(edit booked, placements, placement)
    placements.push(placement)
  }

  Plan { placements }
}

fn decide(
  asked: Contact,
  booked: Bookings,
  placed: ProofOnly<List<Placement>>,
  shortest: i128,
  timebase: Timebase,
  leaps: LeapTable,
) -> Decision {
  proved require are_booked(placed, booked)
  claim result.is_fair(asked, placed, shortest, timebase, leaps)

  rivals = rivals_of(asked, booked, placed)
  if rivals.is_empty() { return :kept }
  best = stretches.longest(asked, rivals.map(rival => rival.time), timebase, leaps)
  if best is some(stretch) and stretch.length() >= shortest { :trimmed(stretch) } else { :dropped }
}

// The bookings of the placed contacts that conflict with a request, earliest first.
fn rivals_of(
  asked: Contact,
  booked: Bookings,
  placed: ProofOnly<List<Placement>>,
) -> List<Booking> {
  proved require are_booked(placed, booked)
  claim every rival in result { booked.has(rival) and rival.conflicts_with(asked) }
  claim every turn, other in placed {
    if other.blocks(asked) {
      any rival in result { rival.turn == turn }
    }
  }

  claim every j in 0..result.size {
    every i in 0..j { result[i].time.end <= result[j].time.start }
  }

  rivals = booked.near(asked)
  prove every turn, other in placed {
    if other.blocks(asked) and other.time() is some(time) {
      rivals.has(Booking { antenna: asked.antenna, time, turn })
    }
  }

  rivals
}

fn book(edit booked: Bookings, placed: [Placement], placement: Placement) {
  proved require are_booked(placed, booked)
  proved require if placement.time() is some(time) { is_free(time, placement.asked, placed) }
  claim are_booked(placed + [placement], booked)

  time = placement.time() else return
  booked.add(Booking { antenna: placement.asked.antenna, time, turn: placed.size })
}

// The list has just the earlier turns whose planned times conflict with this turn's request.
pub spec fn are_rivals(listed: [Int], turn: Int, placements: [Placement]) -> Bool {
  0 <= turn < placements.size and every other: Int {
    listed.has(other) == (0 <= other < turn and placements[other].blocks(placements[turn].asked))
  }
}

// For each turn, the earlier turns whose planned times conflict with its request, earliest first.
// A plan doesn't keep these, since there may be far more of them than contacts.
pub fn Plan.rivals(self) -> List<List<Int>> {
  claim result.size == @placements.size
  claim every turn, listed in result { are_rivals(listed, turn, @placements) }

  var rivals = List<List<Int>>(), booked = Bookings.new()
  for turn, placement in @placements {
    // What's booked is what had been when this turn's contact was placed.
    invariant rivals.size == turn and are_booked(@placements[..turn], booked)

    near = rivals_of(placement.asked, booked, proof_only(@placements[..turn]))
    rivals.push(near.map(booking => booking.turn))
    book(edit booked, @placements[..turn], placement)
  }

  rivals
}

pub fn Plan.keeps_all(self) -> Bool { @placements.all(placement => placement.decision is :kept) }

// No two contacts that get any time have what `check` would call a conflict.
pub proof fn plan_has_no_conflict(plan: Plan, i: Int, j: Int, definitions: Network) {
  require 0 <= i < plan.placements.size, 0 <= j < plan.placements.size, i != j
  require every placement in plan.placements { placement.asked.belongs_to(definitions) }

  claim if plan.placements[i].planned() is some(a) and plan.placements[j].planned() is some(b) {
    not are_too_close(a, b)
  }
}
