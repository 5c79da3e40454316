// Writes the sheets that `check` prints, with every conflict under both of its contacts.
import ./conflicts { Conflict, Schedule, trouble_between }
import ./layout { Layout }
import ./sheets

pub data CheckReport { schedule: read Schedule, layout: Layout }

spec fn are_rivals(conflicts: [Conflict], a: Int, b: Int) -> Bool {
  any conflict in conflicts {
    (conflict.earlier == a and conflict.later == b)
      or (conflict.earlier == b and conflict.later == a)
  }
}

spec fn has_row(contact: Int) -> Bool {
  any CheckReport.row(_, at, _) returned _ { at == contact }
}

spec fn was_described(contact: Int, rival: Int) -> Bool {
  any CheckReport.describe_conflict(_, at, rival_at) returned _ {
    at == contact and rival_at == rival
  }
}

// Passes `add` the sheets, in the order of the network's stations, and then a summary.
pub fn CheckReport.write<E>(self, add: fn([u8]) fails E) {
  // Every contact gets a row, which says "ok" exactly when it has no conflict.
  claim if succeeds {
    every at in 0..@schedule.contacts.size { has_row(at) }
  }

  claim before CheckReport.row(_, at, is_clear) {
    is_clear
      == not any conflict in @schedule.conflicts { conflict.earlier == at or conflict.later == at }
  }

  // Each contact is grouped under its own station.
  claim before sheets.write(stations: given) {
    given == @schedule.contacts.map(contact => contact.station)
  }

  // Every conflict is described for both of its contacts, and no other is.
  claim before CheckReport.describe_conflict(_, at, rival) {
    are_rivals(@schedule.conflicts, at, rival)
  }

  claim if succeeds {
    every conflict in @schedule.conflicts {
      was_described(conflict.earlier, conflict.later)
        and was_described(conflict.later, conflict.earlier)
    }
  }

  rivals = rivals_by_contact(@schedule)
  prove every conflict in @schedule.conflicts {
    rivals[conflict.earlier].has(conflict.later) and rivals[conflict.later].has(conflict.earlier)
  }

  // Rows that start together keep the schedule's order, which is by antenna and then by input.
  sheets.write(
    @layout,
    stations: @schedule.contacts.map(contact => contact.station),
    sort_key: at => @schedule.contacts[at].start,
    row: at => @row(at, rivals[at].is_empty()),
    notes: at => @notes(at, rivals[at]),
    add: add,
  )

  prove every sheets.make_row(at, _) returned _ { has_row(at) }
  prove every conflict in @schedule.conflicts {
    every sheets.write_notes(at, _, _) returned _ {
      (at != conflict.earlier or was_described(conflict.earlier, conflict.later))
        and (at != conflict.later or was_described(conflict.later, conflict.earlier))
    }
  }

  add("{@summary()}\n")
}

// For each contact, the positions of those that it conflicts with, earliest first.
fn rivals_by_contact(schedule: Schedule) -> List<List<Int>> {
  claim result.size == schedule.contacts.size
  claim every at, listed in result {
    every rival: Int {
      listed.has(rival) == are_rivals(schedule.conflicts, at, rival)
    }
  }

  var rivals = List.filled(schedule.contacts.size, List<Int>())
  for conflict in schedule.conflicts {
    rivals[conflict.earlier].push(conflict.later)
    rivals[conflict.later].push(conflict.earlier)
  }

  rivals
}

fn CheckReport.row(self, at: Int, is_clear: Bool) -> List<Text> {
  // The times are the contact's, in its own station's scale.
  claim @schedule.contacts.get(at) is some(shown) and {
    own = @layout.definitions.stations.value_at(shown.station)
    result[0] == own.show(shown.start, own, @layout.leaps)
      and result[1] == own.show(shown.end, own, @layout.leaps)
  }

  claim (result[5] == "ok") == is_clear

  @layout.row(@schedule.contacts[at], if is_clear { "ok" } else { "CONFLICT" })
}

fn CheckReport.notes(self, at: Int, rivals: [Int]) -> List<Text> {
  claim every rival in rivals { was_described(at, rival) }

  rivals.map(rival => @describe_conflict(at, rival))
}

// Describes a conflict for the station that has the contact at `at`.
fn CheckReport.describe_conflict(self, at: Int, rival_at: Int) -> Text {
  @layout.describe_conflict(@schedule.contacts[at], @schedule.contacts[rival_at])
}

fn CheckReport.summary(self) -> Text {
  all = @schedule.contacts
  overlaps = @schedule.conflicts.count(conflict => {
    trouble_between(all[conflict.earlier], all[conflict.later]) is :overlap(_)
  })

  short = @schedule.conflicts.size - overlaps
  totals = [
    all.size.with_noun("contact", "contacts"),
    overlaps.with_noun("overlap", "overlaps"),
    short.with_noun("short turnaround", "short turnarounds"),
  ]

  is_provisional = all.any(contact => @layout.is_provisional(contact))
  @layout.summary(totals, is_provisional)
}
