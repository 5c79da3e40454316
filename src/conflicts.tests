// Times here are a few ticks, so that generated contacts often touch or tie.
const turnaround = 3

fn contact(start: Instant, end: Instant, antenna: Size = 0) -> Contact {
  origin = contacts.Origin { file: 0, line: 2 }
  Contact { station: 0, antenna, turnaround, satellite: "AQUA", start, end, origin }
}

fn troubles(take contacts: List<Contact>) -> List<Trouble> {
  schedule = Schedule.of(contacts)
  schedule.conflicts.map(conflict => {
    trouble_between(schedule.contacts[conflict.earlier], schedule.contacts[conflict.later])
  })
}

test "a gap of exactly the turnaround is enough, and one tick less isn't" {
  expect troubles([contact(13, 20), contact(0, 10)]) == []
  expect troubles([contact(12, 20), contact(0, 10)]) == [:short_turnaround(2)]
}

test "contacts that only touch don't overlap" {
  expect troubles([contact(0, 10), contact(10, 20)]) == [:short_turnaround(0)]
  expect troubles([contact(0, 10), contact(9, 20)]) == [:overlap(1)]
}

test "a long contact conflicts with each one inside it" {
  expect troubles([contact(50, 57), contact(0, 100), contact(10, 15)]) == [:overlap(5), :overlap(7)]
}

test "a repeated contact overlaps itself, unless it's at another antenna" {
  expect troubles([contact(0, 10), contact(0, 10, 1), contact(0, 10)]) == [:overlap(10)]
}

type Small = Int where 0 <= it <= 20
data Span { start: Small, extra: Small, is_north: Bool }

test "each pair is reported once, as a walk over every tick finds it" (spans: List<Span>) {
  contacts = spans.map(span => {
    contact(span.start, span.start + 1 + span.extra, if span.is_north { 0 } else { 1 })
  })

  var expected = List<Trouble>()
  for j, b in contacts {
    for a in contacts[..j] {
      if a.antenna != b.antenna { continue }
      var both = 0, between = 0
      for tick in 0..50 {
        if a.start <= tick < a.end and b.start <= tick < b.end { both += 1 }
        if a.end <= tick < b.start or b.end <= tick < a.start { between += 1 }
      }

      if both > 0 {
        expected.push(:overlap(both))
      } else if between < turnaround {
        expected.push(:short_turnaround(between))
      }
    }
  }

  expect troubles(contacts).map(t => "{t}").sorted() == expected.map(t => "{t}").sorted()
}
