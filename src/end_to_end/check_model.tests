// Compares `check` with a plain model.
import server/scenarios { write_file }
import ../main { passes, with_tool }
import ../samples { header }
import ./model {
  Booking, Bookings, Item, Pass, Site, model_network, model_sheet, model_trouble, model_troubles,
}

fn model_output(all: [Pass]) -> List<Text> {
  in_order = all.sorted_by(pass => (pass.start, Int(pass.dish)))
  items = in_order.map(pass => {
    notes = model_troubles(pass, in_order)
    Item { pass, status: if notes.is_empty() { "ok" } else { "CONFLICT" }, notes }
  })

  lines = Site.all.flat_map(site => model_sheet(site, items))
  overlaps = lines.count(line => line.starts_with("overlap")) / 2
  short = lines.count(line => line.starts_with("short")) / 2
  totals = [
    all.size.with_noun("contact", "contacts"),
    overlaps.with_noun("overlap", "overlaps"),
    short.with_noun("short turnaround", "short turnarounds"),
  ]

  lines + ["{totals.join(", ")}."]
}

fn expect_model_output(bookings: [Booking]) {
  var files = [copy header, copy header], all = List<Pass>()
  for index, booking in bookings.sorted_by(booking => not booking.is_in_first_file) {
    Booking { site, dish, slot, more_slots, is_in_first_file } = booking
    pass = Pass {
      site,
      dish,
      satellite: "S{index}",
      start: slot * 40,
      end: (slot + 1 + more_slots) * 40,
    }

    row = "{site},{dish},{pass.satellite},{site.time_at(pass.start)},{site.time_at(pass.end)}\n"
    files[if is_in_first_file { 0 } else { 1 }].add(row)
    all.push(pass)
  }

  with_tool(() => {
    write_file("network", model_network())
    write_file("a", files[0])
    write_file("b", files[1])
    checked = passes("check a b")
    expect checked.stdout.lines().map(line => line.words().list().join(" ")) == model_output(all)
    is_clear = all.all(pass => all.all(other => model_trouble(pass, other) is none))
    expect checked.exit_code == if is_clear { 0 } else { 1 }
  })
}

test "check prints what a plain model does" (bookings: Bookings) with scenarios {
  expect_model_output(bookings)
}

test "a contact is shown with every one of its conflicts" with scenarios {
  long = Booking { site: :tokyo, dish: :slow, slot: 2, more_slots: 15, is_in_first_file: true }
  expect_model_output([
    long,
    Booking { ..long, site: :perth, slot: 20, more_slots: 0 },
    Booking { ..long, site: :mojave, slot: 15, more_slots: 0 },
    Booking { ..long, slot: 0, more_slots: 0, is_in_first_file: false },
  ])
}
