// What the plain models of `check` and `plan` have in common. They share no code with the program.
// Their times are half seconds after 2016-12-31T23:55:00 UTC, so the leap second starts at 600.

pub table Site | definition: Str {
  tokyo        | "civil offset +09:00"
  mojave       | "atomic epoch 2017-01-01T00:00:00 UTC"
  perth        | "weeks epoch 1980-01-06T00:00:00 UTC"
  quito        | "atomic epoch 2017-01-01T00:00:00.5 UTC"
}

pub table Dish | turnaround: Int {
  slow         | 120
  quick        | 20
  array        | 0
}

fn in_seconds(halves: Int) -> Text {
  "{if halves < 0 { "-" } else { "" }}{halves.abs() / 2}{if halves % 2 != 0 { ".5" } else { "" }}"
}

pub fn Site.time_at(self, half: Int) -> Text {
  second = half / 2
  decimals = if half % 2 == 1 { ".5" } else { "" }
  match self {
    :tokyo if second == 300 => "2017-01-01T08:59:60{decimals}"
    :tokyo => {
      clock = (8 * 60 + 55) * 60 + (if second > 300 { second - 1 } else { second })
      minute = "2017-01-01T0{clock / 3600}:{(clock / 60 % 60).zero_pad(2)}"
      "{minute}:{(clock % 60).zero_pad(2)}{decimals}"
    }
    :mojave => in_seconds(half - 602)
    :perth if second < 283 => "1929:{604_800 + second - 283}{decimals}"
    :perth => "1930:{second - 283}{decimals}"
    :quito => in_seconds(half - 603)
  }
}

// Slots are 20 seconds long, so that contacts often tie, touch or leave exactly a turnaround.
pub type Slot = Int where 0 <= it <= 20
pub data Booking { site: Site, dish: Dish, slot: Slot, more_slots: Slot, is_in_first_file: Bool }
pub type Bookings = List<Booking> where it.size <= 10
pub data Pass { site: Site, dish: Dish, satellite: Text, start: Int, end: Int }

pub fn model_trouble(pass: Pass, other: Pass) -> Text? {
  if pass.satellite == other.satellite or pass.dish != other.dish { return none }
  var both = 0
  for half in pass.start..pass.end {
    if other.start <= half < other.end { both += 1 }
  }

  if both > 0 { return "overlap of {in_seconds(both)} s with" }
  (gap, side) = if other.end <= pass.start {
    (pass.start - other.end, "after")
  } else {
    (other.start - pass.end, "before")
  }

  if gap >= pass.dish.turnaround * 2 { return none }
  "short turnaround of {in_seconds(gap)} s (needs {pass.dish.turnaround} s) {side}"
}

// A line for each of the others that conflicts with the pass.
pub fn model_troubles(pass: Pass, others: [Pass]) -> List<Text> {
  others.filter_map(other => {
    times = "{pass.site.time_at(other.start)} to {pass.site.time_at(other.end)}"
    model_trouble(pass, other).map(text => "{text} {other.satellite} of {other.site}, {times}")
  })
}

// A row, and the lines under it.
pub data Item { pass: Pass, status: Text, notes: List<Text> }

pub fn model_sheet(site: Site, items: [Item]) -> List<Text> {
  own = items.filter(item => item.pass.site == site)
  var lines: List<Text> = ["{site}, in scale {site}-time ({site.definition})"]
  lines.push(
    if own.is_empty() { "No contacts." } else { "Start End Elapsed Antenna Satellite Status" }
  )
  for item in own {
    Pass { dish, satellite, start, end, .. } = item.pass
    times = "{site.time_at(start)} {site.time_at(end)} {in_seconds(end - start)} s"
    lines.push("{times} {dish} {satellite} {item.status}")
    lines.extend(item.notes)
  }

  lines + [""]
}

pub fn model_network() -> Text {
  var text = ""
  for site in Site.all {
    text.add("scale {site}-time {site.definition}\nstation {site} scale {site}-time\n")
  }

  for dish in Dish.all { text.add("antenna {dish} turnaround {dish.turnaround}s\n") }
  text
}
