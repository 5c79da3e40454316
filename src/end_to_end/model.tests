// What the plain models of `check` and `plan` have in common. They share no code with the program.
// Their times are half seconds after 2016-12-31T23:55:00 UTC, so the leap second starts at 600.
import server/scenarios { write_file }
import ../samples { header, ranked_header }

pub table Site | definition: Str {
  tokyo        | "civil offset +09:00"
  mojave       | "atomic epoch 2017-01-01T00:00:00 UTC"
  perth        | "weeks epoch 1980-01-06T00:00:00 UTC"
  quito        | "atomic epoch 2017-01-01T00:00:00.5 UTC"
}

pub table Dish | turnaround: Int {
  slow         | 120
  quick        | 20
  array        | 0
}

fn in_seconds(halves: Int) -> Text {
  "{if halves < 0 { "-" } else { "" }}{halves.abs() / 2}{if halves % 2 != 0 { ".5" } else { "" }}"
}

pub fn Site.time_at(self, half: Int) -> Text {
  second = half / 2
  decimals = if half % 2 == 1 { ".5" } else { "" }
  match self {
    :tokyo if second == 300 => "2017-01-01T08:59:60{decimals}"
    :tokyo => {
      clock = (8 * 60 + 55) * 60 + (if second > 300 { second - 1 } else { second })
      minute = "2017-01-01T0{clock / 3600}:{(clock / 60 % 60).zero_pad(2)}"
      "{minute}:{(clock % 60).zero_pad(2)}{decimals}"
    }
    :mojave => in_seconds(half - 602)
    :perth if second < 283 => "1929:{604_800 + second - 283}{decimals}"
    :perth => "1930:{second - 283}{decimals}"
    :quito => in_seconds(half - 603)
  }
}

// These are in the order of placing.
pub table Urgency | cell: Str {
  locked          | "locked"
  highest         | "1"
  high            | "9"
  lowest          | "99"
  unstated        | ""
}

pub type FileName = a | b

// Slots are 20 seconds long, so that contacts often tie, touch or leave exactly a turnaround.
pub type Slot = Int where 0 <= it <= 20
pub data SlotRun { site: Site, dish: Dish, slot: Slot, more_slots: Slot, file: FileName }

// A request's edges may be a few half seconds past its slots', so that stretches nearly tie too.
pub type Nudge = Int where 0 <= it <= 3

pub data Request {
  run: SlotRun,
  start_nudge: Nudge = 0,
  end_nudge: Nudge = 0,
  urgency: Urgency = :unstated,
}

pub data Pass { site: Site, dish: Dish, satellite: Text, start: Int, end: Int }

// A row of the input. `position` counts through both files.
pub data Asked { position: Int, pass: Pass, urgency: Urgency, file: FileName }

pub fn model_input(requests: [Request]) -> List<Asked> {
  var all = List<Asked>()
  for position, request in requests.sorted_by(request => Int(request.run.file)) {
    SlotRun { site, dish, slot, more_slots, file } = request.run
    start = slot * 40 + request.start_nudge
    end = (slot + 1 + more_slots) * 40 + request.end_nudge
    pass = Pass { site, dish, satellite: "S{position}", start, end }
    all.push(Asked { position, pass, urgency: request.urgency, file })
  }

  all
}

// The line has no priority cell if `urgency` is none.
pub fn model_line(pass: Pass, urgency: Urgency?) -> Text {
  times = "{pass.site.time_at(pass.start)},{pass.site.time_at(pass.end)}"
  priority = if urgency is some(given) { ",{given.cell}" } else { "" }
  "{pass.site},{pass.dish},{pass.satellite},{times}{priority}\n"
}

fn model_network() -> Text {
  var text = ""
  for site in Site.all {
    text.add("scale {site}-time {site.definition}\nstation {site} scale {site}-time\n")
  }

  for dish in Dish.all { text.add("antenna {dish} turnaround {dish.turnaround}s\n") }
  text
}

pub fn write_model_files(all: [Asked], has_priorities: Bool) {
  write_file("network", model_network())
  for file in FileName.all {
    own = all.filter(asked => asked.file == file)
    lines =
      own.map(asked => model_line(asked.pass, if has_priorities { asked.urgency } else { none }))
    write_file(file.name, (if has_priorities { ranked_header } else { header }) + lines.join(""))
  }
}

pub fn model_trouble(pass: Pass, other: Pass) -> Text? {
  if pass.satellite == other.satellite or pass.dish != other.dish { return none }
  var both = 0
  for half in pass.start..pass.end {
    if other.start <= half < other.end { both += 1 }
  }

  if both > 0 { return "overlap of {in_seconds(both)} s with" }
  (gap, side) = if other.end <= pass.start {
    (pass.start - other.end, "after")
  } else {
    (other.start - pass.end, "before")
  }

  if gap >= pass.dish.turnaround * 2 { return none }
  "short turnaround of {in_seconds(gap)} s (needs {pass.dish.turnaround} s) {side}"
}

// A line for each of the others that conflicts with the pass.
pub fn model_troubles(pass: Pass, others: [Pass]) -> List<Text> {
  others.filter_map(other => {
    times = "{pass.site.time_at(other.start)} to {pass.site.time_at(other.end)}"
    model_trouble(pass, other).map(text => "{text} {other.satellite} of {other.site}, {times}")
  })
}

// A row, and the lines under it.
pub data Item { pass: Pass, status: Text, notes: List<Text> }

pub fn model_sheet(site: Site, items: [Item]) -> List<Text> {
  own = items.filter(item => item.pass.site == site)
  var lines: List<Text> = ["{site}, in scale {site}-time ({site.definition})"]
  lines.push(
    if own.is_empty() { "No contacts." } else { "Start End Elapsed Antenna Satellite Status" }
  )
  for item in own {
    Pass { dish, satellite, start, end, .. } = item.pass
    times = "{site.time_at(start)} {site.time_at(end)} {in_seconds(end - start)} s"
    lines.push("{times} {dish} {satellite} {item.status}")
    lines.extend(item.notes)
  }

  lines + [""]
}
