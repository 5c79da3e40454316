// Writes the sheets that `plan` prints, with what became of each contact and why.
import ./layout { Layout }
import ./plans { Decision, Plan }

pub data PlanReport { plan: read Plan, layout: Layout }

table status(decision: Decision) -> Str {
  :kept       => "ok"
  :trimmed(_) => "TRIMMED"
  :dropped    => "DROPPED"
}

// Passes `add` the sheets, in the order of the network's stations, and then a summary.
pub fn PlanReport.write_sheets<E>(self, add: fn([u8]) fails E) {
  rivals = @plan.rivals()
  for station, turns in @turns_by_station() {
    add("{@layout.title(station)}\n")
    @write_table(turns, rivals, add)
    add("\n")
  }

  add("{@summary()}\n")
}

// Writes a row for the contact that was placed at each turn, with the reasons for it underneath.
fn PlanReport.write_table<E>(self, turns: [Int], rivals: [List<Int>], add: fn([u8]) fails E) {
  aligned = layout.align(turns.map(turn => @row(turn)))
  lines = aligned.lines()
  add("  {lines[0]}\n")
  for index, turn in turns {
    add("  {lines[index + 1]}\n")
    if @plan.placements[turn].decision is :trimmed(_) { add("      {@describe_request(turn)}\n") }
    for rival in rivals[turn] { add("      {@describe_conflict(turn, rival)}\n") }
  }
}

// For each station, the turns of its contacts, by the start shown, the antenna and the input's
// order.
fn PlanReport.turns_by_station(self) -> List<List<Int>> {
  var groups = List.filled(@layout.definitions.stations.size, List<Int>())
  for turn, placement in @plan.placements { groups[placement.asked.station].push(turn) }
  for edit group in groups {
    group.sort_by(turn => {
      placement = @plan.placements[turn]
      start = placement.time()?.start else placement.asked.start
      (start, placement.asked.antenna, placement.position)
    })
  }

  groups
}

fn PlanReport.row(self, turn: Int) -> List<Text> {
  placement = @plan.placements[turn]
  @layout.row(placement.planned() else placement.asked, status(placement.decision))
}

fn PlanReport.describe_request(self, turn: Int) -> Text {
  asked = @plan.placements[turn].asked
  "asked for {@layout.show(asked.start, asked)} to {@layout.show(asked.end, asked)}"
}

fn PlanReport.describe_conflict(self, turn: Int, rival_turn: Int) -> Text {
  rival = @plan.placements[rival_turn].planned() else panic("a dropped contact is nobody's rival")
  @layout.describe_conflict(@plan.placements[turn].asked, rival)
}

// It has no line break at its end.
pub fn PlanReport.summary(self) -> Text {
  all = @plan.placements
  totals = [
    all.size.with_noun("contact", "contacts"),
    "{all.count(placement => placement.decision is :kept).with_commas()} kept",
    "{all.count(placement => placement.decision is :trimmed(_)).with_commas()} trimmed",
    "{all.count(placement => placement.decision is :dropped).with_commas()} dropped",
  ]

  var text = "{totals.join(", ")}."
  if all.any(placement => @layout.is_provisional(placement.asked)) {
    text.add("\n{@layout.warning()}")
  }

  text
}
