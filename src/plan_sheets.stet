// Writes the sheets that `plan` prints, with what became of each contact and why.
import ./layout { Layout }
import ./plans { Decision, Placement, Plan }
import ./sheets
import ./timeline { Instant }

pub data PlanReport { plan: read Plan, layout: Layout }

table status(decision: Decision) -> Str {
  :kept       => "ok"
  :trimmed(_) => "TRIMMED"
  :dropped    => "DROPPED"
}

spec fn has_row(turn: Int) -> Bool {
  any PlanReport.row(_, at) returned _ { at == turn }
}

spec fn was_described(turn: Int, rival: Int) -> Bool {
  any PlanReport.describe_conflict(_, at, rival_at) returned _ { at == turn and rival_at == rival }
}

spec fn has_request(turn: Int) -> Bool {
  any PlanReport.describe_request(_, at) returned _ { at == turn }
}

// The contact has had its request described if it's trimmed, and a line for each of its rivals.
spec fn was_explained(plan: Plan, turn: Int, rivals: [List<Int>]) -> Bool {
  0 <= turn < min(plan.placements.size, rivals.size)
    and (plan.placements[turn].decision is not :trimmed(_) or has_request(turn))
    and every rival in rivals[turn] { was_described(turn, rival) }
}

// Passes `add` the sheets, in the order of the network's stations, and then a summary.
pub fn PlanReport.write<E>(self, add: fn([u8]) fails E) {
  // Every contact gets a row, and the lines that say what it asked for and what was in its way.
  claim if succeeds {
    any Plan.rivals(_) returned listed {
      every turn in 0..@plan.placements.size {
        plans.are_rivals(listed[turn], turn, @plan.placements)
          and has_row(turn)
          and was_explained(@plan, turn, listed)
      }
    }
  }

  // Each contact is grouped under its own station.
  claim before sheets.write(stations: given) {
    given == @plan.placements.map(placement => placement.asked.station)
  }

  // No conflict is described but with the planned time of a contact that was placed earlier.
  claim before PlanReport.describe_conflict(_, turn, rival) {
    0 <= rival < turn < @plan.placements.size
      and @plan.placements[rival].blocks(@plan.placements[turn].asked)
  }

  rivals = @plan.rivals()
  sheets.write(
    @layout,
    stations: @plan.placements.map(placement => placement.asked.station),
    sort_key: turn => sort_key(@plan.placements[turn]),
    row: turn => @row(turn),
    notes: turn => @notes(turn, rivals),
    add: add,
  )

  prove every sheets.make_row(turn, _) returned _ { has_row(turn) }
  prove every sheets.write_notes(turn, _, _) returned _ { was_explained(@plan, turn, rivals) }

  add("{@summary()}\n")
}

// Rows go by the start that's shown, then by the antenna, and then in input order.
fn sort_key(placement: Placement) -> (Instant, Size, Int) {
  start = placement.time()?.start else placement.asked.start
  (start, placement.asked.antenna, placement.position)
}

fn PlanReport.row(self, turn: Int) -> List<Text> {
  // The times are the new ones if it's trimmed, and otherwise those that it asked for.
  claim @plan.placements.get(turn) is some(shown) and {
    own = @layout.definitions.stations.value_at(shown.asked.station)
    (start, end) = match shown.decision {
      :trimmed(time) => (time.start, time.end)
      :kept | :dropped => (shown.asked.start, shown.asked.end)
    }

    result[0] == own.show(start, own, @layout.leaps)
      and result[1] == own.show(end, own, @layout.leaps)
      and (result[5] == "ok") == (shown.decision is :kept)
  }

  placement = @plan.placements[turn]
  @layout.row(placement.planned() else placement.asked, status(placement.decision))
}

fn PlanReport.notes(self, turn: Int, rivals: [List<Int>]) -> List<Text> {
  claim was_explained(@plan, turn, rivals)

  var notes = List<Text>()
  if @plan.placements[turn].decision is :trimmed(_) { notes.push(@describe_request(turn)) }
  for rival in rivals[turn] { notes.push(@describe_conflict(turn, rival)) }
  notes
}

fn PlanReport.describe_request(self, turn: Int) -> Text {
  asked = @plan.placements[turn].asked
  "asked for {@layout.show(asked.start, asked)} to {@layout.show(asked.end, asked)}"
}

fn PlanReport.describe_conflict(self, turn: Int, rival_turn: Int) -> Text {
  rival = @plan.placements[rival_turn].planned() else panic("a dropped contact is nobody's rival")
  @layout.describe_conflict(@plan.placements[turn].asked, rival)
}

pub fn PlanReport.summary(self) -> Text {
  all = @plan.placements
  totals = [
    all.size.with_noun("contact", "contacts"),
    "{all.count(placement => placement.decision is :kept).with_commas()} kept",
    "{all.count(placement => placement.decision is :trimmed(_)).with_commas()} trimmed",
    "{all.count(placement => placement.decision is :dropped).with_commas()} dropped",
  ]

  is_provisional = all.any(placement => @layout.is_provisional(placement.asked))
  @layout.summary(totals, is_provisional)
}
