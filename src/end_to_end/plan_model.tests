// Compares `plan` with a plain model.
import server/scenarios { CommandResult, write_file }
import ../main { passes, refusal, with_tool }
import ../samples { ranked_header, without_spacing }
import ./model {
  Asked, Item, Pass, Request, Site, model_input, model_line, model_sheet, model_trouble,
  model_troubles, write_model_files,
}

type Requests = List<Request> where it.size <= 10

table Shortest | option: Str   | halves: Int {
  usual        | ""            | 120
  any_length   | "--min 0s"    | 0
  one_slot     | "--min 20s"   | 40
  fractional   | "--min 19.5s" | 39
}

// Goes through the request half a second at a time, to find each run of free time.
fn model_stretches(pass: Pass, placed: [Pass]) -> List<Pass> {
  var found = List<Pass>(), run_start = pass.start
  for half in pass.start..=pass.end {
    piece = Pass { ..pass, start: half, end: half + 1 }
    if half < pass.end and placed.all(other => is_model_clear(piece, other)) { continue }
    var start = run_start, end = half
    if start != pass.start and pass.site.time_at(start).has('.') { start += 1 }
    if end != pass.end and pass.site.time_at(end).has('.') { end -= 1 }
    if start < end { found.push(Pass { ..pass, start, end }) }
    run_start = half + 1
  }

  found
}

fn is_model_clear(pass: Pass, other: Pass) -> Bool {
  needed = pass.dish.turnaround * 2
  pass.dish != other.dish or pass.end + needed <= other.start or other.end + needed <= pass.start
}

fn model_placing(pass: Pass, placed: [Pass], shortest: Shortest) -> Item {
  notes = model_troubles(pass, placed.sorted_by(other => other.start))
  if notes.is_empty() { return Item { pass, status: "ok", notes } }
  by_length = model_stretches(pass, placed).sorted_by(part => (part.start - part.end, part.start))
  if by_length.first() is some(best) and best.end - best.start >= shortest.halves {
    asked_for = "asked for {pass.site.time_at(pass.start)} to {pass.site.time_at(pass.end)}"
    return Item { pass: best, status: "TRIMMED", notes: [asked_for] + notes }
  }

  Item { pass, status: "DROPPED", notes }
}

// An item for each contact, in input order.
fn model_plan(all: [Asked], shortest: Shortest) -> List<Item> {
  var placed = List<Pass>(), items = List<(Int, Item)>()
  for asked in all.sorted_by(asked => (Int(asked.urgency), asked.pass.start, asked.position)) {
    item = model_placing(asked.pass, placed, shortest)
    if item.status != "DROPPED" { placed.push(item.pass) }
    items.push((asked.position, item))
  }

  items.sorted_by(pair => pair.0).map(pair => pair.1)
}

fn model_place(asked: Asked, all: [Asked]) -> Text {
  "{asked.file}:{2 + all[..asked.position].count(other => other.file == asked.file)}"
}

// The position of each locked contact that's refused, and the message for it.
fn model_refusals(all: [Asked]) -> List<(Int, Text)> {
  locked = all.filter(asked => asked.urgency is :locked).sorted_by(asked => asked.pass.start)
  var refusals = List<(Int, Text)>()
  for index, asked in locked {
    rivals = locked[..index].filter(other => not is_model_clear(asked.pass, other.pass))
    rival = rivals.min_by(other => -other.pass.end) else continue
    message = "{model_place(asked, all)}: {asked.pass.satellite} is locked, but conflicts with the "
      + "locked contact at {model_place(rival, all)}: {model_troubles(asked.pass, [rival.pass])[0]}"
    refusals.push((asked.position, message))
  }

  refusals
}

// If locked contacts conflict, expects no plan, and lowers those that are refused to priority 1.
fn unlock_refused(edit all: List<Asked>) {
  refusals = model_refusals(all)
  if refusals.is_empty() { return }
  expected = refusal(refusals.map(pair => pair.1[..]))
  with_tool(() => {
    write_model_files(all, has_priorities: true)
    expect passes("plan a b") == expected
  })

  locked = all.filter(asked => asked.urgency is :locked)
  for asked in locked {
    has_conflict = locked.any(other => model_trouble(asked.pass, other.pass) is not none)
    expect expected.stderr.contains(" {model_place(asked, all)}: ") == has_conflict
  }

  for (position, _) in refusals { all[position].urgency = :highest }
}

test "plan prints what a plain model does, and check finds its CSV clear" (
  requests: Requests,
  shortest: Shortest,
) with scenarios {
  var all = model_input(requests)
  unlock_refused(edit all)
  items = model_plan(all, shortest)
  counts = ["ok", "TRIMMED", "DROPPED"].map(status => items.count(item => item.status == status))
  summary = "{all.size.with_noun("contact", "contacts")}, "
    + "{counts[0]} kept, {counts[1]} trimmed, {counts[2]} dropped."
  exit_code: u8 = if counts[0] == all.size { 0 } else { 1 }
  in_order = items.sorted_by(item => (item.pass.start, Int(item.pass.dish)))
  var stdout = copy ranked_header
  for position, item in items {
    if item.status != "DROPPED" { stdout.add(model_line(item.pass, all[position].urgency)) }
  }

  with_tool(() => {
    write_model_files(all, has_priorities: true)
    planned = passes("plan a b {shortest.option}")
    expect without_spacing(planned.stdout)
      == Site.all.flat_map(site => model_sheet(site, in_order)) + [summary]
    expect planned.exit_code == exit_code
    expect passes("plan a b --csv {shortest.option}")
      == CommandResult { exit_code, stdout, stderr: "{summary}\n" }

    write_file("planned", stdout)
    expect passes("check planned").exit_code == 0
  })
}
