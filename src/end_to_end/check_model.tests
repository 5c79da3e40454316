// Compares `check` with a plain model.
import server/scenarios
import ../main { passes, with_tool }
import ../samples { without_spacing }
import ./model {
  Item, Pass, Request, Site, SlotRun, model_input, model_sheet, model_trouble, model_troubles,
  write_model_files,
}

type SlotRuns = List<SlotRun> where it.size <= 10

fn model_output(all: [Pass]) -> List<Text> {
  in_order = all.sorted_by(pass => (pass.start, Int(pass.dish)))
  items = in_order.map(pass => {
    notes = model_troubles(pass, in_order)
    Item { pass, status: if notes.is_empty() { "ok" } else { "CONFLICT" }, notes }
  })

  lines = Site.all.flat_map(site => model_sheet(site, items))
  overlaps = lines.count(line => line.starts_with("overlap")) / 2
  short = lines.count(line => line.starts_with("short")) / 2
  totals = [
    all.size.with_noun("contact", "contacts"),
    overlaps.with_noun("overlap", "overlaps"),
    short.with_noun("short turnaround", "short turnarounds"),
  ]

  lines + ["{totals.join(", ")}."]
}

fn expect_model_output(runs: [SlotRun]) {
  input = model_input(runs.map(run => Request { run }))
  all = input.map(asked => asked.pass)
  with_tool(() => {
    write_model_files(input, has_priorities: false)
    checked = passes("check a b")
    expect without_spacing(checked.stdout) == model_output(all)
    is_clear = all.all(pass => all.all(other => model_trouble(pass, other) is none))
    expect checked.exit_code == if is_clear { 0 } else { 1 }
  })
}

test "check prints what a plain model does" (runs: SlotRuns) with scenarios {
  expect_model_output(runs)
}

test "a contact is shown with every one of its conflicts" with scenarios {
  long = SlotRun { site: :tokyo, dish: :slow, slot: 2, more_slots: 15, file: :a }
  expect_model_output([
    long,
    SlotRun { ..long, site: :perth, slot: 20, more_slots: 0 },
    SlotRun { ..long, site: :mojave, slot: 15, more_slots: 0 },
    SlotRun { ..long, slot: 0, more_slots: 0, file: :b },
  ])
}
