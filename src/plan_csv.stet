// Writes a plan as a contacts file, to send back to the stations.
import ./contacts { Contact }
import ./layout { Layout }
import ./plans { Plan }

// Passes `add` the header, and then a line for each kept or trimmed contact, in input order.
pub fn write<E>(plan: Plan, layout: Layout, add: fn([u8]) fails E) {
  add("station,antenna,satellite,start,end,priority\n")
  var turns = List.filled_by(plan.placements.size, turn => turn)
  turns.sort_by_int(turn => plan.placements[turn].position)
  for turn in turns {
    if plan.placements[turn].planned() is some(contact) { add(line(contact, layout)) }
  }
}

fn line(contact: Contact, layout: Layout) -> Text {
  cells = [
    quoted(layout.definitions.stations.key_at(contact.station)),
    quoted(layout.definitions.antennas.key_at(contact.antenna)),
    quoted(contact.satellite),
    layout.show(contact.start, contact),
    layout.show(contact.end, contact),
    match contact.priority {
      some(:locked) => "locked"
      some(:ranked(rank)) => "{rank}"
      none => ""
    },
  ]

  "{cells.join(",")}\n"
}

// A name is quoted only for a comma or a quote. The csv library would quote some others too.
fn quoted(name: Str) -> Text {
  if name.has(',') or name.has('"') { "\"{name.replace(`"`, `""`)}\"" } else { name }
}
