import ./contacts
import ./samples { header, published_leaps, sample_network, without_spacing }

// The lines that are printed for these contacts, with each run of spaces as one.
fn sheets_for(rows: [Str]) -> List<Text> {
  leaps = published_leaps()
  definitions = sample_network()
  text = "{header}{rows.join("\n")}\n"
  schedule = Schedule.of(contacts.parse(text, definitions, leaps, :checking, 0))
  var output = List<u8>()
  report = CheckReport { schedule, layout: Layout { definitions, leaps } }
  report.write(bytes => output.extend(bytes))
  without_spacing(output.utf8_lossy())
}

test "a station with no contacts still has a sheet" {
  lines = sheets_for([])
  expect lines[..3] == ["Kiruna, in scale utc (civil)", "No contacts.", ""]
  expect lines[12..] == ["0 contacts, 0 overlaps, 0 short turnarounds."]
}

test "a sheet is in order of time, across antennas" {
  lines = sheets_for(["Canberra,North,B,1930:500,1930:600", "Canberra,South,A,1929:604799,1930:1"])
  expect lines[8..10] == ["1929:604799 1930:1 2 s South A ok", "1930:500 1930:600 100 s North B ok"]
}

test "a leap second can make a turnaround long enough" {
  lines = sheets_for([
    "Kiruna,North,A,2016-12-31T23:50:00,2016-12-31T23:59:00",
    "Kiruna,North,B,2017-01-01T00:00:59,2017-01-01T00:10:00",
  ])

  expect lines.last() == "2 contacts, 0 overlaps, 0 short turnarounds."
}

test "a smear can make an overlap that neither clock shows, and both stations hear of it" {
  lines = sheets_for([
    "Dublin,North,A,2016-12-31T17:50:00,2016-12-31T18:00:00",
    "Kiruna,North,B,2016-12-31T18:00:00,2016-12-31T18:10:00",
  ])

  expect lines[3]
    == "overlap of 0.25 s with A of Dublin, "
      + "2016-12-31T17:50:00.243055555+5/9ns to 2016-12-31T18:00:00.25"
  expect lines[13] == "2016-12-31T17:50:00 2016-12-31T18:00:00 600.006944444... s North A CONFLICT"
  expect lines[14].starts_with("overlap of 0.25 s with B of Kiruna, 2016-12-31T17:59:59.750002893+")
}

test "a time that came from a provisional one is marked on an atomic sheet too" {
  lines = sheets_for([
    "Kiruna,North,A,2026-06-27T23:59:00,2026-06-28T00:01:00",
    "Canberra,North,B,2425:100,2425:200",
  ])

  expect lines[2] == "2026-06-27T23:59:00 2026-06-28T00:01:00 (provisional) 120 s North A CONFLICT"
  expect lines[3]
    == "short turnaround of 22 s (needs 120 s) before B of Canberra, "
      + "2026-06-28T00:01:22 (provisional) to 2026-06-28T00:03:02 (provisional)"
  expect lines[10] == "2425:100 2425:200 100 s North B CONFLICT"
  expect lines[11]
    == "short turnaround of 22 s (needs 120 s) after A of Kiruna, "
      + "2424:604758 to 2425:78 (provisional)"
  expect lines[17].starts_with("Some contacts are provisional")
}

test "a smeared contact beyond the expiry is marked at both ends, wherever it's shown" {
  lines = sheets_for([
    "Dublin,North,A,2026-06-28T00:01:00,2026-06-28T00:02:00",
    "Canberra,North,B,2425:100,2425:200",
  ])

  expect lines[9]
    == "overlap of 38 s with A of Dublin, 2425:78 (provisional) to 2425:138 (provisional)"
  expect lines[13]
    == "2026-06-28T00:01:00 (provisional) 2026-06-28T00:02:00 (provisional) 60 s North A CONFLICT"
  expect lines[17].starts_with("Some contacts are provisional")
}

test "the summary warns just when a contact is marked, even one that ends at the expiry" {
  (end, is_marked) = each(("2026-06-27T23:59:59.999999999", false), ("2026-06-28T00:00:00", true))
  lines = sheets_for(["{each("Kiruna", "Dublin")},North,A,2026-06-27T23:50:00,{end}"])
  expect lines.any(line => line.contains("(provisional)")) == is_marked
  expect lines.any(line => line.starts_with("Some contacts are provisional")) == is_marked
}

test "a conflict of less than a nanosecond is still shown" {
  lines = sheets_for([
    "Canberra,South,A,1930:0,1930:10+1/3ns",
    "Canberra,South,B,1930:10,1930:11",
    "Canberra,South,C,1930:100.999999999+2/3ns,1930:200",
  ])

  expect lines[11].starts_with("overlap of 0.000000000... s with A")
  expect lines[12].starts_with("short turnaround of 89.999999999... s (needs 90 s) before C")
}

test "atomic contacts beyond the expiry aren't provisional" {
  expect not sheets_for(["Canberra,North,B,3000:0,3000:9"])
    .any(line => line.contains("provisional"))
}
