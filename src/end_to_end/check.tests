// Examples of what `check` prints.
import server/scenarios { CommandResult, write_file }
import ../main { passes, with_hand_written_files, with_tool }
import ../samples { header }

const sample_sheets: [u8] = embed "../../examples/sheets.txt"

test "check prints the sample's sheets, and exits with 1 for its conflicts" with scenarios {
  with_tool(() => {
    write_file("contacts", samples.contacts_file)
    expect passes("check contacts")
      == CommandResult { exit_code: 1, stdout: sample_sheets.utf8_lossy() }
  })
}

test "files that are each clear may conflict with one another" with scenarios {
  with_tool(() => {
    write_file("a", "{header}Canberra,North,AQUA,1930:0,1930:18\n")
    write_file("b", "{header}Kiruna,North,TERRA,2016-12-31T23:59:60,2017-01-01T00:05:00\n")
    expect passes("check {each("a", "b")}").exit_code == 0
    both = passes("check a b")
    expect both.exit_code == 1
    expect both.stdout.ends_with("\n2 contacts, 1 overlap, 0 short turnarounds.\n")
  })
}

test "a second that the table removes shortens a contact and a turnaround" with scenarios {
  input = """
    station,antenna,satellite,start,end
    Kiruna,North,AQUA,2020-12-31T23:50:00,2020-12-31T23:59:00
    Kiruna,North,TERRA,2021-01-01T00:01:00,2021-01-01T00:10:00
    Kiruna,South,AURA,2020-12-31T23:50:00,2021-01-01T00:00:00
    Kiruna,South,SMOS,2026-06-27T23:50:00,2026-06-28T00:00:00

    """
  stdout = """
    Kiruna, in scale utc (civil)
      Start                End                                Elapsed  Antenna  Satellite  Status
      2020-12-31T23:50:00  2021-01-01T00:00:00                599 s    South    AURA       ok
      2020-12-31T23:50:00  2020-12-31T23:59:00                540 s    North    AQUA       CONFLICT
          short turnaround of 119 s (needs 120 s) before TERRA of Kiruna, 2021-01-01T00:01:00 to 2021-01-01T00:10:00
      2021-01-01T00:01:00  2021-01-01T00:10:00                540 s    North    TERRA      CONFLICT
          short turnaround of 119 s (needs 120 s) after AQUA of Kiruna, 2020-12-31T23:50:00 to 2020-12-31T23:59:00
      2026-06-27T23:50:00  2026-06-28T00:00:00 (provisional)  600 s    South    SMOS       ok

    Canberra, in scale gps (weeks epoch 1980-01-06T00:00:19 TAI)
      No contacts.

    4 contacts, 0 overlaps, 1 short turnaround.
    Some contacts are provisional, since the leap table's expiry is 2026-06-28. A new leap second could change what they conflict with.

    """
  with_hand_written_files(() => {
    write_file("leaps", samples.hand_written_leaps + "3818448000\t36\t# x\n")
    write_file("a", input)
    expect passes("check a") == CommandResult { exit_code: 1, stdout }
  })
}
