// Examples of the sheets that `plan` prints.
import server/scenarios { CommandResult, write_file }
import ../main { passes, with_hand_written_files, with_stations, with_tool }
import ../samples { ranked_header }

const sample_plan: [u8] = embed "../../examples/plan.txt"

test "plan prints the sample's plan, and exits with 1 for what it trims" with scenarios {
  with_tool(() => {
    write_file("contacts", samples.contacts_file)
    expect passes("plan contacts")
      == CommandResult { exit_code: 1, stdout: sample_plan.utf8_lossy() }
  })
}

test "plan goes by priority, and may trim a contact to end at a leap second" with scenarios {
  input = """
    station,antenna,satellite,start,end,priority
    Kiruna,North,AQUA,2016-12-31T23:50:00.25,2017-01-01T00:05:00,10
    Canberra,North,TERRA,1930:137.5,1930:737,9
    Canberra,South,AURA,1930:1000,1930:1600,
    Canberra,South,NOAA-19,1930:1400,1930:2000,99
    Canberra,South,METOP-B,1930:1400,1930:2000,99

    """
  stdout = """
    Kiruna, in scale utc (civil)
      Start                   End                  Elapsed   Antenna  Satellite  Status
      2016-12-31T23:50:00.25  2016-12-31T23:59:60  599.75 s  North    AQUA       TRIMMED
          asked for 2016-12-31T23:50:00.25 to 2017-01-01T00:05:00
          overlap of 180.5 s with TERRA of Canberra, 2017-01-01T00:01:59.5 to 2017-01-01T00:11:59

    Canberra, in scale gps (weeks epoch 1980-01-06T00:00:19 TAI)
      Start       End        Elapsed  Antenna  Satellite  Status
      1930:137.5  1930:737   599.5 s  North    TERRA      ok
      1930:1000   1930:1310  310 s    South    AURA       TRIMMED
          asked for 1930:1000 to 1930:1600
          overlap of 200 s with NOAA-19 of Canberra, 1930:1400 to 1930:2000
      1930:1400   1930:2000  600 s    South    NOAA-19    ok
      1930:1400   1930:2000  600 s    South    METOP-B    DROPPED
          overlap of 600 s with NOAA-19 of Canberra, 1930:1400 to 1930:2000

    5 contacts, 2 kept, 2 trimmed, 1 dropped.

    """
  with_stations(["Kiruna", "Canberra"], () => {
    write_file("a", input)
    expect passes("plan a") == CommandResult { exit_code: 1, stdout }
  })
}

test "plan trims to the longest stretch, and orders its rows by the start shown" with scenarios {
  input = """
    station,antenna,satellite,start,end,priority
    Kiruna,North,AQUA,2020-03-01T10:10:00,2020-03-01T10:20:00,1
    Kiruna,North,TERRA,2020-03-01T10:00:00,2020-03-01T10:30:00,2
    Kiruna,North,AURA,2020-03-01T10:15:00,2020-03-01T10:22:59,3
    Kiruna,North,NOAA-19,2020-03-01T10:22:00,2020-03-01T10:22:30,4
    Kiruna,South,METOP-B,2020-03-01T10:10:00,2020-03-01T10:20:00,1
    Kiruna,South,METOP-C,2020-03-01T10:05:00,2020-03-01T10:30:00,2
    Kiruna,South,SMOS,2020-03-01T10:06:00,2020-03-01T10:09:00,3

    """
  stdout = """
    Kiruna, in scale utc (civil)
      Start                End                  Elapsed  Antenna  Satellite  Status
      2020-03-01T10:00:00  2020-03-01T10:08:00  480 s    North    TERRA      TRIMMED
          asked for 2020-03-01T10:00:00 to 2020-03-01T10:30:00
          overlap of 600 s with AQUA of Kiruna, 2020-03-01T10:10:00 to 2020-03-01T10:20:00
      2020-03-01T10:06:00  2020-03-01T10:08:30  150 s    South    SMOS       TRIMMED
          asked for 2020-03-01T10:06:00 to 2020-03-01T10:09:00
          short turnaround of 60 s (needs 90 s) before METOP-B of Kiruna, 2020-03-01T10:10:00 to 2020-03-01T10:20:00
      2020-03-01T10:10:00  2020-03-01T10:20:00  600 s    North    AQUA       ok
      2020-03-01T10:10:00  2020-03-01T10:20:00  600 s    South    METOP-B    ok
      2020-03-01T10:15:00  2020-03-01T10:22:59  479 s    North    AURA       DROPPED
          overlap of 300 s with AQUA of Kiruna, 2020-03-01T10:10:00 to 2020-03-01T10:20:00
      2020-03-01T10:21:30  2020-03-01T10:30:00  510 s    South    METOP-C    TRIMMED
          asked for 2020-03-01T10:05:00 to 2020-03-01T10:30:00
          overlap of 600 s with METOP-B of Kiruna, 2020-03-01T10:10:00 to 2020-03-01T10:20:00
      2020-03-01T10:22:00  2020-03-01T10:22:30  30 s     North    NOAA-19    ok

    7 contacts, 3 kept, 3 trimmed, 1 dropped.

    """
  with_stations(["Kiruna"], () => {
    write_file("a", input)
    expect passes("plan a") == CommandResult { exit_code: 1, stdout }
  })
}

test "the shortest length is in true seconds, across a leap or in a smear" with scenarios {
  input = """
    station,antenna,satellite,start,end,priority
    Canberra,North,TERRA,1930:197,1930:797,1
    Kiruna,North,AQUA,2016-12-31T23:58:00,2017-01-01T00:05:00,2
    Canberra,South,AURA,1930:228,1930:828,1
    Dublin,South,NOAA-19,2016-12-31T23:59:00.25,2017-01-01T00:05:00,2

    """
  stdout = """
    Kiruna, in scale utc (civil)
      Start                End                  Elapsed  Antenna  Satellite  Status
      2016-12-31T23:58:00  2017-01-01T00:00:59  180 s    North    AQUA       TRIMMED
          asked for 2016-12-31T23:58:00 to 2017-01-01T00:05:00
          overlap of 121 s with TERRA of Canberra, 2017-01-01T00:02:59 to 2017-01-01T00:12:59

    Canberra, in scale gps (weeks epoch 1980-01-06T00:00:19 TAI)
      Start     End       Elapsed  Antenna  Satellite  Status
      1930:197  1930:797  600 s    North    TERRA      ok
      1930:228  1930:828  600 s    South    AURA       ok

    Dublin, in scale cloud (smeared before 12h after 12h)
      Start                   End                  Elapsed             Antenna  Satellite  Status
      2016-12-31T23:59:00.25  2017-01-01T00:05:00  359.754163773... s  South    NOAA-19    DROPPED
          overlap of 89.503472222... s with AURA of Canberra, 2017-01-01T00:03:30.497563685+52315/86401ns to 2017-01-01T00:13:30.490619321+46279/86401ns

    4 contacts, 2 kept, 1 trimmed, 1 dropped.

    """
  with_stations(["Kiruna", "Canberra", "Dublin"], () => {
    write_file("a", input)
    expect passes("plan a --min 3m") == CommandResult { exit_code: 1, stdout }
  })
}

test "plan exits with 0 if every contact is kept whole" with scenarios {
  input = """
    station,antenna,satellite,start,end,priority
    Kiruna,North,AQUA,2016-12-31T23:50:00,2016-12-31T23:59:00.5,2
    Canberra,North,TERRA,1930:77.5,1930:100,1

    """
  stdout = """
    Kiruna, in scale utc (civil)
      Start                End                    Elapsed  Antenna  Satellite  Status
      2016-12-31T23:50:00  2016-12-31T23:59:00.5  540.5 s  North    AQUA       ok

    Canberra, in scale gps (weeks epoch 1980-01-06T00:00:19 TAI)
      Start      End       Elapsed  Antenna  Satellite  Status
      1930:77.5  1930:100  22.5 s   North    TERRA      ok

    2 contacts, 2 kept, 0 trimmed, 0 dropped.

    """
  with_stations(["Kiruna", "Canberra"], () => {
    write_file("a", input)
    expect passes("plan a") == CommandResult { stdout }
  })
}

test "plan warns of a provisional request, even if what it plans isn't" with scenarios {
  (start, summary) = each(("23:00", "1 trimmed, 0 dropped."), ("23:50", "0 trimmed, 1 dropped."))
  rows = "Canberra,North,A,2424:604218,2425:900,1\n"
    + "Kiruna,North,B,2026-06-27T{start}:00,2026-06-28T00:05:00,2\n"
  with_tool(() => {
    write_file("a", ranked_header + rows)
    warning = passes("check a").stdout.lines().last() else panic("check prints a summary")
    expect warning.starts_with("Some contacts are provisional")
    expect passes("plan a").stdout.ends_with("\n2 contacts, 1 kept, {summary}\n{warning}\n")
  })
}

test "an atomic time that a provisional neighbor sets has no mark" with scenarios {
  rows = "Kiruna,North,A,2026-06-28T00:00:00,2026-06-28T00:01:00,1\n"
    + "Canberra,North,B,2425:50,2425:900,2\n"
  with_tool(() => {
    write_file("a", ranked_header + rows)
    expect passes("plan a").stdout.lines()[9..12] == [
      "  2425:198  2425:900  702 s    North    B          TRIMMED",
      "      asked for 2425:50 to 2425:900",
      "      overlap of 28 s with A of Kiruna, 2425:18 (provisional) to 2425:78 (provisional)",
    ]
  })
}

test "rows that start together are in the order of the antennas, and then of the input"
    with scenarios {
  input = """
    station,antenna,satellite,start,end,priority
    Canberra,North,A,1930:100,1930:700,
    Canberra,North,B,1930:100,1930:850.5,99
    Canberra,North,C,1930:100,1930:700,locked
    Canberra,South,D,1930:100,1930:700,

    """
  stdout = """
    Kiruna, in scale utc (civil)
      No contacts.

    Canberra, in scale gps (weeks epoch 1980-01-06T00:00:19 TAI)
      Start     End         Elapsed  Antenna  Satellite  Status
      1930:100  1930:700    600 s    South    D          ok
      1930:100  1930:700    600 s    North    A          DROPPED
          overlap of 600 s with C of Canberra, 1930:100 to 1930:700
      1930:100  1930:700    600 s    North    C          ok
      1930:820  1930:850.5  30.5 s   North    B          TRIMMED
          asked for 1930:100 to 1930:850.5
          overlap of 600 s with C of Canberra, 1930:100 to 1930:700

    4 contacts, 2 kept, 1 trimmed, 1 dropped.

    """
  with_hand_written_files(() => {
    write_file("a", input)
    expect passes("plan a --min 0.5m") == CommandResult { exit_code: 1, stdout }
  })
}
