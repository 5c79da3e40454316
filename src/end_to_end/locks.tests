// A plan keeps its locked contacts' times, and there's none if they conflict.
import server/scenarios { CommandResult, write_file }
import ../main { passes, refusal, with_hand_written_files, with_stations, with_tool }
import ../messages { provisional_warning }
import ../samples { ranked_header }

test "plan trims priority 1 around a locked contact, and check ignores the lock" with scenarios {
  input = """
    station,antenna,satellite,start,end,priority
    Kiruna,North,AQUA,2016-12-31T23:50:00,2017-01-01T00:05:00,1
    Canberra,North,TERRA,1930:137,1930:737,locked

    """
  planned = """
    Kiruna, in scale utc (civil)
      Start                End                  Elapsed  Antenna  Satellite  Status
      2016-12-31T23:50:00  2016-12-31T23:59:60  600 s    North    AQUA       TRIMMED
          asked for 2016-12-31T23:50:00 to 2017-01-01T00:05:00
          overlap of 181 s with TERRA of Canberra, 2017-01-01T00:01:59 to 2017-01-01T00:11:59

    Canberra, in scale gps (weeks epoch 1980-01-06T00:00:19 TAI)
      Start     End       Elapsed  Antenna  Satellite  Status
      1930:137  1930:737  600 s    North    TERRA      ok

    2 contacts, 1 kept, 1 trimmed, 0 dropped.

    """
  checked = """
    Kiruna, in scale utc (civil)
      Start                End                  Elapsed  Antenna  Satellite  Status
      2016-12-31T23:50:00  2017-01-01T00:05:00  901 s    North    AQUA       CONFLICT
          overlap of 181 s with TERRA of Canberra, 2017-01-01T00:01:59 to 2017-01-01T00:11:59

    Canberra, in scale gps (weeks epoch 1980-01-06T00:00:19 TAI)
      Start     End       Elapsed  Antenna  Satellite  Status
      1930:137  1930:737  600 s    North    TERRA      CONFLICT
          overlap of 181 s with AQUA of Kiruna, 1929:604217 to 1930:318

    2 contacts, 1 overlap, 0 short turnarounds.

    """
  with_stations(["Kiruna", "Canberra"], () => {
    write_file("a", input)
    expect passes("plan a") == CommandResult { exit_code: 1, stdout: planned }
    expect passes("check a") == CommandResult { exit_code: 1, stdout: checked }
  })
}

test "a locked contact is kept whatever the shortest length is" with scenarios {
  input = """
    station,antenna,satellite,start,end,priority
    Canberra,North,URGENT,1930:900,1930:2000,1
    Canberra,North,TERRA,1930:1000,1930:1400,locked
    Canberra,North,CUBE,1930:1900,1930:1920.5,locked

    """
  stdout = """
    Canberra, in scale gps (weeks epoch 1980-01-06T00:00:19 TAI)
      Start      End          Elapsed  Antenna  Satellite  Status
      1930:900   1930:2000    1100 s   North    URGENT     DROPPED
          overlap of 400 s with TERRA of Canberra, 1930:1000 to 1930:1400
          overlap of 20.5 s with CUBE of Canberra, 1930:1900 to 1930:1920.5
      1930:1000  1930:1400    400 s    North    TERRA      ok
      1930:1900  1930:1920.5  20.5 s   North    CUBE       ok

    3 contacts, 2 kept, 0 trimmed, 1 dropped.

    """
  with_stations(["Canberra"], () => {
    write_file("a", input)
    expect passes("plan a --min 5m") == CommandResult { exit_code: 1, stdout }
  })
}

test "--csv leaves a contact locked for the next plan" with scenarios {
  late = """
    station,antenna,satellite,start,end,priority
    Dublin,South,NOAA-19,2017-01-01T00:00:00,2017-01-01T00:10:00,01
    Kiruna,North,AQUA,2016-12-31T23:50:00,2017-01-01T00:05:00,

    """
  sent = """
    station,antenna,satellite,start,end,priority
    Goldstone,South,AURA,1861919400.25,1861919947.75, LOCKED\u{20}
    Canberra,North,TERRA,1930:137.5,1930:737,Locked

    """
  stdout = """
    station,antenna,satellite,start,end,priority
    Dublin,South,NOAA-19,2017-01-01T00:00:02,2017-01-01T00:10:00,1
    Kiruna,North,AQUA,2016-12-31T23:50:00,2016-12-31T23:59:60,
    Goldstone,South,AURA,1861919400.25,1861919947.75,locked
    Canberra,North,TERRA,1930:137.5,1930:737,locked

    """
  stderr = "4 contacts, 2 kept, 2 trimmed, 0 dropped.\n"
  with_tool(() => {
    write_file("late", late)
    write_file("sent", sent)
    expect passes("plan late sent --csv") == CommandResult { exit_code: 1, stdout, stderr }

    write_file("planned", stdout)
    expect passes("plan planned --csv")
      == CommandResult { stdout, stderr: "4 contacts, 4 kept, 0 trimmed, 0 dropped.\n" }
  })
}

test "a locked contact's times are marked provisional like any others" with scenarios {
  input = """
    station,antenna,satellite,start,end,priority
    Kiruna,South,METOP-B,2026-06-27T23:55:00,2026-06-28T00:05:00,locked
    Kiruna,North,AQUA,2026-06-27T23:50:00,2026-06-27T23:59:00,1
    Kiruna,South,AURA,2026-06-27T23:45:00,2026-06-27T23:53:30,

    """
  stdout = """
    station,antenna,satellite,start,end,priority
    Kiruna,South,METOP-B,2026-06-27T23:55:00,2026-06-28T00:05:00 (provisional),locked
    Kiruna,North,AQUA,2026-06-27T23:50:00,2026-06-27T23:59:00,1
    Kiruna,South,AURA,2026-06-27T23:45:00,2026-06-27T23:53:30,

    """
  stderr = "3 contacts, 3 kept, 0 trimmed, 0 dropped.\n{provisional_warning}\n"
  with_tool(() => {
    write_file("a", input)
    expect passes("plan a --csv") == CommandResult { stdout, stderr }
  })
}

test "neither another word nor 0 locks a contact" with scenarios {
  (cell, option) = each(("unlocked", ""), ("0", "--csv"))
  rows = "Canberra,North,TERRA,1930:137,1930:737,locked\n"
    + "Canberra,South,AURA,1930:1000,1930:1600,{cell}\n"
  with_tool(() => {
    write_file("a", ranked_header + rows)
    expect passes("plan a {option}")
      == refusal(["a:3: the priority '{cell}' isn't a number from 1 to 99 or 'locked'"])
  })
}

test "there's no plan if locked contacts conflict, and both lines are named" with scenarios {
  first = "Canberra,North,TERRA,1930:137,1930:737,locked\n"
    + "Canberra,South,AURA,1930:1000,1930:1600,locked\n"
  second = "Canberra,South,SMOS,1930:1689.5,1930:2000,locked\n\n"
    + "Kiruna,North,AQUA,2016-12-31T23:50:00,2017-01-01T00:05:00,locked\n"
  option = each("", "--csv")
  with_tool(() => {
    write_file("a", ranked_header + first)
    write_file("b", ranked_header + second)
    expect passes("plan a b {option}") == refusal([
      "a:2: TERRA is locked, but conflicts with the locked contact at b:4: "
        + "overlap of 181 s with AQUA of Kiruna, 1929:604217 to 1930:318",
      "b:2: SMOS is locked, but conflicts with the locked contact at a:3: "
        + "short turnaround of 89.5 s (needs 90 s) after AURA of Canberra, 1930:1000 to 1930:1600",
    ])
    expect passes("check a b").exit_code == 1
  })
}

test "a new leap second can bring locked contacts into conflict" with scenarios {
  rows = "Kiruna,North,AQUA,2017-01-01T00:00:00,2017-01-01T00:05:00,locked\n"
    + "Goldstone,North,AURA,1861920456,1861921000,locked\n"
  with_stations(["Kiruna", "Goldstone"], () => {
    write_file("a", ranked_header + rows)
    write_file("leaps", "#@ 3691872000\n3644697600 36\n")
    expect passes("plan a").exit_code == 0

    write_file("leaps", samples.published_file)
    expect passes("plan a") == refusal([
      "a:3: AURA is locked, but conflicts with the locked contact at a:2: "
        + "short turnaround of 119 s (needs 120 s) after AQUA of Kiruna, 1861920037 to 1861920337",
    ])
  })
}

test "locked contacts that are a second too close leave no plan at any antenna" with scenarios {
  first = "Canberra,South,AURA,1930:0,1930:600,1\nCanberra,North,TERRA,1930:136,1930:700,locked\n"
  second = "\nKiruna,North,AQUA,2016-12-31T23:50:00,2016-12-31T23:59:60,locked\n"
  with_hand_written_files(() => {
    write_file("a", ranked_header + first)
    write_file("b", ranked_header + second)
    expect passes("plan a b --csv") == refusal([
      "a:3: TERRA is locked, but conflicts with the locked contact at b:3: "
        + "short turnaround of 119 s (needs 120 s) after AQUA of Kiruna, 1929:604217 to 1930:17",
    ])
  })
}
