// Mistakes in the files or on the command line are reported, and nothing else is printed.
import server/scenarios { CommandResult, run_command, write_file }
import ../main { passes, refusal, with_stations, with_tool }
import ../messages { leap_left_open }
import ../samples { header }

test "a mistake in the definitions is reported with its file and line" with scenarios {
  with_tool(() => {
    write_file("network", "\u{feff}scale utc civil\nstation A scale gps\n")
    expect passes("convert --from utc --to utc 0")
      == refusal(["network:2: no scale 'gps' is defined above this line"])
    write_file("leaps", "#@ 3991593600")
    expect passes("convert --from utc --to utc 0") == refusal(["leaps: the table has no entries"])
    expect run_command("--leaps x --network network convert --from utc --to utc 0")
      == refusal(["x: no such file or folder"])
  })
}

test "a table can't expire at a midnight whose leap second it may have missed" with scenarios {
  convert = "convert --from cloud --to gps 2016-12-31T23:59:59"
  with_stations([], () => {
    write_file("leaps", "#@ 3692217600\n3644697600 36\n")
    expect passes(convert) == refusal(["leaps:1: {leap_left_open}"])

    write_file("leaps", "#@ 3692217600\n3644697600 36\n3692217600 37\n")
    expect passes(convert) == CommandResult { stdout: "1930:16.499988425+25/27ns\n" }

    write_file("leaps", "3644697600 36\n3692217600 37\n#@ 3707856000\n")
    expect passes("convert --from cloud --to gps 2017-03-01T00:00:00")
      == refusal(["leaps:3: {leap_left_open}"])
  })
}

test "a turnaround isn't cut short to let a gap pass" with scenarios {
  with_tool(() => {
    write_file("network", samples.network_file.utf8_lossy().replace("90s", "90.0000000005s"))
    write_file("contacts", "{header}Canberra,South,A,1:0,1:10\nCanberra,South,B,1:100,1:110\n")
    expect passes("check contacts")
      == refusal(["network:14: '90.0000000005s' has a part that's finer than a nanosecond"])
  })
}

test "no sheet is printed if any input is bad, and every file's mistakes are" with scenarios {
  with_tool(() => {
    write_file("good", samples.contacts_file)
    write_file("bad", "{header}Kiruna,North,AQUA,2017-12-31T23:50:00,2017-12-31T23:59:60\n")
    expect passes("check missing good bad") == refusal([
      "missing: no such file or folder",
      "bad:2: '2017-12-31T23:59:60' is a sixty-first second, but the leap table inserts none there",
    ])
  })
}

test "each bad row is reported, and one is enough to stop the sheets" with scenarios {
  count = each(1, 3)
  with_tool(() => {
    write_file(
      "in",
      header + "Perth,North,AQUA,0,1\n".repeat(count) + "Canberra,North,AQUA,1:0,1:9\n",
    )
    messages =
      List.filled_by(count, i => "passes: in:{i + 2}: the network has no station 'Perth'\n")
    expect passes("check in") == CommandResult { exit_code: 2, stderr: messages.join("") }
  })
}

test "plan refuses a bad priority, which check ignores" with scenarios {
  input = """
    station,antenna,satellite,start,end,priority
    Kiruna,North,AQUA,2020-03-01T10:00:00,2020-03-01T10:10:00,1
    Kiruna,North,TERRA,2020-03-01T11:00:00,2020-03-01T11:10:00,0
    Kiruna,North,AURA,2020-03-01T12:00:00,2020-03-01T12:10:00,high

    """
  stdout = """
    Kiruna, in scale utc (civil)
      Start                End                  Elapsed  Antenna  Satellite  Status
      2020-03-01T10:00:00  2020-03-01T10:10:00  600 s    North    AQUA       ok
      2020-03-01T11:00:00  2020-03-01T11:10:00  600 s    North    TERRA      ok
      2020-03-01T12:00:00  2020-03-01T12:10:00  600 s    North    AURA       ok

    3 contacts, 0 overlaps, 0 short turnarounds.

    """
  with_stations(["Kiruna"], () => {
    write_file("a", input)
    expect passes("plan a") == refusal([
      "a:3: the priority '0' isn't a number from 1 to 99 or 'locked'",
      "a:4: the priority 'high' isn't a number from 1 to 99 or 'locked'",
    ])
    expect passes("check a") == CommandResult { stdout }
  })
}

test "plan refuses what check does, in the same words" with scenarios {
  with_tool(() => {
    write_file("good", samples.contacts_file)
    write_file("bad", "{header}Kiruna,West,AQUA,2017-12-31T23:50:00,2017-12-31T23:59:00\n")
    write_file("short", header.trim())
    files = "good {each("missing", "bad", "short", "short missing bad")}"
    expect passes("plan {files}").exit_code == 2
    expect passes("plan {files}") == passes("check {files}")
  })
}

test "plan refuses a bad shortest length" with scenarios {
  with_tool(() => {
    write_file("a", header)
    for length in ["60", "-1s", "soon", ""] {
      expect passes("plan a --min={length}")
        == refusal(["--min: '{length}' isn't a length of time such as 90s or 1h30m"])
    }

    expect passes("plan a --min 1.0000000001s")
      == refusal(["--min: '1.0000000001s' has a part that's finer than a nanosecond"])
  })
}
