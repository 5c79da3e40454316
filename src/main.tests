// These tests run the real main on a simulated machine.
import server/scenarios { CommandResult, run_command, write_file }
import ./messages { provisional_warning }
import ./samples { header, ranked_header }

const sample_sheets: [u8] = embed "../examples/sheets.txt"
const sample_plan: [u8] = embed "../examples/plan.txt"

pub fn with_tool(scene: fn()) {
  scenarios.run(main, autostart: false, () => {
    write_file("leaps", samples.published_file)
    write_file("network", samples.network_file)
    scene()
  })
}

pub fn passes(arguments: Str) -> CommandResult {
  run_command("--leaps leaps --network network {arguments}")
}

pub fn refusal(messages: [Str]) -> CommandResult {
  CommandResult { exit_code: 2, stderr: messages.map(message => "passes: {message}\n").join("") }
}

// The sample network, with only these of its stations, and with the GPS epoch written in TAI.
pub fn with_stations(names: [Str], scene: fn()) {
  lines = samples.network_file.utf8_lossy().lines().filter(line => {
    not line.starts_with("station") or names.any(name => line.contains(name))
  })

  with_tool(() => {
    write_file("network", lines.join("\n").replace("00:00:00 UTC", "00:00:19 TAI") + "\n")
    scene()
  })
}

test "convert prints a line for each time" with scenarios {
  with_tool(() => {
    expect passes("convert --from utc --to gps 2016-12-31T23:59:60 2026-06-28T00:00:00")
      == CommandResult { stdout: "1930:17\n2425:18 (provisional)\n" }
    expect passes("convert --from cloud --to utc 2016-12-31T23:59:59.500005786+83814/86401ns")
      == CommandResult { stdout: "2016-12-31T23:59:60\n" }
  })
}

test "convert keeps the order of its times, and any repeats" with scenarios {
  with_tool(() => {
    expect passes("convert --from gps --to tai 1930:17 1930:0 1930:17")
      == CommandResult { stdout: "1861920036\n1861920019\n1861920036\n" }
  })
}

test "convert prints nothing unless it can convert every time" with scenarios {
  with_tool(() => {
    expect passes("convert --from gps --to utc 1930:0 -900:0")
      == refusal(["'-900:0' is before the leap table begins"])
    expect passes("convert --from gps --to moon 1930:0")
      == refusal(["the network has no scale 'moon'"])
  })
}

test "check prints the sample's sheets, and exits with 1 for its conflicts" with scenarios {
  with_tool(() => {
    write_file("contacts", samples.contacts_file)
    expect passes("check contacts")
      == CommandResult { exit_code: 1, stdout: sample_sheets.utf8_lossy() }
  })
}

test "files that are each clear may conflict with one another" with scenarios {
  with_tool(() => {
    write_file("a", "{header}Canberra,North,AQUA,1930:0,1930:18\n")
    write_file("b", "{header}Kiruna,North,TERRA,2016-12-31T23:59:60,2017-01-01T00:05:00\n")
    expect passes("check {each("a", "b")}").exit_code == 0
    both = passes("check a b")
    expect both.exit_code == 1
    expect both.stdout.ends_with("\n2 contacts, 1 overlap, 0 short turnarounds.\n")
  })
}

table Station | before_leap: Str    | after_leap: Str {
  kiruna      | "2016-12-31T23:59:" | "2017-01-01T00:00:"
  goldstone   | "18619199"          | "18619201"
  canberra    | "1929:6047"         | "1930:1"
  dublin      | "2016-12-31T23:59:" | "2017-01-01T00:00:"
}

type TwoDigits = Int where 10 <= it <= 59
data Submission { station: Station, is_north: Bool, start: TwoDigits, end: TwoDigits }
type Submissions = List<Submission> where it.size <= 12

test "every contact is on its own station's sheet once, as it was given" (submissions: Submissions)
    with scenarios {
  names = ["Kiruna", "Goldstone", "Canberra", "Dublin"]
  var input = copy header, expected = List<Text>()
  for index, submission in submissions {
    name = names[Int(submission.station)]
    antenna = if submission.is_north { "North" } else { "South" }
    start = "{submission.station.before_leap}{submission.start}"
    end = "{submission.station.after_leap}{submission.end}.25"
    input.add("{name},{antenna},S{index},{start},{end}\n")
    expected.push("{name}, {start} {end} {antenna} S{index}")
  }

  with_tool(() => {
    write_file("contacts", input)
    var station = "", listed = List<Text>()
    for line in passes("check contacts").stdout.lines() {
      match line.words().list() {
        [name, "in", "scale", ..] => station = name
        [start, end, _, "s", antenna, satellite, "ok" | "CONFLICT"] =>
          listed.push("{station} {start} {end} {antenna} {satellite}")
        else => {}
      }
    }

    expect listed.sorted() == expected.sorted()
  })
}

test "plan prints the sample's plan, and exits with 1 for what it trims" with scenarios {
  with_tool(() => {
    write_file("contacts", samples.contacts_file)
    expect passes("plan contacts")
      == CommandResult { exit_code: 1, stdout: sample_plan.utf8_lossy() }
  })
}

test "plan goes by priority, and may trim a contact to end at a leap second" with scenarios {
  input = """
    station,antenna,satellite,start,end,priority
    Kiruna,North,AQUA,2016-12-31T23:50:00.25,2017-01-01T00:05:00,10
    Canberra,North,TERRA,1930:137.5,1930:737,9
    Canberra,South,AURA,1930:1000,1930:1600,
    Canberra,South,NOAA-19,1930:1400,1930:2000,99
    Canberra,South,METOP-B,1930:1400,1930:2000,99

    """
  stdout = """
    Kiruna, in scale utc (civil)
      Start                   End                  Elapsed   Antenna  Satellite  Status
      2016-12-31T23:50:00.25  2016-12-31T23:59:60  599.75 s  North    AQUA       TRIMMED
          asked for 2016-12-31T23:50:00.25 to 2017-01-01T00:05:00
          overlap of 180.5 s with TERRA of Canberra, 2017-01-01T00:01:59.5 to 2017-01-01T00:11:59

    Canberra, in scale gps (weeks epoch 1980-01-06T00:00:19 TAI)
      Start       End        Elapsed  Antenna  Satellite  Status
      1930:137.5  1930:737   599.5 s  North    TERRA      ok
      1930:1000   1930:1310  310 s    South    AURA       TRIMMED
          asked for 1930:1000 to 1930:1600
          overlap of 200 s with NOAA-19 of Canberra, 1930:1400 to 1930:2000
      1930:1400   1930:2000  600 s    South    NOAA-19    ok
      1930:1400   1930:2000  600 s    South    METOP-B    DROPPED
          overlap of 600 s with NOAA-19 of Canberra, 1930:1400 to 1930:2000

    5 contacts, 2 kept, 2 trimmed, 1 dropped.

    """
  with_stations(["Kiruna", "Canberra"], () => {
    write_file("a", input)
    expect passes("plan a") == CommandResult { exit_code: 1, stdout }
  })
}

test "plan trims to the longest stretch, and orders its rows by the start shown" with scenarios {
  input = """
    station,antenna,satellite,start,end,priority
    Kiruna,North,AQUA,2020-03-01T10:10:00,2020-03-01T10:20:00,1
    Kiruna,North,TERRA,2020-03-01T10:00:00,2020-03-01T10:30:00,2
    Kiruna,North,AURA,2020-03-01T10:15:00,2020-03-01T10:22:59,3
    Kiruna,North,NOAA-19,2020-03-01T10:22:00,2020-03-01T10:22:30,4
    Kiruna,South,METOP-B,2020-03-01T10:10:00,2020-03-01T10:20:00,1
    Kiruna,South,METOP-C,2020-03-01T10:05:00,2020-03-01T10:30:00,2
    Kiruna,South,SMOS,2020-03-01T10:06:00,2020-03-01T10:09:00,3

    """
  stdout = """
    Kiruna, in scale utc (civil)
      Start                End                  Elapsed  Antenna  Satellite  Status
      2020-03-01T10:00:00  2020-03-01T10:08:00  480 s    North    TERRA      TRIMMED
          asked for 2020-03-01T10:00:00 to 2020-03-01T10:30:00
          overlap of 600 s with AQUA of Kiruna, 2020-03-01T10:10:00 to 2020-03-01T10:20:00
      2020-03-01T10:06:00  2020-03-01T10:08:30  150 s    South    SMOS       TRIMMED
          asked for 2020-03-01T10:06:00 to 2020-03-01T10:09:00
          short turnaround of 60 s (needs 90 s) before METOP-B of Kiruna, 2020-03-01T10:10:00 to 2020-03-01T10:20:00
      2020-03-01T10:10:00  2020-03-01T10:20:00  600 s    North    AQUA       ok
      2020-03-01T10:10:00  2020-03-01T10:20:00  600 s    South    METOP-B    ok
      2020-03-01T10:15:00  2020-03-01T10:22:59  479 s    North    AURA       DROPPED
          overlap of 300 s with AQUA of Kiruna, 2020-03-01T10:10:00 to 2020-03-01T10:20:00
      2020-03-01T10:21:30  2020-03-01T10:30:00  510 s    South    METOP-C    TRIMMED
          asked for 2020-03-01T10:05:00 to 2020-03-01T10:30:00
          overlap of 600 s with METOP-B of Kiruna, 2020-03-01T10:10:00 to 2020-03-01T10:20:00
      2020-03-01T10:22:00  2020-03-01T10:22:30  30 s     North    NOAA-19    ok

    7 contacts, 3 kept, 3 trimmed, 1 dropped.

    """
  with_stations(["Kiruna"], () => {
    write_file("a", input)
    expect passes("plan a") == CommandResult { exit_code: 1, stdout }
  })
}

test "the shortest length is in true seconds, across a leap or in a smear" with scenarios {
  input = """
    station,antenna,satellite,start,end,priority
    Canberra,North,TERRA,1930:197,1930:797,1
    Kiruna,North,AQUA,2016-12-31T23:58:00,2017-01-01T00:05:00,2
    Canberra,South,AURA,1930:228,1930:828,1
    Dublin,South,NOAA-19,2016-12-31T23:59:00.25,2017-01-01T00:05:00,2

    """
  stdout = """
    Kiruna, in scale utc (civil)
      Start                End                  Elapsed  Antenna  Satellite  Status
      2016-12-31T23:58:00  2017-01-01T00:00:59  180 s    North    AQUA       TRIMMED
          asked for 2016-12-31T23:58:00 to 2017-01-01T00:05:00
          overlap of 121 s with TERRA of Canberra, 2017-01-01T00:02:59 to 2017-01-01T00:12:59

    Canberra, in scale gps (weeks epoch 1980-01-06T00:00:19 TAI)
      Start     End       Elapsed  Antenna  Satellite  Status
      1930:197  1930:797  600 s    North    TERRA      ok
      1930:228  1930:828  600 s    South    AURA       ok

    Dublin, in scale cloud (smeared before 12h after 12h)
      Start                   End                  Elapsed             Antenna  Satellite  Status
      2016-12-31T23:59:00.25  2017-01-01T00:05:00  359.754163773... s  South    NOAA-19    DROPPED
          overlap of 89.503472222... s with AURA of Canberra, 2017-01-01T00:03:30.497563685+52315/86401ns to 2017-01-01T00:13:30.490619321+46279/86401ns

    4 contacts, 2 kept, 1 trimmed, 1 dropped.

    """
  with_stations(["Kiruna", "Canberra", "Dublin"], () => {
    write_file("a", input)
    expect passes("plan a --min 3m") == CommandResult { exit_code: 1, stdout }
  })
}

test "plan exits with 0 if every contact is kept whole" with scenarios {
  input = """
    station,antenna,satellite,start,end,priority
    Kiruna,North,AQUA,2016-12-31T23:50:00,2016-12-31T23:59:00.5,2
    Canberra,North,TERRA,1930:77.5,1930:100,1

    """
  stdout = """
    Kiruna, in scale utc (civil)
      Start                End                    Elapsed  Antenna  Satellite  Status
      2016-12-31T23:50:00  2016-12-31T23:59:00.5  540.5 s  North    AQUA       ok

    Canberra, in scale gps (weeks epoch 1980-01-06T00:00:19 TAI)
      Start      End       Elapsed  Antenna  Satellite  Status
      1930:77.5  1930:100  22.5 s   North    TERRA      ok

    2 contacts, 2 kept, 0 trimmed, 0 dropped.

    """
  with_stations(["Kiruna", "Canberra"], () => {
    write_file("a", input)
    expect passes("plan a") == CommandResult { stdout }
  })
}

test "plan warns of a provisional request, even if what it plans isn't" with scenarios {
  (start, summary) = each(("23:00", "1 trimmed, 0 dropped."), ("23:50", "0 trimmed, 1 dropped."))
  rows = "Canberra,North,A,2424:604218,2425:900,1\n"
    + "Kiruna,North,B,2026-06-27T{start}:00,2026-06-28T00:05:00,2\n"
  with_tool(() => {
    write_file("a", ranked_header + rows)
    warning = passes("check a").stdout.lines().last() else panic("check prints a summary")
    expect warning.starts_with("Some contacts are provisional")
    expect passes("plan a").stdout.ends_with("\n2 contacts, 1 kept, {summary}\n{warning}\n")
  })
}

test "an atomic time that a provisional neighbor sets has no mark" with scenarios {
  rows = "Kiruna,North,A,2026-06-28T00:00:00,2026-06-28T00:01:00,1\n"
    + "Canberra,North,B,2425:50,2425:900,2\n"
  with_tool(() => {
    write_file("a", ranked_header + rows)
    expect passes("plan a").stdout.lines()[9..12] == [
      "  2425:198  2425:900  702 s    North    B          TRIMMED",
      "      asked for 2425:50 to 2425:900",
      "      overlap of 28 s with A of Kiruna, 2425:18 (provisional) to 2425:78 (provisional)",
    ]
  })
}

test "--csv prints the planned contacts in input order, and the summary apart" with scenarios {
  first = """
    Priority,station,antenna,satellite,start,end,notes
    2,Kiruna,North,\"AQUA, \"\"B\"\"\",2026-06-27 23:55:00,2026-06-28T00:10:00,routine
    01,Kiruna,North,\"TERRA\",2026-06-28T00:05:00,2026-06-28T00:15:00.50,

    """
  second = """
    station,antenna,satellite,start,end
    Goldstone,North,AURA,2161296400,2161296700
    Goldstone,North,SMOS,2161296900,2161297500

    """
  stdout = """
    station,antenna,satellite,start,end,priority
    Kiruna,North,\"AQUA, \"\"B\"\"\",2026-06-27T23:55:00,2026-06-28T00:03:00 (provisional),2
    Kiruna,North,TERRA,2026-06-28T00:05:00 (provisional),2026-06-28T00:15:00.5 (provisional),1
    Goldstone,North,SMOS,2161297058,2161297500,

    """
  stderr = "4 contacts, 1 kept, 2 trimmed, 1 dropped.\n{provisional_warning}\n"
  with_tool(() => {
    write_file("a", first)
    write_file("b", second)
    expect passes("plan a b --csv") == CommandResult { exit_code: 1, stdout, stderr }

    write_file("planned", stdout)
    expect passes("check planned").exit_code == 0
  })
}

test "--csv prints just a header for no contacts, and nothing for bad input" with scenarios {
  with_tool(() => {
    write_file("a", header)
    expect passes("plan a --csv") == CommandResult {
      stdout: ranked_header,
      stderr: "0 contacts, 0 kept, 0 trimmed, 0 dropped.\n",
    }

    expect passes("plan a b --csv") == refusal(["b: no such file or folder"])
  })
}

test "--csv quotes a name only for a comma or a quote, and reads back the same" with scenarios {
  (name, cell) = each(
    ("a,b", `"a,b"`),
    (`"`, `""""`),
    (`a""b,`, `"a""""b,"`),
    ("=A1;'på'", "=A1;'på'"),
    ("\u{feff}a", "\u{feff}a"),
  )

  times = "2016-12-31T23:59:60.000000000+1/3ns,2017-01-01T00:00:00.5"
  planned = "{ranked_header}{cell},{cell},{cell},{times},7\n"
  with_tool(() => {
    write_file("network", "scale u civil\nstation {name} scale u\nantenna {name} turnaround 0s\n")
    write_file("a", planned)
    expect passes("plan a --csv")
      == CommandResult { stdout: planned, stderr: "1 contact, 1 kept, 0 trimmed, 0 dropped.\n" }
    expect passes("check a").exit_code == 0
  })
}

test "a plan across a smear has no odd edges, and is clear and settled" (submissions: Submissions)
    with scenarios {
  names = ["Kiruna", "Goldstone", "Canberra", "Dublin"]
  var input = copy header
  for index, submission in submissions {
    Submission { station, is_north, start, end } = submission
    clock = station.before_leap
    antenna = if is_north { "North" } else { "South" }
    times = "{clock}{min(start, end)}.25,{clock}{max(start, end)}.75"
    input.add("{names[Int(station)]},{antenna},S{index},{times}\n")
  }

  with_tool(() => {
    write_file("network", samples.network_file.utf8_lossy().replace("2m", "1.1s"))
    write_file("a", input)
    planned = passes("plan a --csv --min 0s").stdout
    for line in planned.lines()[1..] {
      [_, _, _, start, end, _] = line.split(',').list() else panic("a line has six cells")
      expect start.ends_with(".25") or not start.has('.')
      expect end.ends_with(".75") or not end.has('.')
    }

    write_file("planned", planned)
    expect passes("check planned").exit_code == 0
    again = passes("plan planned --csv")
    expect again.exit_code == 0
    expect again.stdout == planned
  })
}
