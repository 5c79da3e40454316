// These tests run the real main on a simulated machine.
import server/scenarios { CommandResult, run_command, write_file }
import ./samples

const sample_sheets: [u8] = embed "../examples/sheets.txt"
const header = "station,antenna,satellite,start,end\n"

fn with_tool(scene: fn()) {
  scenarios.run(main, autostart: false, () => {
    write_file("leaps", samples.published_file)
    write_file("network", samples.network_file)
    scene()
  })
}

fn passes(arguments: Str) -> CommandResult {
  run_command("--leaps leaps --network network {arguments}")
}

fn refusal(messages: [Str]) -> CommandResult {
  CommandResult { exit_code: 2, stderr: messages.map(message => "passes: {message}\n").join("") }
}

test "convert prints a line for each time" with scenarios {
  with_tool(() => {
    expect passes("convert --from utc --to gps 2016-12-31T23:59:60 2026-06-28T00:00:00")
      == CommandResult { stdout: "1930:17\n2425:18 (provisional)\n" }
    expect passes("convert --from cloud --to utc 2016-12-31T23:59:59.500005786+83814/86401ns")
      == CommandResult { stdout: "2016-12-31T23:59:60\n" }
  })
}

test "convert prints nothing unless it can convert every time" with scenarios {
  with_tool(() => {
    expect passes("convert --from gps --to utc 1930:0 -900:0")
      == refusal(["'-900:0' is before the leap table begins"])
    expect passes("convert --from gps --to moon 1930:0")
      == refusal(["the network has no scale 'moon'"])
  })
}

test "a mistake in the definitions is reported with its file and line" with scenarios {
  with_tool(() => {
    write_file("network", "\u{feff}scale utc civil\nstation A scale gps")
    expect passes("convert --from utc --to utc 0")
      == refusal(["network:2: no scale 'gps' is defined above this line"])
    write_file("leaps", "#@ 3991593600")
    expect passes("convert --from utc --to utc 0") == refusal(["leaps: the table has no entries"])
    expect run_command("--leaps x --network network convert --from utc --to utc 0")
      == refusal(["x: no such file or folder"])
  })
}

test "check prints the sample's sheets, and exits with 1 for its conflicts" with scenarios {
  with_tool(() => {
    write_file("contacts", samples.contacts_file)
    expect passes("check contacts")
      == CommandResult { exit_code: 1, stdout: sample_sheets.utf8_lossy() }
  })
}

test "files that are each clear may conflict with one another" with scenarios {
  with_tool(() => {
    write_file("a", "{header}Canberra,North,AQUA,1930:0,1930:18")
    write_file("b", "{header}Kiruna,North,TERRA,2016-12-31T23:59:60,2017-01-01T00:05:00")
    expect passes("check {each("a", "b")}").exit_code == 0
    both = passes("check a b")
    expect both.exit_code == 1
    expect both.stdout.ends_with("\n2 contacts, 1 overlap, 0 short turnarounds.\n")
  })
}

test "no sheet is printed if any input is bad, and every file's mistakes are" with scenarios {
  with_tool(() => {
    write_file("good", samples.contacts_file)
    write_file("bad", "{header}Kiruna,North,AQUA,2017-12-31T23:50:00,2017-12-31T23:59:60")
    expect passes("check missing good bad") == refusal([
      "missing: no such file or folder",
      "bad:2: '2017-12-31T23:59:60' is a sixty-first second, but the leap table inserts none there",
    ])
  })
}

table Station | before_leap: Str    | after_leap: Str {
  kiruna      | "2016-12-31T23:59:" | "2017-01-01T00:00:"
  goldstone   | "18619199"          | "18619201"
  canberra    | "1929:6047"         | "1930:1"
  dublin      | "2016-12-31T23:59:" | "2017-01-01T00:00:"
}

type TwoDigits = Int where 10 <= it <= 59
data Submission { station: Station, is_north: Bool, start: TwoDigits, end: TwoDigits }
type Submissions = List<Submission> where it.size <= 12

test "every contact is on its own station's sheet once, as it was given" (submissions: Submissions)
    with scenarios {
  names = ["Kiruna", "Goldstone", "Canberra", "Dublin"]
  var input = copy header, expected = List<Text>()
  for index, submission in submissions {
    name = names[Int(submission.station)]
    antenna = if submission.is_north { "North" } else { "South" }
    start = "{submission.station.before_leap}{submission.start}"
    end = "{submission.station.after_leap}{submission.end}.25"
    input.add("{name},{antenna},S{index},{start},{end}\n")
    expected.push("{name}, {start} {end} {antenna} S{index}")
  }

  with_tool(() => {
    write_file("contacts", input)
    var station = "", listed = List<Text>()
    for line in passes("check contacts").stdout.lines() {
      match line.words().list() {
        [name, "in", "scale", ..] => station = name
        [start, end, _, "s", antenna, satellite, "ok" | "CONFLICT"] =>
          listed.push("{station} {start} {end} {antenna} {satellite}")
        else => {}
      }
    }

    expect listed.sorted() == expected.sorted()
  })
}
