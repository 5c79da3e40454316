// Generated schedules at the sample's stations. One of them smears, which the plain models don't.
import server/scenarios { write_file }
import ../main { passes, with_tool }
import ../samples { header }

table Station | written: Str | before_leap: Str    | after_leap: Str {
  kiruna      | "Kiruna"     | "2016-12-31T23:59:" | "2017-01-01T00:00:"
  goldstone   | "Goldstone"  | "18619199"          | "18619201"
  canberra    | "Canberra"   | "1929:6047"         | "1930:1"
  dublin      | "Dublin"     | "2016-12-31T23:59:" | "2017-01-01T00:00:"
}

type TwoDigits = Int where 10 <= it <= 59
data Submission { station: Station, is_north: Bool, start: TwoDigits, end: TwoDigits }
type Submissions = List<Submission> where it.size <= 12

test "every contact is on its own station's sheet once, as it was given" (submissions: Submissions)
    with scenarios {
  var input = copy header, expected = List<Text>()
  for index, submission in submissions {
    name = submission.station.written
    antenna = if submission.is_north { "North" } else { "South" }
    start = "{submission.station.before_leap}{submission.start}"
    end = "{submission.station.after_leap}{submission.end}.25"
    input.add("{name},{antenna},S{index},{start},{end}\n")
    expected.push("{name}, {start} {end} {antenna} S{index}")
  }

  with_tool(() => {
    write_file("contacts", input)
    var station = "", listed = List<Text>()
    for line in passes("check contacts").stdout.lines() {
      match line.words().list() {
        [name, "in", "scale", ..] => station = name
        [start, end, _, "s", antenna, satellite, "ok" | "CONFLICT"] =>
          listed.push("{station} {start} {end} {antenna} {satellite}")
        else => {}
      }
    }

    expect listed.sorted() == expected.sorted()
  })
}

test "a plan across a smear has no odd edges, and is clear and settled" (submissions: Submissions)
    with scenarios {
  var input = copy header
  for index, submission in submissions {
    Submission { station, is_north, start, end } = submission
    clock = station.before_leap
    antenna = if is_north { "North" } else { "South" }
    times = "{clock}{min(start, end)}.25,{clock}{max(start, end)}.75"
    input.add("{station.written},{antenna},S{index},{times}\n")
  }

  with_tool(() => {
    write_file("network", samples.network_file.utf8_lossy().replace("2m", "1.1s"))
    write_file("a", input)
    planned = passes("plan a --csv --min 0s").stdout
    for line in planned.lines()[1..] {
      [_, _, _, start, end, _] = line.split(',').list() else panic("a line has six cells")
      expect start.ends_with(".25") or not start.has('.')
      expect end.ends_with(".75") or not end.has('.')
    }

    write_file("planned", planned)
    expect passes("check planned").exit_code == 0
    again = passes("plan planned --csv")
    expect again.exit_code == 0
    expect again.stdout == planned
  })
}
