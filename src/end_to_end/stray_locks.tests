// A lock that's outside the priority column mustn't be lost in silence.
import server/scenarios { CommandResult, write_file }
import ../main { passes, refusal, with_hand_written_files, with_stations, with_tool }
import ../messages { stray_lock }
import ../samples { header, ranked_header }

test "plan refuses a lock in a misnamed column, which check ignores" with scenarios {
  name = each("priorty", "priority\u{a0}", "")
  rows = "Canberra,North,A,1930:200,1930:1500,locked\nCanberra,North,B,1930:100,1930:900,1\n"
  stdout = """
    Kiruna, in scale utc (civil)
      No contacts.

    Canberra, in scale gps (weeks epoch 1980-01-06T00:00:19 TAI)
      Start     End        Elapsed  Antenna  Satellite  Status
      1930:100  1930:900   800 s    North    B          CONFLICT
          overlap of 700 s with A of Canberra, 1930:200 to 1930:1500
      1930:200  1930:1500  1300 s   North    A          CONFLICT
          overlap of 700 s with B of Canberra, 1930:100 to 1930:900

    2 contacts, 1 overlap, 0 short turnarounds.

    """
  with_stations(["Kiruna", "Canberra"], () => {
    write_file("a", "{header.trim()},{name}\n{rows}")
    write_file("b", header)
    expect passes("plan a --csv") == refusal(["a:2: {stray_lock}"])
    expect passes("check a b") == CommandResult { exit_code: 1, stdout }
  })
}

test "a late request can't trim a contact whose lock went into its notes" with scenarios {
  sent = """
    station,antenna,satellite,start,end,priority,notes
    Canberra,North,B,1930:3000,1930:3600,locked,sent
    Canberra,North,A,1930:200,1930:1500,2, Locked\u{20}

    """
  with_tool(() => {
    write_file("late", "{ranked_header}Canberra,North,URGENT,1930:500,1930:1100,1\n")
    write_file("sent", sent)
    expect passes("plan late sent") == refusal(["sent:3: {stray_lock}"])
  })
}

test "a note may repeat a lock or mention one, and a satellite may be called locked"
    with scenarios {
  input = """
    station,antenna,satellite,start,end,priority,notes
    Canberra,North,A,1930:200,1930:1500,locked,LOCKED
    Canberra,North,locked,1930:1400,1930:2000,1,unlocked
    Canberra,North,C,1930:1900,1930:2500,,gate locked

    """
  stdout = """
    station,antenna,satellite,start,end,priority
    Canberra,North,A,1930:200,1930:1500,locked
    Canberra,North,locked,1930:1620,1930:2000,1
    Canberra,North,C,1930:2120,1930:2500,

    """
  stderr = "3 contacts, 1 kept, 2 trimmed, 0 dropped.\n"
  with_tool(() => {
    write_file("a", input)
    expect passes("plan a --csv") == CommandResult { exit_code: 1, stdout, stderr }
  })
}

table Cell | written: Str         | is_lock: Bool | is_priority: Bool {
  empty    | ""                   | false         | true
  rank     | "2"                  | false         | true
  lock     | "locked"             | true          | true
  capitals | " LOCKED\t"          | true          | true
  quoted   | `" Locked"`          | true          | true
  no_break | "\u{a0}locked\u{a0}" | true          | false
  unlocked | "unlocked"           | false         | false
  mention  | `"locked, we hope"`  | false         | false
}

table Heading | written: Str {
  priority    | " Priority"
  misspelled  | "priorty"
  no_break    | "priority\u{a0}"
  unnamed     | ""
}

// Two of the cells come before the contact's own, and two come after.
data Extras { cells: [Cell; 4], is_at_north: Bool }
type ExtraRows = List<Extras> where 1 <= it.size <= 3

test "a contact that says locked in any extra column keeps its times, or its row is refused" (
  rows: ExtraRows,
  heading: Heading,
  is_heading_first: Bool,
) with scenarios {
  at = if is_heading_first { 0 } else { 2 }
  var names: [Str; 4] = ["id", "", "sent", "notes"]
  names[at] = heading.written
  var sent = "{names[..2].join(",")},{header.trim()},{names[2..].join(",")}\n"
  var late = copy ranked_header, planned = copy ranked_header, refusals = List<Text>()
  for week, row in rows {
    antenna = if row.is_at_north { "North" } else { "East" }
    cells = row.cells.map(cell => cell.written)
    contact = "Canberra,{antenna},locked,{week}:200,{week}:900"
    sent.add("{cells[..2].join(",")},{contact},{cells[2..].join(",")}\n")
    late.add("Canberra,North,URGENT,{week}:200,{week}:900,1\n")

    priority = if heading is :priority { row.cells[at] } else { Cell.empty }
    place = "sent:{week + 2}"
    if not row.is_at_north {
      refusals.push("{place}: the network has no antenna 'East'")
    } else if not priority.is_priority {
      text = priority.written.trim_chars("\"")
      refusals.push("{place}: the priority '{text}' isn't a number from 1 to 99 or 'locked'")
    } else if priority.is_lock {
      planned.add("{contact},locked\n")
    } else if row.cells.any(cell => cell.is_lock) {
      refusals.push("{place}: {stray_lock}")
    }
  }

  with_tool(() => {
    write_file("sent", sent)
    write_file("late", late)
    answer = passes("plan sent late --csv")
    if refusals.is_empty() {
      expect answer.exit_code == 1
      expect answer.stdout.lines().filter(line => not line.contains("URGENT")) == planned.lines()
    } else {
      expect answer == refusal(refusals.map(message => message[..]))
    }
  })
}

test "a lock in an unnamed first column is reported along with other bad rows" with scenarios {
  rows = ",Canberra,East,A,1930:0,1930:600,1\n\n\u{a0}Locked,Canberra,North,B,1930:0,1930:600,2\n"
  with_hand_written_files(() => {
    write_file("a", ",{ranked_header}{rows}")
    expect passes("plan a")
      == refusal(["a:2: the network has no antenna 'East'", "a:4: {stray_lock}"])
  })
}
