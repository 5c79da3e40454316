import ./messages
import ./samples { header, published_leaps, sample_network }
import ./timeline { ticks_per_second }

fn contacts_in(file: [u8], purpose: Purpose = :checking) -> List<Contact> {
  parse(file, sample_network(), published_leaps(), purpose, 0)
}

fn complaints(file: [u8], purpose: Purpose = :checking) -> List<Text> {
  _ = contacts_in(file, purpose) catch Rejected(rejected) {
    return rejected.mistakes.map(mistake => mistake.describe("in"))
  }

  []
}

test "each row is read in its station's scale" {
  rows = "Kiruna,South,AQUA,2016-12-31T23:59:60,2017-01-01T00:00:01\n"
    + "Canberra,South,AQUA,1930:17,1930:19\n"
    + "Goldstone,South,AQUA,1861920036,1861920038\n"
  start = 1_483_228_836 * ticks_per_second
  expect contacts_in(header + rows) == [(0, 2), (2, 3), (1, 4)].map(((station, line)) => Contact {
    station,
    antenna: 1,
    turnaround: 90 * ticks_per_second,
    satellite: "AQUA",
    start,
    end: start + 2 * ticks_per_second,
    origin: Origin { file: 0, line },
  })
}

test "a contact knows its file and line, and blank lines count" {
  row = "Canberra,North,AQUA,1:0,1:9\r\n"
  all = parse("\n{header}{row}\r\n{row}", sample_network(), published_leaps(), :checking, 7)
  expect all.map(contact => contact.origin) == [3, 5].map(line => Origin { file: 7, line })
}

test "columns are found by name, and others are ignored" {
  text =
    "End, Start, Note, Satellite, Antenna, Station\r\n1930:9, 1930:1,,\"A, B\", North, Canberra\r\n"
  [contact] = contacts_in(text) else panic("there's one row")
  expect contact.satellite == "A, B" and contact.end - contact.start == 8 * ticks_per_second
}

test "every bad row is reported" {
  rows = [
    "Perth,North,AQUA,1930:0,1930:1",
    "Canberra,East,AQUA,1930:0,1930:1",
    "Canberra,North,AQUA,1930:0,1930:1",
    "Canberra,North,,1930:0,1930:1",
    "Canberra,North,AQUA,1930:1,1930:1",
    "Canberra,North,AQUA,1930:0,2017-01-01T00:00:00",
    "Canberra,North,\"A\tB\",1930:0,1930:1",
    "Canberra,North",
  ]

  expect complaints(header + rows.join("\n") + "\n") == [
    "in:2: the network has no station 'Perth'",
    "in:3: the network has no antenna 'East'",
    "in:5: the satellite's name is empty, or has a control character",
    "in:6: the contact doesn't end after it starts",
    "in:7: '2017-01-01T00:00:00' isn't a week and under 604800 seconds, such as 1930:16.5",
    "in:8: the satellite's name is empty, or has a control character",
    "in:9: a row has a different number of cells than the header",
  ]
}

test "a file needs its header, but may have no rows" {
  expect complaints(header) == []
  expect complaints(each("\n", "Canberra,North,AQUA,1930:0,1930:1\n"))
    == ["in: the header has no column 'station'"]
}

test "two columns can't have the same name, but may both have none" {
  expect complaints("{header.trim()},End\n") == ["in:1: two columns have the same name"]
  expect complaints("{header.trim()},, \n") == []
}

test "broken CSV in a column that's ignored can't swallow the rows after it" {
  row = "Canberra,North,AQUA,1930:0,1930:9"
  noted = "{header.trim()},note"
  expect complaints("{noted}\n{row},\"late\n{row},\n") == ["in:2: a quote isn't closed"]
  expect complaints("{noted}\r{row},\r\n") == ["in:1: a CR isn't followed by an LF"]
}

test "a cell that spans lines is reported where its row begins, whatever else it breaks" {
  row = "Canberra,North,AQUA,1930:0,1930:9"
  rows = each(
    "{row},\"Call first.\nThen confirm.\"\n",
    "{row},\"a\rb\"\n",
    "{row},\"\n{row},\"\n{row},\"\n",
    "{row},\"\n{row},\"low, late\"\n",
    "Canberra,North,\",1930:0,1930:9,\n{row},\"\n",
    "Canberra,North,\"A\nB\",1930:0,1930:1,\n",
    "Canberra,North,\"AQUA\n\",1930:0,1930:1,\n",
  )

  expect complaints("{header.trim()},note\nPerth,North,AQUA,0,1,\n\n{rows}")
    == ["in:2: the network has no station 'Perth'", "in:4: {messages.spans_lines}"]
}

test "a header's cell can't span lines either" {
  text = each(
    "{header.trim()},\"\r\nCanberra,North,AQUA,1:0,1:9,\"\r\nCanberra,North,AURA,1:0,1:9,\r\n",
    "station,antenna,satellite,start,\"end\n\"\n",
    "station,antenna,satellite,start,\"\nCanberra,North,AQUA,1:0,\"\n",
  )

  expect complaints(text) == ["in:1: {messages.spans_lines}"]
}

test "a row may be longer than the CSV reader's usual limit of 1 MiB" {
  note = "x".repeat(1 << 20)
  expect complaints("{header.trim()},note\nCanberra,North,AQUA,1:0,1:9,{note}\n") == []
}

test "a file that's cut short has its whole lines' mistakes reported too" {
  expect complaints("{header}Perth,North,AQUA,0,1\nCanberra,No")
    == ["in:2: the network has no station 'Perth'", "in:3: {messages.cut_short}"]
  expect complaints("{header}Canberra,North\n\n ")
    == ["in:2: a row has a different number of cells than the header", "in:4: {messages.cut_short}"]
  expect complaints("\n{header.trim()}") == ["in:2: {messages.cut_short}"]
  expect complaints(each("", "{header.trim()}\rCanberra,North,AQUA,1:0,1:9\r"))
    == ["in:1: {messages.cut_short}"]
}

test "a file has to be UTF-8" {
  expect complaints(concat([header, "Canberra,North,", [0xc5], ",1:0,1:9\n"]))
    == ["in:2: it isn't UTF-8 text"]
}

test "a quote that's left open is judged by all the later lines, even if they aren't UTF-8" {
  opened = concat([header, "Canberra,North,\"A,1:0,1:9\n", [0xb0], "\n"])
  expect complaints(opened) == ["in:2: a quote isn't closed"]
  expect complaints(concat([opened, "\"\n"])) == ["in:2: {messages.spans_lines}"]
}

type RowKind = good | blank | bad | broken | spoiled
type RowKinds = List<RowKind> where it.size <= 6

test "bad rows are reported up to the first line that's broken or isn't UTF-8" (
  rows: RowKinds,
  is_cut_short: Bool,
) {
  var file = copy header.bytes, expected = List<Text>(), has_ended = false
  for index, row in rows {
    (line, message) = match row {
      :good => (concat(["Canberra,North,Å,1:0,1:9"]), "")
      :blank => (concat([""]), "")
      :bad => (concat(["Perth,North,A,1:0,1:9"]), "the network has no station 'Perth'")
      :broken => (concat(["Canberra"]), "a row has a different number of cells than the header")
      :spoiled => (concat(["Perth,North,", [0xc5], ",1:0,1:9"]), "it isn't UTF-8 text")
    }

    file.extend(concat([line, "\n"]))
    if not has_ended and not message.is_empty() { expected.push("in:{index + 2}: {message}") }
    if row is :broken | :spoiled { has_ended = true }
  }

  if is_cut_short {
    file.push(0xc5)
    expected.push("in:{rows.size + 2}: {messages.cut_short}")
  }

  expect complaints(file) == expected
}

table Note  | written: Str  | is_fair: Bool {
  empty     | ""            | true
  plain     | "routine"     | true
  comma     | `"low, late"` | true
  quote     | `""""`        | true
  ditto     | `"`           | false
  opening   | `"late`       | false
  closing   | `dish 9"`     | false
  with_lf   | "\"a\nb\""    | false
  with_cr   | "\"a\rb\""    | false
  only_crlf | "\"\r\n\""    | false
}

data Line { note: Note, follows_blank: Bool, has_crlf: Bool }
type Lines = List<Line> where 1 <= it.size <= 6

test "every line after the header is one contact, or the first that isn't a row is reported" (
  lines: Lines,
  are_notes_first: Bool,
) {
  var text = "", satellites = List<Text>(), unfair = List<Int>()
  for index, line in lines {
    ending = if line.has_crlf { "\r\n" } else { "\n" }
    if line.follows_blank { text.add(ending) }
    if not line.note.is_fair { unfair.push(text.count("\n") + 1) }
    if index > 0 { satellites.push("S{index}") }
    cells = if index == 0 { copy header.trim() } else { "Canberra,North,S{index},1:0,1:9" }
    note = line.note.written
    text.add(if are_notes_first { "{note},{cells}{ending}" } else { "{cells},{note}{ending}" })
  }

  if unfair.first() is some(number) {
    expect complaints(text).map(complaint => "{complaint.cut(' ').0}") == ["in:{number}:"]
  } else {
    expect contacts_in(text).map(contact => copy contact.satellite) == satellites
  }
}

fn with_priorities(cells: [Str]) -> Text {
  rows = cells.map(cell => "{cell},Canberra,North,AQUA,1:0,1:9\n")
  " Priority ,{header}{rows.join("")}"
}

fn priorities_in(text: Str, purpose: Purpose) -> List<Priority?> {
  contacts_in(text, purpose).map(contact => contact.priority)
}

test "a priority is a number from 1 to 99, or is left out" {
  text = with_priorities(["1", "99", "", " ", " 07 ", `"10"`, "{"0".repeat(30)}5"])
  expect priorities_in(text, :planning)
    == [:ranked(1), :ranked(99), none, none, :ranked(7), :ranked(10), :ranked(5)]
  expect priorities_in("{header}Canberra,North,AQUA,1:0,1:9\n", :planning) == [none]
}

test "a priority may be locked, in any case" {
  text = with_priorities([each("locked", "LOCKED", " lOcKeD ", `" Locked"`)])
  expect priorities_in(text, :planning) == [:locked]
  expect priorities_in(text, :checking) == [none]
}

test "any other priority is refused at its line, unless priorities are ignored" {
  bad = each(
    "0",
    "00",
    "100",
    "257",
    "+1",
    "-1",
    "1.0",
    "1 2",
    "1_0",
    "high",
    "٣",
    "18446744073709551617",
    "unlocked",
    "lock",
    "locked 1",
    "loc ked",
    "loc\u{212a}ed",
  )
  text = with_priorities(["1", bad])
  expect complaints(text, :planning)
    == ["in:3: the priority '{bad}' isn't a number from 1 to 99 or 'locked'"]
  expect priorities_in(text, :checking) == [none, none]
}
