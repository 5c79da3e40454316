// A file that's cut short, wrongly encoded or has stray quotes mustn't pass for a good one.
import server/scenarios { write_file }
import ../main { passes, refusal, with_hand_written_files, with_tool }
import ../messages { cut_short, spans_lines }
import ../samples { header, noted_header }

test "a published table that's cut short can't make a schedule look clear" with scenarios {
  with_tool(() => {
    rows = "Kiruna,North,AQUA,2020-01-01T00:00:00,2020-01-01T00:10:00\n"
      + "Canberra,North,TERRA,2086:259937,2086:260000\n"
    write_file("contacts", header + rows)
    expect passes("check contacts").stdout.ends_with(" 1 short turnaround.\n")

    write_file("leaps", samples.published_file.utf8_lossy().cut_text("3692217600").0)
    expect passes("check contacts") == refusal([
      "leaps: the table is cut short: it has a #$ line, as a published one does, but no #h line",
    ])
  })
}

test "a byte that isn't UTF-8 is reported at its line, after the bad rows before it"
    with scenarios {
  rows = "Canberra,East,A,1930:0,1930:9,\nCanberra,North,B,1930:200,1930:900,elevation 5"
  command = each("check", "plan")
  with_tool(() => {
    write_file("a", concat([noted_header, rows, [0xb0], "\n"]))
    expect passes("{command} a")
      == refusal(["a:2: the network has no antenna 'East'", "a:3: it isn't UTF-8 text"])
  })
}

// Windows-1252, a character that stops early, one that's too long, a surrogate, and UTF-16's mark.
const bad_bytes: List<List<u8>> = [
  [0xb0],
  [0xe2, 0x82],
  [0xc0, 0xaf],
  [0xed, 0xa0, 0x80],
  [0xff, 0xfe],
]

table Input | good: Str {
  leaps     | "\u{feff}# på is\r\n\n#@ 3991593600\n2272060800 10\n"
  network   | "\u{feff}scale u civil # på is\r\n\nstation A scale u\n"
  contacts  | "\u{feff}\nstation,antenna,satellite,start,end,\r\n\nCanberra,North,Å,1:0,1:9,\"a, b\"\n"
}

test "the first line that isn't UTF-8 is named, wherever it is in any file" with scenarios {
  input = each(Input.all)
  bad = each(bad_bytes)
  good = input.good.bytes
  with_tool(() => {
    write_file("contacts", header)
    for at in 0..good.size {
      write_file(input.name, concat([good[..at], bad, good[at..], bad, "\n"]))
      line = 1 + good[..at].count(byte => byte == '\n')
      expect passes("check contacts") == refusal(["{input}:{line}: it isn't UTF-8 text"])
    }
  })
}

test "ditto marks can't hide a contact" with scenarios {
  rows = "Kiruna,North,AQUA,2020-03-01T10:00:00,2020-03-01T10:10:00,routine\n"
    + "Kiruna,North,AURA,2020-03-01T11:00:00,2020-03-01T11:10:00,\"\n"
    + "Kiruna,North,TERRA,2020-03-01T11:05:00,2020-03-01T11:15:00,\"\n"
  with_tool(() => {
    write_file("a", noted_header + rows)
    expect passes("check a") == refusal(["a:3: {spans_lines}"])

    // Written as CSV has it, they're notes like any other.
    write_file("a", (noted_header + rows + "\n").replace("\"", `""""`).replace("\n", "\r\n"))
    checked = passes("check a")
    expect checked.exit_code == 1
    expect checked.stdout.ends_with("\n3 contacts, 1 overlap, 0 short turnarounds.\n")
  })
}

test "a contact that's cut short can't hide an overlap" with scenarios {
  whole = "{header}Kiruna,North,AQUA,2017-01-01T00:04:59,2017-01-01T00:15:00\n"
    + "Canberra,North,TERRA,1930:17,1930:617\n"
  with_tool(() => {
    write_file("a", whole)
    expect passes("check a").stdout.ends_with("\n2 contacts, 1 overlap, 0 short turnarounds.\n")

    write_file("a", whole.trim_suffix("7\n"))
    expect passes("check a") == refusal(["a:3: {cut_short}"])
  })
}

test "a file that stops in a note or its header is reported, and so are the others" with scenarios {
  with_tool(() => {
    write_file("a", "{noted_header}Kiruna,North,TERRA,2020-03-01T11:05:00,2020-03-01T11:15:00,rout")
    write_file("b", header.trim())
    write_file("c", "{header}Kiruna,West,AURA,2020-03-01T11:00:00,2020-03-01T11:10:00\n")
    expect passes("check a b c")
      == refusal(["a:2: {cut_short}", "b:1: {cut_short}", "c:2: the network has no antenna 'West'"])
  })
}

test "a contacts file gives sheets just when it's cut at the end of a line" with scenarios {
  whole = "\u{feff}{noted_header}Canberra,North,A,1:0,1:617,\"på is, låg\"\r\n\r\n"
    + "Canberra,North,B,1:9,1:99,\n"
  arrived = whole.bytes[..each(0..=whole.size)]
  with_tool(() => {
    write_file("a", arrived)
    if arrived.ends_with("\n") {
      rows = arrived.split('\n').filter(line => line.starts_with("Canberra"))
      expect passes("check a").stdout.contains("\n{rows.size.with_noun("contact", "contacts")}, ")
    } else {
      expect passes("check a") == refusal(["a:{arrived.split('\n').count()}: {cut_short}"])
    }
  })
}

test "a network file that's cut short can't hide a short turnaround" with scenarios {
  whole = "scale gps weeks epoch 1980-01-06T00:00:19 TAI\nstation Canberra scale gps\n"
    + "antenna North turnaround 2m30s\n"
  with_tool(() => {
    write_file(
      "a",
      "{header}Canberra,North,A,1930:100,1930:900\nCanberra,North,B,1930:1030,1930:1500\n",
    )
    write_file("network", whole)
    expect passes("check a").stdout.ends_with("\n2 contacts, 0 overlaps, 1 short turnaround.\n")

    write_file("network", whole.trim_suffix("30s\n"))
    expect passes("check a") == refusal(["network:3: {cut_short}"])
  })
}

// Most of these lines would still be valid, but mean something else, if they stopped early.
const fragile_network = "\u{feff}scale j civil\nscale jst civil offset +09:00\r\n"
  + "scale fog smeared before 1h after 1h60m # på is\n\n"
  + "station Tokyo scale jst\nantenna North turnaround 2m30s\nantenna South turnaround 1s\n"

test "a network file that's cut anywhere is refused, or gives the same answers" with scenarios {
  rows = "Tokyo,North,A,2017-01-01T09:00:00,2017-01-01T09:10:00\n"
    + "Tokyo,North,B,2017-01-01T09:12:10,2017-01-01T09:20:00\n"
  command = each("check a", "plan a", "convert --from jst --to fog 2017-01-01T09:00:00")
  with_tool(() => {
    write_file("a", header + rows)
    write_file("network", fragile_network)
    whole = passes(command)
    expect whole.exit_code < 2
    for size in 0..fragile_network.size {
      arrived = fragile_network.bytes[..size]
      write_file("network", arrived)
      answer = passes(command)
      if not arrived.ends_with("\n") {
        expect answer == refusal(["network:{arrived.split('\n').count()}: {cut_short}"])
      } else if answer != whole {
        expect answer.exit_code == 2 and answer.stdout == ""
        expect answer.stderr.contains("the network has no ")
      }
    }
  })
}

test "the leap table needs no line break at its end, but the network file does" with scenarios {
  with_tool(() => {
    write_file("leaps", "#@ 3991593600\n2272060800 10")
    write_file("a", "{header}Canberra,South,TERRA,1930:17,1930:617\n")
    write_file("b", header)
    expect passes("check a b").stdout.ends_with("\n1 contact, 0 overlaps, 0 short turnarounds.\n")

    write_file("network", samples.network_file.trim())
    expect passes("check a b") == refusal(["network:14: {cut_short}"])
  })
}

test "a table whose last leap has changed its sign doesn't match its hash" with scenarios {
  entries = samples.hand_written_leaps.replace("\t37\t", "\t35\t")
  hash = "ae85f6f9 da6aaf74 c8eb0544 5e2ec81d ef95e0a4"
  with_hand_written_files(() => {
    write_file("leaps", "#$\t3960835200\n{entries}#h\t{hash}\n")
    expect passes("convert --from utc --to gps 2020-01-01T00:00:00")
      == refusal(["leaps:5: the table doesn't match its hash, so it's been damaged or edited"])
  })
}
