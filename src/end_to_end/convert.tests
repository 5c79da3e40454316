// Examples of what `convert` prints.
import server/scenarios { CommandResult, write_file }
import ../main { passes, refusal, with_hand_written_files, with_tool }

test "convert prints a line for each time" with scenarios {
  with_tool(() => {
    expect passes("convert --from utc --to gps 2016-12-31T23:59:60 2026-06-28T00:00:00")
      == CommandResult { stdout: "1930:17\n2425:18 (provisional)\n" }
    expect passes("convert --from cloud --to utc 2016-12-31T23:59:59.500005786+83814/86401ns")
      == CommandResult { stdout: "2016-12-31T23:59:60\n" }
  })
}

test "convert keeps the order of its times, and any repeats" with scenarios {
  with_tool(() => {
    expect passes("convert --from gps --to tai 1930:17 1930:0 1930:17")
      == CommandResult { stdout: "1861920036\n1861920019\n1861920036\n" }
  })
}

test "convert prints nothing unless it can convert every time" with scenarios {
  with_tool(() => {
    expect passes("convert --from gps --to utc 1930:0 -900:0")
      == refusal(["'-900:0' is before the leap table begins"])
    expect passes("convert --from gps --to moon 1930:0")
      == refusal(["the network has no scale 'moon'"])
  })
}

test "convert reads a smeared time as smeared, even if it ends in Z" with scenarios {
  times = "2016-12-31T23:59:59.500005786+83814/86401ns 2017-01-01T00:00:00Z 2026-06-28T00:00:00"
  stdout = "2017-01-01T08:59:60\n2017-01-01T08:59:60.5\n2026-06-28T09:00:00 (provisional)\n"
  with_hand_written_files(() => {
    expect passes("convert --from cloud --to jst {times}") == CommandResult { stdout }
  })
}

test "an expiry needs no space after its #@, and a comment may begin with #h or #$" with scenarios {
  leaps = "\u{feff}#hand made\r\n#$5 a copy\r\n3644697600 36\r\n3692217600 37\r\n  #@3991593600"
  with_hand_written_files(() => {
    write_file("leaps", leaps)
    expect passes("convert --from utc --to gps 2016-12-31T23:59:60")
      == CommandResult { stdout: "1930:17\n" }
  })
}
