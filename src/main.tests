// These tests run the real main on a simulated machine.
import server/scenarios { CommandResult, run_command, write_file }
import ./samples

fn with_tool(scene: fn()) {
  scenarios.run(main, autostart: false, () => {
    write_file("leaps", samples.published_file)
    write_file("network", samples.network_file)
    scene()
  })
}

fn passes(arguments: Str) -> CommandResult {
  run_command("--leaps leaps --network network {arguments}")
}

fn refusal(messages: [Str]) -> CommandResult {
  CommandResult { exit_code: 2, stderr: messages.map(message => "passes: {message}\n").join("") }
}

test "convert prints a line for each time" with scenarios {
  with_tool(() => {
    expect passes("convert --from utc --to gps 2016-12-31T23:59:60 2026-06-28T00:00:00")
      == CommandResult { stdout: "1930:17\n2425:18 (provisional)\n" }
    expect passes("convert --from cloud --to utc 2016-12-31T23:59:59.500005786+83814/86401ns")
      == CommandResult { stdout: "2016-12-31T23:59:60\n" }
  })
}

test "convert prints nothing unless it can convert every time" with scenarios {
  with_tool(() => {
    expect passes("convert --from gps --to utc 1930:0 -900:0")
      == refusal(["'-900:0' is before the leap table begins"])
    expect passes("convert --from gps --to moon 1930:0")
      == refusal(["the network has no scale 'moon'"])
  })
}

test "a mistake in the definitions is reported with its file and line" with scenarios {
  with_tool(() => {
    write_file("network", "\u{feff}scale utc civil\nstation A scale gps")
    expect passes("convert --from utc --to utc 0")
      == refusal(["network:2: no scale 'gps' is defined above this line"])
    write_file("leaps", "#@ 3991593600")
    expect passes("convert --from utc --to utc 0") == refusal(["leaps: the table has no entries"])
    expect run_command("--leaps x --network network convert --from utc --to utc 0")
      == refusal(["x: no such file or folder"])
  })
}
