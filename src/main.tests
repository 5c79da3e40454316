// Runs the real main on a simulated machine, for the tests in end_to_end/.
import server/scenarios { CommandResult, run_command, write_file }
import ./samples

pub fn with_tool(scene: fn()) {
  scenarios.run(main, autostart: false, () => {
    write_file("leaps", samples.published_file)
    write_file("network", samples.network_file)
    scene()
  })
}

pub fn passes(arguments: Str) -> CommandResult {
  run_command("--leaps leaps --network network {arguments}")
}

pub fn refusal(messages: [Str]) -> CommandResult {
  CommandResult { exit_code: 2, stderr: messages.map(message => "passes: {message}\n").join("") }
}

// The sample network, with only these of its stations, and with the GPS epoch written in TAI.
pub fn with_stations(names: [Str], scene: fn()) {
  lines = samples.network_file.utf8_lossy().lines().filter(line => {
    not line.starts_with("station") or names.any(name => line.contains(name))
  })

  with_tool(() => {
    write_file("network", lines.join("\n").replace("00:00:00 UTC", "00:00:19 TAI") + "\n")
    scene()
  })
}

// A table of just the last two leap seconds, and a network that defines South before North.
pub fn with_hand_written_files(scene: fn()) {
  definitions = """
    scale utc civil
    scale jst civil offset +09:00
    scale cloud smeared before 12h after 12h
    scale gps weeks epoch 1980-01-06T00:00:19 TAI
    station Kiruna scale utc
    station Canberra scale gps
    antenna South turnaround 1.5m
    antenna North turnaround 2m

    """
  with_tool(() => {
    write_file("leaps", samples.hand_written_leaps)
    write_file("network", definitions)
    scene()
  })
}
