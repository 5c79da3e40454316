// Runs the real main on a simulated machine, for the tests in end_to_end/.
import server/scenarios { CommandResult, run_command, write_file }
import ./samples

pub fn with_tool(scene: fn()) {
  scenarios.run(main, autostart: false, () => {
    write_file("leaps", samples.published_file)
    write_file("network", samples.network_file)
    scene()
  })
}

pub fn passes(arguments: Str) -> CommandResult {
  run_command("--leaps leaps --network network {arguments}")
}

pub fn refusal(messages: [Str]) -> CommandResult {
  CommandResult { exit_code: 2, stderr: messages.map(message => "passes: {message}\n").join("") }
}

// The sample network, with only these of its stations, and with the GPS epoch written in TAI.
pub fn with_stations(names: [Str], scene: fn()) {
  lines = samples.network_file.utf8_lossy().lines().filter(line => {
    not line.starts_with("station") or names.any(name => line.contains(name))
  })

  with_tool(() => {
    write_file("network", lines.join("\n").replace("00:00:00 UTC", "00:00:19 TAI") + "\n")
    scene()
  })
}
