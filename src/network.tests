import ./samples { published_leaps, sample_network }
import ./timeline { ticks_per_second }

fn complaint(text: [u8]) -> Text {
  leaps = published_leaps()
  _ = parse(text, leaps) catch mistake { return mistake.describe("net") }
  "accepted"
}

test "the sample network is read in order" {
  network = sample_network()
  expect network.stations.map((name, scale) => "{name} {scale.name}")
    == ["Kiruna utc", "Goldstone tai", "Canberra gps", "Dublin cloud"]
  expect network.antennas.values() == [120 * ticks_per_second, 90 * ticks_per_second]
}

test complaint {
  "scale u civil # UTC\r\n\n\tstation Tromsø\tscale u\n" => "accepted"
  "scale u civil\nscale u civil\n"                       => "net:2: the scale 'u' is already defined"
  "station A scale u\n"                                  => "net:1: no scale 'u' is defined above this line"
  "antenna A turnaround 120\n"                           => "net:1: '120' isn't a length of time such as 90s or 1h30m"
  "antenna A\u{1b} turnaround 1s\n"                      => "net:1: the line has a control character"
}

test "a station or an antenna can't be defined twice" {
  expect complaint("scale u civil\nstation A scale u\nstation A scale u\n")
    == "net:3: the station 'A' is already defined"
  expect complaint("antenna A turnaround 0s\nantenna A turnaround 1s\n")
    == "net:2: the antenna 'A' is already defined"
}

test "a line of an unknown form is refused" {
  expect complaint(each("dish A\n", "antenna A\n", "scale\n"))
    .starts_with("net:1: expected 'scale NAME")
}

test "an unfinished line isn't checked, and an earlier mistake is reported instead" {
  expect complaint("scale u civil\n{each("dish A", "# the end", " ", "\r")}")
    .starts_with("net:2: the file may have been cut short")
  expect complaint("station A scale u\nscale u civil")
    == "net:1: no scale 'u' is defined above this line"
}

test "a line that isn't UTF-8 is reported ahead of any other mistake" {
  expect complaint(concat(["dish A\n# 5", [0xb0], "\nscale u"])) == "net:2: it isn't UTF-8 text"
}
