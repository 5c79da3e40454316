import ./samples { published_leaps, sample_network }
import ./timeline { ticks_per_second }

fn complaint(text: Str) -> Text {
  leaps = published_leaps()
  _ = parse(text, leaps) catch mistake { return mistake.describe("net") }
  "accepted"
}

test "the sample network is read in order" {
  network = sample_network()
  expect network.stations.map((name, scale) => "{name} {scale.name}")
    == ["Kiruna utc", "Goldstone tai", "Canberra gps", "Dublin cloud"]
  expect network.antennas.values() == [120 * ticks_per_second, 90 * ticks_per_second]
}

test complaint {
  "scale u civil # UTC\r\n\n\tstation Tromsø\tscale u" => "accepted"
  "scale u civil\nscale u civil"                       => "net:2: the scale 'u' is already defined"
  "station A scale u"                                  => "net:1: no scale 'u' is defined above this line"
  "antenna A turnaround 120"                           => "net:1: '120' isn't a length of time such as 90s or 1h30m"
  "antenna A\u{1b} turnaround 1s"                      => "net:1: the line has a control character"
}

test "a station or an antenna can't be defined twice" {
  expect complaint("scale u civil\nstation A scale u\nstation A scale u")
    == "net:3: the station 'A' is already defined"
  expect complaint("antenna A turnaround 0s\nantenna A turnaround 1s")
    == "net:2: the antenna 'A' is already defined"
}

test "a line of an unknown form is refused" {
  expect complaint(each("dish A", "antenna A", "scale")).starts_with("net:1: expected 'scale NAME")
}
